// The sizes, bytes and volumes that several files of tests use.
import ../demo/samples
import ../packfs { Geometry, Volume }

// The default geometry, in bytes.
pub const block = 4096
pub const cluster = 16 * block

pub const small = Geometry { block_size: 16, cluster_blocks: 4 }

// This never packs.
pub fn noise(size: Size, seed: u64 = 1) -> List<u8> { samples.photo(size, seed) }

// A cluster of either of these packs into one block.
pub fn letters(size: Size) -> List<u8> { List.filled(size, u8('a')) }
pub fn zeros(size: Size) -> List<u8> { List.filled(size, u8(0)) }

// Makes a file that has these bytes.
pub fn give(edit volume: Volume, name: Str, bytes: [u8]) {
  volume.create(name)
  volume.append(name, bytes)
}

// Returns a volume that has these bytes in a file named "f".
pub fn volume_with(bytes: [u8], block_count: Size = 256) -> Volume {
  var volume = Volume.new(block_count)
  give(edit volume, "f", bytes)
  volume
}

// Returns an empty file "f" on a volume that gives up after two failures.
pub fn impatient_volume(block_count: Size = 256) -> Volume {
  var volume = Volume.new(block_count, give_up_after: 2)
  volume.create("f")
  volume
}

// How many blocks each cluster of "f" takes.
pub fn block_counts(volume: Volume) -> List<Size> {
  volume.clusters("f").map(info => info.block_count)
}
