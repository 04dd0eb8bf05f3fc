// How a file that has been given up on comes to be tried again. Clusters are counted from 1 here.
import ../demo/samples
import ../packfs { Volume }

const block = 4096
const cluster = 16 * block

fn noise(size: Size) -> List<u8> { samples.photo(size) }

// A cluster of these packs into one block.
fn letters(size: Size) -> List<u8> { List.filled(size, u8('a')) }

// A volume with one file, which is read back after every change.
type Handset { volume: Volume, bytes: List<u8> = [] }

data Status { blocks: Size, is_given_up: Bool, tries: Size }

fn Handset.new(take volume: Volume = Volume.new(1024)) -> Handset {
  volume.create("f")
  Handset { volume }
}

fn Handset.write(edit self, offset: Size, bytes: [u8]) -> Status {
  @volume.write("f", offset, bytes)
  @bytes.grow_to(offset + bytes.size, 0)
  @bytes[offset..offset + bytes.size].copy_from(bytes)
  @status()
}

fn Handset.append(edit self, bytes: [u8]) -> Status {
  @volume.append("f", bytes)
  @bytes.extend(bytes)
  @status()
}

fn Handset.truncate(edit self, size: Size) -> Status {
  @volume.truncate("f", size)
  @bytes.truncate(size)
  @status()
}

fn Handset.status(edit self) -> Status {
  expect @volume.read_all("f") == @bytes
  Status {
    blocks: @volume.used_blocks("f"),
    is_given_up: @volume.has_given_up_on("f"),
    tries: @volume.pack_count(),
  }
}

test "cutting a photograph off ends the giving up" {
  var file = Handset.new()
  _ = file.append(noise(10 * cluster))
  expect file.truncate(524_288) == Status { blocks: 128, is_given_up: true, tries: 8 }
  expect file.truncate(524_287) == Status { blocks: 128, is_given_up: false, tries: 8 }
  _ = file.truncate(65_536)
  expect file.append(letters(4 * cluster)) == Status { blocks: 20, is_given_up: false, tries: 12 }
}

test "a truncated file stays given up on for a row of failures anywhere in it" {
  var file = Handset.new(Volume.new(256, give_up_after: 2))
  _ = file.append(letters(7 * cluster))
  start = each(0..=4) * cluster
  expect file.write(start, noise(2 * cluster)).is_given_up
  expect file.truncate(6 * cluster + 1).is_given_up
  expect not file.truncate(start + 2 * cluster - 1).is_given_up
}

test "failures that lie apart don't keep a truncated file given up on" {
  var file = Handset.new(Volume.new(256, give_up_after: 2))
  _ = file.append((noise(cluster) + letters(cluster)).repeat(2))
  expect file.append(noise(2 * cluster)).is_given_up
  expect not file.truncate(5 * cluster).is_given_up
}

test "the cluster that's cut is stored by how the file stood before" {
  var file = Handset.new(Volume.new(256, give_up_after: 2))
  _ = file.append(noise(2 * cluster))
  _ = file.write(cluster, letters(cluster))
  expect file.truncate(2 * cluster - 1) == Status { blocks: 32, is_given_up: false, tries: 2 }
  expect file.truncate(2 * cluster - 2) == Status { blocks: 17, is_given_up: false, tries: 3 }
}
