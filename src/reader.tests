import ../demo/samples
import ./packer { Packer, raw_shape }

const geometry = Geometry { block_size: 16, cluster_blocks: 8 }

// Returns a disk on which no two free blocks are neighbors, or else an empty one.
fn new_disk(is_scattered: Bool) -> Disk {
  var disk = Disk.new(16, geometry), clusters = List.filled(16, Cluster.empty())
  if not is_scattered { return disk }
  for edit cluster in clusters { disk.store(edit cluster, raw_shape(geometry, 16), ['#'; 16]) }
  for i in 0..16 by 2 { disk.discard(clusters[i]) }
  disk
}

fn put(edit disk: Disk, edit cluster: Cluster, bytes: [u8]) {
  var packer = Packer.new(geometry)
  (shape, payload) =
    packer.pack(geometry, bytes) else (raw_shape(geometry, bytes.size), bytes.list())
  disk.store(edit cluster, shape, payload)
}

fn Reader.part(edit self, disk: Disk, cluster: Cluster, from: Small, to: Small) -> List<u8> {
  var out = List.filled(to - from, u8(0xee))
  @read(disk, cluster, from, edit out)
  out
}

test "every part of a cluster reads back, whether it's raw or packed, and whole or split" {
  is_packed = each(false, true)
  is_split = each(false, true)
  bytes = if is_packed { samples.database(120) } else { samples.photo(120) }
  var disk = new_disk(is_split), cluster = Cluster.empty()
  put(edit disk, edit cluster, bytes)
  expect cluster.shape.is_packed == is_packed and (cluster.runs.size > 1) == is_split
  for from in 0..120 by 5 {
    for to in from..=120 {
      var reader = Reader.new(geometry)
      expect reader.part(disk, cluster, from, to) == bytes[from..to]
      expect reader.unpack_count == Int(is_packed)
    }
  }
}

test "reading through a cluster a byte at a time unpacks it twice" {
  bytes = samples.database(128)
  var disk = new_disk(false), cluster = Cluster.empty(), reader = Reader.new(geometry)
  put(edit disk, edit cluster, bytes)
  for at, byte in bytes { expect reader.part(disk, cluster, at, at + 1) == [byte] }
  expect reader.unpack_count == 2
}

test "a cluster that's stored again in the same blocks isn't read from the cache" {
  var disk = new_disk(false), cluster = Cluster.empty(), reader = Reader.new(geometry)
  for letter in "ab".bytes {
    put(edit disk, edit cluster, [letter; 128])
    expect reader.part(disk, cluster, 5, 6) == [letter]
  }
}
