// Making, writing and reading files. Each other subject has its own file in tests/.
import ./demo/samples
import ./tests/helpers { block, block_counts, cluster, noise, volume_with, zeros }

test "files are created, listed and removed" {
  var volume = volume_with("hello", 4)
  volume.create("a")
  expect volume.create("f") fails :exists("f")
  expect volume.names() == ["a", "f"] and volume.free_blocks() == 3
  volume.remove("f")
  expect volume.names() == ["a"] and volume.free_blocks() == 4
  expect volume.remove("f") fails :missing("f")
  expect volume.write("f", 0, "x") fails :missing("f")
  expect volume.truncate("f", 0) fails :missing("f")
  expect volume.read_all("f") fails :missing("f")

  var buffer = [u8(0); 4]
  expect volume.read_into("f", 0, edit buffer) fails :missing("f")
  expect volume.read("f", 0, 1) fails :missing("f")
  expect volume.append("f", "x") fails :missing("f")
  expect volume.size("f") fails :missing("f")
  expect volume.used_blocks("f") fails :missing("f")
  expect volume.clusters("f") fails :missing("f")
  expect volume.has_given_up_on("f") fails :missing("f")
}

test "a problem's message names the file" {
  expect "{Problem.missing("f")}" == "there's no file named f"
  expect "{Problem.exists("f")}" == "there's already a file named f"
}

test "a volume with no blocks holds only empty files" {
  var volume = volume_with("", 0)
  expect volume.append("f", "x") fails :no_space("f")
  expect volume.read_all("f") == []
}

test "free blocks can all be used, even if no two of them are neighbors" {
  var volume = volume_with("", 40)
  for i in 0..40 {
    volume.create("{i}")
    volume.append("{i}", "{i}")
  }

  for i in 0..40 by 2 { volume.remove("{i}") }
  bytes = noise(cluster) + samples.database(cluster)
  volume.append("f", bytes)
  expect volume.free_blocks() == 0 and volume.read_all("f") == bytes
  for i in 1..40 by 2 { expect volume.read_all("{i}") == "{i}".bytes }
}

test "a file reads back at its true length, around the edges of blocks and clusters" {
  size = each(0, 1, block, block + 1, cluster - 1, cluster, cluster + 1, 2 * cluster + 5000)
  for bytes in [samples.text(size), samples.database(size), samples.photo(size)] {
    var volume = volume_with(bytes)
    expect volume.size("f") == size and volume.read_all("f") == bytes
  }
}

test "a read stops at the end of the file" {
  var volume = volume_with("hello"), buffer = [u8('.'); 4]
  expect volume.read_into("f", 3, edit buffer) == 2 and buffer[..] == "lo..".bytes
  expect volume.read_into("f", 9, edit buffer) == 0
  expect volume.read("f", 1, 1 << 56) == "ello".bytes and volume.read("f", 1 << 56, 1) == []
}

test "a small read unpacks only the clusters that it touches" {
  bytes = samples.text(4 * cluster) + samples.photo(cluster)
  (offset, count, unpacked) = each(
    (cluster, 1, 1),
    (2 * cluster - 9, 9, 1),
    (2 * cluster - 1, 2, 2),
    (4 * cluster, 9, 0),
    (9, 0, 0),
  )
  var volume = volume_with(bytes)
  expect volume.read("f", offset, count) == bytes[offset..offset + count]
  expect volume.unpack_count() == unpacked
}

test "an overwrite grows and moves a cluster, and another shrinks it, without disturbing the rest" {
  var volume = volume_with(zeros(3 * cluster))
  before = volume.clusters("f")
  patch = noise(10_000)
  volume.write("f", cluster + 100, patch)
  after = volume.clusters("f")
  expect before[1].runs == [Run { start: 1, count: 1 }]
  expect after[1].runs == [Run { start: 3, count: 3 }]
  expect after[0] == before[0] and after[2] == before[2]
  expect volume.unpack_count() == 1 and volume.pack_count() == 4
  expect volume.read_all("f") == concat([zeros(cluster + 100), patch, zeros(2 * cluster - 10_100)])

  volume.write("f", cluster + 100, zeros(10_000))
  expect volume.used_blocks("f") == 3 and volume.read_all("f") == zeros(3 * cluster)
}

test "an overwrite that no longer fits leaves the old bytes, even in the clusters that did fit" {
  var volume = volume_with(zeros(2 * cluster), 31)
  before = volume.clusters("f")
  expect volume.write("f", 0, noise(2 * cluster)) fails :no_space("f")
  expect volume.read_all("f") == zeros(2 * cluster)
  expect volume.clusters("f") == before and volume.free_blocks() == 29
}

test "on a full volume, a cluster can grow into the blocks that a later one gives up" {
  var volume = volume_with(zeros(cluster) + noise(cluster), 17)
  expect volume.free_blocks() == 0
  swapped = noise(cluster) + zeros(cluster)
  volume.write("f", 0, swapped)
  expect block_counts(volume) == [16, 1] and volume.read_all("f") == swapped
}

test "a gap reads as zeros, and not as the last customer's bytes" {
  var volume = volume_with(noise(cluster), 16)
  volume.remove("f")
  volume.create("f")
  volume.append("f", "a")
  gap = each(1, 100, 2 * cluster)
  volume.write("f", 1 + gap, "z")
  expect volume.read_all("f") == concat(["a", zeros(gap), "z"])
}

test "an empty write changes nothing, and one far past the end is refused at once" {
  var volume = volume_with("hello")
  volume.write("f", 1 << 56, "")
  expect volume.write("f", 1 << 56, "x") fails :no_space("f")
  expect volume.read_all("f") == "hello".bytes and volume.pack_count() == 0
}
