// What a truncate leaves of a file, on its volume and in an image. giving_up.tests has what it does
// to a giving up.
import ../demo/samples
import ../packfs { Geometry, Volume, inspect }
import ./handset { Handset, Status }
import ./helpers { block, cluster, give, letters, noise, small, volume_with, zeros }

test "truncating frees blocks, and the bytes that were cut off never come back" {
  size = each(0, 1, block + 1, cluster, cluster + 9, 2 * cluster)
  for bytes in [samples.text(2 * cluster), samples.photo(2 * cluster)] {
    var volume = volume_with(bytes)
    volume.truncate("f", 3 * cluster)
    volume.truncate("f", size)
    expect volume.free_blocks() == volume_with(bytes[..size]).free_blocks()
    volume.write("f", size + 50, "z")
    expect volume.read_all("f") == concat([bytes[..size], zeros(50), "z"])
  }
}

test "a full volume can truncate a file even where the shorter one packs worse" {
  bytes = "0123456789ab".repeat(5)
  var volume = Volume.new(1, small)
  volume.create("f")
  expect volume.append("f", bytes[..17]) fails :no_space("f")
  volume.append("f", bytes)
  volume.truncate("f", 17)
  expect volume.read_all("f") == bytes[..17].bytes
}

test "writing the same bytes into that cluster packs it afresh, and so needs another block" {
  var file = Handset.new(Volume.new(1, small))
  _ = file.append("0123456789ab".repeat(5))
  _ = file.truncate(17)
  expect file.write(0, "0") fails :no_space("f")
  file.volume = Volume.open(file.volume.save(), 2)
  expect file.write(0, "0").blocks == 2
}

test "files that are cut down to the same bytes take the same blocks, however much was cut off" {
  seed = u64(4 * each(0..8))
  (a, b) = (noise(1000, seed), noise(1000, seed + 1))
  t = noise(20_004, seed + 2)
  c = concat([a[..8], noise(100, seed + 3)])
  bytes = concat([a, t, c, b, t, c, noise(each(0, 4096, 8192, 12_288), 99)])

  var volume = volume_with(bytes, 1000)
  volume.truncate("f", 42_116)
  expect volume.used_blocks("f") == 6 and volume.free_blocks() == 994
  expect inspect(volume.save()).needed_blocks == 6
  expect volume.read_all("f") == bytes[..42_116]
}

test "the cluster that's cut is stored by how the file stood before" {
  var file = Handset.new(Volume.new(256, give_up_after: 2))
  _ = file.append(noise(2 * cluster))
  _ = file.write(cluster, letters(cluster))
  expect file.truncate(2 * cluster - 1) == Status { blocks: 32, is_given_up: false, tries: 2 }
  expect file.truncate(2 * cluster - 2) == Status { blocks: 17, is_given_up: false, tries: 3 }
}

test "truncating doesn't try a sample" {
  var file = Handset.new()
  _ = file.append(noise(17 * cluster))
  _ = file.write(15 * cluster, letters(cluster - 1))
  for size in [16 * cluster, 16 * cluster - 1] {
    expect file.truncate(size) == Status { blocks: 256, is_given_up: true, tries: 9 }
  }
}

test "a cluster that was cut opens in its one block, though packing it afresh would take two" {
  var volume = Volume.new(1, small)
  give(edit volume, "f", "0123456789ab".repeat(5))
  volume.truncate("f", 17)
  var opened = Volume.open(volume.save(), 1)
  expect opened.clusters("f")[0].is_packed and opened.read_all("f") == "0123456789ab01234".bytes
}

// The image of a full volume with one file, which is cut where packing it afresh wouldn't fit.
fn image_after_cut(bytes: [u8], size: Size, geometry: Geometry) -> List<u8> {
  var volume = Volume.new(1, geometry)
  volume.create("f")
  expect volume.append("f", bytes[..size]) fails :no_space("f")
  volume.append("f", bytes)
  volume.truncate("f", size)
  expect volume.read_all("f") == bytes[..size]
  volume.save()
}

test "packed bytes don't say how long a match was before it was cut" {
  expect image_after_cut("0123456789ab".repeat(5), 17, small)
    == image_after_cut("0123456789ab".repeat(4), 17, small)
}

test "nor which bytes it went on to copy, even with no room to spell out the ones that are left" {
  start = "------------the PIN=1111aaaa, or PIN=2222bbbb; so:"
  geometry = Geometry { block_size: 44, cluster_blocks: 2 }  // Both texts pack into just 44 bytes.
  size = start.size + each(3, 4)
  expect image_after_cut(start + "PIN=1111aaaa", size, geometry)
    == image_after_cut(start + "PIN=2222bbbb; so", size, geometry)
}

test "nor what came after it" {
  geometry = Geometry { block_size: 20, cluster_blocks: 4 }
  start = "0123456789abcd".repeat(2)
  expect image_after_cut(start + "42", 21, geometry) == image_after_cut(start, 21, geometry)
}
