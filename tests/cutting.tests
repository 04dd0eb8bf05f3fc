// How many blocks a cluster is left with when a truncate cuts it.
import ../packfs { inspect }
import ./helpers { noise, volume_with }

test "files that are cut down to the same bytes take the same blocks, however much was cut off" {
  seed = u64(4 * each(0..8))
  (a, b) = (noise(1000, seed), noise(1000, seed + 1))
  t = noise(20_004, seed + 2)
  c = concat([a[..8], noise(100, seed + 3)])
  bytes = concat([a, t, c, b, t, c, noise(each(0, 4096, 8192, 12_288), 99)])

  var volume = volume_with(bytes, 1000)
  volume.truncate("f", 42_116)
  expect volume.used_blocks("f") == 6 and volume.free_blocks() == 994
  expect inspect(volume.save()).needed_blocks == 6
  expect volume.read_all("f") == bytes[..42_116]
}
