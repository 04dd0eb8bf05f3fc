// A stretch of bytes that's twice in a cluster of noise, as a thumbnail may be in a photograph.
import ../demo/samples
import ../packfs { Volume }

const cluster = 16 * 4096

// Stores the bytes as a file of their own, checks that they read back, and returns their blocks.
fn blocks_for(bytes: [u8]) -> Size {
  var volume = Volume.new(16)
  volume.create("f")
  volume.append("f", bytes)
  expect volume.read_all("f") == bytes
  volume.used_blocks("f")
}

test "a thumbnail that's stored twice is packed, whatever its length" {
  thumbnail = samples.photo(each(20_000..=20_063), 2)
  expect blocks_for(concat([samples.photo(1000), thumbnail, thumbnail])) == 6
}

test "so is one that's stored over and over" {
  bytes = samples.photo(1000) + samples.photo(5001, 2).repeat(13)
  expect blocks_for(bytes[..cluster]) == 2
}
