// A stretch of bytes that's twice in a cluster of noise, as a thumbnail may be in a photograph.
import random
import ./helpers { cluster, noise, volume_with }

// Stores the bytes as a file of their own, checks that they read back, and returns their blocks.
fn blocks_for(bytes: [u8]) -> Size {
  var volume = volume_with(bytes, 16)
  expect volume.read_all("f") == bytes
  volume.used_blocks("f")
}

test "a thumbnail that's stored twice is packed, whatever its length" {
  thumbnail = noise(each(20_000..=20_063), 2)
  expect blocks_for(concat([noise(1000), thumbnail, thumbnail])) == 6
}

test "so is one that's stored over and over" {
  bytes = noise(1000) + noise(5001, 2).repeat(13)
  expect blocks_for(bytes[..cluster]) == 2
}

// Whether a cluster of noise is packed when `size` of its bytes are at both places.
fn is_found(size: Size, first: Size, second: Size, edit rng: random.Rng) -> Bool {
  var bytes = rng.bytes(cluster)
  bytes.copy_items(first, second, size)
  blocks_for(bytes) < 16
}

// Two places for a stretch, which don't overlap.
fn draw_places(size: Size, edit rng: random.Rng) -> (Size, Size) {
  (a, b) = (rng.below(cluster - 2 * size + 1), rng.below(cluster - 2 * size + 1))
  (min(a, b), max(a, b) + size)
}

test "a stretch of 5,000 bytes or more is found at least 99 times in 100" {
  set_time_limit(120s)
  var rng = random.new(1), found_count = 0
  for _ in 0..1000 {
    size = 5000 + rng.below(25_001)
    (first, second) = draw_places(size, edit rng)
    found_count += Int(is_found(size, first, second, edit rng))
  }

  expect found_count >= 990
}

// An average would hide a place that's always missed. These have the shortest stretch, and half of
// them have it at the cluster's two ends, where the search has had longest to forget it.
test "that holds for each place by itself" {
  set_time_limit(120s)
  var rng = random.new(1)
  for i in 0..32 {
    (first, second) = if i < 16 { (0, cluster - 5000 - i) } else { draw_places(5000, edit rng) }
    var found_count = 0
    for _ in 0..100 { found_count += Int(is_found(5000, first, second, edit rng)) }
    expect found_count >= 99
  }
}
