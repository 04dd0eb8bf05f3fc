import random
import ../demo/samples

// How many bytes a write holds in its drafts before it stores any of them.
fn File.bytes_drafted(self, edit store: Store, offset: Size, bytes: [u8]) -> Int {
  drafts = @draft_all(edit store, offset, bytes).drafts
  drafts.sum(draft => Int(draft.payload?.size else 0))
}

test "a long gap in a file that has been given up on isn't built in memory" {
  var store = Store.new(512, Geometry { block_size: 16, cluster_blocks: 4 }), file = File.new(1)
  file.write(edit store, 0, samples.photo(64))
  expect file.standing.is_given_up
  expect file.bytes_drafted(edit store, 7 * 64, "x") <= 64

  // The zeros pack from the first sample on, and only the packed bytes are held.
  (_, packed) = store.packer.pack(store.disk.geometry, zeros[..64]) else panic("zeros pack")
  expect file.bytes_drafted(edit store, 100 * 64, "x") <= 64 + 93 * packed.size
}

test "nor is one that stays raw all the way, because a cluster is a single block" {
  var store = Store.new(512, Geometry { block_size: 64, cluster_blocks: 1 }), file = File.new(1)
  file.write(edit store, 0, samples.photo(64))
  expect file.standing.is_given_up
  expect file.bytes_drafted(edit store, 100 * 64, "x") <= 64
}

test "a write holds little more than its own bytes and the clusters at its ends" (seed: u64) {
  geometry = Geometry { block_size: 64, cluster_blocks: 4 }
  var store = Store.new(1024, geometry), rng = random.new(seed)
  var file = File.new(1 + rng.below(4))
  for _ in 0..8 {
    size = 1 + rng.below(1000)
    bytes = if rng.chance(0.5) { samples.photo(size, rng.next()) } else { samples.database(size) }
    offset = rng.below(file.size + 10_000)
    gap = max(offset - file.size, 0)

    // The start of a gap is a third end, and a cluster of zeros packs into fewer than 8 bytes.
    expect file.bytes_drafted(edit store, offset, bytes)
      <= size + 3 * geometry.cluster_size() + 8 * gap / geometry.cluster_size()
    file.write(edit store, offset, bytes)
  }
}
