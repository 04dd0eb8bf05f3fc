import ../demo/samples

// How many bytes a write holds in its drafts before it stores any of them.
fn File.bytes_drafted(self, edit store: Store, offset: Size, bytes: [u8]) -> Int {
  (drafts, _) = @draft_all(edit store, offset, bytes)
  drafts.sum(draft => Int(draft.payload?.size else 0))
}

test "a long gap in a file that has been given up on isn't built in memory" {
  var store = Store.new(512, Geometry { block_size: 16, cluster_blocks: 4 }), file = File.new(1)
  file.write(edit store, 0, samples.photo(64))
  expect file.is_given_up
  expect file.bytes_drafted(edit store, 100 * 64, "x") <= 64
}
