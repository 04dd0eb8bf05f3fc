// The claims are about calls that return, and this shows that these do.
test "the laws hold on a small volume" (first: List<u8>, second: List<u8>, offset: u8, at: u8) {
  var volume = Volume.new(24, packfs.Geometry { block_size: 8, cluster_blocks: 4 })
  expect shows_no_old_bytes(edit volume, "a", at, 1)
  volume.create("b")
  expect reads_back(edit volume, "a", offset, first, Write { name: "b", offset: 0, bytes: second })
  expect spares_the_rest(
    edit volume,
    Write { name: "a", offset, bytes: second },
    each("a", "b"),
    at,
  )
}
