// The claims are about calls that return, and this shows that these do.
test "the laws hold on a small volume" (first: List<u8>, second: List<u8>, offset: u8, at: u8) {
  var volume = Volume.new(24, packfs.Geometry { block_size: 8, cluster_blocks: 4 })
  expect shows_no_old_bytes(edit volume, "a", at, 1)
  volume.create("b")
  expect reads_back(edit volume, "a", offset, first, Write { name: "b", offset: 0, bytes: second })
  expect spares_the_rest(
    edit volume,
    Write { name: "a", offset, bytes: second },
    each("a", "b"),
    at,
  )
}

test "the laws of images hold on a small volume" (first: List<u8>, second: List<u8>, offset: u8) {
  var volume = Volume.new(12, packfs.Geometry { block_size: 8, cluster_blocks: 4 })
  volume.create("a")
  expect saves_nothing_refused(edit volume, "a", Write { name: "a", offset, bytes: first })
  expect leaves_no_trace(edit volume, Write { name: "b", offset: 0, bytes: second })
  expect opens_again(edit volume, each(6, 12, 99), each("a", "b"))
}

test "the laws of squeezing hold on a small volume" (first: List<u8>, gap: u8) {
  var volume = Volume.new(64, packfs.Geometry { block_size: 8, cluster_blocks: 4 }, 1)
  volume.create("a")
  volume.create("b")
  expect reads_back(edit volume, "a", 0, first, Write { name: "b", offset: 0, bytes: first })
  expect reads_back(edit volume, "a", first.size + gap, "z", Write {
    name: "b",
    offset: 0,
    bytes: [],
  })

  expect squeeze_harms_nothing(edit volume, "a", each("a", "b"))
  expect squeezes_once(edit volume, "b")
}
