// Squeezing a file, to win back the space of its skipped clusters.
import ../packfs { Volume }
import ./helpers { cluster, give, letters, noise, small }

data Outcome { freed: Size, tries: Size, blocks: Size, is_given_up: Bool }

// Squeezes a file, and checks that nothing is unpacked and that every file reads back the same.
fn squeeze(edit volume: Volume, name: Str) -> Outcome {
  var before = copy volume
  freed = volume.squeeze(name)
  expect volume.unpack_count() == before.unpack_count()
  expect volume.free_blocks() == before.free_blocks() + freed
  for other in before.names() {
    expect volume.read_all(other) == before.read_all(other)
    expect other == name or volume.clusters(other) == before.clusters(other)
  }

  Outcome {
    freed,
    tries: volume.pack_count() - before.pack_count(),
    blocks: volume.used_blocks(name),
    is_given_up: volume.has_given_up_on(name),
  }
}

test "skipped clusters are packed, and a second squeeze moves nothing" {
  var volume = Volume.new(1000)
  give(edit volume, "q", noise(10 * cluster) + letters(14 * cluster))
  expect volume.used_blocks("q") == 249 and not volume.has_given_up_on("q")
  expect squeeze(edit volume, "q")
    == Outcome { freed: 75, tries: 15, blocks: 174, is_given_up: false }
  expect volume.free_blocks() == 826

  before = volume.clusters("q")
  expect squeeze(edit volume, "q")
    == Outcome { freed: 0, tries: 10, blocks: 174, is_given_up: false }
  expect volume.clusters("q") == before
}

test "a file that's given up on is tried all through, and stays given up on" {
  var volume = Volume.new(1000)
  give(edit volume, "p", noise(8 * cluster) + letters(3 * cluster))
  expect volume.used_blocks("p") == 176 and volume.has_given_up_on("p")
  expect squeeze(edit volume, "p")
    == Outcome { freed: 45, tries: 11, blocks: 131, is_given_up: true }

  tries = volume.pack_count()
  volume.append("p", letters(cluster))
  expect volume.used_blocks("p") == 147 and volume.pack_count() == tries
}

test "it works on a full volume, and another file can use the blocks at once" {
  var volume = Volume.new(176)
  give(edit volume, "p", noise(8 * cluster) + letters(3 * cluster))
  volume.create("r")
  expect volume.append("r", "x") fails :no_space("r")
  expect squeeze(edit volume, "p").freed == 45
  volume.append("r", noise(184_320))
  expect volume.free_blocks() == 0 and volume.read_all("r") == noise(184_320)
  expect volume.read_all("p") == noise(8 * cluster) + letters(3 * cluster)
}

test "later clusters are still skipped, so a write can be refused though it would fit packed" {
  var volume = Volume.new(176)
  give(edit volume, "p", noise(8 * cluster) + letters(3 * cluster))
  expect squeeze(edit volume, "p").freed == 45
  expect volume.append("p", letters(3 * cluster)) fails :no_space("p")
  expect volume.used_blocks("p") == 131

  tries = volume.pack_count()
  volume.append("p", letters(2 * cluster))
  expect volume.used_blocks("p") == 163 and volume.pack_count() == tries
  expect squeeze(edit volume, "p").freed == 30
  expect volume.read_all("p") == noise(8 * cluster) + letters(5 * cluster)
}

test "a last cluster is tried only if it's longer than a block" {
  var volume = Volume.new(1000)
  give(edit volume, "s", noise(8 * cluster) + letters(4097))
  give(edit volume, "t", noise(8 * cluster) + letters(4096))
  expect volume.used_blocks("s") == 130 and volume.used_blocks("t") == 129
  expect squeeze(edit volume, "t") == Outcome { freed: 0, tries: 8, blocks: 129, is_given_up: true }
  expect volume.used_blocks("s") == 130
  expect squeeze(edit volume, "s") == Outcome { freed: 1, tries: 9, blocks: 129, is_given_up: true }
}

test "a sample that a squeeze packs doesn't end the giving up" {
  var volume = Volume.new(1000)
  give(edit volume, "u", noise(16 * cluster))
  volume.write("u", 15 * cluster, letters(cluster - 1))
  expect volume.used_blocks("u") == 256 and volume.has_given_up_on("u")
  expect squeeze(edit volume, "u")
    == Outcome { freed: 15, tries: 16, blocks: 241, is_given_up: true }
  expect volume.clusters("u")[15].is_packed
}

test "a file with no raw clusters takes no work, and a missing one isn't made" {
  var volume = Volume.new(1000)
  volume.create("empty")
  give(edit volume, "packed", letters(2 * cluster))
  expect squeeze(edit volume, "empty")
    == Outcome { freed: 0, tries: 0, blocks: 0, is_given_up: false }
  expect squeeze(edit volume, "packed")
    == Outcome { freed: 0, tries: 0, blocks: 2, is_given_up: false }
  expect volume.squeeze("nobody") fails :missing("nobody")
  expect volume.names() == ["empty", "packed"]
}

test "a split cluster is squeezed on a full volume" {
  var volume = Volume.new(12, small, give_up_after: 1)
  give(edit volume, "f", noise(64))
  for i in 0..8 { give(edit volume, "{i}", "{i}") }
  for i in 0..8 by 2 { volume.remove("{i}") }
  volume.append("f", noise(16) + letters(48))
  expect volume.free_blocks() == 0 and volume.clusters("f")[1].runs.size == 4
  expect squeeze(edit volume, "f") == Outcome { freed: 2, tries: 2, blocks: 6, is_given_up: true }
}

// Returns a volume whose file "f" is given up on, though a squeeze has broken its row of failures.
fn volume_with_no_row() -> Volume {
  var volume = Volume.new(1000)
  give(edit volume, "f", noise(8 * cluster) + letters(9))
  volume.write("f", 3 * cluster, letters(cluster))
  expect squeeze(edit volume, "f")
    == Outcome { freed: 15, tries: 8, blocks: 114, is_given_up: true }
  volume
}

test "a file that has lost its row of failures is saved and opened, and is still given up on" {
  var volume = volume_with_no_row()
  image = volume.save()
  expect image.le16(6) == 2 and packfs.inspect(image).needed_blocks == 114

  var opened = Volume.open(image, 1000)
  expect opened.read_all("f") == volume.read_all("f") and opened.save() == image
  opened.append("f", letters(cluster - 9))
  expect opened.has_given_up_on("f") and opened.used_blocks("f") == 129 and opened.pack_count() == 0
}

test "a truncate that shortens it ends the giving up, and its image is of version 1 again" {
  var volume = volume_with_no_row()
  volume.truncate("f", 8 * cluster + 9)
  expect volume.has_given_up_on("f")
  volume.truncate("f", 8 * cluster + 8)
  expect not volume.has_given_up_on("f") and volume.save().le16(6) == 1
}
