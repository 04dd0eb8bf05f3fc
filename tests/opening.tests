// Volumes that are saved and opened again.
import ../packfs { Geometry, ImageProblem, Run, Volume, inspect }
import ./helpers { block, cluster, give, letters, noise, small, volume_with, zeros }

test "a volume opens on just the blocks that its files need, and no fewer" {
  var volume = Volume.new(16_384)
  give(edit volume, "notes", "Ready on Monday. ".repeat(10_000))
  volume.write("notes", 9, "Friday")
  image = volume.save()

  var opened = Volume.open(image, 3)
  expect opened.block_count == 3 and opened.free_blocks() == 0 and opened.size("notes") == 170_000
  expect opened.unpack_count() == 0
  expect opened.read("notes", 0, 16) == "Ready on Friday.".bytes
  expect opened.unpack_count() == 1 and opened.pack_count() == 0
  expect opened.read_all("notes") == volume.read_all("notes")
  expect Volume.open(image, 2) fails :too_few_blocks(3)
}

test "even a file of one byte needs a block" {
  expect Volume.open(volume_with("x", 1000).save(), 0) fails :too_few_blocks(1)
  expect "{ImageProblem.too_few_blocks(1)}" == "the image's files need 1 block"
}

test "a volume with no blocks and no files opens on more" {
  image = Volume.new(0).save()
  opened = Volume.open(image, 10)
  expect image.size <= 100 and opened.names() == [] and opened.free_blocks() == 10
}

test "any name is kept" {
  names: List<Text> = ["", "é/\n", "a".repeat(70_000)]
  var volume = Volume.new(0)
  for name in names { volume.create(name) }
  expect Volume.open(volume.save(), 0).names() == names.sorted()
}

test "names are compared exactly, and listed in the order of their bytes" {
  (composed, decomposed) = ("\u{e9}", "e\u{301}")
  var volume = Volume.new(1000)
  for name in ["a", "A", "a/b", composed, decomposed] { volume.create(name) }
  expect volume.names() == ["A", "a", "a/b", decomposed, composed]
  volume.remove("a")
  expect Volume.open(volume.save(), 0).names() == ["A", "a/b", decomposed, composed]
}

test "a small image can hold a long file, whose size is known without unpacking it" {
  var volume = Volume.new(7000, Geometry { block_size: 1, cluster_blocks: 65_536 })
  volume.create("f")
  volume.write("f", 65_535_999, [0])
  image = volume.save()
  expect image.size == 20_078 and inspect(image).needed_blocks == 7000

  var opened = Volume.open(image, 7000)
  expect opened.size("f") == 65_536_000 and opened.unpack_count() == 0
  expect opened.read("f", 65_535_990, 100) == zeros(10) and opened.unpack_count() == 1
  expect opened.read_all("f") == zeros(65_536_000)
}

test "the largest and smallest settings are kept" {
  (block_size, cluster_blocks) = each((1, 1), (1, 65_536), (65_536, 1))
  geometry = Geometry { block_size, cluster_blocks }
  var volume = Volume.new(65_536 / block_size, geometry, each(1, Int.max_value()))
  give(edit volume, "f", noise(geometry.cluster_size()))
  image = volume.save()
  expect inspect(image).geometry == geometry
  expect Volume.open(image, volume.block_count).save() == image
}

test "a file stays given up on, or resumed, and its skipped clusters stay raw" {
  var volume = Volume.new(500)
  give(edit volume, "p", noise(10 * cluster))
  give(edit volume, "q", concat([noise(10 * cluster, 2), letters(14 * cluster)]))

  var opened = Volume.open(volume.save(), 1000)
  expect opened.used_blocks("p") == 160 and opened.has_given_up_on("p")
  expect opened.used_blocks("q") == 249 and not opened.has_given_up_on("q")
  expect opened.clusters("q")[10..15].all(info => not info.is_packed)
  expect opened.free_blocks() == 591
  for name in ["p", "q"] {
    expect opened.read_all(name) == volume.read_all(name)
    opened.append(name, letters(cluster))
  }

  expect opened.used_blocks("p") == 176 and opened.used_blocks("q") == 250
  expect opened.pack_count() == 1
}

fn runs_of(volume: Volume, name: Str) -> List<Run> {
  volume.clusters(name).flat_map(info => info.runs)
}

test "files are laid out afresh in the order of their names, and none is split" {
  var volume = Volume.new(6, small)
  for seed, name in ["f", "e", "d", "c", "b", "a"] { give(edit volume, name, noise(16, u64(seed))) }

  for name in ["f", "d", "b"] { volume.remove(name) }
  give(edit volume, "b", noise(48, 9))
  image = volume.save()

  var opened = Volume.open(image, 6)
  expect runs_of(opened, "a") == [Run { start: 0, count: 1 }]
  expect runs_of(opened, "b") == [Run { start: 1, count: 3 }]
  expect runs_of(opened, "c") == [Run { start: 4, count: 1 }]
  expect runs_of(opened, "e") == [Run { start: 5, count: 1 }]
  expect opened.read_all("b") == noise(48, 9) and opened.save() == image
  expect volume.free_blocks() == 0 and runs_of(volume, "b").size == 3
}
