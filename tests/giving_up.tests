// When a file is given up on, what's tried while it is, and how that ends. Clusters are counted
// from 1 here.
import ../demo/samples
import ../packfs { Geometry, Volume }
import ./handset { Handset, Status }
import ./helpers {
  block, block_counts, cluster, impatient_volume, letters, noise, volume_with, zeros,
}

// What starts a giving up, and what doesn't.

test "after eight failures in a row, a file's later clusters are skipped, and other files' aren't" {
  var volume = volume_with(noise(7 * cluster))
  expect not volume.has_given_up_on("f")
  volume.append("f", noise(cluster) + zeros(2 * cluster))
  expect volume.has_given_up_on("f") and volume.pack_count() == 8
  expect volume.used_blocks("f") == 160

  volume.create("g")
  volume.append("g", zeros(cluster))
  expect volume.used_blocks("g") == 1
}

test "messages that each begin with a photograph still pack" {
  var volume = volume_with("", 512)
  for seed in 0..32 {
    volume.append("f", samples.photo(12 * block, u64(seed)) + samples.text(4 * block, u64(seed)))
  }

  expect not volume.has_given_up_on("f")
  expect volume.clusters("f").all(info => info.is_packed)
}

test "a cluster that packs wipes out the failures before it" {
  var volume = impatient_volume()
  volume.append("f", (noise(cluster) + zeros(cluster)).repeat(3))
  expect block_counts(volume) == [16, 1, 16, 1, 16, 1]
}

test "a cluster counts as one failure, however many writes fill it or change it" {
  var volume = impatient_volume()
  for piece in noise(cluster).chunks(5000) { volume.append("f", piece) }
  for offset in 0..5 { volume.write("f", offset, "x") }
  expect not volume.has_given_up_on("f")
  for piece in noise(cluster).chunks(5000) { volume.append("f", piece) }
  expect volume.has_given_up_on("f")
}

test "a raw cluster that's cut short and filled again is still one failure" {
  var volume = impatient_volume()
  volume.append("f", noise(cluster))
  volume.truncate("f", cluster - 1)
  volume.append("f", "x")
  expect not volume.has_given_up_on("f")
  volume.append("f", noise(cluster))
  expect volume.has_given_up_on("f")
}

test "a refused write isn't held against the file" {
  var volume = impatient_volume(40)
  expect volume.append("f", noise(3 * cluster)) fails :no_space("f")
  expect not volume.has_given_up_on("f")
}

test "a video is given up on even if its header is rewritten after each cluster" {
  var volume = volume_with(samples.database(cluster))
  for count in 1..=12 {
    before = volume.pack_count()
    volume.append("f", noise(cluster))
    expect volume.pack_count() - before == Int(count <= 8)
    volume.write("f", 0, [u8(count)])
  }
}

test "a database isn't given up on for a few photographs that lie far apart" {
  var volume = impatient_volume()
  volume.append("f", samples.database(8 * cluster))
  for index in [1, 5] { volume.write("f", index * cluster, noise(cluster)) }
  volume.append("f", samples.database(cluster))
  expect block_counts(volume) == [4, 16, 4, 4, 4, 16, 4, 4, 4]
}

test "a row that's written forwards gives its file up, and one that's written backwards doesn't" {
  is_forwards = each(false, true)
  var file = Handset.new(Volume.new(1000))
  _ = file.append(zeros(16 * cluster))
  for step in 0..16 {
    index = if is_forwards { step } else { 15 - step }
    _ = file.write(index * cluster, noise(cluster, u64(step)))
  }

  expect file.status() == Status { blocks: 256, is_given_up: is_forwards, tries: 32 }
}

// A photograph of this many clusters, and then just enough letters for the file to have resumed.
fn resumed_after(cluster_count: Size) -> Handset {
  var file = Handset.new(Volume.new(1000))
  expect not file.append(noise(cluster_count * cluster) + letters(8 * cluster)).is_given_up
  file
}

test "a small edit to an old photograph is tried, and doesn't give its file up again" {
  var file = resumed_after(8)
  expect file.status() == Status { blocks: 241, is_given_up: false, tries: 9 }
  expect file.write(7 * cluster, [file.bytes[7 * cluster]])
    == Status { blocks: 241, is_given_up: false, tries: 10 }
  expect file.append(letters(7 * cluster)).blocks == 248
}

test "text that takes an old photograph's place a page at a time is packed" {
  var file = resumed_after(16)
  expect file.status().blocks == 369
  for offset in 8 * cluster..15 * cluster by block {
    expect not file.write(offset, letters(block)).is_given_up
  }

  expect file.status().blocks == 264
}

test "writing all of an old photograph's cluster again does give its file up" {
  var file = resumed_after(8)
  expect file.write(7 * cluster, noise(8 * cluster)[7 * cluster..]).is_given_up
  expect file.append(letters(7 * cluster)).blocks == 353
}

test "a small append that makes the last failure of a row gives its file up" {
  var file = Handset.new(Volume.new(1000))
  for piece in noise(8 * cluster).chunks(block) {
    expect not file.status().is_given_up
    _ = file.append(piece)
  }

  expect file.status().is_given_up
}

test "a failure that's partly written still counts in a row that ends at a later cluster" {
  var file = resumed_after(8)
  expect not file.write(7 * cluster - 1, noise(cluster)).is_given_up
  expect file.write(7 * cluster - 1, noise(cluster + 1)).is_given_up
}

// What's tried while it lasts.

test "a packed cluster stays packed after the volume has given up on its file" {
  var volume = impatient_volume(33)
  volume.append("f", zeros(cluster) + noise(2 * cluster))
  volume.write("f", cluster - 1, "ab")
  expect block_counts(volume) == [1, 16, 16] and volume.has_given_up_on("f")
  expect volume.read("f", cluster - 1, 2) == "ab".bytes
}

test "a gap in a skipped cluster's last block reads as zeros" {
  var volume = impatient_volume(64)
  volume.append("f", noise(4 * cluster))
  volume.remove("f")
  volume.create("f")
  size = 3 * cluster - 20
  volume.append("f", noise(size))
  gap = each(1, 19, 20, 21)
  volume.write("f", size + gap, "z")
  expect volume.read("f", size, 100) == concat([zeros(gap), "z"])
}

test "a sample is tried just when its last byte is written, even with the value that it had" {
  var file = Handset.new()
  expect file.append(noise(64 * cluster)) == Status { blocks: 1024, is_given_up: true, tries: 15 }
  expect file.write(15 * cluster, noise(block)).tries == 15
  expect file.write(1_048_575, "x") == Status { blocks: 1024, is_given_up: true, tries: 16 }
  expect file.write(1_048_575, "x").tries == 17
  for offset in [1_048_574, 1_048_576] { expect file.write(offset, "x").tries == 17 }
}

test "small appends try a sample once, as they complete it" {
  var file = Handset.new()
  _ = file.append(noise(10 * cluster))
  for _ in 0..94 { _ = file.append(letters(block)) }
  expect file.append(letters(block)) == Status { blocks: 255, is_given_up: true, tries: 8 }
  expect file.append(letters(block)) == Status { blocks: 241, is_given_up: false, tries: 9 }
}

test "text that falls between two samples is missed" {
  var file = Handset.new()
  bytes = concat([noise(8 * cluster), letters(7 * cluster), noise(cluster)])
  expect file.append(bytes) == Status { blocks: 256, is_given_up: true, tries: 9 }
}

test "a sample isn't tried where a cluster is a single block" {
  var file = Handset.new(Volume.new(32, Geometry { cluster_blocks: 1 }))
  expect file.append(letters(32 * block)) == Status { blocks: 32, is_given_up: true, tries: 0 }
}

// How a sample ends it.

test "a sample that packs ends the giving up, and a row of failures starts it anew" {
  var file = Handset.new()
  expect file.append(noise(10 * cluster)) == Status { blocks: 160, is_given_up: true, tries: 8 }
  expect file.append(letters(14 * cluster)) == Status { blocks: 249, is_given_up: false, tries: 17 }
  expect file.layout() == "...............ppppppppp"
  expect file.write(9 * cluster, "x") == Status { blocks: 249, is_given_up: false, tries: 18 }
  expect file.write(9 * cluster, noise(cluster))
    == Status { blocks: 249, is_given_up: true, tries: 19 }
}

test "a photograph that's overwritten packs from its first sample on" {
  var file = Handset.new()
  expect file.append(noise(16 * cluster)) == Status { blocks: 256, is_given_up: true, tries: 9 }
  expect file.write(0, letters(16 * cluster))
    == Status { blocks: 121, is_given_up: false, tries: 18 }
  expect file.layout() == ".......ppppppppp"
}

test "a write that fits only because it resumes isn't refused" {
  var file = Handset.new(Volume.new(249))
  _ = file.append(noise(10 * cluster))
  _ = file.append(letters(14 * cluster))
  expect file.volume.free_blocks() == 0
}

test "a refused write doesn't end the giving up, though its sample packed" {
  var file = Handset.new(Volume.new(248))
  _ = file.append(noise(10 * cluster))
  expect file.append(letters(14 * cluster)) fails :no_space("f")
  expect file.status() == Status { blocks: 160, is_given_up: true, tries: 17 }
}

test "the zeros of a gap can end the giving up" {
  var file = Handset.new(Volume.new(256, give_up_after: 2))
  expect file.append(noise(2 * cluster)) == Status { blocks: 32, is_given_up: true, tries: 2 }
  expect file.write(1_310_720, "x") == Status { blocks: 126, is_given_up: false, tries: 15 }
  expect file.layout() == ".......ppppppppppppp."
}

test "one write can give up, resume and give up again" {
  var file = Handset.new()
  bytes = concat([noise(10 * cluster), letters(6 * cluster), noise(10 * cluster)])
  expect file.append(bytes) == Status { blocks: 401, is_given_up: true, tries: 17 }
  expect file.layout() == "...............p.........."
}

test "of the packed clusters, only a sample whose last byte is written ends the giving up" {
  var file = Handset.new(Volume.new(256, give_up_after: 2))
  _ = file.append(letters(8 * cluster) + noise(2 * cluster))
  expect file.write(7 * cluster - 1, "a") == Status { blocks: 40, is_given_up: true, tries: 11 }
  expect file.write(8 * cluster - 2, "a") == Status { blocks: 40, is_given_up: true, tries: 12 }
  expect file.write(8 * cluster - 1, "a") == Status { blocks: 40, is_given_up: false, tries: 13 }
}

// How a truncate ends it.

test "a file gets a fresh start when it's emptied" {
  var volume = impatient_volume()
  volume.append("f", noise(2 * cluster))
  expect volume.has_given_up_on("f")
  volume.truncate("f", 0)
  volume.append("f", zeros(cluster))
  expect block_counts(volume) == [1]
}

test "cutting a photograph off ends the giving up" {
  var file = Handset.new()
  _ = file.append(noise(10 * cluster))
  expect file.truncate(524_288) == Status { blocks: 128, is_given_up: true, tries: 8 }
  expect file.truncate(524_287) == Status { blocks: 128, is_given_up: false, tries: 8 }
  _ = file.truncate(65_536)
  expect file.append(letters(4 * cluster)) == Status { blocks: 20, is_given_up: false, tries: 12 }
}

test "a truncated file stays given up on for a row of failures anywhere in it" {
  var file = Handset.new(Volume.new(256, give_up_after: 2))
  _ = file.append(letters(7 * cluster))
  start = each(0..=4) * cluster
  expect file.write(start, noise(2 * cluster)).is_given_up
  expect file.truncate(6 * cluster + 1).is_given_up
  expect not file.truncate(start + 2 * cluster - 1).is_given_up
}

test "failures that lie apart don't keep a truncated file given up on" {
  var file = Handset.new(Volume.new(256, give_up_after: 2))
  _ = file.append((noise(cluster) + letters(cluster)).repeat(2))
  expect file.append(noise(2 * cluster)).is_given_up
  expect not file.truncate(5 * cluster).is_given_up
}

test "truncating doesn't give up on a file that has resumed, though its photograph is still there" {
  var file = Handset.new()
  _ = file.append(noise(10 * cluster) + letters(6 * cluster))
  expect file.truncate(10 * cluster) == Status { blocks: 160, is_given_up: false, tries: 9 }
}

test "a file that's opened from an image is given up on, and cut free, like any other" {
  var file = resumed_after(8)
  file.volume = Volume.open(file.volume.save(), 1000)
  eighth = copy file.bytes[7 * cluster..8 * cluster]
  expect file.write(7 * cluster, eighth[..1])
    == Status { blocks: 241, is_given_up: false, tries: 1 }
  expect file.write(7 * cluster, eighth) == Status { blocks: 241, is_given_up: true, tries: 2 }
  expect file.truncate(524_288) == Status { blocks: 128, is_given_up: true, tries: 2 }
  expect not file.truncate(524_287).is_given_up
}
