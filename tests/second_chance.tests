// How a file that has been given up on comes to be tried again. Clusters are counted from 1 here.
import ../packfs { Geometry, Volume }
import ./helpers { block, cluster, letters, noise }

// A volume with one file, which is read back after every change.
type Handset { volume: Volume, bytes: List<u8> = [] }

data Status { blocks: Size, is_given_up: Bool, tries: Size }

fn Handset.new(take volume: Volume = Volume.new(1024)) -> Handset {
  volume.create("f")
  Handset { volume }
}

fn Handset.write(edit self, offset: Size, bytes: [u8]) -> Status {
  @volume.write("f", offset, bytes)
  @bytes.grow_to(offset + bytes.size, 0)
  @bytes[offset..offset + bytes.size].copy_from(bytes)
  @status()
}

fn Handset.append(edit self, bytes: [u8]) -> Status {
  @volume.append("f", bytes)
  @bytes.extend(bytes)
  @status()
}

fn Handset.truncate(edit self, size: Size) -> Status {
  @volume.truncate("f", size)
  @bytes.truncate(size)
  @status()
}

fn Handset.status(edit self) -> Status {
  expect @volume.read_all("f") == @bytes
  Status {
    blocks: @volume.used_blocks("f"),
    is_given_up: @volume.has_given_up_on("f"),
    tries: @volume.pack_count(),
  }
}

// Shows a packed cluster as "p", and a raw one as ".".
fn Handset.layout(self) -> Text {
  @volume.clusters("f").map(info => if info.is_packed { "p" } else { "." }).join("")
}

test "a sample that packs ends the giving up, and a row of failures starts it anew" {
  var file = Handset.new()
  expect file.append(noise(10 * cluster)) == Status { blocks: 160, is_given_up: true, tries: 8 }
  expect file.append(letters(14 * cluster)) == Status { blocks: 249, is_given_up: false, tries: 17 }
  expect file.layout() == "...............ppppppppp"
  expect file.write(9 * cluster, "x") == Status { blocks: 249, is_given_up: false, tries: 18 }
  expect file.write(9 * cluster, noise(cluster))
    == Status { blocks: 249, is_given_up: true, tries: 19 }
}

test "a sample is tried just when its last byte is written, even with the value that it had" {
  var file = Handset.new()
  expect file.append(noise(64 * cluster)) == Status { blocks: 1024, is_given_up: true, tries: 15 }
  expect file.write(15 * cluster, noise(block)).tries == 15
  expect file.write(1_048_575, "x") == Status { blocks: 1024, is_given_up: true, tries: 16 }
  expect file.write(1_048_575, "x").tries == 17
  for offset in [1_048_574, 1_048_576] { expect file.write(offset, "x").tries == 17 }
}

test "small appends try a sample once, as they complete it" {
  var file = Handset.new()
  _ = file.append(noise(10 * cluster))
  for _ in 0..94 { _ = file.append(letters(block)) }
  expect file.append(letters(block)) == Status { blocks: 255, is_given_up: true, tries: 8 }
  expect file.append(letters(block)) == Status { blocks: 241, is_given_up: false, tries: 9 }
}

test "a photograph that's overwritten packs from its first sample on" {
  var file = Handset.new()
  expect file.append(noise(16 * cluster)) == Status { blocks: 256, is_given_up: true, tries: 9 }
  expect file.write(0, letters(16 * cluster))
    == Status { blocks: 121, is_given_up: false, tries: 18 }
  expect file.layout() == ".......ppppppppp"
}

test "a write that fits only because it resumes isn't refused" {
  var file = Handset.new(Volume.new(249))
  _ = file.append(noise(10 * cluster))
  _ = file.append(letters(14 * cluster))
  expect file.volume.free_blocks() == 0
}

test "a refused write doesn't end the giving up, though its sample packed" {
  var file = Handset.new(Volume.new(248))
  _ = file.append(noise(10 * cluster))
  expect file.append(letters(14 * cluster)) fails :no_space("f")
  expect file.status() == Status { blocks: 160, is_given_up: true, tries: 17 }
}

test "the zeros of a gap can end the giving up" {
  var file = Handset.new(Volume.new(256, give_up_after: 2))
  expect file.append(noise(2 * cluster)) == Status { blocks: 32, is_given_up: true, tries: 2 }
  expect file.write(1_310_720, "x") == Status { blocks: 126, is_given_up: false, tries: 15 }
  expect file.layout() == ".......ppppppppppppp."
}

test "one write can give up, resume and give up again" {
  var file = Handset.new()
  bytes = concat([noise(10 * cluster), letters(6 * cluster), noise(10 * cluster)])
  expect file.append(bytes) == Status { blocks: 401, is_given_up: true, tries: 17 }
  expect file.layout() == "...............p.........."
}

test "of the packed clusters, only a sample whose last byte is written ends the giving up" {
  var file = Handset.new(Volume.new(256, give_up_after: 2))
  _ = file.append(letters(8 * cluster) + noise(2 * cluster))
  expect file.write(7 * cluster - 1, "a") == Status { blocks: 40, is_given_up: true, tries: 11 }
  expect file.write(8 * cluster - 2, "a") == Status { blocks: 40, is_given_up: true, tries: 12 }
  expect file.write(8 * cluster - 1, "a") == Status { blocks: 40, is_given_up: false, tries: 13 }
}

test "text that falls between two samples is missed" {
  var file = Handset.new()
  bytes = concat([noise(8 * cluster), letters(7 * cluster), noise(cluster)])
  expect file.append(bytes) == Status { blocks: 256, is_given_up: true, tries: 9 }
}

test "a sample isn't tried where a cluster is a single block" {
  var file = Handset.new(Volume.new(32, Geometry { cluster_blocks: 1 }))
  expect file.append(letters(32 * block)) == Status { blocks: 32, is_given_up: true, tries: 0 }
}

test "cutting a photograph off ends the giving up" {
  var file = Handset.new()
  _ = file.append(noise(10 * cluster))
  expect file.truncate(524_288) == Status { blocks: 128, is_given_up: true, tries: 8 }
  expect file.truncate(524_287) == Status { blocks: 128, is_given_up: false, tries: 8 }
  _ = file.truncate(65_536)
  expect file.append(letters(4 * cluster)) == Status { blocks: 20, is_given_up: false, tries: 12 }
}

test "a truncated file stays given up on for a row of failures anywhere in it" {
  var file = Handset.new(Volume.new(256, give_up_after: 2))
  _ = file.append(letters(7 * cluster))
  start = each(0..=4) * cluster
  expect file.write(start, noise(2 * cluster)).is_given_up
  expect file.truncate(6 * cluster + 1).is_given_up
  expect not file.truncate(start + 2 * cluster - 1).is_given_up
}

test "failures that lie apart don't keep a truncated file given up on" {
  var file = Handset.new(Volume.new(256, give_up_after: 2))
  _ = file.append((noise(cluster) + letters(cluster)).repeat(2))
  expect file.append(noise(2 * cluster)).is_given_up
  expect not file.truncate(5 * cluster).is_given_up
}

test "the cluster that's cut is stored by how the file stood before" {
  var file = Handset.new(Volume.new(256, give_up_after: 2))
  _ = file.append(noise(2 * cluster))
  _ = file.write(cluster, letters(cluster))
  expect file.truncate(2 * cluster - 1) == Status { blocks: 32, is_given_up: false, tries: 2 }
  expect file.truncate(2 * cluster - 2) == Status { blocks: 17, is_given_up: false, tries: 3 }
}

test "truncating doesn't give up on a file that has resumed, though its photograph is still there" {
  var file = Handset.new()
  _ = file.append(noise(10 * cluster) + letters(6 * cluster))
  expect file.truncate(10 * cluster) == Status { blocks: 160, is_given_up: false, tries: 9 }
}

test "truncating doesn't try a sample" {
  var file = Handset.new()
  _ = file.append(noise(17 * cluster))
  _ = file.write(15 * cluster, letters(cluster - 1))
  for size in [16 * cluster, 16 * cluster - 1] {
    expect file.truncate(size) == Status { blocks: 256, is_given_up: true, tries: 9 }
  }
}

// A photograph of this many clusters, and then just enough letters for the file to have resumed.
fn resumed_after(cluster_count: Size) -> Handset {
  var file = Handset.new(Volume.new(1000))
  expect not file.append(noise(cluster_count * cluster) + letters(8 * cluster)).is_given_up
  file
}

test "a small edit to an old photograph is tried, and doesn't give its file up again" {
  var file = resumed_after(8)
  expect file.status() == Status { blocks: 241, is_given_up: false, tries: 9 }
  expect file.write(7 * cluster, [file.bytes[7 * cluster]])
    == Status { blocks: 241, is_given_up: false, tries: 10 }
  expect file.append(letters(7 * cluster)).blocks == 248
}

test "text that takes an old photograph's place a page at a time is packed" {
  var file = resumed_after(16)
  expect file.status().blocks == 369
  for offset in 8 * cluster..15 * cluster by block {
    expect not file.write(offset, letters(block)).is_given_up
  }

  expect file.status().blocks == 264
}

test "writing all of an old photograph's cluster again does give its file up" {
  var file = resumed_after(8)
  expect file.write(7 * cluster, noise(8 * cluster)[7 * cluster..]).is_given_up
  expect file.append(letters(7 * cluster)).blocks == 353
}

test "so does a small append that makes the last failure of a row" {
  var file = Handset.new(Volume.new(1000))
  for piece in noise(8 * cluster).chunks(block) {
    expect not file.status().is_given_up
    _ = file.append(piece)
  }

  expect file.status().is_given_up
}

test "a failure that's partly written still counts in a row that ends at a later cluster" {
  var file = resumed_after(8)
  expect not file.write(7 * cluster - 1, noise(cluster)).is_given_up
  expect file.write(7 * cluster - 1, noise(cluster + 1)).is_given_up
}
