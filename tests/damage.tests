// Images that are damaged or forged.
import ../packfs { Geometry, ImageInfo, ImageProblem, Volume, inspect }
import ./forge { ForgedCluster, ForgedFile, Forgery, sealed }

// Damage is found before the blocks are counted, and before any memory is taken for them.
fn expect_damaged(image: [u8]) {
  expect inspect(image) fails :damaged
  for block_count in [0, 3, 1 << 56] { expect Volume.open(image, block_count) fails :damaged }
}

fn image_of_notes() -> List<u8> {
  var volume = Volume.new(16_384)
  volume.create("notes")
  volume.append("notes", "Ready on Monday. ".repeat(10_000))
  volume.write("notes", 9, "Friday")
  volume.save()
}

test "an intact image says what it has and what it needs" {
  image = image_of_notes()
  expect image.size < 1000
  expect inspect(image)
    == ImageInfo { geometry: Geometry {}, block_count: 16_384, needed_blocks: 3 }
}

test "an image that's cut short or has bytes added is damaged" {
  image = image_of_notes()
  for size in 0..image.size { expect_damaged(image[..size]) }
  expect_damaged(image + [0])
  expect_damaged(image + image)
}

test "an image with any one byte changed to any other is damaged" {
  var image = image_of_notes()
  for at in 0..image.size {
    for _ in 0..255 {
      image[at] = image[at] +% 1
      expect_damaged(image)
    }

    image[at] = image[at] +% 1
  }

  expect image == image_of_notes()
}

test "it's still damaged if its size and checksum are put right after a cut or an addition" {
  image = image_of_notes()
  for size in 16..=image.size {
    if size != image.size - 4 { expect_damaged(sealed(image[..size])) }
  }
}

test "the messages say what's wrong" {
  expect "{ImageProblem.damaged}" == "the image is damaged, or is of an unknown version"
  expect "{ImageProblem.too_few_blocks(3)}" == "the image's files need 3 blocks"
}

// A forgery has clusters of 4 blocks of 16 bytes, and gives up after 2 failures.
fn raw(size: u32, block_count: u32) -> ForgedCluster {
  ForgedCluster { size, block_count, is_packed: 0, stored: List.filled(size, u8('r')) }
}

fn packed(size: u32, block_count: u32, stored: [u8]) -> ForgedCluster {
  ForgedCluster { size, block_count, is_packed: 1, stored }
}

fn with_file(
  size: u64,
  clusters: [ForgedCluster],
  is_given_up: u8 = 0,
  version: u16 = 1,
) -> List<u8> {
  Forgery { version, files: [ForgedFile { size, clusters, is_given_up }] }.image()
}

fn with_names(names: [List<u8>]) -> List<u8> {
  Forgery { files: names.map(name => ForgedFile { name }) }.image()
}

test "a forged header is refused" {
  expect inspect(Forgery { block_size: 4096, cluster_blocks: 16 }.image()).needed_blocks == 0
  for forgery in [
    Forgery { version: 0 },
    Forgery { version: 2 },
    Forgery { version: 257 },
    Forgery { block_size: 0 },
    Forgery { cluster_blocks: 0 },
    Forgery { block_size: 4096, cluster_blocks: 17 },
    Forgery { block_size: 65_537, cluster_blocks: 1 },
    Forgery { block_size: 65_536, cluster_blocks: 65_536 },
    Forgery { block_count: (1 << 56) + 1 },
    Forgery { give_up_after: 0 },
    Forgery { give_up_after: 1 << 63 },
  ] {
    expect_damaged(forgery.image())
  }
}

test "names must be valid text, in order and all different" {
  expect inspect(with_names([['a'], ['b']])).needed_blocks == 0
  expect_damaged(with_names([['a'], ['a']]))
  expect_damaged(with_names([['a'], ['b'], ['a']]))
  expect_damaged(with_names([['b'], ['a']]))
  expect_damaged(with_names([[0xff]]))
  expect_damaged(with_names([[0xed, 0xa0, 0x80]]))
}

test "a size or a count that's merely claimed is refused at once" {
  for forgery in [
    Forgery { files: [ForgedFile { size: 1 << 50 }] },
    Forgery { files: [ForgedFile { size: 1 << 50, clusters: [raw(64, 4)] }] },
    Forgery { files: [ForgedFile { size: 1 << 50, claimed_clusters: 1 << 44 }] },
    Forgery { files: [ForgedFile { size: 1 << 63 }] },
    Forgery { claimed_files: 1 << 50 },
  ] {
    expect_damaged(Forgery { ..forgery, block_count: 1 << 56 }.image())
  }
}

test "a file's clusters must add up to it, and a raw one has just the blocks that it needs" {
  expect inspect(with_file(81, [raw(64, 4), raw(17, 2)])).needed_blocks == 6
  expect_damaged(with_file(81, [raw(17, 2), raw(64, 4)]))
  expect_damaged(with_file(81, [raw(81, 6)]))
  expect_damaged(with_file(82, [raw(64, 4), raw(17, 2)]))
  expect_damaged(with_file(64, [raw(64, 4), raw(0, 0)]))
  expect_damaged(with_file(17, [raw(17, 1)]))
  expect_damaged(with_file(17, [raw(17, 3)]))
  expect_damaged(with_file(18, [ForgedCluster { ..raw(17, 2), size: 18 }]))
  expect_damaged(with_file(17, [ForgedCluster { ..raw(17, 2), is_packed: 2 }]))
}

test "the files must have fitted on their volume" {
  files: List<ForgedFile> = [ForgedFile { size: 17, clusters: [raw(17, 2)] }]
  expect inspect(Forgery { block_count: 2, files }.image()).needed_blocks == 2
  expect_damaged(Forgery { block_count: 1, files }.image())
}

// These give 30 letters.
const letters: [u8; 5] = [0x1f, 'z', 1, 0, 10]

test "a packed cluster must save a block, and its bytes must fit in the ones that it has" {
  expect inspect(with_file(30, [packed(30, 1, letters)])).needed_blocks == 1
  expect_damaged(with_file(30, [packed(30, 2, letters)]))
  expect_damaged(with_file(30, [packed(30, 0, letters)]))

  long = concat([[0xef], "abcdefghijklmn", [1, 0, 31]])
  expect inspect(with_file(64, [packed(64, 2, long)])).needed_blocks == 2
  expect_damaged(with_file(64, [packed(64, 1, long)]))
}

// An image whose second cluster should unpack to 30 bytes.
fn with_packed(stored: [u8]) -> List<u8> { with_file(94, [raw(64, 4), packed(30, 1, stored)]) }

test "packed bytes must give just their cluster, and copy only from inside it" {
  expect inspect(with_packed(letters)).needed_blocks == 5
  for size in 0..letters.size { expect_damaged(with_packed(letters[..size])) }
  expect_damaged(with_packed([0x1f, 'z', 1, 0, 9]))  // A byte too few.
  expect_damaged(with_packed([0x1f, 'z', 1, 0, 11]))  // A byte too many.
  expect_damaged(with_packed([0x1f, 'z', 1, 0, 10, 0]))  // A step too many.
  expect_damaged(with_packed([0x1f, 'z', 1, 0, 9, 0x20, 'a', 'b']))  // A literal too many.
  expect_damaged(with_packed([0x1f, 'z', 1, 0, 9, 0x11, 'a']))  // A size, but no match.
  expect_damaged(with_packed([0x1f, 'z', 2, 0, 10]))  // A copy from before the start.
  expect_damaged(with_packed([0x1f, 'z', 0, 0, 10]))  // A copy of itself.
}

test "in version 1, a file can only be given up on if it has a row of failures" {
  (failure, success) = (raw(64, 4), packed(64, 1, [0x1f, 'z', 1, 0, 44]))
  expect inspect(with_file(192, [failure, failure, success], is_given_up: 1)).needed_blocks == 9
  expect_damaged(with_file(192, [failure, failure, success], is_given_up: 2))
  expect_damaged(with_file(192, [failure, success, failure], is_given_up: 1))
  expect_damaged(with_file(127, [failure, raw(63, 4)], is_given_up: 1))
  expect_damaged(with_file(0, [], is_given_up: 1))
}

test "in version 2 it needs no row, but it still needs enough full clusters" {
  (failure, success) = (raw(64, 4), packed(64, 1, [0x1f, 'z', 1, 0, 44]))
  expect inspect(with_file(192, [failure, success, failure], 1, version: 2)).needed_blocks == 9
  expect inspect(with_file(128, [success, success], 1, version: 2)).needed_blocks == 2
  expect_damaged(with_file(127, [success, raw(63, 4)], 1, version: 2))
  expect_damaged(with_file(0, [], 1, version: 2))
}

test "an image has just the version that its files call for" {
  (failure, success) = (raw(64, 4), packed(64, 1, [0x1f, 'z', 1, 0, 44]))
  expect_damaged(with_file(128, [failure, failure], 1, version: 2))
  expect_damaged(with_file(128, [failure, success], 0, version: 2))
  expect_damaged(with_file(128, [failure, success], 1, version: each(0, 1, 3, 258)))
}

// Searching the sizes of gap for each cluster would take longer than a test may.
test "an image of very many clusters, each far smaller than it could be, opens at once" {
  clusters = List.filled(600_000, packed(65_536, 7, [0x1f, 0, 1, 0, 255, 0xec, 0xff]))
  files: List<ForgedFile> = [ForgedFile { size: 600_000 * 65_536, clusters }]
  forgery = Forgery { block_size: 1, cluster_blocks: 65_536, block_count: 5_000_000, files }
  expect Volume.open(forgery.image(), 5_000_000).free_blocks() == 800_000
}
