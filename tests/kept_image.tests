// Images like those that customers have. They must always open, so never write them afresh.
import codec
import ../packfs { Geometry, ImageInfo, Volume, inspect }
import ./helpers { letters }

fn image_from(hex: Str) -> List<u8> { codec.from_hex(hex.lines().join("")) else panic("it's hex") }

// This has raw and packed clusters, each width of count, and each way for packed bytes to end.
const version_1 = """
  7061636b667301007a020000000000001000000014000000280000000000000001000000000000000400000000000000
  000000000000000000000000000000000000000000000000000300000000000000637574240000000000000000010000
  000000000024000000200000000200000001142d0100f009303132333435363738396162636465666768696a6b6c6d6e
  180005000000000000006e6f746573aa0100000000000000020000000000000040010000180000000200000001ff0252
  65616479206f6e204d6f6e6461792e201100ff1c016a000000180000000200000001ff02792e205265616479206f6e20
  4d6f6e646111004510210400000000000000c3a92f0a4501000000000000010200000000000000400100004001000014
  00000000000102030405060708090a0b0c0d0e0f101112131415161718191a1b1c1d1e1f202122232425262728292a2b
  2c2d2e2f303132333435363738393a3b3c3d3e3f404142434445464748494a4b4c4d4e4f505152535455565758595a5b
  5c5d5e5f606162636465666768696a6b6c6d6e6f707172737475767778797a7b7c7d7e7f808182838485868788898a8b
  8c8d8e8f909192939495969798999a9b9c9d9e9fa0a1a2a3a4a5a6a7a8a9aaabacadaeafb0b1b2b3b4b5b6b7b8b9babb
  bcbdbebfc0c1c2c3c4c5c6c7c8c9cacbcccdcecfd0d1d2d3d4d5d6d7d8d9dadbdcdddedfe0e1e2e3e4e5e6e7e8e9eaeb
  ecedeeeff0f1f2f3f4f5f6f7f8f9fafbfcfdfeff000306090c0f1215181b1e2124272a2d303336393c3f4245484b4e51
  54575a5d606366696c6f7275787b7e8184878a8d909396999c9fa2a5a8abaeb1b4b7babd050000000500000001000000
  00c0c3c6c9cc4760a6dd
  """

test "an image of version 1 still opens" {
  image = image_from(version_1)
  geometry = Geometry { block_size: 16, cluster_blocks: 20 }
  expect inspect(image) == ImageInfo { geometry, block_count: 40, needed_blocks: 27 }

  var volume = Volume.open(image, 27)
  names = volume.names()
  expect names == ["", "cut", "notes", "é/\n"]
  expect names.map(name => Int(volume.used_blocks(name))) == [0, 2, 4, 21]
  expect names.map(name => volume.has_given_up_on(name)) == [false, false, false, true]
  expect volume.read_all("") == []
  expect volume.read_all("cut") == "---------0123456789abcdefghijklmn012".bytes
  expect volume.read_all("notes") == concat(["Ready on Monday. ".repeat(25), "!"])
  expect volume.read_all("é/\n")
    == List.filled_by(325, i => u8.wrap(if i < 256 { i } else { 3 * i }))
}

test "an image of version 1 is saved again as it was" {
  image = image_from(version_1)
  expect Volume.open(image, 40).save() == image
}

// Both of this one's files are given up on, and one has no row of failures.
const version_2 = """
  7061636b66730200d90000000000000008000000020000000a0000000000000002000000000000000200000000000000
  0300000000000000726f7720000000000000000102000000000000001000000010000000020000000030313233343536
  373839616263646566100000001000000002000000003031323334353637383961626364656608000000000000007371
  7565657a6564200000000000000001020000000000000010000000100000000200000000303132333435363738396162
  63646566100000000400000001000000011b7a010016da5228
  """

test "an image of version 2 still opens, and is saved again as it was" {
  image = image_from(version_2)
  geometry = Geometry { block_size: 8, cluster_blocks: 2 }
  expect inspect(image) == ImageInfo { geometry, block_count: 10, needed_blocks: 7 }

  var volume = Volume.open(image, 10)
  expect volume.names() == ["row", "squeezed"]
  expect volume.has_given_up_on("row") and volume.has_given_up_on("squeezed")
  expect volume.read_all("row") == "0123456789abcdef".repeat(2).bytes
  expect volume.read_all("squeezed") == "0123456789abcdefzzzzzzzzzzzzzzzz".bytes
  expect volume.save() == image
}

// Earlier releases left a cut cluster all of its blocks. This one stores 15 bytes in 16 of them.
const with_spare_block = """
  7061636b667301006c000000000000000100000040000000140000000000000008000000000000000100000000000000
  03000000000000006375741100000000000000000100000000000000110000000f0000001000000001c1303132333435
  3637383961620c008b0ff42b
  """

test "an image with a spare block opens in as many as it had, until that cluster is cut again" {
  image = image_from(with_spare_block)
  expect inspect(image).needed_blocks == 16 and Volume.open(image, 15) fails :too_few_blocks(16)

  var volume = Volume.open(image, 20)
  expect volume.used_blocks("cut") == 16 and volume.read_all("cut") == "0123456789ab01234".bytes
  expect volume.squeeze("cut") == 0 and volume.save() == image
  volume.truncate("cut", 14)
  expect volume.used_blocks("cut") == 14 and volume.read_all("cut") == "0123456789ab01".bytes
}

test "a write frees the spare block too, even on a full volume" {
  var volume = Volume.open(image_from(with_spare_block), 16)
  expect volume.free_blocks() == 0
  volume.write("cut", 0, letters(17))
  expect volume.used_blocks("cut") == 4 and volume.free_blocks() == 12
  expect volume.read_all("cut") == letters(17)
}
