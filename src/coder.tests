import random
import ../demo/samples

fn packed(input: [u8]) -> List<u8> {
  var out = List.filled(2 * input.size + 8, u8(0))
  size = pack(input, edit out) else panic("packing never doubles its input")
  out.truncate(size)
  out
}

fn unpacked(bytes: [u8], size: Size) -> List<u8>? {
  var out = List.filled(size, u8(0xee))
  unpack(bytes, edit out) catch _ { return none }
  out
}

// This follows the format a byte at a time, so that pack and unpack can't share a mistake.
fn plainly_unpacked(bytes: [u8], size: Size) -> List<u8>? {
  var rest = bytes.reversed(), out = List<u8>()
  while out.size < size {
    counts = Int(try rest.pop())
    for _ in 0..try pop_count(counts / 16, edit rest) {
      if out.size == size { break }
      out.push(try rest.pop())
    }

    if out.size == size { break }
    distance = try pop_pair(edit rest)
    if not 1 <= distance <= out.size { return none }
    for _ in 0..4 + try pop_count(counts % 16, edit rest) {
      if out.size == size { break }
      out.push(out[out.size - distance])
    }
  }

  out
}

fn pop_count(bits: Int, edit rest: List<u8>) -> Int? {
  if bits < 15 { return bits }
  next = Int(try rest.pop())
  15 + if next < 255 { next } else { try pop_pair(edit rest) }
}

fn pop_pair(edit rest: List<u8>) -> Int? {
  low = Int(try rest.pop())
  low + 256 * Int(try rest.pop())
}

fn reads_back(input: [u8]) -> Bool {
  bytes = packed(input)
  unpacked(bytes, input.size) == input.list()
    and plainly_unpacked(bytes, input.size) == input.list()
}

test "the format, worked by hand" {
  expect packed("") == []
  expect packed("abc") == [0x30, 'a', 'b', 'c']
  expect packed("abcabcabcabc!") == [0x35, 'a', 'b', 'c', 3, 0, 0x10, '!']
  expect packed("z".repeat(30)) == [0x1f, 'z', 1, 0, 10]
  expect packed("z".repeat(276)) == [0x1f, 'z', 1, 0, 255, 0, 1]
}

test "unpacking undoes packing" (pieces: List<(List<u8>, u8)>) {
  input = pieces.flat_map(((piece, times)) => piece.repeat(1 + times % 8))
  expect reads_back(input.first_items(max_input_size))
}

test "the largest inputs read back" {
  noise = samples.photo(max_input_size)
  zeros = List.filled(max_input_size, u8(0))
  expect reads_back(noise) and reads_back(zeros)
  expect reads_back(samples.text(max_input_size))
  expect reads_back(samples.database(max_input_size))
  expect reads_back(concat([noise[..16], zeros[32..], noise[..16]]))
}

test "counts read back on both sides of each change in their width" {
  for literals in [1, 2, 7, 14, 15, 16, 17, 269, 270, 271] {
    for repeated in [4, 8, 16, 17, 18, 19, 20, 273, 274, 275] {
      pattern = samples.photo(literals)
      input = List.filled_by(literals + repeated, i => pattern[i % literals])
      expect reads_back(input) and reads_back(input + samples.photo(40, 2))
    }
  }
}

test "text and databases shrink" {
  expect packed(samples.text(max_input_size)).size < max_input_size * 6 / 10
  expect packed(samples.database(max_input_size)).size < max_input_size * 3 / 10
}

test "noise costs the bytes around it less than half a block, wherever it lies" (seed: u64) {
  var rng = random.new(seed)
  noise = samples.photo(rng.below(max_input_size), rng.next())
  size = max_input_size - noise.size
  for bytes in [samples.text(size, rng.next()), samples.database(size, rng.next())] {
    apart = packed(bytes).size + noise.size
    for at in [0, rng.below(size), size] {
      expect packed(concat([bytes[..at], noise, bytes[at..]])).size < apart + 2048
    }
  }
}

test "packing fails exactly when the room is too small" {
  input = concat([samples.photo(300), samples.database(200), "z".repeat(300), samples.text(100)])
  whole = packed(input)
  for room in 0..whole.size + 20 {
    var out = List.filled(room, u8(0))
    size = pack(input, edit out)
    expect if room < whole.size {
      size is none
    } else {
      size == whole.size and out.starts_with(whole)
    }
  }
}

test "unpacking can stop anywhere, and ignores what follows" {
  input = samples.text(300) + samples.database(200)
  padded = packed(input) + samples.photo(40)
  for size in 0..=input.size { expect unpacked(padded, size) == input[..size].list() }
}

test "input that's cut short is refused" {
  bytes = packed(samples.database(400))
  for size in 0..bytes.size { expect unpacked(bytes[..size], 400) is none }
}

test "damaged input is read as the plain version reads it" (at: u16, byte: u8) {
  var bytes = packed(samples.text(300) + samples.database(200))
  bytes[Int(at) % bytes.size] = byte
  expect unpacked(bytes, 500) == plainly_unpacked(bytes, 500)
}

// Packs the input, and cuts that down to its first `size` bytes, with `spare` more bytes of room.
// All of that is one block.
fn cut_down(input: [u8], size: Size, spare: Size = 0) -> List<u8> {
  var bytes = packed(input)
  bytes.grow_by(spare, 0xee)
  new_size = cut(edit bytes, input[..size], block_size: bytes.size)
  bytes.truncate(new_size)
  bytes
}

test "cutting, worked by hand" {
  input = "abcabcabcabc!"
  expect cut_down(input, 2) == [0x20, 'a', 'b']
  expect cut_down(input, 7) == [0x70, 'a', 'b', 'c', 'a', 'b', 'c', 'a']
  expect cut_down(input, 8) == [0x31, 'a', 'b', 'c', 3, 0]
  expect cut_down(input, 12) == [0x35, 'a', 'b', 'c', 3, 0]

  // Three more literals wouldn't fit where the distance was.
  expect cut_down("abcabcabcabc", 6) == [0x30, 'a', 'b', 'c', 3, 0]
}

test "a cut match is spelled out only if that takes no more blocks" {
  (block_size, size) = each((8, 8), (7, 6), (4, 8), (3, 6), (1, 6))
  var bytes = packed("abcabcabcabc, and more")
  expect cut(edit bytes, "abcabca", block_size) == size
}

test "a match that's cut doesn't point to the bytes that were cut off" {
  start = "the PIN=1111aaaa, or PIN=2222bbbb; so:"
  size = start.size + each(3, 4)
  expect packed(start + "PIN=1111aaaa") != packed(start + "PIN=2222bbbb")
  expect cut_down(start + "PIN=1111aaaa", size) == cut_down(start + "PIN=2222bbbb", size)
}

test "packed bytes can be cut anywhere, with no more room, and then have nothing to spare" {
  input = concat([samples.photo(300), samples.database(200), "z".repeat(300), samples.text(100)])
  for whole in 1..=input.size {
    for size in max(whole - 24, 1)..=whole {
      bytes = cut_down(input[..whole], size)
      expect plainly_unpacked(bytes, size) == input[..size].list()
      expect plainly_unpacked(bytes[..bytes.size - 1], size) is none
      expect plainly_unpacked(bytes, size + min_match) is none

      // Three bytes of room are enough never to end inside a match.
      expect plainly_unpacked(cut_down(input[..whole], size, spare: 3), size + 1) is none
    }
  }
}
