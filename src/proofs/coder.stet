// The lemmas for the coder's round trip.
part of coder

proof fn literals_are_read_back(
  packed: [u8],
  start: Int,
  end: Int,
  text: [u8],
  done: Int,
  count: Int,
  match_count: Int,
) {
  require 0 <= done <= text.size, 0 <= match_count
  require has_literals(packed, start, end, text[done..], count, match_count)

  claim step_at(packed, start).literal_count == count and step_at(packed, start).match_at == end
  claim step_at(packed, start).gives_literals(packed, text, done)
  claim byte_at(packed, start) % 16 == min(match_count, long_count)
}

proof fn step_is_read_back(
  packed: [u8],
  start: Int,
  middle: Int,
  end: Int,
  text: [u8],
  done: Int,
  found: Match,
) {
  spec match_count = found.end - found.start - min_match

  require 0 <= done, found.is_in(text, done), spells_from(packed, end, text, found.end)
  require has_literals(packed, start, middle, text[done..], found.start - done, match_count)
  require has_match(packed, middle, end, found.distance, match_count)

  claim spells_from(packed, start, text, done)

  literals_are_read_back(packed, start, middle, text, done, found.start - done, match_count)
  step = step_at(packed, start)
  prove step.distance == found.distance and step.end == end
  prove step.match_size == found.end - found.start
  prove step.gives_match(packed, text, found.start)
}

// Unpacking can stop anywhere.
pub proof fn start_is_packed_too(packed: [u8], text: [u8], size: Int) {
  require is_packing_of(packed, text), 0 <= size <= text.size

  claim is_packing_of(packed, text[..size])

  prove every padded: List<u8> {
    if shares_start(padded, packed, packed.size) { spells(padded, text[..size]) }
  } by {
    start_is_spelled(padded, 0, text, 0, size)
  }
}

proof fn start_is_spelled(packed: [u8], at: Int, text: [u8], done: Int, size: Int) {
  require spells_from(packed, at, text, done), 0 <= size <= text.size
  decreases text.size - done

  claim spells_from(packed, at, text[..size], done)

  step = step_at(packed, at)
  if done + step.literal_count < size {
    start_is_spelled(packed, step.end, text, done + step.literal_count + step.match_size, size)
  }
}

// Two texts that start alike, and then have the same match, are alike to its end.
proof fn repeats_agree(a: [u8], b: [u8], start: Int, end: Int, distance: Int) {
  require shares_start(a, b, start)
  require repeats(a, start, end, distance), repeats(b, start, end, distance)
  decreases end - start

  claim shares_start(a, b, end)

  if start < end { repeats_agree(a, b, start, end - 1, distance) }
}

proof fn four_bytes_match(input: [u8], earlier: Int, at: Int) {
  require 0 <= earlier < at, at + 8 <= input.size
  require input.load_le32(earlier) == u32.wrap(input.load_le64(at))

  claim repeats(input, at, at + 4, at - earlier)

  prove every k in 0..4 { input[earlier + k] == input[at + k] } by bits
}

// Two words are alike in the bytes below their lowest difference.
proof fn low_bytes_match(input: [u8], earlier: Int, at: Int) {
  spec count = (input.load_le64(at) ^ input.load_le64(earlier)).trailing_zeros() / 8

  require 0 <= earlier < at, at + 8 <= input.size

  claim repeats(input, at, at + count, at - earlier)

  loaded_word_has_bytes(input, at)
  loaded_word_has_bytes(input, earlier)
  (a, b) = (input.load_le64(at), input.load_le64(earlier))
  prove every k in 0..8 {
    k >= (a ^ b).trailing_zeros() / 8 or byte_of(a, k) == byte_of(b, k)
  } by bits

  prove every k in 0..count { input[earlier + k] == input[at + k] }
}
