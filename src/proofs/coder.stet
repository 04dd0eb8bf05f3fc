// The lemmas for the coder's round trip.
part of coder

// Unpacking can stop anywhere.
pub proof fn start_is_spelled_too(packed: [u8], text: [u8], size: Int) {
  require spells(packed, text), 0 <= size <= text.size

  claim spells(packed, text[..size])

  start_is_spelled(packed, 0, text, 0, size)
}

proof fn start_is_spelled(packed: [u8], at: Int, text: [u8], done: Int, size: Int) {
  require spells_from(packed, at, text, done), 0 <= size <= text.size
  decreases text.size - done

  claim spells_from(packed, at, text[..size], done)

  step = step_at(packed, at)
  if done + step.literal_count < size {
    start_is_spelled(packed, step.end, text, done + step.literal_count + step.match_size, size)
  }
}

// Any bytes that are well formed are the packing of some text.
pub proof fn well_formed_is_packing(packed: [u8], size: Int) {
  require is_well_formed(packed, size), size >= 0

  claim is_packing_of(packed, text_of(packed, size))

  prove every padded: List<u8> {
    if shares_start(padded, packed, packed.size) {
      spells(padded, text_of(packed, size)) and end_of_steps(padded, 0, 0, size) == packed.size
    }
  } by {
    text_is_spelled(padded, packed, 0, [], size)
  }
}

proof fn text_is_spelled(padded: [u8], packed: [u8], at: Int, start: [u8], size: Int) {
  require at >= 0, end_of_steps(packed, at, start.size, size) == packed.size
  require shares_start(padded, packed, packed.size), start.size <= size
  decreases size - start.size

  claim spells_from(padded, at, text_from(packed, at, start, size), start.size)
  claim end_of_steps(padded, at, start.size, size) == packed.size

  step = step_at(packed, at)
  if start.size + step.literal_count < size {
    prove step_at(padded, at) == step
    text_is_spelled(padded, packed, step.end, after_step(packed, at, start, size), size)
  }
}

// A packing is well formed, and is that of only one text.
pub proof fn packing_is_well_formed(packed: [u8], text: [u8]) {
  require is_packing_of(packed, text), packed.size <= max_input_size

  claim is_well_formed(packed, text.size) and text_of(packed, text.size) == text

  well_formed_is_packing(packed, text.size)
  spellings_agree(packed, 0, text_of(packed, text.size), text, 0)
}

proof fn spellings_agree(packed: [u8], at: Int, a: [u8], b: [u8], done: Int) {
  require spells_from(packed, at, a, done), spells_from(packed, at, b, done)
  require a.size == b.size, shares_start(a, b, min(done, a.size))
  decreases a.size - done

  claim a == b

  step = step_at(packed, at)
  middle = done + step.literal_count
  if middle < a.size {
    repeats_agree(a, b, middle, min(middle + step.match_size, a.size), step.distance)
    spellings_agree(packed, step.end, a, b, middle + step.match_size)
  }
}

// Two texts that start alike, and then have the same match, are alike to its end.
proof fn repeats_agree(a: [u8], b: [u8], start: Int, end: Int, distance: Int) {
  require shares_start(a, b, start)
  require repeats(a, start, end, distance), repeats(b, start, end, distance)
  decreases end - start

  claim shares_start(a, b, end)

  if start < end { repeats_agree(a, b, start, end - 1, distance) }
}

// Two words are alike in the bytes below their lowest difference.
proof fn low_bytes_match(input: [u8], earlier: Int, at: Int) {
  spec count = (input.load_le64(at) ^ input.load_le64(earlier)).trailing_zeros() / 8

  require 0 <= earlier < at, at + 8 <= input.size

  claim repeats(input, at, at + count, at - earlier)

  (a, b) = (input.load_le64(at), input.load_le64(earlier))
  prove every k in 0..8 {
    k >= (a ^ b).trailing_zeros() / 8 or byte_of(a, k) == byte_of(b, k)
  } by bits
}
