// A byte-oriented LZ77 coder for one cluster. The packed form is a series of steps, each of which
// gives some literal bytes and then repeats a match from the earlier output:
//
//   1 byte        the count of literals in its high four bits, and the match's size less 4 in the low
//   0, 1 or 3     the rest of the count of literals, if its four bits were 15
//   the literals
//   2 bytes       how far back the match starts. It may overlap its own output
//   0, 1 or 3     the rest of the match's size, if its four bits were 15
//
// The rest of a count is one byte below 255, or else 255 and then two bytes. Numbers are
// little-endian. There's no end marker: the reader knows how many bytes it wants, and stops as soon
// as it has them, even in the middle of a step.

part steps, terms/coder, proofs/coder

must not panic

// Distances and counts have to fit in 16 bits.
pub const max_input_size = 1 << 16

const min_match = 4
const long_count = 15
const wide_count = 255
const hash_bits = 13

// The search lengthens its stride for each 64 bytes without a match, so it passes over noise
// quickly. But it has to look often enough to notice when the noise ends, so there its strides
// average about 16 bytes.
const bytes_per_stride = 64
const noise_stride = 16

// Whether the packed bytes, read by the format above, begin with this text.
pub spec fn spells(packed: [u8], text: [u8]) -> Bool { spells_from(packed, 0, text, 0) }

// The packed bytes spell the text, whatever follows them. Their steps end just where it does.
pub spec fn is_packing_of(packed: [u8], text: [u8]) -> Bool {
  every padded: List<u8> {
    if shares_start(padded, packed, packed.size) {
      spells(padded, text) and end_of_steps(padded, 0, 0, text.size) == packed.size
    }
  }
}

// The packed bytes give exactly `size` bytes, and have nothing left over.
pub spec fn is_well_formed(packed: [u8], size: Int) -> Bool {
  end_of_steps(packed, 0, 0, size) == packed.size
}

// The text that well-formed bytes spell.
pub spec fn text_of(packed: [u8], size: Int) -> [u8] { text_from(packed, 0, [], size) }

// How many bytes the input packs into, when there's no limit on them.
pub spec fn packed_size(input: [u8]) -> Int {
  opaque

  claim result >= 0 and (result > 0 or input.size == 0 or input.size > max_input_size)

  size_from(input, 0, [u16(0); 1 << hash_bits])
}

// Packs the input into the start of `out`, and returns its packed size, or none if it doesn't fit.
// The rest of `out` may be overwritten too.
pub fn pack(input: [u8], edit out: [u8]) -> Size? {
  require input.size <= max_input_size

  claim never panics
  claim terminates

  // Whether it fits depends on the size of `out`, and not on what that held.
  claim (result is not none) == (packed_size(input) <= out.size)
  claim if result is some(size) { size == packed_size(input) }

  claim if result is some(size) { is_packing_of(out[..size], input) }

  var last_seen = [u16(0); 1 << hash_bits]
  var written: Size = 0, done: Size = 0
  while next_match(input, done, edit last_seen) is some(found) {
    invariant written + size_from(input, done, last_seen) == packed_size(input)
    invariant every padded: List<u8> {
      if shares_start(padded, out, written) and spells_from(padded, written, input, done) {
        spells(padded, input)
      }
    }

    invariant every padded: List<u8> {
      if shares_start(padded, out, written) {
        end_of_steps(padded, 0, 0, input.size) == end_of_steps(padded, written, done, input.size)
      }
    }

    written = try put_step(input, done, found, edit out, written)
    done = found.end
  }

  if done == input.size { return written }
  put_last_step(input, done, edit out, written)
}

// The bytes from `start` to `end` repeat those that are `distance` before them.
data Match { start: Size, end: Size, distance: Size }

spec fn Match.is_in(self, input: [u8], done: Int) -> Bool {
  done <= @start
    and @start + min_match <= @end <= input.size
    and repeats(input, @start, @end, @distance)
}

// Where each hash was last seen in the input.
type Positions = [u16; 1 << hash_bits]

// Looks for a match that starts at `done` or later.
inline fn next_match(input: [u8], done: Size, edit last_seen: Positions) -> Match? {
  require input.size <= max_input_size

  claim terminates
  claim never panics
  claim if result is some(found) { found.is_in(input, done) }

  var at: Size = max(done, 1)
  while at + 8 <= input.size {
    invariant at >= done

    word = input.load_le64(at)
    earlier = Int(replace(edit last_seen[hash(word)], u16(at)))
    if earlier >= at or input.load_le32(earlier) != u32.wrap(word) {
      // Most misses come soon after a match, and the test keeps this sum off their path.
      if at - done >= bytes_per_stride { at += bytes_skipped(at - done, word) }
      at += 1
      continue
    }

    end = match_end(input, earlier + min_match, at + min_match)
    distance = at - earlier
    while at > done and at > distance and input[at - 1] == input[at - 1 - distance] { at -= 1 }

    if end + 6 <= input.size { last_seen[hash(input.load_le64(end - 2))] = u16(end - 2) }
    return Match { start: at, end, distance }
  }

  none
}

// How many bytes the search passes over after this word, when it has gone `since` without a match.
// A repeat is found only if the search stops at the same byte of both copies. So in noise the
// bytes choose the stride: once it has stopped at one such byte, it stops at all the same ones.
inline fn bytes_skipped(since: Size, word: u64) -> Size {
  if since < bytes_per_stride * (noise_stride - 1) { return since / bytes_per_stride }
  Int(word % (2 * noise_stride))
}

// Hashes a word's low five bytes, which finds longer matches than four would.
fn hash(word: u64) -> Size {
  Int(((word <<% 24) *% 0x9e37_79b9_7f4a_7c15) >> (64 - hash_bits))
}

// Returns where the bytes from `start` on stop repeating those from `earlier` on.
inline fn match_end(input: [u8], earlier: Size, start: Size) -> Size {
  require earlier < start <= input.size

  claim start <= result <= input.size
  claim repeats(input, start, result, start - earlier)

  distance = start - earlier
  var at = start
  while at + 8 <= input.size {
    invariant repeats(input, start, at, distance)

    difference = input.load_le64(at) ^ input.load_le64(at - distance)
    proof low_bytes_match(input, at - distance, at)
    if difference != 0 { return at + difference.trailing_zeros() / 8 }
    at += 8
  }

  while at < input.size and input[at] == input[at - distance] { at += 1 }

  at
}

// Writes the literals from `done` up to a match, and then the match. Like the functions below, it
// returns where it stopped, or none if `out` is too short.
inline fn put_step(input: [u8], done: Size, found: Match, edit out: [u8], start: Size) -> Size? {
  require done <= found.start, found.start + min_match <= found.end <= input.size <= max_input_size
  require found.distance <= found.start
  proved require found.is_in(input, done)

  claim ends_after(result, start, step_size(done, found), out.size)
  claim if result is some(end) {
    start < end <= out.size and shares_start(out, old out, start)
  }

  claim if result is some(end) {
    every padded: List<u8> {
      if shares_start(padded, out, end) and spells_from(padded, end, input, found.end) {
        spells_from(padded, start, input, done)
      }
    }
  }

  claim if result is some(end) {
    every padded: List<u8> {
      if shares_start(padded, out, end) {
        end_of_steps(padded, start, done, input.size)
          == end_of_steps(padded, end, found.end, input.size)
      }
    }
  }

  count = found.start - done
  match_count = found.end - found.start - min_match
  middle = try put_literals(input[done..], count, match_count, edit out, start)
  end = try put_match(u16(found.distance), match_count, edit out, middle)

  end
}

// Writes the rest of the input as literals, with no match.
inline fn put_last_step(input: [u8], done: Size, edit out: [u8], start: Size) -> Size? {
  require done < input.size <= max_input_size

  claim ends_after(result, start, literals_size(input.size - done), out.size)
  claim if result is some(end) {
    start < end <= out.size and shares_start(out, old out, start)
  }

  claim if result is some(end) { has_last_step(out, start, end, input, done) }

  end = try put_literals(input[done..], input.size - done, 0, edit out, start)

  end
}

// Writes a step's first byte, and the first `count` bytes of `source` as its literals.
inline fn put_literals(
  source: [u8],
  count: Size,
  match_count: Size,
  edit out: [u8],
  start: Size,
) -> Size? {
  require count <= source.size <= max_input_size

  claim ends_after(result, start, literals_size(count), out.size)
  claim if result is some(end) {
    start < end <= out.size and shares_start(out, old out, start)
  }

  claim if result is some(end) { has_literals(out, start, end, source, count, match_count) }

  if start >= out.size { return none }
  out[start] = u8(min(count, long_count) * 16 + min(match_count, long_count))
  at = try put_count(count, edit out, start + 1)
  if count <= 16 and source.size >= 16 and at + 16 <= out.size {
    // A copy of a fixed size is much quicker, and the next step overwrites the excess.
    out[at..at + 16].copy_from(source[..16])
  } else {
    if at + count > out.size { return none }
    out[at..at + count].copy_from(source[..count])
  }

  at + count
}

inline fn put_match(distance: u16, count: Size, edit out: [u8], at: Size) -> Size? {
  require count <= max_input_size

  claim ends_after(result, at, 2 + count_size(count), out.size)
  claim if result is some(end) { at < end <= out.size and shares_start(out, old out, at) }
  claim if result is some(end) { has_match(out, at, end, distance, count) }

  if at + 2 > out.size { return none }
  out.store_le16(at, distance)
  put_count(count, edit out, at + 2)
}

// Writes whatever part of a count didn't fit in its four bits.
inline fn put_count(count: Size, edit out: [u8], at: Size) -> Size? {
  require count <= max_input_size, at <= out.size

  claim ends_after(result, at, count_size(count), out.size)
  claim if result is some(end) { at <= end <= out.size and shares_start(out, old out, at) }
  claim if result is some(end) { has_count(out, at, end, count) }

  if count < long_count { return at }
  rest = count - long_count
  if rest < wide_count {
    if at + 1 > out.size { return none }
    out[at] = u8(rest)
    return at + 1
  }

  if at + 3 > out.size { return none }
  out[at] = wide_count
  out.store_le16(at + 1, u16(rest))
  at + 3
}

// The packed bytes ran out, or a match pointed outside the output.
pub data Damaged {}

// Fills `out` with the first `out.size` bytes that were packed. Anything after them is ignored.
// `text` is only for a caller's proof, which says there what was packed.
pub fn unpack(packed: [u8], edit out: [u8], text: ProofOnly<List<u8>> = no_text()) fails Damaged {
  spec is_intact = spells(packed, text) and (old out).size <= text.size

  claim never panics
  claim terminates
  claim if is_intact { succeeds and shares_start(out, text, out.size) }

  var at: Size = 0, done: Size = 0
  while done < out.size {
    decreases out.size - done
    invariant if is_intact { shares_start(out, text, done) }
    invariant if is_intact and done < out.size { spells_from(packed, at, text, done) }

    counts = Int(packed.get(at) else fail Damaged {})
    at += 1
    if counts / 16 < long_count and at + 16 <= packed.size and done + 16 <= out.size {
      out[done..done + 16].copy_from(packed[at..at + 16])
      at += counts / 16
      done += counts / 16
    } else {
      count = min(read_count(counts / 16, packed, edit at), out.size - done)
      if at + count > packed.size { fail Damaged {} }
      out[done..done + count].copy_from(packed[at..at + count])
      at += count
      done += count
      if done == out.size { return }
    }

    distance = Int(packed.le16(at) else fail Damaged {})
    at += 2
    spec middle = done
    if distance == 0 or distance > done { fail Damaged {} }
    if counts % 16 < long_count and distance >= 16 and done + 32 <= out.size {
      out.copy16(done - distance, done)
      if counts % 16 + min_match > 16 { out.copy16(done - distance + 16, done + 16) }
      done += counts % 16 + min_match
    } else {
      count = min(read_count(counts % 16, packed, edit at) + min_match, out.size - done)
      repeat_start(edit out[done - distance..done + count], distance)
      done += count
    }

    proof if is_intact { repeats_agree(out, text, middle, done, distance) }
  }
}

fn no_text() -> ProofOnly<List<u8>> { proof_only([]) }

// Returns the count that begins with these four bits, and moves `at` past the rest of it.
inline fn read_count(bits: Size, packed: [u8], edit at: Size) -> Size fails Damaged {
  require bits <= long_count

  claim if succeeds { result <= long_count + 0xffff }
  claim if succeeds {
    result == count_at(packed, old at, bits) and at == count_end(packed, old at, bits)
  }

  claim if count_end(packed, old at, bits) <= packed.size { succeeds }

  if bits < long_count { return bits }
  narrow = packed.get(at) else fail Damaged {}
  at += 1
  if narrow < wide_count { return long_count + Int(narrow) }
  wide = packed.le16(at) else fail Damaged {}
  at += 2
  long_count + Int(wide)
}

// Fills the bytes with repeats of the first `period` of them, doubling the pattern with each copy.
inline fn repeat_start(edit bytes: [u8], period: Size) {
  require 0 < period <= bytes.size

  claim shares_start(bytes, old bytes, period) and repeats(bytes, period, bytes.size, period)

  var filled = period
  while filled < bytes.size {
    // What's filled so far is a whole number of repeats, so a copy of its start carries it on.
    invariant shares_start(bytes, old bytes, period) and repeats(bytes, period, filled, period)
    invariant filled == bytes.size
      or every i in 0..period { bytes[filled - period + i] == bytes[i] }

    count = min(filled, bytes.size - filled)
    bytes.copy_items(0, filled, count)
    filled += count
  }
}
