// The coder's format and its sizes, as the claims read them.
part of coder

// Both have at least `size` bytes, and those are the same.
pub spec fn shares_start(a: [u8], b: [u8], size: Int) -> Bool {
  size <= a.size and size <= b.size and every i in 0..size { a[i] == b[i] }
}

// Each byte from `start` to `end` is the same as the one that's `distance` before it.
spec fn repeats(bytes: [u8], start: Int, end: Int, distance: Int) -> Bool {
  0 < distance <= start
    and end <= bytes.size
    and every i in start..end { bytes[i] == bytes[i - distance] }
}

spec fn byte_at(packed: [u8], at: Int) -> Int {
  if 0 <= at < packed.size { packed[at] } else { 0 }
}

spec fn pair_at(packed: [u8], at: Int) -> Int {
  byte_at(packed, at) + 256 * byte_at(packed, at + 1)
}

// The count that begins with these four bits, and whose rest is at `at`.
spec fn count_at(packed: [u8], at: Int, bits: Int) -> Int {
  if bits < long_count { return bits }
  long_count
    + if byte_at(packed, at) < wide_count { byte_at(packed, at) } else { pair_at(packed, at + 1) }
}

spec fn count_end(packed: [u8], at: Int, bits: Int) -> Int {
  if bits < long_count { return at }
  at + if byte_at(packed, at) < wide_count { 1 } else { 3 }
}

// A step's numbers, and where its parts are in the packed bytes.
spec data Step {
  literals_at: Int,
  literal_count: Int,
  match_at: Int,
  distance: Int,
  match_size: Int,
  end: Int,
}

spec fn step_at(packed: [u8], at: Int) -> Step {
  claim at < result.literals_at <= result.match_at < result.end
  claim result.literal_count >= 0 and result.match_size >= min_match

  counts = byte_at(packed, at)
  literals_at = count_end(packed, at + 1, counts / 16)
  literal_count = count_at(packed, at + 1, counts / 16)
  match_at = literals_at + literal_count
  Step {
    literals_at,
    literal_count,
    match_at,
    distance: pair_at(packed, match_at),
    match_size: min_match + count_at(packed, match_at + 2, counts % 16),
    end: count_end(packed, match_at + 2, counts % 16),
  }
}

// The step's literals are the text's bytes from `done` on, as far as the text goes.
spec fn Step.gives_literals(self, packed: [u8], text: [u8], done: Int) -> Bool {
  0 <= done
    and 0 <= @literals_at
    and @literals_at + @literal_count <= packed.size
    and every i in done..min(done + @literal_count, text.size) {
      text[i] == packed[@literals_at + i - done]
    }
}

spec fn Step.gives_match(self, packed: [u8], text: [u8], done: Int) -> Bool {
  @end <= packed.size and repeats(text, done, min(done + @match_size, text.size), @distance)
}

// The steps from `at` on give the text from `done` on. It may end in the middle of one.
spec fn spells_from(packed: [u8], at: Int, text: [u8], done: Int) -> Bool {
  decreases text.size - done

  if done >= text.size { return true }
  step = step_at(packed, at)
  middle = done + step.literal_count
  if not step.gives_literals(packed, text, done) { return false }
  if middle >= text.size { return true }
  step.gives_match(packed, text, middle)
    and spells_from(packed, step.end, text, middle + step.match_size)
}

// Where the steps from `at` on stop, once they've given the bytes from `done` up to `size`. It's
// none if one copies from outside the text, or if a count says more than it has to.
spec fn end_of_steps(packed: [u8], at: Int, done: Int, size: Int) -> Int? {
  decreases size - done

  claim if result is some(end) { end >= at }

  if done >= size { return at }
  step = step_at(packed, at)
  middle = done + step.literal_count
  if middle > size or step.match_size > max(size - middle, min_match) { return none }
  if middle == size { return step.match_at }
  if not 0 < step.distance <= middle { return none }
  end_of_steps(packed, step.end, middle + step.match_size, size)
}

// The text that begins with `start`, and goes on as the steps from `at` on say.
spec fn text_from(packed: [u8], at: Int, start: [u8], size: Int) -> [u8] {
  decreases size - start.size

  claim result.size == max(size, start.size) and shares_start(result, start, start.size)

  if start.size >= size { return start }
  text_from(packed, step_at(packed, at).end, after_step(packed, at, start, size), size)
}

spec fn after_step(packed: [u8], at: Int, start: [u8], size: Int) -> [u8] {
  step = step_at(packed, at)
  count = min(step.literal_count, size - start.size)
  text = start + range_list(0, count).map(i => packed.get(step.literals_at + i) else 0)
  repeated_to(text, step.distance, min(text.size + step.match_size, size))
}

// Lengthens the text with bytes that each repeat the one that's `distance` before.
spec fn repeated_to(text: [u8], distance: Int, size: Int) -> [u8] {
  decreases size - text.size

  claim result.size == max(size, text.size) and shares_start(result, text, text.size)
  claim if 0 < distance <= text.size { repeats(result, text.size, size, distance) }

  if size <= text.size { return text }
  before = repeated_to(text, distance, size - 1)
  before + [before.get(before.size - distance) else 0]
}

// How many bytes the parts of a step take.
spec fn count_size(count: Int) -> Int {
  if count < long_count { 0 } else if count - long_count < wide_count { 1 } else { 3 }
}

spec fn literals_size(count: Int) -> Int { 1 + count_size(count) + count }

spec fn step_size(done: Int, found: Match) -> Int {
  literals_size(found.start - done) + 2 + count_size(found.end - found.start - min_match)
}

// How many bytes the input from `done` on packs into. This runs the real search, so that can be
// tuned without a change here.
spec fn size_from(input: [u8], done: Int, last_seen: Positions) -> Int {
  decreases input.size - done

  claim result >= 0 and (result > 0 or not 0 <= done < input.size <= max_input_size)

  if not 0 <= done < input.size <= max_input_size { return 0 }
  var seen = last_seen
  found = next_match(input, done, edit seen) else return literals_size(input.size - done)
  step_size(done, found) + size_from(input, found.end, seen)
}

// A writer stops `size` bytes after `start`, and returns none only if that's past its room.
spec fn ends_after(end: Int?, start: Int, size: Int, room: Int) -> Bool {
  if end is some(at) { at == start + size <= room } else { start + size > room }
}

// What `put_count`, `put_literals` and `put_match` leave between `start` and `end`.
spec fn has_count(packed: [u8], start: Int, end: Int, count: Int) -> Bool {
  bits = min(count, long_count)
  count_at(packed, start, bits) == count and count_end(packed, start, bits) == end
}

spec fn has_literals(
  packed: [u8],
  start: Int,
  end: Int,
  source: [u8],
  count: Int,
  match_count: Int,
) -> Bool {
  0 <= start < end - count
    and end <= packed.size
    and 0 <= count <= source.size
    and packed[start] == min(count, long_count) * 16 + min(match_count, long_count)
    and has_count(packed, start + 1, end - count, count)
    and every i in 0..count { packed[end - count + i] == source[i] }
}

spec fn has_match(packed: [u8], start: Int, end: Int, distance: Int, count: Int) -> Bool {
  end <= packed.size
    and pair_at(packed, start) == distance
    and has_count(packed, start + 2, end, count)
}

// The step between `start` and `end` gives all of the text from `done` on, whatever follows it.
spec fn has_last_step(packed: [u8], start: Int, end: Int, text: [u8], done: Int) -> Bool {
  every padded: List<u8> {
    if shares_start(padded, packed, end) {
      spells_from(padded, start, text, done) and end_of_steps(padded, start, done, text.size) == end
    }
  }
}
