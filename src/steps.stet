// Goes through packed bytes a step at a time, without unpacking them.
part of coder

// Reads the numbers of the step at `start`. If its literals have all of the `wanted` bytes then
// it's the last, and ends with them.
inline fn read_step(packed: [u8], start: Size, wanted: Size) -> Outline fails Damaged {
  spec step = step_at(packed, start)
  spec is_last = step.literal_count >= wanted
  spec end = if is_last { step.match_at } else { step.end }

  claim succeeds == (end <= packed.size)
  claim if succeeds {
    result.end == end
      and result.literal_count == step.literal_count
      and result.match_at == step.match_at
  }

  claim if succeeds { (result.match_count == 0) == (step.match_size == min_match) }
  claim if succeeds and not is_last {
    result.distance == step.distance and result.match_count + min_match == step.match_size
  }

  counts = Int(packed.get(start) else fail Damaged {})
  var at: Size = start + 1
  literal_count = read_count(counts / 16, packed, edit at)
  if at + literal_count > packed.size { fail Damaged {} }
  at += literal_count
  match_at = at
  if literal_count >= wanted {
    return Outline { literal_count, match_at, distance: 0, match_count: counts % 16, end: at }
  }

  distance = Int(packed.le16(at) else fail Damaged {})
  at += 2
  match_count = read_count(counts % 16, packed, edit at)
  Outline { literal_count, match_at, distance, match_count, end: at }
}

// A step without its literals. Its match has `min_match` bytes more than `match_count`.
data Outline { literal_count: Size, match_at: Size, distance: Size, match_count: Size, end: Size }

// Whether the packed bytes give exactly `size` bytes by the format, with nothing left over.
pub fn is_valid(packed: [u8], size: Size) -> Bool {
  require size <= max_input_size

  claim never panics
  claim terminates
  claim result == is_well_formed(packed, size)

  var at: Size = 0, done: Size = 0
  while done < size {
    invariant end_of_steps(packed, at, done, size) == end_of_steps(packed, 0, 0, size)

    step = read_step(packed, at, size - done) catch _ { return false }
    middle = done + step.literal_count
    done = middle + step.match_count + min_match
    if middle > size or (done > size and step.match_count > 0) { return false }
    if middle < size and not 0 < step.distance <= middle { return false }
    at = step.end
  }

  at == packed.size
}

// Cuts down the packed form of a longer text so that it describes only `kept`, which is how that
// text starts. It returns the new packed size, and never needs more room than `packed` has. The
// last step is all literals, unless a match would take fewer blocks.
pub fn cut(edit packed: [u8], kept: [u8], block_size: Size) -> Size fails Damaged {
  require 0 < kept.size <= max_input_size, 0 < block_size <= max_input_size
  proved require spells(packed, kept)

  claim never panics
  claim terminates
  claim succeeds and result <= packed.size and is_packing_of(packed[..result], kept)

  var at: Size = 0, done: Size = 0
  loop {
    decreases kept.size - done
    invariant done < kept.size and spells_from(packed, at, kept, done)
    invariant every padded: List<u8> {
      if shares_start(padded, packed, at) {
        spells(padded, kept) == spells_from(padded, at, kept, done)
          and end_of_steps(padded, 0, 0, kept.size) == end_of_steps(padded, at, done, kept.size)
      }
    }

    step = read_step(packed, at, kept.size - done)
    middle = done + step.literal_count
    end = middle + step.match_count + min_match
    if end >= kept.size {
      room = min(step.least_room_with_match(block_size), packed.size)
      return put_last_step(kept, done, edit packed[..room], at)
        else put_last_match(kept, done, middle, edit packed, at)
        else fail Damaged {}
    }

    at = step.end
    done = end
  }
}

// Where the blocks end that the step would need if it kept its match, which takes at least the two
// bytes of a distance. Literals that fit in this room take the fewest blocks, and otherwise a match
// does.
fn Outline.least_room_with_match(self, block_size: Size) -> Int {
  require block_size > 0

  (@match_at + 2).round_up(block_size)
}

// Writes the literals from `done` to `middle`, and the rest of the text as a match. That copies
// from the first place that it can, since the old distance may have been chosen for bytes that are
// gone. No match is shorter than `min_match`, so the text may end inside it.
fn put_last_match(text: [u8], done: Size, middle: Size, edit out: [u8], start: Size) -> Size? {
  require done <= middle, text.size <= max_input_size

  claim every distance: Int {
    if middle < text.size and repeats(text, middle, text.size, distance) {
      size = literals_size(middle - done) + 2 + count_size(text.size - middle - min_match)
      ends_after(result, start, size, out.size)
    }
  } by {
    prove appears_at(text[..text.size - 1], text[middle..], middle - distance)
  }

  claim if result is some(end) {
    start < end <= out.size and shares_start(out, old out, start)
  }

  claim if result is some(end) { has_last_step(out, start, end, text, done) }

  if middle >= text.size { return none }
  source = try text[..text.size - 1].find_bytes(text[middle..])
  match_count = max(text.size - middle - min_match, 0)
  at = try put_literals(text[done..], middle - done, match_count, edit out, start)
  put_match(u16(middle - source), match_count, edit out, at)
}
