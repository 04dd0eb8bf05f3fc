// Times long files through the built package. Each job is compared with a like one that has no
// reason to be slow, so the speed of the machine doesn't matter.
import packfs { FailureLimit, Geometry, Volume }
import random
import ../demo/samples

// These files are long enough that looking through one again for each cluster takes more than this.
const allowed_ratio = 5

// A job can lose this long to other programs, so one that's quicker can't set the pace.
const least_time = 30ms

fn check(holds: Bool, what: Str) {
  if holds { return }
  Console.print("wrong answer: {what}")
  panic("a job went wrong")
}

// Runs a job on a copy of the volume.
fn time<E>(volume: Volume, job: fn(edit Volume) fails E) -> Duration fails E {
  var copied = copy volume
  start = Clock.monotonic()
  job(edit copied)
  Clock.monotonic() - start
}

// Whether a job takes about as long as its like. A busy machine can slow any one run, so it gets
// three chances.
fn keeps_pace<E>(title: Str, job: fn() -> Duration fails E, like: fn() -> Duration fails E) -> Bool
    fails E {
  for _ in 0..3 {
    (taken, expected) = (job(), like())
    Console.print("{title}: {taken.ms()} ms, against {expected.ms()} ms")
    if taken <= max(expected, least_time) * allowed_ratio { return true }
  }

  false
}

const tiny_cluster = 128

fn tiny_volume(give_up_after: FailureLimit) -> Volume {
  var volume = Volume.new(800_000, Geometry { block_size: 64, cluster_blocks: 2 }, give_up_after)
  volume.create("f")
  volume
}

// Clusters of noise, with one of zeros to end each `period` of them.
fn broken_rows(period: Size, row_count: Size) -> List<u8> {
  var bytes = samples.photo(period * row_count * tiny_cluster)
  for row in 1..=row_count {
    bytes[(row * period - 1) * tiny_cluster..][..tiny_cluster].fill(0)
  }

  bytes
}

fn time_one_append(give_up_after: FailureLimit) -> Duration {
  bytes = broken_rows(50_000, 8)
  time(tiny_volume(give_up_after), (edit volume) => {
    volume.append("f", bytes)
    check(volume.pack_count() == 400_000 and volume.used_blocks("f") == 799_992, "its blocks")
    check(not volume.has_given_up_on("f") and volume.read_all("f") == bytes, "its bytes")
  })
}

type Order = appended | appended_with_header | overwritten | overwritten_backwards

// Writes 120,000 clusters in pieces of drawn sizes, with rows that fall just short of `period`.
fn time_pieces(order: Order, period: Size, give_up_after: FailureLimit) -> Duration {
  bytes = concat([[0; tiny_cluster], broken_rows(period, 120_000 / period)])
  var start = tiny_volume(give_up_after), rng = random.new(1), pieces = List<(Size, Size)>()
  var at: Size = 0
  while at < bytes.size {
    end = min(at + 1 + rng.below(3 * tiny_cluster), bytes.size)
    pieces.push((at, end))
    at = end
  }

  if order is :overwritten | :overwritten_backwards { start.append("f", bytes) }
  if order is :overwritten_backwards { pieces.reverse() }
  time(start, (edit volume) => {
    for (from, to) in pieces {
      volume.write("f", from, bytes[from..to])
      if order is :appended_with_header { volume.write("f", 0, [0]) }
    }

    check(not volume.has_given_up_on("f") and volume.read_all("f") == bytes, "its bytes")
  })
}

// Cuts off 100,000 clusters one at a time, from a file whose only failures are its first 8.
fn time_truncates(give_up_after: FailureLimit) -> Duration {
  var start = Volume.new(101_000, Geometry { block_size: 512, cluster_blocks: 8 }, give_up_after)
  noise = samples.photo(8 * 4096)
  start.create("f")
  start.write("f", 100_000 * 4096 - 1, [0])
  start.write("f", 0, noise)
  time(start, (edit volume) => {
    for count in reverse 8..100_000 {
      volume.truncate("f", count * 4096)
      check(volume.has_given_up_on("f") == (give_up_after == 8), "its giving up")
    }

    check(volume.used_blocks("f") == 64 and volume.read_all("f") == noise, "what's left")
    volume.truncate("f", noise.size - 1)
    check(not volume.has_given_up_on("f"), "the end of its giving up")
  })
}

// What happens to a given-up file before it's shortened, or between the steps.
type History = plain | reopened | squeezed | row_rewritten | header_rewritten

// Cuts drawn sizes off 100,000 clusters. They're zeros, apart from a row of failures at a drawn
// place in the first quarter, and `tail_count` more at the end.
fn time_shortening(history: History, tail_count: Size, give_up_after: FailureLimit) -> Duration {
  var start = tiny_volume(give_up_after), rng = random.new(u64(Int(history)))
  row = samples.photo(10_000 * tiny_cluster)
  row_at = rng.below(15_000) * tiny_cluster
  start.write("f", (100_000 - tail_count) * tiny_cluster - 1, [0])
  start.write("f", row_at, row)
  start.append("f", samples.photo(tail_count * tiny_cluster))
  if history is :reopened { start = Volume.open(start.save(), start.block_count) }
  if history is :squeezed { _ = start.squeeze("f") }
  time(start, (edit volume) => {
    while volume.size("f") > row_at + row.size + 4 * tiny_cluster {
      volume.truncate("f", volume.size("f") - 2 - rng.below(3 * tiny_cluster))
      if history is :row_rewritten { volume.write("f", row_at, row[..tiny_cluster]) }
      if history is :header_rewritten { volume.write("f", 0, [0]) }
    }

    check(volume.has_given_up_on("f") == (give_up_after <= 10_000), "its giving up")
  })
}

fn main() -> u8 {
  var results: List<Bool> = [
    keeps_pace("one append", () => time_one_append(50_000), () => time_one_append(1 << 40)),
    keeps_pace("truncates", () => time_truncates(8), () => time_truncates(1 << 40)),
  ]

  // Long rows cost no more than short ones, whether or not the limit is within their reach.
  for order in Order.all {
    for limit in [30_000, 1 << 40] {
      results.push(
        keeps_pace(
          "{order}, giving up after {limit}",
          () => time_pieces(order, 30_000, limit),
          () => time_pieces(order, 8, 8),
        )
      )
    }
  }

  // Shortening a file costs no more for being given up on, wherever its rows are and however long.
  for history in History.all {
    for (tail_count, limit) in [(0, 8), (50_000, 10_000)] {
      results.push(
        keeps_pace(
          "shortened ({history}), giving up after {limit}",
          () => time_shortening(history, tail_count, limit),
          () => time_shortening(history, tail_count, 1 << 40),
        )
      )
    }
  }

  if results.has(false) { 1 } else { 0 }
}
