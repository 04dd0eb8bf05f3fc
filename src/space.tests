import random

fn Space.placed(edit self, count: Size) -> List<Run> {
  var runs = List<Run>()
  @resize(edit runs, count)
  runs
}

test "a cluster shrinks and grows where it is, until a neighbor forces it to move" {
  var space = Space.new(12, 4)
  var first = space.placed(3)
  expect space.placed(2) == [Run { start: 3, count: 2 }]

  space.resize(edit first, 1)
  expect first == [Run { start: 0, count: 1 }]
  space.resize(edit first, 3)
  expect first == [Run { start: 0, count: 3 }]
  space.resize(edit first, 4)
  expect first == [Run { start: 5, count: 4 }]
}

test "a cluster goes in the shortest gap that holds it" {
  var space = Space.new(12, 4)
  var first = space.placed(2)
  _ = space.placed(1)
  space.resize(edit first, 0)
  expect space.placed(1) == [Run { start: 0, count: 1 }]
}

test "a cluster is split if no gap holds it, and is joined again once one does" {
  var space = Space.new(5, 4)
  var first = space.placed(1), second = space.placed(2)
  space.resize(edit first, 3)
  expect first == [Run { start: 3, count: 2 }, Run { start: 0, count: 1 }]
  expect space.free_count == 0

  space.resize(edit second, 0)
  space.resize(edit first, 3)
  expect first == [Run { start: 0, count: 3 }]
}

// Returns a space whose gaps have these lengths, with a taken block after each.
fn space_with_gaps(counts: [Size], cluster_blocks: Size) -> Space {
  var space = Space {
    block_count: counts.sum(count => count + 1),
    starts_by_count: List.filled(cluster_blocks + 1, Set<Size>()),
  }

  var start = 0
  for count in counts {
    space.release(Run { start, count })
    start += count + 1
  }

  space
}

const most_blocks = 1 << 16

// Quadratic work would take minutes, and so go over a test's time limit.
test "the longest clusters are quickly split over short gaps of any lengths" {
  var rng = random.new(1)
  longest = each(1, 4, 300)
  gaps = List.filled_by(8 * most_blocks, _ => Size(1 + rng.below(longest)))
  var space = space_with_gaps(gaps, most_blocks), run_count = 0
  while space.free_count > 0 {
    run_count += space.placed(min(most_blocks, space.free_count)).size
  }

  expect gaps.size <= run_count <= gaps.sum()
}

type Owner = Int where 0 <= it < 8
type Count = Int where 0 <= it <= 4

test "every block is in just one cluster or one gap" (steps: List<(Owner, Count)>) {
  var space = Space.new(14, 4), clusters = List.filled(8, List<Run>())
  for (owner, count) in steps {
    if count > space.free_count + clusters[owner].sum(run => run.count) { continue }
    space.resize(edit clusters[owner], count)

    var uses = [0; 14]
    for run in clusters.flatten() {
      for block in run.start..run.end() { uses[block] += 1 }
    }

    expect space.free_count == uses.count(n => n == 0)
    for start, end in space.end_by_start {
      expect not space.end_by_start.has(end)
      for block in start..end { uses[block] += 1 }
    }

    expect uses.all(n => n == 1)
  }
}

test "a cluster stays if it can, or takes the shortest gap, or else the longest ones" (seed: u64) {
  var space = Space.new(24, 6), clusters = List.filled(8, List<Run>()), rng = random.new(seed)
  for _ in 0..100 {
    edit runs = clusters[rng.below(8)]
    before = copy runs
    var freed = copy space, no_runs = copy runs
    freed.resize(edit no_runs, 0)
    var gaps = copy freed.end_by_start, missing = rng.below(1 + min(freed.free_count, 6))
    space.resize(edit runs, missing)
    if before is [was]
        and missing > 0
        and gaps.any((start, end) => start <= was.start and was.start + missing <= end) {
      expect runs == [Run { start: was.start, count: missing }]
      continue
    }

    for run in runs {
      // Gaps that would hold any cluster are all alike.
      lengths = gaps.map((start, end) => min(end - start, 6))
      best = lengths.filter(length => length >= missing).min() else lengths.max()
      end = gaps.swap_remove(run.start) else panic("a run begins where a gap did")
      expect min(end - run.start, 6) == best and run.count == min(end - run.start, missing)
      missing -= run.count
    }
  }
}
