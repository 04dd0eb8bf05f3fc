// Keeps track of which blocks are free, and decides where a cluster goes.
//
// A cluster gets a single run of blocks if any gap is long enough, and otherwise is split over
// several. So every free block can be used, however scattered they are. The time that a call takes
// doesn't depend on the size of the volume.

// Blocks that lie next to each other.
pub data Run { start: Size, count: Size }

pub fn Run.end(self) -> Int { @start + @count }

pub spec fn Run.has(self, block: Int) -> Bool { @start <= block < @start + @count }

pub spec fn has_block(runs: [Run], block: Int) -> Bool {
  any run in runs { run.has(block) }
}

// No run is empty, and no two of them overlap.
pub spec fn are_apart(runs: [Run]) -> Bool {
  every j, later in runs {
    later.count > 0 and every i in 0..j {
      runs[i].start + runs[i].count <= later.start or later.start + later.count <= runs[i].start
    }
  }
}

// A gap is a run of free blocks. Gaps that touch are always joined.
pub type Space {
  pub readonly block_count: Size,
  pub readonly free_count: Size = 0,
  end_by_start: Map<Size, Size> = Map(),
  start_by_end: Map<Size, Size> = Map(),

  // Item n has the starts of the gaps of n blocks, and the last item has the longer ones too.
  starts_by_count: List<Set<Size>>,
}
  claim @starts_by_count.size >= 2
  claim @free_count == @end_by_start.entry_list().sum(gap => gap.value - gap.key)

  // The gaps are on the volume, and don't overlap.
  claim every start, end in @end_by_start { start < end <= @block_count }
  claim every start, end in @end_by_start {
    every later, _ in @end_by_start { later <= start or end <= later }
  }

  // The two indexes have every gap, and nothing else.
  claim every start, end in @end_by_start {
    @start_by_end.get(end) == start
      and @starts_by_count[min(end - start, @starts_by_count.size - 1)].has(start)
  }
  claim every end, start in @start_by_end { @end_by_start.get(start) == end }
  claim every count, starts in @starts_by_count {
    every start in starts {
      @end_by_start.get(start) is some(end) and min(end - start, @starts_by_count.size - 1) == count
    }
  }

pub spec fn Space.is_free(self, block: Int) -> Bool {
  any start, end in @end_by_start { start <= block < end }
}

// The block is on the volume, and isn't free.
pub spec fn Space.is_taken(self, block: Int) -> Bool {
  0 <= block < @block_count and not @is_free(block)
}

// Makes a space whose blocks are all free, for clusters of up to `cluster_blocks` blocks.
pub fn Space.new(block_count: Size, cluster_blocks: Size) -> Space {
  require cluster_blocks > 0

  claim result.free_count == block_count and result.block_count == block_count
  claim every block in 0..block_count { result.is_free(block) }

  var space = Space { block_count, starts_by_count: List.filled(cluster_blocks + 1, Set<Size>()) }
  space.release(Run { start: 0, count: block_count })
  space
}

// Changes a cluster's runs so that they have `count` blocks. A single run stays where it is, unless
// it grows and the blocks after it are taken. A split cluster is always placed afresh, which gives
// it a chance to become whole.
pub fn Space.resize(edit self, edit runs: List<Run>, count: Size) {
  require count <= @free_count + runs.sum(run => run.count)
  proved require are_apart(runs)
  proved require every block: Int {
    if has_block(runs, block) { @is_taken(block) }
  }

  claim never panics
  claim terminates
  claim are_apart(runs) and runs.sum(run => run.count) == count

  // The cluster gets only blocks that were free or its own, and the rest of those are now free.
  claim every block: Int {
    if has_block(runs, block) { @is_taken(block) }
  }

  claim every block: Int {
    (@is_free(block) or has_block(runs, block))
      == ((old self).is_free(block) or has_block(old runs, block))
  }

  claim @free_count + count == old @free_count + (old runs).sum(run => run.count)

  if runs.size == 1 and count > 0 and @resize_in_place(runs[0], count) {
    runs[0].count = count
    return
  }

  for i, run in runs {
    invariant @free_count == old @free_count + runs[..i].sum(done => done.count)
    invariant every block: Int {
      @is_free(block) == ((old self).is_free(block) or has_block(runs[..i], block))
    }

    @release(run)
  }

  runs.clear()
  var missing = count, longest: Size = @starts_by_count.size - 1
  while missing > 0 {
    decreases missing
    invariant missing == 0 or @has_no_gap_over(longest)
    invariant are_apart(runs) and runs.sum(run => run.count) + missing == count
    invariant @free_count + count - missing == old @free_count + (old runs).sum(run => run.count)
    invariant every block: Int {
      if has_block(runs, block) { @is_taken(block) }
    }

    // Blocks only move from the gaps to the runs.
    invariant every block: Int {
      (@is_free(block) or has_block(runs, block))
        == ((old self).is_free(block) or has_block(old runs, block))
    }

    run = @take_up_to(missing, longest)
    prove every other in runs {
      other.start + other.count <= run.start or run.start + run.count <= other.start
    } by {
      block = max(other.start, run.start)
      prove other.has(block) and run.has(block)
    }

    runs.push(run)
    missing -= run.count

    // If that wasn't enough then it was the longest gap, so the next search can start there.
    longest = run.count
  }
}

// Frees the run's tail or takes the blocks after it, and returns false if those aren't free.
fn Space.resize_in_place(edit self, run: Run, count: Size) -> Bool {
  proved require run.count > 0 and every block: Int {
    if run.has(block) { @is_taken(block) }
  }

  claim @free_count == old @free_count + if result { run.count - count } else { 0 }
  claim every block in run.start..run.start + if result { count } else { run.count } {
    @is_taken(block)
  }

  claim every block: Int {
    (@is_free(block) or run.start <= block < run.start + if result { count } else { run.count })
      == ((old self).is_free(block) or run.has(block))
  }

  prove @is_taken(run.start + run.count - 1)
  if count <= run.count {
    @release(Run { start: run.start + count, count: run.count - count })
    return true
  }

  gap_end = @end_by_start.get(run.end()) else return false
  if run.start + count > gap_end { return false }
  @take_from_gap(Run { start: run.end(), count: count - run.count })
  true
}

// Takes blocks from the shortest gap that has enough, or else all of the longest gap.
fn Space.take_up_to(edit self, wanted: Size, longest: Size) -> Run {
  require wanted > 0, 0 < longest < @starts_by_count.size
  proved require @free_count > 0 and @has_no_gap_over(longest)

  claim 0 < result.count <= min(wanted, longest) and @has_given(result, old self)
  claim result.count == wanted or @has_no_gap_over(result.count)

  // A lone gap needs no search. An image is laid out in one, and may have very many small clusters.
  var best: Size = min(if @end_by_start.size == 1 { @free_count } else { wanted }, longest)
  while best < longest and @starts_by_count[best].is_empty() { best += 1 }
  while @starts_by_count[best].is_empty() {
    invariant @starts_by_count[best].size > 0 or @has_no_gap_over(best)

    best -= 1
  }

  starts = @starts_by_count[best]
  run = Run { start: starts.key_at(starts.size - 1), count: min(best, wanted) }
  @take_from_gap(run)
  run
}

// Every gap is listed under `count` or less.
spec fn Space.has_no_gap_over(self, count: Int) -> Bool {
  every start, end in @end_by_start { min(end - start, @starts_by_count.size - 1) <= count }
}

// Takes a run that begins where a gap does.
fn Space.take_from_gap(edit self, run: Run) {
  proved require @end_by_start.get(run.start) is some(end) and run.start + run.count <= end

  claim @has_given(run, old self)

  gap_end = @remove_gap(run.start)
  if run.end() < gap_end { @add_gap(run.end(), gap_end) }
}

// The run's blocks were free before and are now taken, and no other block has changed.
spec fn Space.has_given(self, run: Run, before: Space) -> Bool {
  @free_count == before.free_count - run.count
    and (every block: Int {
      if run.has(block) { @is_taken(block) }
    })
    and every block: Int { before.is_free(block) == (@is_free(block) or run.has(block)) }
}

fn Space.release(edit self, run: Run) {
  proved require every block: Int {
    if run.has(block) { @is_taken(block) }
  }

  claim never panics
  claim @free_count == old @free_count + run.count
  claim every block: Int {
    @is_free(block) == ((old self).is_free(block) or run.has(block))
  }

  if run.count == 0 { return }
  prove @is_taken(run.start + run.count - 1)
  start = @start_by_end.get(run.start) else run.start
  if start < run.start { _ = @remove_gap(start) }
  end = if @end_by_start.has(run.end()) { @remove_gap(run.end()) } else { run.end() }
  @add_gap(start, end)
}

fn Space.add_gap(edit self, start: Size, end: Size) {
  proved require start < end and every block in start..end { @is_taken(block) }

  claim @free_count == old @free_count + end - start
  claim every block: Int {
    @is_free(block) == ((old self).is_free(block) or start <= block < end)
  }

  prove @is_taken(start) and @is_taken(end - 1)
  prove every other, other_end in @end_by_start { other_end <= start or end <= other } by {
    prove @is_free(other) and @is_free(max(other, start)) == @is_free(max(other, start))
  }

  @end_by_start[start] = end
  @start_by_end[end] = start
  @starts_of_gaps(end - start).add(start)
  proof gaps_fit(@end_by_start.entry_list(), @block_count)
  @free_count += end - start
}

// Forgets the gap that starts here, and returns its end.
fn Space.remove_gap(edit self, start: Size) -> Size {
  proved require @end_by_start.has(start)

  claim (old @end_by_start).get(start) == result
    and @free_count == old @free_count - (result - start)
  claim every other: Size {
    other == start or @end_by_start.get(other) == (old @end_by_start).get(other)
  }

  claim every block in start..result { @is_taken(block) }
  claim every block: Int {
    (old self).is_free(block) == (@is_free(block) or start <= block < result)
  }

  end = @end_by_start.swap_remove(start) else panic("a gap starts here")
  @free_count -= end - start
  @start_by_end.swap_remove(end)
  @starts_of_gaps(end - start).swap_remove(start)
  end
}

fn Space.starts_of_gaps(self, count: Size) -> edit Set<Size> {
  @starts_by_count[min(count, @starts_by_count.size - 1)]
}

// Gaps that don't overlap have no more than `limit` of the first `limit` blocks.
proof fn gaps_fit(gaps: [MapEntry<Size, Size>], limit: Int) {
  require limit >= 0, every gap in gaps { gap.key < gap.value }
  require every j, a in gaps {
    every i in 0..j { gaps[i].value <= a.key or a.value <= gaps[i].key }
  }

  decreases limit

  claim gaps.sum(gap => min(gap.value, limit) - min(gap.key, limit)) <= limit

  if limit > 0 { gaps_fit(gaps, limit - 1) }
}
