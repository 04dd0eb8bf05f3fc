// Keeps track of which blocks are free, and decides where a cluster goes.
//
// A cluster gets a single run of blocks if any gap is long enough, and otherwise is split over
// several. So every free block can be used, however scattered they are. The time that a call takes
// doesn't depend on the size of the volume.

// Blocks that lie next to each other.
pub data Run { start: Size, count: Size }

pub fn Run.end(self) -> Int { @start + @count }

// A gap is a run of free blocks. Gaps that touch are always joined.
pub type Space {
  pub readonly free_count: Size = 0,
  end_by_start: Map<Size, Size> = Map(),
  start_by_end: Map<Size, Size> = Map(),

  // Item n has the starts of the gaps of n blocks, and the last item has the longer ones too.
  starts_by_count: List<Set<Size>>,
}

// Makes a space whose blocks are all free, for clusters of up to `cluster_blocks` blocks.
pub fn Space.new(block_count: Size, cluster_blocks: Size) -> Space {
  claim result.free_count == block_count

  var space = Space { starts_by_count: List.filled(cluster_blocks + 1, Set<Size>()) }
  space.release(Run { start: 0, count: block_count })
  space
}

// Changes a cluster's runs so that they have `count` blocks. A single run stays where it is, unless
// it grows and the blocks after it are taken. A split cluster is always placed afresh, which gives
// it a chance to become whole.
pub fn Space.resize(edit self, edit runs: List<Run>, count: Size) {
  require count <= @free_count + runs.sum(run => run.count)

  claim runs.sum(run => run.count) == count
  claim @free_count + count == old @free_count + (old runs).sum(run => run.count)

  if runs.size == 1 and count > 0 and @resize_in_place(runs[0], count) {
    runs[0].count = count
    return
  }

  for run in runs { @release(run) }
  runs.clear()
  var missing = count
  while missing > 0 {
    decreases missing

    run = @take_up_to(missing)
    runs.push(run)
    missing -= run.count
  }
}

// Frees the run's tail or takes the blocks after it, and returns false if those aren't free.
fn Space.resize_in_place(edit self, run: Run, count: Size) -> Bool {
  claim @free_count == old @free_count + if result { run.count - count } else { 0 }

  if count <= run.count {
    @release(Run { start: run.start + count, count: run.count - count })
    return true
  }

  gap_end = @end_by_start.get(run.end()) else return false
  if run.start + count > gap_end { return false }
  @take_from_gap(Run { start: run.end(), count: count - run.count })
  true
}

// Takes blocks from the shortest gap that has enough, or else all of the longest gap.
fn Space.take_up_to(edit self, wanted: Size) -> Run {
  require wanted > 0

  claim 0 < result.count <= wanted and @free_count == old @free_count - result.count

  var best: Size = 0
  for count in 1..@starts_by_count.size {
    if @starts_by_count[count].is_empty() { continue }
    best = count
    if count >= wanted { break }
  }

  if best == 0 { panic("every free block is in a gap") }
  starts = @starts_by_count[best]
  run = Run { start: starts.key_at(starts.size - 1), count: min(best, wanted) }
  @take_from_gap(run)
  run
}

// Takes a run that begins where a gap does.
fn Space.take_from_gap(edit self, run: Run) {
  claim @free_count == old @free_count - run.count

  gap_end = @remove_gap(run.start)
  if run.end() < gap_end { @add_gap(run.end(), gap_end) }
  @free_count -= run.count
}

fn Space.release(edit self, run: Run) {
  claim @free_count == old @free_count + run.count

  if run.count == 0 { return }
  start = @start_by_end.get(run.start) else run.start
  if start < run.start { _ = @remove_gap(start) }
  end = if @end_by_start.has(run.end()) { @remove_gap(run.end()) } else { run.end() }
  @add_gap(start, end)
  @free_count += run.count
}

fn Space.add_gap(edit self, start: Size, end: Size) {
  @end_by_start[start] = end
  @start_by_end[end] = start
  @starts_of_gaps(end - start).add(start)
}

// Forgets the gap that starts here, and returns its end.
fn Space.remove_gap(edit self, start: Size) -> Size {
  end = @end_by_start.swap_remove(start) else panic("a gap starts here")
  @start_by_end.swap_remove(end)
  @starts_of_gaps(end - start).swap_remove(start)
  end
}

fn Space.starts_of_gaps(self, count: Size) -> edit Set<Size> {
  @starts_by_count[min(count, @starts_by_count.size - 1)]
}
