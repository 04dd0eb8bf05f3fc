// Copies bytes to and from a cluster's runs, as if their blocks lay next to each other.
import ./space { Run, are_apart, has_block }

// The runs' blocks, taken in order, begin with `stored`.
pub spec fn runs_hold(disk: [u8], runs: [Run], block_size: Int, stored: [u8]) -> Bool {
  every i in 0..runs.size {
    run_holds(disk, runs[i], block_size, stored, offset_of(runs, i, block_size))
  }
}

// The run has as much of `stored`, from `offset` on, as fits in it.
spec fn run_holds(disk: [u8], run: Run, block_size: Int, stored: [u8], offset: Int) -> Bool {
  start = run.start * block_size
  every address in start..start + min(run.count * block_size, stored.size - offset) {
    0 <= offset and 0 <= address < disk.size and disk[address] == stored[offset + address - start]
  }
}

// How many bytes the first `count` runs hold.
spec fn offset_of(runs: [Run], count: Int, block_size: Int) -> Int {
  require 0 <= count <= runs.size

  runs[..count].sum(run => run.count) * block_size
}

// `after` has the payload at `offset`, and everywhere else it has what `before` did.
pub spec fn is_patched(after: [u8], before: [u8], offset: Int, payload: [u8]) -> Bool {
  every at, byte in after {
    if offset <= at < offset + payload.size {
      byte == payload[at - offset]
    } else {
      at < before.size and byte == before[at]
    }
  }
}

// The runs are on the disk, and no sum of their sizes can overflow.
pub spec fn are_on(disk: [u8], runs: [Run], block_size: Int) -> Bool {
  runs.sum(run => run.count) * block_size <= 1 << 32
    and every run in runs { (run.start + run.count) * block_size <= disk.size }
}

// Puts the payload `offset` bytes into the runs.
pub fn copy_in(edit disk: [u8], runs: [Run], block_size: Size, offset: Size, payload: [u8]) {
  proved require block_size > 0 and are_apart(runs) and are_on(disk, runs, block_size)

  claim never panics
  claim every address in 0..disk.size {
    has_block(runs, address / block_size) or disk[address] == (old disk)[address]
  }

  claim every i in 0..runs.size {
    is_copied_in(
      disk,
      old disk,
      runs[i],
      block_size,
      offset - offset_of(runs, i, block_size),
      payload,
    )
  }

  var run_offset = 0
  for i, run in runs {
    invariant run_offset == offset_of(runs, i, block_size)
    invariant every address in 0..disk.size {
      has_block(runs[..i], address / block_size) or disk[address] == (old disk)[address]
    }

    if span_in(run, block_size, offset - run_offset, payload.size) is some(span) {
      Span { address, done, size } = span
      disk[address..address + size].copy_from(payload[done..done + size])
    }

    proof addresses_are_in_blocks(run, block_size)

    prove every j in 0..i {
      is_copied_in(
        disk,
        old disk,
        runs[j],
        block_size,
        offset - offset_of(runs, j, block_size),
        payload,
      )
    }

    run_offset += run.count * block_size
  }
}

// The run has its part of a payload that starts `offset` bytes into it, and is otherwise unchanged.
spec fn is_copied_in(
  disk: [u8],
  before: [u8],
  run: Run,
  block_size: Int,
  offset: Int,
  payload: [u8],
) -> Bool {
  start = run.start * block_size
  every address in start..start + run.count * block_size {
    at = address - start - offset
    if 0 <= at < payload.size {
      disk.get(address) == payload[at]
    } else {
      disk.get(address) == before.get(address)
    }
  }
}

// Fills `out` with what's `offset` bytes into the runs.
pub fn copy_out(disk: [u8], runs: [Run], block_size: Size, offset: Size, edit out: [u8]) {
  spec capacity = runs.sum(run => run.count) * block_size

  proved require block_size > 0 and are_on(disk, runs, block_size)

  claim never panics
  claim every stored: List<u8> {
    if runs_hold(disk, runs, block_size, stored) {
      every at in 0..min(out.size, min(capacity, stored.size) - offset) {
        out[at] == stored[offset + at]
      }
    }
  }

  var run_offset = 0
  for i, run in runs {
    invariant run_offset == offset_of(runs, i, block_size)

    // The bytes that come from the earlier runs are in place.
    invariant every stored: List<u8> {
      if runs_hold(disk, runs, block_size, stored) {
        every at in 0..min(out.size, min(run_offset, stored.size) - offset) {
          out[at] == stored[offset + at]
        }
      }
    }

    if span_in(run, block_size, offset - run_offset, out.size) is some(span) {
      Span { address, done, size } = span
      out[done..done + size].copy_from(disk[address..address + size])
    }

    run_offset += run.count * block_size
  }
}

// The part of some bytes that's in one run: its address on the disk, how many of the bytes came
// before it, and its size.
data Span { address: Size, done: Size, size: Size }

// Finds the run's part of `size` bytes that start `offset` bytes into it, or before it if that's
// negative.
inline fn span_in(run: Run, block_size: Size, offset: Int, size: Size) -> Span? {
  from = max(offset, 0)
  to = min(offset + size, run.count * block_size)
  if from >= to { return none }
  Span { address: run.start * block_size + from, done: from - offset, size: to - from }
}

proof fn addresses_are_in_blocks(run: Run, block_size: Int) {
  require block_size > 0

  claim every address in run.start * block_size..(run.start + run.count) * block_size {
    address >= 0 and run.has(address / block_size)
  }

  claim every address: Size {
    if run.has(address / block_size) {
      run.start * block_size <= address < (run.start + run.count) * block_size
    }
  }
}

// Runs still hold their bytes if none of their blocks has changed.
pub proof fn untouched_runs_hold(
  disk: [u8],
  before: [u8],
  runs: [Run],
  block_size: Int,
  stored: [u8],
) {
  require block_size > 0,
    disk.size == before.size <= 1 << 56,
    runs_hold(before, runs, block_size, stored)
  require every address in 0..disk.size {
    if has_block(runs, address / block_size) { disk[address] == before[address] }
  }

  claim runs_hold(disk, runs, block_size, stored)
}
