// The rules for how a write is stored, as proofs read them. None of this is compiled, and it shares
// no helper with the code that it judges, apart from the coder's search for matches.
import ./coder
import ./disk { Cluster, Geometry }

// How many blocks some bytes take. They're packed only if that's tried and saves a whole block.
pub spec fn blocks_needed(bytes: [u8], is_tried: Bool, geometry: Geometry) -> Int {
  claim min(bytes.size, 1) <= result or bytes.size > coder.max_input_size

  raw_count = bytes.size.ceil_div(geometry.block_size)
  if not is_tried { return raw_count }
  min(coder.packed_size(bytes).ceil_div(geometry.block_size), raw_count)
}

// A write to one file.
pub spec data Plan {
  geometry: Geometry,
  give_up_after: Int,

  // The file's clusters and whether it's given up on before the write, and its bytes after it.
  clusters: List<Cluster>,
  is_given_up: Bool,
  bytes: List<u8>,

  // The clusters that the write changes.
  first: Int,
  end: Int,

  // The bytes that it sets, which include the zeros of any gap.
  set_from: Int,
  set_to: Int,
}

// Counting from 1, every eighth cluster is a sample. This is one, and the write sets its last byte.
pub spec fn Plan.ends_sample(self, index: Int) -> Bool {
  last_byte = (index + 1) * (@geometry.block_size * @geometry.cluster_blocks) - 1
  (index + 1) % 8 == 0 and @set_from <= last_byte < @set_to
}

pub spec fn Plan.ends_no_sample(self) -> Bool {
  every i in @first..@end { not @ends_sample(i) }
}

// What the write has come to after some of its clusters. `failures` counts the row of full raw
// clusters that ends there, whichever writes left them so.
pub spec data Tally { is_given_up: Bool, failures: Int, block_count: Int = 0, pack_count: Int = 0 }

pub spec fn Plan.total(self) -> Tally { @tally_before(@end) }

pub spec fn Plan.tally_before(self, index: Int) -> Tally {
  decreases index - @first

  claim result.failures >= 0

  if index <= @first {
    Tally { is_given_up: @is_given_up, failures: @old_failures_before(index) }
  } else {
    @add(@tally_before(index - 1), index - 1)
  }
}

spec fn Plan.old_failures_before(self, index: Int) -> Int {
  decreases index

  claim result >= 0

  if index > 0 and @had_failed(index - 1) { @old_failures_before(index - 1) + 1 } else { 0 }
}

pub spec fn Plan.was_packed(self, index: Int) -> Bool {
  @clusters.get(index) is some(cluster) and cluster.shape.is_packed
}

// The cluster was full and raw before the write. This doesn't use the terms' `is_failure`, since
// those check the plan.
spec fn Plan.had_failed(self, index: Int) -> Bool {
  @clusters.get(index) is some(cluster)
    and cluster.shape.size == @geometry.block_size * @geometry.cluster_blocks
    and not cluster.shape.is_packed
}

// The cluster was a failure before the write, which sets only some of its bytes. No giving up
// starts there.
pub spec fn Plan.edits_failure(self, index: Int) -> Bool {
  cluster_size = @geometry.block_size * @geometry.cluster_blocks
  @had_failed(index) and (@set_from > index * cluster_size or @set_to < (index + 1) * cluster_size)
}

// The cluster is full and raw once the write has passed it.
pub spec fn Plan.has_failed(self, index: Int) -> Bool { @tally_before(index + 1).failures > 0 }

// How many blocks the write leaves this cluster with.
pub spec fn Plan.blocks_of(self, index: Int) -> Int {
  @tally_before(index + 1).block_count - @tally_before(index).block_count
}

pub spec fn Plan.add(self, tally: Tally, index: Int) -> Tally {
  block_size = @geometry.block_size
  cluster_size = block_size * @geometry.cluster_blocks
  bytes = @bytes_of(index)
  is_tried =
    bytes.size > block_size and (@was_packed(index) or not tally.is_given_up or @ends_sample(index))
  block_count = blocks_needed(bytes, is_tried, @geometry)
  has_failed = bytes.size == cluster_size and block_count >= @geometry.cluster_blocks
  failures = if has_failed { tally.failures + 1 } else { 0 }
  resumes = @ends_sample(index) and block_count < @geometry.cluster_blocks
  gives_up = failures >= @give_up_after and not @edits_failure(index)
  Tally {
    is_given_up: (tally.is_given_up and not resumes) or gives_up,
    failures,
    block_count: tally.block_count + block_count,
    pack_count: tally.pack_count + Int(is_tried),
  }
}

pub spec fn Plan.bytes_of(self, index: Int) -> [u8] {
  cluster_size = @geometry.block_size * @geometry.cluster_blocks
  start = index * cluster_size
  if 0 <= start <= @bytes.size { @bytes[start..min(start + cluster_size, @bytes.size)] } else { [] }
}

// Each cluster needs a block, so a write that has run out of room can stop early.
pub proof fn tally_grows(plan: Plan, from: Int, to: Int) {
  spec cluster_size = plan.geometry.block_size * plan.geometry.cluster_blocks

  require 0 <= plan.first <= from <= to, (to - 1) * cluster_size < plan.bytes.size
  decreases to - from

  claim plan.tally_before(to).block_count >= plan.tally_before(from).block_count + to - from
  claim plan.tally_before(to).pack_count >= plan.tally_before(from).pack_count

  if from < to { tally_grows(plan, from, to - 1) }
}

// Without a sample, a file that has been given up on stays so, and only its packed clusters are
// tried.
pub proof fn giving_up_lasts(plan: Plan, index: Int) {
  spec tally = plan.tally_before(index)

  require index <= plan.end
  decreases index - plan.first

  claim if plan.is_given_up and plan.ends_no_sample() { tally.is_given_up }
  claim if plan.is_given_up
      and plan.ends_no_sample()
      and every i, cluster in plan.clusters { i < plan.first or not cluster.shape.is_packed } {
    tally.pack_count == 0
  }

  if index > plan.first { giving_up_lasts(plan, index - 1) }
}

// No cluster takes more than its raw size.
pub proof fn tally_is_bounded(plan: Plan, index: Int) {
  require plan.first <= index
  decreases index - plan.first

  claim plan.tally_before(index).block_count <= (index - plan.first) * plan.geometry.cluster_blocks

  if index > plan.first { tally_is_bounded(plan, index - 1) }
}

// The tally reaches `count` failures just when that many clusters in a row have failed.
pub proof fn row_is_counted(plan: Plan, index: Int, count: Int) {
  require plan.first >= 0, index >= 0, count >= 0
  decreases count

  claim (plan.tally_before(index).failures >= count)
    == (count <= index and every i in index - count..index { plan.has_failed(i) })

  if count > 0 and index > 0 { row_is_counted(plan, index - 1, count - 1) }
}
