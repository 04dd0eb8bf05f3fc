// The rules for how a write is stored, as proofs read them. None of this is compiled, and it shares
// no helper with the code that it judges, apart from the coder's search for matches.
import ./coder
import ./disk { Cluster, Geometry }

// How many blocks some bytes take. They're packed only if that's tried and saves a whole block.
pub spec fn blocks_needed(bytes: [u8], is_tried: Bool, geometry: Geometry) -> Int {
  claim min(bytes.size, 1) <= result or bytes.size > coder.max_input_size

  raw_count = bytes.size.ceil_div(geometry.block_size)
  if not is_tried { return raw_count }
  min(coder.packed_size(bytes).ceil_div(geometry.block_size), raw_count)
}

// A write to one file.
pub spec data Plan {
  geometry: Geometry,
  give_up_after: Int,

  // The file's clusters and its failures in a row before the write, and its bytes after it.
  clusters: List<Cluster>,
  failures: Int,
  bytes: List<u8>,

  // The clusters that the write changes.
  first: Int,
  end: Int,
}

// What the write has come to after some of its clusters.
pub spec data Tally { failures: Int, block_count: Int = 0, pack_count: Int = 0 }

pub spec fn Plan.total(self) -> Tally { @tally_before(@end) }

pub spec fn Plan.tally_before(self, index: Int) -> Tally {
  decreases index - @first

  if index <= @first {
    Tally { failures: @failures }
  } else {
    @add(@tally_before(index - 1), index - 1)
  }
}

// How many blocks the write leaves this cluster with.
pub spec fn Plan.blocks_of(self, index: Int) -> Int {
  @tally_before(index + 1).block_count - @tally_before(index).block_count
}

pub spec fn Plan.add(self, tally: Tally, index: Int) -> Tally {
  block_size = @geometry.block_size
  cluster_size = block_size * @geometry.cluster_blocks
  bytes = @bytes_of(index)
  was_packed = @clusters.get(index) is some(cluster) and cluster.shape.is_packed
  was_full = @clusters.get(index) is some(cluster) and cluster.shape.size == cluster_size
  is_given_up = tally.failures >= @give_up_after
  is_tried = bytes.size > block_size and (was_packed or not is_given_up)
  block_count = blocks_needed(bytes, is_tried, @geometry)

  // Only a full cluster counts, and one that was already full and raw isn't a new failure.
  failures = if is_given_up or bytes.size < cluster_size {
    tally.failures
  } else if block_count < @geometry.cluster_blocks {
    0
  } else if was_full and not was_packed {
    tally.failures
  } else {
    tally.failures + 1
  }

  Tally {
    failures,
    block_count: tally.block_count + block_count,
    pack_count: tally.pack_count + Int(is_tried),
  }
}

pub spec fn Plan.bytes_of(self, index: Int) -> [u8] {
  cluster_size = @geometry.block_size * @geometry.cluster_blocks
  start = index * cluster_size
  if 0 <= start <= @bytes.size { @bytes[start..min(start + cluster_size, @bytes.size)] } else { [] }
}

// Each cluster needs a block, so a write that has run out of room can stop early.
pub proof fn tally_grows(plan: Plan, from: Int, to: Int) {
  spec cluster_size = plan.geometry.block_size * plan.geometry.cluster_blocks

  require 0 <= plan.first <= from <= to, (to - 1) * cluster_size < plan.bytes.size
  decreases to - from

  claim plan.tally_before(to).block_count >= plan.tally_before(from).block_count + to - from
  claim plan.tally_before(to).pack_count >= plan.tally_before(from).pack_count

  if from < to { tally_grows(plan, from, to - 1) }
}

// Once a file has been given up on it stays so, and only its packed clusters are tried.
pub proof fn giving_up_lasts(plan: Plan, index: Int) {
  spec tally = plan.tally_before(index)

  decreases index - plan.first

  claim if plan.failures >= plan.give_up_after { tally.failures == plan.failures }
  claim if plan.failures >= plan.give_up_after
      and every i, cluster in plan.clusters { i < plan.first or not cluster.shape.is_packed } {
    tally.pack_count == 0
  }

  if index > plan.first { giving_up_lasts(plan, index - 1) }
}

// No cluster takes more than its raw size, or counts as more than one failure.
pub proof fn tally_is_bounded(plan: Plan, index: Int) {
  spec tally = plan.tally_before(index)

  require plan.first <= index, plan.failures >= 0
  decreases index - plan.first

  claim tally.block_count <= (index - plan.first) * plan.geometry.cluster_blocks
  claim 0 <= tally.failures <= plan.failures + index - plan.first

  // A failure is a cluster that saved no block.
  claim tally.failures <= plan.failures
    or any i in plan.first..index { plan.blocks_of(i) >= plan.geometry.cluster_blocks }

  if index > plan.first { tally_is_bounded(plan, index - 1) }
}
