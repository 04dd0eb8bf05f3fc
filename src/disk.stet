// The simulated blocks, and the clusters that are stored in them.
import ./coder
import ./limit { to_size }
import ./space { Run, Space, are_apart, has_block }
import ./spans

// A size or a position within one cluster, in bytes or in blocks.
pub type Small = Int where 0 <= it <= coder.max_input_size
type Unit = Int where 1 <= it <= coder.max_input_size

// The size of a block in bytes, and of a cluster in blocks. A cluster can have up to 64 KiB, which
// is the most that the coder's format can address.
pub data Geometry { block_size: Unit = 4096, cluster_blocks: Unit = 16 }
  where block_size * cluster_blocks <= coder.max_input_size

pub fn Geometry.cluster_size(self) -> Unit { @block_size * @cluster_blocks }

// How a cluster is stored. Its size counts the file's bytes, and its stored size the raw or packed
// bytes that its blocks begin with. The rest of those blocks is left over from earlier use.
pub data Shape {
  size: Small = 0,
  stored_size: Small = 0,
  block_count: Small = 0,
  is_packed: Bool = false,
}

// What a cluster holds: the file's bytes, and what its blocks begin with. Only proofs keep this.
pub spec data Contents { bytes: List<u8> = [], stored: List<u8> = [] }

pub spec fn Contents.suit(self, shape: Shape) -> Bool {
  @bytes.size == shape.size
    and @stored.size == shape.stored_size
    and if shape.is_packed { coder.is_packing_of(@stored, @bytes) } else { @stored == @bytes }
}

fn no_contents() -> ProofOnly<Contents> { proof_only(Contents {}) }

pub type Cluster {
  pub readonly shape: Shape = Shape {},
  pub readonly runs: List<Run> = [],

  // Every store gets a new stamp, so a cache that's keyed by it can't go stale.
  pub readonly stamp: Size = 0,
  pub readonly contents: ProofOnly<Contents> = proof_only(Contents {}),
}
  claim @contents.suit(@shape)
  claim @runs.sum(run => run.count) == @shape.block_count
  claim are_apart(@runs)

pub spec fn Cluster.has(self, block: Int) -> Bool { has_block(@runs, block) }

// No block is in both.
pub spec fn Cluster.is_apart_from(self, other: Cluster) -> Bool {
  every block: Int { not (@has(block) and other.has(block)) }
}

// What's still in the cluster's blocks once it has this shape.
pub spec fn Cluster.kept_in(self, shape: Shape) -> [u8] {
  if shape.block_count == @shape.block_count { @contents.stored } else { [] }
}

pub fn Cluster.empty() -> Cluster { Cluster {} }

pub type Disk {
  pub readonly geometry: Geometry,
  bytes: List<u8>,
  space: Space,
  last_stamp: Size = 0,

  // For each stamp so far, the file's bytes that were stored with it.
  pub readonly history: ProofOnly<List<List<u8>>> = proof_only([[]]),
}
  claim @bytes.size == @space.block_count * @geometry.block_size
  claim @history.size == @last_stamp + 1 and @history[0].size == 0

// The cluster's blocks are on the disk and aren't free, and its contents are really in them.
pub spec fn Disk.holds(self, cluster: Cluster) -> Bool {
  (every block: Int {
    if cluster.has(block) { @space.is_taken(block) }
  })
    and cluster.contents.stored.size <= cluster.shape.block_count * @geometry.block_size
    and spans.runs_hold(@bytes, cluster.runs, @geometry.block_size, cluster.contents.stored)
    and cluster.stamp < @history.size
    and @history[cluster.stamp] == cluster.contents.bytes
}

pub fn Disk.new(block_count: Size, geometry: Geometry) -> Disk {
  bytes = List.filled(block_count * geometry.block_size, u8(0))
  Disk { geometry, bytes, space: Space.new(block_count, geometry.cluster_blocks) }
}

pub fn Disk.free_blocks(self) -> Size { @space.free_count }

// Gives a cluster a shape, and puts the payload `offset` bytes into its blocks. If the number of
// blocks changes, the cluster may move, and its other bytes are lost. `contents` is only for a
// caller's proof, which says there what the cluster then holds.
pub fn Disk.store(
  edit self,
  edit cluster: Cluster,
  shape: Shape,
  payload: [u8],
  offset: Small = 0,
  contents: ProofOnly<Contents> = no_contents(),
) {
  spec kept = (old cluster).kept_in(shape)

  require shape.block_count <= @free_blocks() + cluster.shape.block_count
  require offset + payload.size <= shape.block_count * @geometry.block_size
  proved require @holds(cluster)
  proved require contents.suit(shape)
    and contents.stored.size <= shape.block_count * @geometry.block_size
    and spans.is_patched(contents.stored, kept, offset, payload)

  claim never panics except [to_size]
  claim cluster.shape == shape and cluster.contents == contents and @holds(cluster)
  claim (old @history).is_prefix_of(@history)
  claim every other: Cluster {
    if (old self).holds(other) and other.is_apart_from(old cluster) {
      @holds(other) and other.is_apart_from(cluster)
    }
  }

  claim @free_blocks() + shape.block_count
    == (old self).free_blocks() + old cluster.shape.block_count

  if shape.block_count != cluster.shape.block_count {
    @space.resize(edit cluster.runs, shape.block_count)
  }

  @last_stamp = to_size(@last_stamp + 1)
  cluster.shape = shape
  cluster.stamp = @last_stamp
  cluster.contents = contents
  @history = proof_only(@history + [contents.bytes])
  proof runs_are_on_the_disk(@bytes, @space, cluster.runs, @geometry.block_size)
  spans.copy_in(edit @bytes, cluster.runs, @geometry.block_size, offset, payload)
  prove every other: Cluster {
    if (old self).holds(other) and other.is_apart_from(old cluster) {
      @holds(other) and other.is_apart_from(cluster)
    }
  } by {
    spans.untouched_runs_hold(
      @bytes,
      old @bytes,
      other.runs,
      @geometry.block_size,
      other.contents.stored,
    )
  }
}

// Frees a cluster's blocks.
pub fn Disk.discard(edit self, take cluster: Cluster) {
  proved require @holds(cluster)

  claim @free_blocks() == (old self).free_blocks() + cluster.shape.block_count
  claim (old @history).is_prefix_of(@history)
  claim every other: Cluster {
    if (old self).holds(other) and other.is_apart_from(cluster) { @holds(other) }
  }

  @store(edit cluster, Shape {}, [])
}

// Fills `out` with what's stored `offset` bytes into a cluster's blocks.
pub fn Disk.load(self, cluster: Cluster, offset: Small, edit out: [u8]) {
  require offset + out.size <= cluster.shape.block_count * @geometry.block_size
  proved require @holds(cluster)

  claim never panics
  claim every at in 0..min(out.size, cluster.contents.stored.size - offset) {
    out[at] == cluster.contents.stored[offset + at]
  }

  proof runs_are_on_the_disk(@bytes, @space, cluster.runs, @geometry.block_size)
  spans.copy_out(@bytes, cluster.runs, @geometry.block_size, offset, edit out)
}

// Borrows all of a cluster's blocks, if they lie next to each other.
pub fn Disk.borrow_blocks(self, cluster: Cluster) -> [u8]? {
  proved require @holds(cluster)

  claim never panics
  claim if result is some(blocks) {
    coder.shares_start(blocks, cluster.contents.stored, cluster.contents.stored.size)
  }

  proof runs_are_on_the_disk(@bytes, @space, cluster.runs, @geometry.block_size)
  [run] = cluster.runs else return none
  @bytes[run.start * @geometry.block_size..run.end() * @geometry.block_size]
}

// The disk holds each of the clusters, and no block is in two of them.
pub spec fn Disk.holds_all(self, clusters: [Cluster]) -> Bool {
  (every cluster in clusters { @holds(cluster) }) and every i, a in clusters {
    every j, b in clusters { i == j or a.is_apart_from(b) }
  }
}

// The disk holds another cluster, which shares no block with these.
pub spec fn Disk.holds_beside(self, clusters: [Cluster], other: Cluster) -> Bool {
  @holds(other) and every cluster in clusters { other.is_apart_from(cluster) }
}

// Some clusters have changed from `before`, and every other one on the disk is unharmed.
pub spec fn Disk.spares_others(
  self,
  clusters: [Cluster],
  disk_before: Disk,
  before: [Cluster],
) -> Bool {
  disk_before.history.is_prefix_of(@history) and every other: Cluster {
    if disk_before.holds_beside(before, other) { @holds_beside(clusters, other) }
  }
}

proof fn runs_are_on_the_disk(bytes: [u8], space: Space, runs: [Run], block_size: Unit) {
  require bytes.size == space.block_count * block_size
  require are_apart(runs), runs.sum(run => run.count) <= coder.max_input_size
  require every block: Int {
    if has_block(runs, block) { space.is_taken(block) }
  }

  claim spans.are_on(bytes, runs, block_size)

  prove every run in runs { (run.start + run.count) * block_size <= bytes.size } by {
    prove has_block(runs, run.start + run.count - 1)
  }
}
