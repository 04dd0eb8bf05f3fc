// The terms in which the claims on a file are written.
part of file

pub spec fn Store.is_ready(self) -> Bool {
  @packer.is_sized_for(@disk.geometry) and @reader.agrees_with(@disk)
}

// Since `before`, the counters have gone up once for each call of the coder.
spec fn Store.has_counted_since(self, before: Store) -> Bool {
  coder.pack.calls.size == @packer.attempt_count - before.packer.attempt_count
    and coder.unpack.calls.size == @reader.unpack_count - before.reader.unpack_count
}

// The clusters hold exactly the file's bytes, each one that's packed saves a block, and those that
// are known as failures still are.
pub spec fn File.is_sound(self, geometry: Geometry) -> Bool {
  cluster_size = geometry.block_size * geometry.cluster_blocks
  @bytes.size == @size
    and @clusters.size == @size.ceil_div(cluster_size)
    and @standing.knows_failures_of(shapes_of(@clusters), cluster_size)
    and every i, cluster in @clusters {
      is_part_of(@bytes, i, cluster.shape, cluster.contents, geometry)
    }
}

// A cluster with this shape and these contents is the one at `index` in a file.
spec fn is_part_of(
  bytes: [u8],
  index: Int,
  shape: Shape,
  contents: Contents,
  geometry: Geometry,
) -> Bool {
  cluster_size = geometry.block_size * geometry.cluster_blocks
  shape.size == min(cluster_size, bytes.size - index * cluster_size)
    and is_thrifty(shape, geometry.block_size)
    and appears_at(bytes, contents.bytes, index * cluster_size)
}

// The file is sound, and its clusters are on the disk.
spec fn File.is_on(self, disk: Disk) -> Bool {
  @is_sound(disk.geometry) and disk.holds_all(@clusters)
}

// The cluster at `index`, if there is one, is on the disk and has a shape that can be read.
spec fn File.can_read(self, index: Int, disk: Disk) -> Bool {
  cluster = @clusters.get(index) else return true
  disk.holds(cluster)
    and cluster.shape.size <= disk.geometry.cluster_size()
    and is_thrifty(cluster.shape, disk.geometry.block_size)
}

spec fn blocks_drafted(drafts: [Draft]) -> Int { drafts.sum(draft => draft.shape.block_count) }

// The `size` bytes that have `bytes` at `offset`, and elsewhere what `before` has, or zeros past
// its end.
spec fn patched(before: [u8], size: Int, offset: Int, bytes: [u8]) -> [u8] {
  opaque

  claim result.size == max(size, 0)
  claim every at in 0..size {
    result[at] == (bytes.get(at - offset) else before.get(at) else 0)
  }

  range_list(0, size).map(at => bytes.get(at - offset) else before.get(at) else 0)
}

// A file's bytes after a write.
pub spec fn overwritten(before: [u8], offset: Int, bytes: [u8]) -> [u8] {
  if bytes.is_empty() { return before }
  patched(before, max(before.size, offset + bytes.size), offset, bytes)
}

// How many clusters a write reaches, along with any gap before it.
spec fn File.reach(self, offset: Int, count: Int, geometry: Geometry) -> Int {
  from = min(offset, @size)
  clusters_touched(from, offset + count - from, geometry)
}

// There are free blocks for every cluster that a write reaches, even if none of them packs.
pub spec fn File.has_raw_room(self, offset: Int, count: Int, disk: Disk) -> Bool {
  @reach(offset, count, disk.geometry) * disk.geometry.cluster_blocks <= disk.free_blocks()
}

// Whether the file stood given up on as a write came to cluster `index`, going just by the clusters
// that the write left. It did if no sample had packed since a row of failures ended, or since the
// start of a write that found it given up on. A row doesn't count if the write only edited its
// last.
pub spec fn File.stood_given_up_at(self, index: Int, plan: Plan) -> Bool {
  cluster_size = plan.geometry.block_size * plan.geometry.cluster_blocks
  (plan.is_given_up and @packed_no_sample(plan.first, index, plan))
    or any last in plan.first..index {
      has_row_before(shapes_of(@clusters), last + 1, @standing.give_up_after, cluster_size)
        and not plan.edits_failure(last)
        and @packed_no_sample(last + 1, index, plan)
    }
}

// The `count` bytes from `offset` on are all in failures, and don't cover any of them.
pub spec fn File.is_small_edit_of_failures(
  self,
  offset: Int,
  count: Int,
  geometry: Geometry,
) -> Bool {
  cluster_size = geometry.block_size * geometry.cluster_blocks
  offset + count <= @size and every i, cluster in @clusters {
    covered = min(offset + count, (i + 1) * cluster_size) - max(offset, i * cluster_size)
    covered <= 0 or (covered < cluster_size and is_failure(cluster.shape, cluster_size))
  }
}

// The cluster is a sample whose last byte the write set, and it's packed.
spec fn File.packed_sample(self, index: Int, plan: Plan) -> Bool {
  plan.ends_sample(index) and @clusters.get(index) is some(cluster) and cluster.shape.is_packed
}

pub spec fn File.packed_no_sample(self, from: Int, to: Int, plan: Plan) -> Bool {
  every i in from..to { not @packed_sample(i, plan) }
}

// The most tries that a write may make before cluster `end`. While the file stands given up on,
// they go only to clusters that were packed, and to samples whose last byte is set.
pub spec fn File.tries_allowed(self, end: Int, plan: Plan) -> Int {
  range_list(plan.first, end).count(i => {
    not @stood_given_up_at(i, plan) or plan.was_packed(i) or plan.ends_sample(i)
  })
}

// The write saved all that the coder could on each sample whose last byte it set, and on each
// cluster that it came to while the file didn't stand given up on.
pub spec fn File.missed_no_saving(self, plan: Plan) -> Bool {
  every i, cluster in @clusters {
    if plan.first <= i < plan.end and (plan.ends_sample(i) or not @stood_given_up_at(i, plan)) {
      bytes = plan.bytes_of(i)
      cluster.shape.block_count
        == blocks_needed(bytes, bytes.size > plan.geometry.block_size, plan.geometry)
    }
  }
}

// A truncation never starts a giving up. One that shortens the file ends it, unless a row of
// failures is left.
pub spec fn File.is_judged_after_cut(self, before: File, geometry: Geometry) -> Bool {
  cluster_size = geometry.block_size * geometry.cluster_blocks
  has_row = has_row_anywhere(shapes_of(@clusters), @standing.give_up_after, cluster_size)
  @standing.is_given_up == (before.standing.is_given_up and (@size == before.size or has_row))
}

// The file isn't given up on, or it still has a row of failures. A squeeze may rightly make this
// false.
pub spec fn File.has_row_if_given_up(self, geometry: Geometry) -> Bool {
  cluster_size = geometry.block_size * geometry.cluster_blocks
  not @standing.is_given_up
    or has_row_anywhere(shapes_of(@clusters), @standing.give_up_after, cluster_size)
}

// The file isn't given up on, or it has enough full clusters to have had a row of failures.
pub spec fn File.is_long_enough_if_given_up(self, geometry: Geometry) -> Bool {
  not @standing.is_given_up
    or @size / (geometry.block_size * geometry.cluster_blocks) >= @standing.give_up_after
}

// The plan for a write of some bytes.
pub spec fn File.plan_for(self, offset: Int, bytes: [u8], geometry: Geometry) -> Plan {
  cluster_size = geometry.block_size * geometry.cluster_blocks
  first = min(offset, @size) / cluster_size
  Plan {
    geometry,
    give_up_after: @standing.give_up_after,
    clusters: @clusters,
    is_given_up: @standing.is_given_up,
    bytes: overwritten(@bytes, offset, bytes),
    first,
    end: if bytes.is_empty() { first } else { (offset + bytes.size).ceil_div(cluster_size) },
    set_from: if bytes.is_empty() { offset } else { min(offset, @size) },
    set_to: offset + bytes.size,
  }
}

// The clusters that a write changes would need no more than their own blocks and the free ones.
pub spec fn fits(plan: Plan, free_blocks: Int) -> Bool {
  end = min(plan.end, plan.clusters.size)
  own = if 0 <= plan.first <= end { blocks_held(plan.clusters[plan.first..end]) } else { 0 }
  plan.total().block_count <= free_blocks + own
}

// The file is stored as the plan says, and its other clusters haven't changed.
pub spec fn File.follows(self, plan: Plan) -> Bool {
  @standing.is_given_up == plan.total().is_given_up
    and @standing.give_up_after == plan.give_up_after
    and every i, cluster in @clusters {
      if plan.first <= i < plan.end {
        cluster.shape.block_count == plan.blocks_of(i)
      } else {
        i < plan.clusters.size and identical(cluster, plan.clusters[i])
      }
    }
}

// The file is what a write with this plan has left.
spec fn File.is_outcome_of(self, plan: Plan) -> Bool {
  @follows(plan)
    and @is_sound(plan.geometry)
    and plan.set_to <= @bytes.size
    and @bytes.size == plan.bytes.size
    and 0 <= plan.first <= plan.end <= @clusters.size
}

// The clusters that a truncation has left whole haven't changed, and one that it cut is repacked.
pub spec fn File.is_cut_from(self, before: File, geometry: Geometry) -> Bool {
  @clusters.size <= before.clusters.size and every i, cluster in @clusters {
    was = before.clusters[i]
    if cluster.shape.size == was.shape.size {
      identical(cluster, was)
    } else {
      is_cut_down(cluster, was, before.standing.is_given_up, geometry)
    }
  }
}

// A cluster that's cut is stored as a write would store it, but never grows. Either way, it has
// just the blocks that its stored bytes need.
spec fn is_cut_down(cluster: Cluster, was: Cluster, is_given_up: Bool, geometry: Geometry) -> Bool {
  bytes = cluster.contents.bytes
  is_tried = bytes.size > geometry.block_size and (was.shape.is_packed or not is_given_up)
  afresh = blocks_needed(bytes, is_tried, geometry)
  cluster.shape.block_count == cluster.contents.stored.size.ceil_div(geometry.block_size)
    and cluster.shape.block_count <= was.shape.block_count
    and (cluster.shape.block_count == afresh or afresh > was.shape.block_count)
}

// Each raw cluster that saves a block is packed as a write would pack it. The rest haven't changed.
pub spec fn File.is_squeezed_from(self, before: File, geometry: Geometry) -> Bool {
  @clusters.size == before.clusters.size
    and every i, cluster in @clusters { is_squeezed(cluster, before.clusters[i], geometry) }
}

spec fn is_squeezed(cluster: Cluster, was: Cluster, geometry: Geometry) -> Bool {
  block_count = blocks_needed(was.contents.bytes, true, geometry)
  if is_tried_by_squeeze(was, geometry) and block_count < was.shape.block_count {
    cluster.shape.is_packed
      and cluster.shape.block_count == block_count
      and cluster.contents.bytes == was.contents.bytes
  } else {
    identical(cluster, was)
  }
}

spec fn is_tried_by_squeeze(cluster: Cluster, geometry: Geometry) -> Bool {
  not cluster.shape.is_packed and cluster.shape.size > geometry.block_size
}

pub spec fn squeeze_tries(clusters: [Cluster], geometry: Geometry) -> Int {
  clusters.count(cluster => is_tried_by_squeeze(cluster, geometry))
}

// No block is in both files.
pub spec fn File.is_apart_from(self, other: File) -> Bool {
  every a in @clusters {
    every b in other.clusters { a.is_apart_from(b) }
  }
}

pub spec fn blocks_held(clusters: [Cluster]) -> Int {
  clusters.sum(cluster => cluster.shape.block_count)
}

// The file has been given up on, and none of its clusters from `offset` on is packed.
pub spec fn File.skips_from(self, offset: Int, geometry: Geometry) -> Bool {
  first = min(offset, @size) / (geometry.block_size * geometry.cluster_blocks)
  @standing.is_given_up
    and every i, cluster in @clusters { i < first or not cluster.shape.is_packed }
}

// The cluster is one of the file's, and has some of the `count` bytes from `offset` on.
pub spec fn File.touches(
  self,
  offset: Int,
  count: Int,
  cluster: Cluster,
  geometry: Geometry,
) -> Bool {
  cluster_size = geometry.block_size * geometry.cluster_blocks
  any i, own in @clusters {
    identical(own, cluster)
      and max(offset, i * cluster_size) < min(offset + count, i * cluster_size + own.shape.size)
  }
}

// How many clusters hold some of the `count` bytes from `offset` on.
pub spec fn clusters_touched(offset: Int, count: Int, geometry: Geometry) -> Int {
  cluster_size = geometry.block_size * geometry.cluster_blocks
  if count == 0 {
    0
  } else {
    (offset + count - 1) / cluster_size - offset / cluster_size + 1
  }
}

spec fn Change.applied_to(self, cluster: Cluster) -> [u8] {
  patched(cluster.contents.bytes, @size, @offset, @bytes)
}

// Storing the draft in this cluster would give it the draft's contents.
spec fn Draft.can_replace(self, cluster: Cluster, block_size: Int) -> Bool {
  kept = cluster.kept_in(@shape)
  @contents.suit(@shape)
    and @contents.stored.size <= @shape.block_count * block_size
    and match @payload {
      some(payload) => payload == @contents.stored
      none => is_patched(@contents.stored, kept, @change.offset, @change.bytes)
        and @change.offset + @change.bytes.size <= @contents.stored.size
    }
}

spec fn Draft.is_in(self, cluster: Cluster) -> Bool {
  cluster.shape == @shape and cluster.contents == @contents
}

// Each draft is ready to be stored as the plan says.
spec fn are_planned(drafts: [Draft], plan: Plan) -> Bool {
  every i, draft in drafts {
    index = plan.first + i
    is_part_of(plan.bytes, index, draft.shape, draft.contents, plan.geometry)
      and draft.shape.block_count == plan.blocks_of(index)
      and draft.can_replace(cluster_at(plan.clusters, index), plan.geometry.block_size)
  }
}

// The clusters that are remembered as failures really are.
spec fn Standing.knows_failures_of(self, shapes: [Shape], cluster_size: Int) -> Bool {
  @known_failures.has_failed_in(shapes, cluster_size)
}

// This is how the plan has the file stand once the write has made these drafts.
spec fn Standing.is_as_planned(self, drafts: [Draft], plan: Plan) -> Bool {
  cluster_size = plan.geometry.block_size * plan.geometry.cluster_blocks
  @give_up_after == plan.give_up_after
    and @is_given_up == plan.tally_before(plan.first + drafts.size).is_given_up
    and @knows_failures_of(shapes_with(plan.clusters, plan.first, drafts), cluster_size)
}

spec fn cluster_at(clusters: [Cluster], index: Int) -> Cluster {
  clusters.get(index) else Cluster.empty()
}
