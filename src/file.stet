// A file is a list of clusters, all of which are full apart from the last.
//
// A write has two phases. The first drafts each cluster that will change, in memory, and fails if
// they won't all fit. The second stores the drafts, and can't fail.
import ./coder
import ./disk { Cluster, Contents, Disk, Geometry, Shape, Small }
import ./packer { Packer, full_cluster_is_packed_or_fills, is_thrifty, raw_shape }
import ./patience { FailureLimit, Patience }
import ./plan { Plan, blocks_needed, giving_up_lasts, tally_grows, tally_is_bounded }
import ./reader { Reader }
import ./spans { is_patched }

// What a volume's files share.
pub data Store { disk: Disk, packer: Packer, reader: Reader }

// Since `before`, the counters have gone up once for each call of the coder.
spec fn Store.has_counted_since(self, before: Store) -> Bool {
  coder.pack.calls.size == @packer.attempt_count - before.packer.attempt_count
    and coder.unpack.calls.size == @reader.unpack_count - before.reader.unpack_count
}

pub fn Store.new(block_count: Size, geometry: Geometry) -> Store {
  Store {
    disk: Disk.new(block_count, geometry),
    packer: Packer.new(geometry),
    reader: Reader.new(geometry),
  }
}

pub type File {
  pub readonly size: Size = 0,
  pub readonly clusters: List<Cluster> = [],
  pub readonly patience: Patience,

  // The file's bytes, which only proofs keep.
  pub readonly bytes: ProofOnly<List<u8>> = proof_only([]),
}

// The clusters hold exactly the file's bytes, and each one that's packed saves a block.
pub spec fn File.is_sound(self, geometry: Geometry) -> Bool {
  cluster_size = geometry.block_size * geometry.cluster_blocks
  @bytes.size == @size
    and @clusters.size == @size.ceil_div(cluster_size)
    and every i, cluster in @clusters {
      is_part_of(@bytes, i, cluster.shape, cluster.contents, geometry)
    }
}

// A cluster with this shape and these contents is the one at `index` in a file.
spec fn is_part_of(
  bytes: [u8],
  index: Int,
  shape: Shape,
  contents: Contents,
  geometry: Geometry,
) -> Bool {
  cluster_size = geometry.block_size * geometry.cluster_blocks
  shape.size == min(cluster_size, bytes.size - index * cluster_size)
    and is_thrifty(shape, geometry.block_size)
    and appears_at(bytes, contents.bytes, index * cluster_size)
}

// The file is sound, its clusters are on the disk, and the reader's cache isn't stale.
spec fn File.is_on(self, disk: Disk, reader: Reader) -> Bool {
  @is_sound(disk.geometry) and disk.holds_all(@clusters) and reader.agrees_with(disk)
}

// The `size` bytes that have `bytes` at `offset`, and elsewhere what `before` has, or zeros past
// its end.
spec fn patched(before: [u8], size: Int, offset: Int, bytes: [u8]) -> [u8] {
  opaque

  claim result.size == max(size, 0)
  claim every at in 0..size {
    result[at] == (bytes.get(at - offset) else before.get(at) else 0)
  }

  range_list(0, size).map(at => bytes.get(at - offset) else before.get(at) else 0)
}

// A file's bytes after a write.
pub spec fn overwritten(before: [u8], offset: Int, bytes: [u8]) -> [u8] {
  if bytes.is_empty() { return before }
  patched(before, max(before.size, offset + bytes.size), offset, bytes)
}

// How many clusters a write reaches, along with any gap before it.
spec fn File.reach(self, offset: Int, count: Int, geometry: Geometry) -> Int {
  from = min(offset, @size)
  clusters_touched(from, offset + count - from, geometry)
}

// There are free blocks for every cluster that a write reaches, even if none of them packs.
pub spec fn File.has_raw_room(self, offset: Int, count: Int, disk: Disk) -> Bool {
  @reach(offset, count, disk.geometry) * disk.geometry.cluster_blocks <= disk.free_blocks()
}

// A write has counted at most one failure for each cluster that it reaches, and none unless the
// file now has a full raw cluster.
pub spec fn File.is_judged_fairly(
  self,
  before: File,
  offset: Int,
  count: Int,
  geometry: Geometry,
) -> Bool {
  added = @patience.failures_in_a_row - before.patience.failures_in_a_row
  added <= 0
    or (added <= before.reach(offset, count, geometry) and any cluster in @clusters {
      not cluster.shape.is_packed and cluster.shape.block_count == geometry.cluster_blocks
    })
}

// The plan for a write of some bytes.
pub spec fn File.plan_for(self, offset: Int, bytes: [u8], geometry: Geometry) -> Plan {
  cluster_size = geometry.block_size * geometry.cluster_blocks
  first = min(offset, @size) / cluster_size
  Plan {
    geometry,
    give_up_after: @patience.limit,
    clusters: @clusters,
    failures: @patience.failures_in_a_row,
    bytes: overwritten(@bytes, offset, bytes),
    first,
    end: if bytes.is_empty() { first } else { (offset + bytes.size).ceil_div(cluster_size) },
  }
}

// The clusters that a write changes would need no more than their own blocks and the free ones.
pub spec fn fits(plan: Plan, free_blocks: Int) -> Bool {
  end = min(plan.end, plan.clusters.size)
  own = if 0 <= plan.first <= end { blocks_held(plan.clusters[plan.first..end]) } else { 0 }
  plan.total().block_count <= free_blocks + own
}

// The file is stored as the plan says, and its other clusters haven't changed.
pub spec fn File.follows(self, plan: Plan) -> Bool {
  @patience.failures_in_a_row == plan.total().failures
    and @patience.limit == plan.give_up_after
    and every i, cluster in @clusters {
      if plan.first <= i < plan.end {
        cluster.shape.block_count == plan.blocks_of(i)
      } else {
        i < plan.clusters.size and identical(cluster, plan.clusters[i])
      }
    }
}

// No block is in both files.
pub spec fn File.is_apart_from(self, other: File) -> Bool {
  every a in @clusters {
    every b in other.clusters { a.is_apart_from(b) }
  }
}

// A change to one file leaves another on the disk, and apart from it.
pub proof fn other_file_is_spared(
  other: File,
  file: File,
  disk: Disk,
  before: File,
  disk_before: Disk,
) {
  require disk_before.holds_all(other.clusters), other.is_apart_from(before)
  require disk.spares_others(file.clusters, disk_before, before.clusters)

  claim disk.holds_all(other.clusters) and other.is_apart_from(file) and file.is_apart_from(other)

  prove every cluster in other.clusters { disk.holds_beside(file.clusters, cluster) } by {
    prove disk_before.holds_beside(before.clusters, cluster)
  }
}

pub spec fn blocks_held(clusters: [Cluster]) -> Int {
  clusters.sum(cluster => cluster.shape.block_count)
}

// The file has been given up on, and none of its clusters from `offset` on is packed.
pub spec fn File.skips_from(self, offset: Int, geometry: Geometry) -> Bool {
  first = min(offset, @size) / (geometry.block_size * geometry.cluster_blocks)
  @patience.has_run_out()
    and every i, cluster in @clusters { i < first or not cluster.shape.is_packed }
}

pub data NoSpace {}

pub fn File.new(give_up_after: FailureLimit) -> File {
  File { patience: Patience.new(give_up_after) }
}

// Fills `out` with the file's bytes from `offset` on.
pub fn File.read(self, disk: Disk, edit reader: Reader, offset: Size, edit out: [u8]) {
  require offset + out.size <= @size
  proved require @is_on(disk, reader)

  claim out == @bytes[offset..offset + out.size] and reader.agrees_with(disk)
  claim reader.unpack_count - old reader.unpack_count
    <= clusters_touched(offset, out.size, disk.geometry)

  cluster_size = disk.geometry.cluster_size()
  if out.is_empty() { return }
  end = offset + out.size
  for index in offset / cluster_size..end.ceil_div(cluster_size) {
    invariant reader.agrees_with(disk)
    invariant every at in 0..min(index * cluster_size, end) - offset {
      out[at] == @bytes[offset + at]
    }

    start = index * cluster_size
    from = max(offset, start)
    to = min(end, start + cluster_size)
    reader.read(disk, @clusters[index], from - start, edit out[from - offset..to - offset])
  }
}

// The cluster is one of the file's, and has some of the `count` bytes from `offset` on.
pub spec fn File.touches(
  self,
  offset: Int,
  count: Int,
  cluster: Cluster,
  geometry: Geometry,
) -> Bool {
  cluster_size = geometry.block_size * geometry.cluster_blocks
  any i, own in @clusters {
    identical(own, cluster)
      and max(offset, i * cluster_size) < min(offset + count, i * cluster_size + own.shape.size)
  }
}

// How many clusters hold some of the `count` bytes from `offset` on.
pub spec fn clusters_touched(offset: Int, count: Int, geometry: Geometry) -> Int {
  cluster_size = geometry.block_size * geometry.cluster_blocks
  if count == 0 {
    0
  } else {
    (offset + count - 1) / cluster_size - offset / cluster_size + 1
  }
}

// What a write does to one cluster: it gets this size, with these bytes at this offset.
data Change { size: Small, offset: Small, bytes: [u8] }

spec fn Change.applied_to(self, cluster: Cluster) -> [u8] {
  patched(cluster.contents.bytes, @size, @offset, @bytes)
}

// A cluster that's ready to be stored. It has no payload if storing the change's bytes is enough.
data Draft { shape: Shape, change: Change, payload: List<u8>?, contents: ProofOnly<Contents> }

// Storing the draft in this cluster would give it the draft's contents.
spec fn Draft.can_replace(self, cluster: Cluster, block_size: Int) -> Bool {
  kept = cluster.kept_in(@shape)
  @contents.suit(@shape)
    and @contents.stored.size <= @shape.block_count * block_size
    and match @payload {
      some(payload) => is_patched(@contents.stored, kept, 0, payload)
      none => is_patched(@contents.stored, kept, @change.offset, @change.bytes)
    }
}

spec fn Draft.is_in(self, cluster: Cluster) -> Bool {
  cluster.shape == @shape and cluster.contents == @contents
}

// Writes the bytes at `offset`. If that's past the end, the gap is filled with zeros.
pub fn File.write(edit self, edit store: Store, offset: Size, bytes: [u8]) fails NoSpace {
  spec plan = (old self).plan_for(offset, bytes, (old store).disk.geometry)

  proved require @is_on(store.disk, store.reader)

  claim store.has_counted_since(old store)
  claim succeeds == fits(plan, (old store).disk.free_blocks())
  claim if succeeds { @follows(plan) }
  claim if succeeds {
    store.packer.attempt_count == old store.packer.attempt_count + plan.total().pack_count
  }

  claim 0 <= store.packer.attempt_count - old store.packer.attempt_count <= plan.total().pack_count
  claim if succeeds { @bytes == overwritten(old @bytes, offset, bytes) }
  claim if (old self).has_raw_room(offset, bytes.size, old store.disk) { succeeds }
  claim @is_judged_fairly(old self, offset, bytes.size, store.disk.geometry)
  claim @is_on(store.disk, store.reader)
  claim store.disk.spares_others(@clusters, old store.disk, old @clusters)
  claim if fails {
    identical(self, old self) and identical(store.disk, old store.disk)
  }

  claim if succeeds and bytes.size > 0 { @size == max(old @size, offset + bytes.size) }

  claim store.disk.free_blocks() + blocks_held(@clusters)
    == (old store).disk.free_blocks() + blocks_held(old @clusters)

  claim if old @patience.has_run_out() { @patience.has_run_out() }
  claim if (old self).skips_from(offset, store.disk.geometry) {
    store.packer.attempt_count == old store.packer.attempt_count
  }

  proof giving_up_lasts(plan, plan.end)
  proof tally_is_bounded(plan, plan.end)
  if bytes.is_empty() { return }
  first = min(offset, @size) / store.disk.geometry.cluster_size()
  (drafts, patience) = @draft_all(edit store, offset, bytes)
  store_drafts(edit store.disk, edit @clusters, first, drafts)
  @size = max(@size, offset + bytes.size)
  @bytes = proof_only(plan.bytes)
  @patience = patience
  proof stays_sound(old self, self, offset, bytes, store.disk.geometry)
}

// A write leaves a file sound if the clusters that it changes are, and the others are as they were.
proof fn stays_sound(before: File, after: File, offset: Size, bytes: [u8], geometry: Geometry) {
  spec plan = before.plan_for(offset, bytes, geometry)

  require before.is_sound(geometry), bytes.size > 0
  require after.bytes == plan.bytes, after.size == plan.bytes.size
  require after.clusters.size == max(before.clusters.size, plan.end)
  require every i, cluster in after.clusters {
    if plan.first <= i < plan.end {
      is_part_of(after.bytes, i, cluster.shape, cluster.contents, geometry)
    } else {
      i < before.clusters.size and identical(cluster, before.clusters[i])
    }
  }

  claim after.is_sound(geometry)

  cluster_size = geometry.cluster_size()
  prove after.clusters.size == after.size.ceil_div(cluster_size)
  prove every i, cluster in after.clusters {
    is_part_of(after.bytes, i, cluster.shape, cluster.contents, geometry)
  } by {
    prove is_part_of(before.bytes, i, cluster.shape, cluster.contents, geometry)
    if i < plan.first {
      prove (i + 1) * cluster_size <= min(offset, before.size)
    } else {
      prove offset + bytes.size <= i * cluster_size < before.size
    }
  }
}

// Drafts each cluster that a write changes, and returns those with what the file would learn.
fn File.draft_all(self, edit store: Store, offset: Size, bytes: [u8]) -> (List<Draft>, Patience)
    fails NoSpace {
  spec plan = @plan_for(offset, bytes, (old store).disk.geometry)

  proved require @is_on(store.disk, store.reader) and bytes.size > 0

  claim identical(store.disk, old store.disk) and store.reader.agrees_with(store.disk)
  claim store.has_counted_since(old store)
  claim succeeds == fits(plan, store.disk.free_blocks())
  claim if succeeds {
    result.0.size == plan.end - plan.first
      and are_planned(result.0, plan)
      and result.1.limit == @patience.limit
      and result.1.failures_in_a_row == plan.total().failures
      and store.packer.attempt_count == old store.packer.attempt_count + plan.total().pack_count
  }

  claim 0 <= store.packer.attempt_count - old store.packer.attempt_count <= plan.total().pack_count

  cluster_size = store.disk.geometry.cluster_size()
  new_size = max(@size, offset + bytes.size)
  first = min(offset, @size) / cluster_size
  count = (offset + bytes.size).ceil_div(cluster_size) - first
  var room = store.disk.free_blocks() + count_blocks(@clusters[first..].first_items(count))

  spec all_room = room
  prove plan.first == first and plan.end == first + count
  prove fits(plan, store.disk.free_blocks()) == (plan.total().block_count <= all_room)
  proof tally_grows(plan, first, first + count)

  // Each cluster needs a block, so this refuses a huge gap before any time is spent on it.
  if count > room { fail NoSpace {} }
  var drafts = List<Draft>(), patience = @patience
  for index in first..first + count {
    invariant drafts.size == index - first
    invariant store.reader.agrees_with(store.disk)
    invariant patience.limit == @patience.limit
      and patience.failures_in_a_row == plan.tally_before(index).failures
    invariant 0 <= room and room == all_room - plan.tally_before(index).block_count
    invariant store.packer.attempt_count
      == old store.packer.attempt_count + plan.tally_before(index).pack_count
    invariant store.has_counted_since(old store)
    invariant are_planned(drafts, plan)

    start = index * cluster_size
    change = change_within(start, min(start + cluster_size, new_size), offset, bytes)
    draft = @draft(edit store, index, change, patience)
    prove appears_at(plan.bytes, draft.contents.bytes, start)
    prove draft.contents.bytes == plan.bytes_of(index)
    spec tally = plan.add(plan.tally_before(index), index)
    prove tally == plan.tally_before(index + 1)
    prove draft.shape.block_count == plan.blocks_of(index)
    patience.learn(@shape_at(index), draft.shape, cluster_size)
    proof full_cluster_is_packed_or_fills(draft.shape, store.disk.geometry)
    proof full_cluster_is_packed_or_fills(@shape_at(index), store.disk.geometry)
    prove patience.failures_in_a_row == tally.failures
    proof tally_grows(plan, index + 1, first + count)
    room -= draft.shape.block_count
    if room < 0 { fail NoSpace {} }
    drafts.push(draft)
  }

  (drafts, patience)
}

// Each draft is ready to be stored as the plan says.
spec fn are_planned(drafts: [Draft], plan: Plan) -> Bool {
  every i, draft in drafts {
    index = plan.first + i
    is_part_of(plan.bytes, index, draft.shape, draft.contents, plan.geometry)
      and draft.shape.block_count == plan.blocks_of(index)
      and draft.can_replace(cluster_at(plan.clusters, index), plan.geometry.block_size)
  }
}

// Returns the part of a write at `offset` that falls between `start` and `end` in the file.
fn change_within(start: Int, end: Int, offset: Size, bytes: [u8]) -> Change {
  if offset >= end {
    return Change { size: end - start, offset: 0, bytes: bytes[..0] }
  }

  from = max(offset, start)
  Change {
    size: end - start,
    offset: from - start,
    bytes: bytes[from - offset..].first_items(end - from),
  }
}

// A cluster past the end of the file is empty.
fn File.shape_at(self, index: Size) -> Shape { @clusters.get(index)?.shape else Shape {} }

spec fn cluster_at(clusters: [Cluster], index: Int) -> Cluster {
  clusters.get(index) else Cluster.empty()
}

fn File.draft(self, edit store: Store, index: Size, change: Change, patience: Patience) -> Draft {
  spec is_tried = change.size > (old store).disk.geometry.block_size
    and (cluster_at(@clusters, index).shape.is_packed
      or patience.failures_in_a_row < patience.limit)

  proved require store.disk.holds_all(@clusters) and store.reader.agrees_with(store.disk)
  proved require change.offset + change.bytes.size <= change.size

  claim store.reader.agrees_with(store.disk)
  claim result.contents.bytes == change.applied_to(cluster_at(@clusters, index))
  claim result.shape.block_count
    == blocks_needed(result.contents.bytes, is_tried, store.disk.geometry)
  claim store.packer.attempt_count == old store.packer.attempt_count + Int(is_tried)
  claim store.has_counted_since(old store)
  claim result.can_replace(cluster_at(@clusters, index), store.disk.geometry.block_size)
  claim is_thrifty(result.shape, store.disk.geometry.block_size)
    and result.shape.size == change.size

  geometry = store.disk.geometry
  current = @shape_at(index)
  raw = raw_shape(geometry, change.size)
  spec new_bytes = change.applied_to(cluster_at(@clusters, index))
  unpacked: ProofOnly<Contents> = proof_only(Contents { bytes: new_bytes, stored: new_bytes })
  should_pack = patience.is_worth_packing(current)
  if not should_pack and can_patch(current, raw, change) {
    return Draft { shape: raw, change, payload: none, contents: unpacked }
  }

  merged = @merged(store.disk, edit store.reader, index, change)
  bytes = if merged is some(whole) { whole[..] } else { change.bytes }
  prove bytes == new_bytes
  if should_pack and store.packer.pack(geometry, bytes) is some((shape, payload)) {
    contents: ProofOnly<Contents> = proof_only(Contents { bytes: new_bytes, stored: payload })
    return Draft { shape, change, payload, contents }
  }

  Draft { shape: raw, change, payload: merged, contents: unpacked }
}

// Whether a raw cluster needs only the change's bytes written: it won't move, and has no gap to
// zero.
fn can_patch(before: Shape, after: Shape, change: Change) -> Bool {
  after.block_count == before.block_count
    and change.offset <= before.size
    and after.size <= max(before.size, change.offset + change.bytes.size)
}

// Returns the bytes that a cluster will have after a change, or none if the change has them all.
fn File.merged(self, disk: Disk, edit reader: Reader, index: Size, change: Change) -> List<u8>? {
  proved require disk.holds_all(@clusters) and reader.agrees_with(disk)

  claim reader.agrees_with(disk)
  claim (result is none) == (change.bytes.size == change.size)
  claim if result is some(whole) { whole == change.applied_to(cluster_at(@clusters, index)) }

  if change.bytes.size == change.size { return none }
  var bytes = List.filled(change.size, u8(0))
  if @clusters.get(index) is some(cluster) {
    reader.read(disk, cluster, 0, edit bytes.first_items(cluster.shape.size))
  }

  bytes[change.offset..change.offset + change.bytes.size].copy_from(change.bytes)
  bytes
}

// Stores the drafts in the clusters from `first` on, adding any that don't exist yet.
fn store_drafts(edit disk: Disk, edit clusters: List<Cluster>, first: Size, drafts: [Draft]) {
  spec end = first + drafts.size

  proved require disk.holds_all(clusters) and first <= clusters.size
  proved require every i, draft in drafts {
    draft.can_replace(cluster_at(clusters, first + i), disk.geometry.block_size)
  }

  claim disk.holds_all(clusters) and disk.spares_others(clusters, old disk, old clusters)
  claim clusters.size == max(old clusters.size, end)
  claim every i, cluster in clusters {
    if first <= i < end {
      drafts[i - first].is_in(cluster)
    } else {
      identical(cluster, (old clusters)[i])
    }
  }

  claim disk.free_blocks() + blocks_held(clusters)
    == (old disk).free_blocks() + blocks_held(old clusters)

  clusters.grow_to(first + drafts.size, Cluster.empty())
  spec grown = clusters
  prove grown[..old clusters.size] == old clusters
  prove blocks_held(grown[old clusters.size..]) == 0
  prove blocks_held(grown) == blocks_held(old clusters)
  prove blocks_held(grown)
    == blocks_held(grown[..first]) + blocks_held(grown[first..end]) + blocks_held(grown[end..])
  store_all(edit disk, edit clusters[first..first + drafts.size], drafts)
  prove clusters[..first] == grown[..first] and clusters[end..] == grown[end..]
  prove blocks_held(clusters)
    == blocks_held(clusters[..first])
      + blocks_held(clusters[first..end])
      + blocks_held(clusters[end..])
}

// The clusters that grow are stored last, since they may need the blocks that others give up.
fn store_all(edit disk: Disk, edit clusters: [Cluster], drafts: [Draft]) {
  require clusters.size == drafts.size
  proved require disk.holds_all(clusters)
  proved require every i, draft in drafts {
    draft.can_replace(clusters[i], disk.geometry.block_size)
  }

  claim disk.holds_all(clusters) and disk.spares_others(clusters, old disk, old clusters)
  claim every i, draft in drafts { draft.is_in(clusters[i]) }
  claim disk.free_blocks() + blocks_held(clusters)
    == (old disk).free_blocks() + blocks_held(old clusters)

  for i, draft in drafts {
    invariant disk.holds_all(clusters) and disk.spares_others(clusters, old disk, old clusters)
    invariant every j, other in drafts {
      if j < i and not other.outgrows((old clusters)[j]) {
        other.is_in(clusters[j])
      } else {
        identical(clusters[j], (old clusters)[j])
      }
    }

    if not draft.outgrows(clusters[i]) { draft.store(edit disk, edit clusters[i]) }
  }

  for i, draft in drafts {
    invariant disk.holds_all(clusters) and disk.spares_others(clusters, old disk, old clusters)
    invariant every j, other in drafts {
      if j < i or not other.outgrows((old clusters)[j]) {
        other.is_in(clusters[j])
      } else {
        identical(clusters[j], (old clusters)[j])
      }
    }

    if draft.outgrows(clusters[i]) { draft.store(edit disk, edit clusters[i]) }
  }
}

fn Draft.outgrows(self, cluster: Cluster) -> Bool { @shape.block_count > cluster.shape.block_count }

fn Draft.store(self, edit disk: Disk, edit cluster: Cluster) {
  proved require disk.holds(cluster) and @can_replace(cluster, disk.geometry.block_size)

  match @payload {
    some(payload) => disk.store(edit cluster, @shape, payload, 0, @contents)
    none => disk.store(edit cluster, @shape, @change.bytes, @change.offset, @contents)
  }
}

// Keeps at most the first `size` bytes. This never needs a free block.
pub fn File.truncate(edit self, edit store: Store, size: Size) {
  proved require @is_on(store.disk, store.reader)

  claim store.has_counted_since(old store)
  claim @patience.limit == old @patience.limit
  claim store.disk.free_blocks() >= (old store).disk.free_blocks()
  claim @patience.failures_in_a_row
    == if size == 0 and old @size > 0 { 0 } else { old @patience.failures_in_a_row }
  claim @size == min(old @size, size) and @bytes == (old @bytes)[..@size]
  claim @is_on(store.disk, store.reader)
  claim store.disk.spares_others(@clusters, old store.disk, old @clusters)

  claim store.disk.free_blocks() + blocks_held(@clusters)
    == (old store).disk.free_blocks() + blocks_held(old @clusters)

  if size >= @size { return }
  cluster_size = store.disk.geometry.cluster_size()
  discard_all(edit store.disk, @clusters.split_off(size.ceil_div(cluster_size)))
  if size % cluster_size > 0 {
    @shorten(edit store, size / cluster_size, size % cluster_size)
  }

  @size = size
  @bytes = proof_only(@bytes[..size])

  // An emptied file may be filled with something quite different.
  if size == 0 { @patience = Patience.new(@patience.limit) }
}

fn File.shorten(edit self, edit store: Store, index: Size, size: Small) {
  proved require store.disk.holds_all(@clusters) and store.reader.agrees_with(store.disk)
  proved require index < @clusters.size and size <= @clusters[index].shape.size
  proved require is_thrifty(@clusters[index].shape, store.disk.geometry.block_size)

  claim store.disk.holds_all(@clusters) and store.reader.agrees_with(store.disk)
  claim store.has_counted_since(old store)
  claim @clusters.size == old @clusters.size
  claim store.disk.free_blocks() >= (old store).disk.free_blocks()
  claim every i, cluster in @clusters { i == index or identical(cluster, (old @clusters)[i]) }
  claim @clusters[index].shape.size == size
    and is_thrifty(@clusters[index].shape, store.disk.geometry.block_size)
  claim store.disk.free_blocks() + blocks_held(@clusters)
    == (old store).disk.free_blocks() + blocks_held(old @clusters)
  claim @clusters[index].contents.bytes == (old @clusters)[index].contents.bytes[..size]
  claim store.disk.spares_others(@clusters, old store.disk, old @clusters)

  draft = @draft(edit store, index, Change { size, offset: 0, bytes: "" }, @patience)
  edit cluster = @clusters[index]
  if draft.shape.block_count <= cluster.shape.block_count {
    draft.store(edit store.disk, edit cluster)
  } else {
    // Fewer bytes can pack a little worse, if the cut spoils a match. The old packed bytes still
    // serve, since unpacking can stop anywhere.
    spec was = cluster.contents
    proof if cluster.shape.is_packed { coder.start_is_packed_too(was.stored, was.bytes, size) }
    contents: ProofOnly<Contents> = proof_only(Contents { ..was, bytes: was.bytes[..size] })
    store.disk.store(edit cluster, Shape { ..cluster.shape, size }, [], 0, contents)
  }
}

pub fn File.discard(take self, edit disk: Disk) {
  proved require disk.holds_all(@clusters)

  claim disk.free_blocks() == (old disk).free_blocks() + blocks_held(old @clusters)
  claim disk.spares_others([], old disk, old @clusters)

  discard_all(edit disk, take @clusters)
}

fn discard_all(edit disk: Disk, take clusters: List<Cluster>) {
  proved require disk.holds_all(clusters)

  claim disk.free_blocks() == (old disk).free_blocks() + blocks_held(clusters)
  claim disk.spares_others([], old disk, clusters)

  for i, cluster in take clusters {
    invariant every j in i..(old clusters).size { disk.holds((old clusters)[j]) }
    invariant disk.spares_others([], old disk, old clusters)

    disk.discard(cluster)
  }
}

pub fn count_blocks(clusters: [Cluster]) -> Size {
  clusters.sum(cluster => Int(cluster.shape.block_count))
}
