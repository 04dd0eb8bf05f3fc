// A file is a list of clusters, all of which are full apart from the last.
//
// A write has two phases. The first drafts each cluster that will change, in memory, and fails if
// they won't all fit. The second stores the drafts, and can't fail.
import ./coder
import ./limit { to_size }
import ./disk { Cluster, Contents, Disk, Geometry, Shape, Small }
import ./packer { Packer, is_thrifty, packed_shape, raw_shape }
import ./plan {
  Plan, blocks_needed, giving_up_lasts, row_is_counted, tally_grows, tally_is_bounded,
}
import ./reader { Reader }
import ./spans { is_patched }

part giving_up, rows, saved, terms/file, terms/rows, terms/saved, proofs/file, proofs/saved

// What a volume's files share.
pub data Store { disk: Disk, packer: Packer, reader: Reader }

pub fn Store.new(block_count: Size, geometry: Geometry) -> Store {
  Store {
    disk: Disk.new(block_count, geometry),
    packer: Packer.new(geometry),
    reader: Reader.new(geometry),
  }
}

pub type File {
  pub readonly size: Size = 0,
  pub readonly clusters: List<Cluster> = [],
  pub readonly standing: Standing,

  // The file's bytes, which only proofs keep.
  pub readonly bytes: ProofOnly<List<u8>> = proof_only([]),
}

pub data NoSpace {}

pub fn File.new(give_up_after: FailureLimit) -> File {
  File { standing: Standing { give_up_after } }
}

// Fills `out` with the file's bytes from `offset` on.
pub fn File.read(self, disk: Disk, edit reader: Reader, offset: Size, edit out: [u8]) {
  require offset + out.size <= @size
  proved require @is_on(disk) and reader.agrees_with(disk)

  claim never panics except [to_size]
  claim out == @bytes[offset..offset + out.size] and reader.agrees_with(disk)
  claim reader.unpack_count - old reader.unpack_count
    <= clusters_touched(offset, out.size, disk.geometry)

  cluster_size = disk.geometry.cluster_size()
  if out.is_empty() { return }
  end = offset + out.size
  for index in offset / cluster_size..end.ceil_div(cluster_size) {
    invariant reader.agrees_with(disk)
    invariant every at in 0..min(index * cluster_size, end) - offset {
      out[at] == @bytes[offset + at]
    }

    start = index * cluster_size
    from = max(offset, start)
    to = min(end, start + cluster_size)
    reader.read(disk, @clusters[index], from - start, edit out[from - offset..to - offset])
  }
}

// What a write does to one cluster: it gets this size, with these bytes at this offset.
data Change { size: Small, offset: Small, bytes: [u8] }

// A change that sets no bytes, and so keeps the first `size` that the cluster has.
fn Change.keep(size: Small) -> Change { Change { size, offset: 0, bytes: [] } }

// A cluster that's ready to be stored. It has no payload if storing the change's bytes is enough.
data Draft { shape: Shape, change: Change, payload: List<u8>?, contents: ProofOnly<Contents> }

// The drafts for a file's clusters from `first` on, and how the file stands once they're stored.
data DraftedWrite { first: Size, drafts: List<Draft>, standing: Standing }

// Writes the bytes at `offset`. If that's past the end, the gap is filled with zeros.
pub fn File.write(edit self, edit store: Store, offset: Size, bytes: [u8]) fails NoSpace {
  spec plan = (old self).plan_for(offset, bytes, (old store).disk.geometry)

  proved require @is_on(store.disk) and store.is_ready() and blocks_held(@clusters) <= 1 << 56

  // The promise: all of the bytes are written, or nothing changes.
  claim never panics except [to_size]
  claim if succeeds { @bytes == overwritten(old @bytes, offset, bytes) }
  claim if fails {
    identical(self, old self) and identical(store.disk, old store.disk)
  }

  claim store.reader.unpack_count <= old store.reader.unpack_count + 2

  // The plan says whether it fits, how it's stored and what's tried.
  claim succeeds == fits(plan, (old store).disk.free_blocks())
  claim if succeeds { @follows(plan) }
  claim 0 <= store.packer.attempt_count - old store.packer.attempt_count <= plan.total().pack_count
  claim if succeeds {
    store.packer.attempt_count == old store.packer.attempt_count + plan.total().pack_count
  }

  // These overlap the plan on purpose, to check it. `Volume.write` says what each rules out.
  claim if (old self).has_raw_room(offset, bytes.size, old store.disk) { succeeds }
  claim if succeeds { @standing.is_given_up == @stood_given_up_at(plan.end, plan) }
  claim if (old self).is_small_edit_of_failures(offset, bytes.size, plan.geometry) {
    old @standing.is_given_up or not @standing.is_given_up
  }

  claim if succeeds { plan.total().pack_count <= @tries_allowed(plan.end, plan) }
  claim if succeeds { @missed_no_saving(plan) }
  claim if (old self).skips_from(offset, store.disk.geometry) and plan.ends_no_sample() {
    store.packer.attempt_count == old store.packer.attempt_count
  }

  // The rest keep the claims on the type `Volume` true.
  claim @is_on(store.disk) and store.is_ready()
  claim store.has_counted_since(old store)
  claim store.disk.spares_others(@clusters, old store.disk, old @clusters)
  claim store.disk.free_blocks() + blocks_held(@clusters)
    == (old store).disk.free_blocks() + blocks_held(old @clusters)
  claim if (old self).has_row_if_given_up(plan.geometry) { @has_row_if_given_up(plan.geometry) }
  claim if (old self).is_long_enough_if_given_up(plan.geometry) {
    @is_long_enough_if_given_up(plan.geometry)
  }

  proof giving_up_lasts(plan, plan.end)
  proof tally_is_bounded(plan, plan.end)
  if bytes.is_empty() { return }
  DraftedWrite { first, drafts, standing } = @draft_all(edit store, offset, bytes)

  // The drafts are for just the clusters that the plan found room for.
  prove plan.first == first and plan.end == first + drafts.size

  // So they can be stored. Without this step, the prover's search is at its limit.
  prove store.disk.holds_all(@clusters) and first <= @clusters.size
  @size = to_size(max(@size, offset + bytes.size))
  store_drafts(edit store.disk, edit @clusters, first, drafts)
  @bytes = proof_only(plan.bytes)
  @standing = standing

  // The standing was judged on just the shapes that are now stored.
  prove shapes_of(@clusters) == shapes_with(old @clusters, first, drafts)
  proof stays_sound(old self, self, offset, bytes, store.disk.geometry)
  proof plan_judges_by_clusters(self, plan, plan.end)
  proof small_edit_only_edits(old self, offset, bytes, plan.geometry)
  proof plan_keeps_a_row(self, plan)
  proof row_is_enough(self, plan.geometry)
  proof plan_misses_no_saving(self, plan)
  proof plan_wastes_no_try(self, plan, plan.end)
}

// Drafts each cluster that a write changes, and fails as soon as they're known not to fit.
fn File.draft_all(self, edit store: Store, offset: Size, bytes: [u8]) -> DraftedWrite
    fails NoSpace {
  spec plan = @plan_for(offset, bytes, (old store).disk.geometry)

  proved require @is_on(store.disk) and store.is_ready() and bytes.size > 0
  proved require blocks_held(@clusters) <= 1 << 56

  claim identical(store.disk, old store.disk) and store.is_ready()
  claim never panics except [to_size]
  claim store.has_counted_since(old store)
  claim store.reader.unpack_count <= old store.reader.unpack_count + 2
  claim succeeds == fits(plan, store.disk.free_blocks())
  claim if succeeds {
    result.first == plan.first
      and result.drafts.size == plan.end - plan.first
      and are_planned(result.drafts, plan)
      and blocks_drafted(result.drafts) == plan.total().block_count
      and result.standing.is_as_planned(result.drafts, plan)
      and store.packer.attempt_count == old store.packer.attempt_count + plan.total().pack_count
  }

  claim 0 <= store.packer.attempt_count - old store.packer.attempt_count <= plan.total().pack_count

  cluster_size = store.disk.geometry.cluster_size()
  new_size = max(@size, offset + bytes.size)
  first = min(offset, @size) / cluster_size
  count = (offset + bytes.size).ceil_div(cluster_size) - first
  var room = @room_for(first, count, store.disk)

  spec all_room = room
  prove plan.first == first and plan.end == first + count

  // So running out of room is just what it means for the write not to fit.
  prove fits(plan, store.disk.free_blocks()) == (plan.total().block_count <= all_room)
  proof tally_grows(plan, first, first + count)

  // Each cluster needs a block, so this refuses a huge gap before any time is spent on it.
  if count > room { fail NoSpace {} }
  var drafts = List<Draft>(), standing = @standing
  for index in first..first + count {
    invariant drafts.size == index - first
    invariant are_planned(drafts, plan) and standing.is_as_planned(drafts, plan)
    invariant blocks_drafted(drafts) == plan.tally_before(index).block_count
    invariant 0 <= room and room == all_room - plan.tally_before(index).block_count
    invariant store.packer.attempt_count
      == old store.packer.attempt_count + plan.tally_before(index).pack_count
    invariant store.reader.unpack_count - old store.reader.unpack_count
      <= if index == first { 0 } else if index < first + count { 1 } else { 2 }

    start = index * cluster_size
    change = @change_within(start, min(start + cluster_size, new_size), offset, bytes)
    draft =
      @draft(edit store, index, change, skips_raw: standing.skips(index, change, cluster_size))

    // Only the clusters at the two ends are unpacked, and the draft is the one in the plan.
    prove change.bytes.size == change.size
      or index == first
      or index == first + count - 1
      or not cluster_at(@clusters, index).shape.is_packed
    proof change_gives_its_part(self, offset, bytes, index, change, store.disk.geometry)
    prove draft.contents.bytes == plan.bytes_of(index)
    prove change.ends_sample(index, cluster_size) == plan.ends_sample(index)
    prove change.edits_failure(shape_at(@clusters, index), cluster_size)
      == plan.edits_failure(index)
    spec tally = plan.add(plan.tally_before(index), index)
    prove tally == plan.tally_before(index + 1)
    prove draft.shape.block_count == plan.blocks_of(index)
    proof tally_grows(plan, index + 1, first + count)
    prove is_part_of(plan.bytes, index, draft.shape, draft.contents, plan.geometry)

    room -= draft.shape.block_count
    if room < 0 { fail NoSpace {} }
    drafts.push(draft)
    prove are_planned(drafts, plan)
    proof drafts_fail_as_planned(drafts, plan)
    standing.judge_draft(@clusters, first, drafts, cluster_size)
  }

  DraftedWrite { first, drafts, standing }
}

// The blocks that `count` clusters from `first` on may take, which are their own and the free ones.
inline fn File.room_for(self, first: Size, count: Int, disk: Disk) -> Int {
  disk.free_blocks() + count_blocks(@clusters[first..].first_items(count))
}

// The clusters in a gap all borrow these, so that their drafts needn't each have a copy.
const zeros = [u8(0); coder.max_input_size]

// Returns the part of a write at `offset` that falls between `start` and `end` in the file.
fn File.change_within(self, start: Int, end: Int, offset: Size, bytes: [u8]) -> Change {
  if offset >= end {
    from = max(@size, start)
    return Change { size: end - start, offset: from - start, bytes: zeros[..end - from] }
  }

  from = max(offset, start)
  Change {
    size: end - start,
    offset: from - start,
    bytes: bytes[from - offset..].first_items(end - from),
  }
}

// A cluster past the end of the file is empty.
fn shape_at(clusters: [Cluster], index: Size) -> Shape { clusters.get(index)?.shape else Shape {} }

// Works out how a cluster will be stored after a change, reading any bytes that the change doesn't
// set. With `skips_raw`, a raw or new cluster isn't tried.
fn File.draft(self, edit store: Store, index: Size, change: Change, skips_raw: Bool) -> Draft {
  spec is_tried = change.size > (old store).disk.geometry.block_size
    and (cluster_at(@clusters, index).shape.is_packed or not skips_raw)

  proved require @can_read(index, store.disk) and store.is_ready()
  proved require change.offset + change.bytes.size
    <= change.size
    <= store.disk.geometry.cluster_size()

  claim store.is_ready()
  claim result.change == change
  claim result.contents.bytes == change.applied_to(cluster_at(@clusters, index))
  claim result.shape.block_count
    == blocks_needed(result.contents.bytes, is_tried, store.disk.geometry)
  claim store.packer.attempt_count == old store.packer.attempt_count + Int(is_tried)
  claim never panics except [to_size]
  claim store.has_counted_since(old store)
  claim old store.reader.unpack_count
    <= store.reader.unpack_count
    <= old store.reader.unpack_count
      + Int(cluster_at(@clusters, index).shape.is_packed and change.bytes.size < change.size)
  claim result.can_replace(cluster_at(@clusters, index), store.disk.geometry.block_size)
  claim is_thrifty(result.shape, store.disk.geometry.block_size)
    and result.shape.size == change.size

  geometry = store.disk.geometry
  current = shape_at(@clusters, index)
  raw = raw_shape(geometry, change.size)
  spec new_bytes = change.applied_to(cluster_at(@clusters, index))
  unpacked: ProofOnly<Contents> = proof_only(Contents { bytes: new_bytes, stored: new_bytes })

  // A cluster that's already packed is always tried, or changing one byte would swell it to full
  // size.
  should_pack = current.is_packed or not skips_raw
  if not should_pack and can_patch(current, raw, change) {
    return Draft { shape: raw, change, payload: none, contents: unpacked }
  }

  merged = @merged(store.disk, edit store.reader, index, change)
  bytes = if merged is some(whole) { whole[..] } else { change.bytes }
  prove bytes == new_bytes
  if should_pack and store.packer.pack(geometry, bytes) is some((shape, payload)) {
    contents: ProofOnly<Contents> = proof_only(Contents { bytes: new_bytes, stored: payload })
    return Draft { shape, change, payload, contents }
  }

  Draft { shape: raw, change, payload: merged, contents: unpacked }
}

// Whether a raw cluster needs only the change's bytes written: it won't move, and has no gap to
// zero.
fn can_patch(before: Shape, after: Shape, change: Change) -> Bool {
  after.block_count == before.block_count
    and change.offset <= before.size
    and after.size <= max(before.size, change.offset + change.bytes.size)
}

// Returns the bytes that a cluster will have after a change, or none if the change has them all.
fn File.merged(self, disk: Disk, edit reader: Reader, index: Size, change: Change) -> List<u8>? {
  proved require @can_read(index, disk) and reader.agrees_with(disk)
  proved require change.offset + change.bytes.size <= change.size

  claim never panics except [to_size]
  claim reader.agrees_with(disk)
  claim (result is none) == (change.bytes.size == change.size)
  claim if result is some(whole) { whole == change.applied_to(cluster_at(@clusters, index)) }

  if change.bytes.size == change.size { return none }
  var bytes = List.filled(change.size, u8(0))
  if @clusters.get(index) is some(cluster) {
    reader.read(disk, cluster, 0, edit bytes.first_items(cluster.shape.size))
  }

  bytes[change.offset..change.offset + change.bytes.size].copy_from(change.bytes)
  bytes
}

// Stores the drafts in the clusters from `first` on, adding any that don't exist yet.
fn store_drafts(edit disk: Disk, edit clusters: List<Cluster>, first: Size, drafts: [Draft]) {
  spec end = first + drafts.size

  proved require disk.holds_all(clusters) and first <= clusters.size
  proved require every i, draft in drafts {
    draft.can_replace(cluster_at(clusters, first + i), disk.geometry.block_size)
  }

  proved require blocks_drafted(drafts)
    <= disk.free_blocks() + blocks_held(clusters[first..min(end, clusters.size)])

  claim never panics except [to_size]
  claim disk.holds_all(clusters) and disk.spares_others(clusters, old disk, old clusters)
  claim clusters.size == max(old clusters.size, end)
  claim every i, cluster in clusters {
    if first <= i < end {
      drafts[i - first].is_in(cluster)
    } else {
      identical(cluster, (old clusters)[i])
    }
  }

  claim disk.free_blocks() + blocks_held(clusters)
    == (old disk).free_blocks() + blocks_held(old clusters)

  clusters.grow_to(first + drafts.size, Cluster.empty())
  spec grown = clusters
  prove blocks_held(grown[old clusters.size..]) == 0
  prove blocks_held(grown)
    == blocks_held(grown[..first]) + blocks_held(grown[first..end]) + blocks_held(grown[end..])
  prove blocks_held(grown[first..end])
    >= blocks_held((old clusters)[first..min(end, old clusters.size)])
  store_all(edit disk, edit clusters[first..first + drafts.size], drafts)
}

// The clusters that grow are stored last, since they may need the blocks that others give up.
fn store_all(edit disk: Disk, edit clusters: [Cluster], drafts: [Draft]) {
  require clusters.size == drafts.size
  proved require disk.holds_all(clusters)
  proved require every i, draft in drafts {
    draft.can_replace(clusters[i], disk.geometry.block_size)
  }

  proved require blocks_drafted(drafts) <= disk.free_blocks() + blocks_held(clusters)

  claim never panics except [to_size]
  claim disk.holds_all(clusters) and disk.spares_others(clusters, old disk, old clusters)
  claim every i, draft in drafts { draft.is_in(clusters[i]) }
  claim disk.free_blocks() + blocks_held(clusters)
    == (old disk).free_blocks() + blocks_held(old clusters)

  for i, draft in drafts {
    invariant disk.free_blocks() + blocks_held(clusters)
      == (old disk).free_blocks() + blocks_held(old clusters)
    invariant disk.holds_all(clusters) and disk.spares_others(clusters, old disk, old clusters)
    invariant every j, other in drafts {
      if j < i and not other.outgrows((old clusters)[j]) {
        other.is_in(clusters[j])
      } else {
        identical(clusters[j], (old clusters)[j])
      }
    }

    if not draft.outgrows(clusters[i]) { draft.store(edit disk, edit clusters[i]) }
  }

  for i, draft in drafts {
    invariant disk.free_blocks() + blocks_held(clusters)
      == (old disk).free_blocks() + blocks_held(old clusters)
    invariant disk.holds_all(clusters) and disk.spares_others(clusters, old disk, old clusters)
    invariant every j, other in drafts {
      if j < i or not other.outgrows((old clusters)[j]) {
        other.is_in(clusters[j])
      } else {
        identical(clusters[j], (old clusters)[j])
      }
    }

    proof growth_is_within_total(clusters, drafts)
    if draft.outgrows(clusters[i]) { draft.store(edit disk, edit clusters[i]) }
  }
}

fn Draft.outgrows(self, cluster: Cluster) -> Bool { @shape.block_count > cluster.shape.block_count }

fn Draft.store(self, edit disk: Disk, edit cluster: Cluster) {
  proved require disk.holds(cluster) and @can_replace(cluster, disk.geometry.block_size)

  match @payload {
    some(payload) => disk.store(edit cluster, @shape, payload, 0, @contents)
    none => disk.store(edit cluster, @shape, @change.bytes, @change.offset, @contents)
  }
}

// Keeps at most the first `size` bytes. This never needs a free block.
pub fn File.truncate(edit self, edit store: Store, size: Size) {
  proved require @is_on(store.disk) and store.is_ready()

  claim never panics except [to_size]
  claim store.has_counted_since(old store)
  claim 0
    <= store.packer.attempt_count - old store.packer.attempt_count
    <= Int(not (old self).skips_from(size, store.disk.geometry))
  claim store.reader.unpack_count <= old store.reader.unpack_count + 1
  claim @is_cut_from(old self, store.disk.geometry)
  claim @standing.give_up_after == old @standing.give_up_after
  claim store.disk.free_blocks() >= (old store).disk.free_blocks()
  claim @is_judged_after_cut(old self, store.disk.geometry)
  claim if (old self).is_long_enough_if_given_up(store.disk.geometry) {
    @is_long_enough_if_given_up(store.disk.geometry)
  }

  claim @size == min(old @size, size) and @bytes == (old @bytes)[..@size]
  claim @is_on(store.disk) and store.is_ready()
  claim store.disk.spares_others(@clusters, old store.disk, old @clusters)

  claim store.disk.free_blocks() + blocks_held(@clusters)
    == (old store).disk.free_blocks() + blocks_held(old @clusters)

  if size >= @size { return }
  cluster_size = store.disk.geometry.cluster_size()
  discard_all(edit store.disk, @clusters.split_off(size.ceil_div(cluster_size)))
  if size % cluster_size > 0 {
    @shorten(edit store, size / cluster_size, size % cluster_size)
  }

  @size = size
  @bytes = proof_only(@bytes[..size])
  @standing.judge_cut(@clusters, size / cluster_size, cluster_size)
  proof row_is_enough(self, store.disk.geometry)
}

// Cuts a cluster down to its first `size` bytes, in no more blocks than it has.
fn File.shorten(edit self, edit store: Store, index: Size, size: Small) {
  proved require store.disk.holds_all(@clusters) and store.is_ready()
  proved require index < @clusters.size and 0 < size <= @clusters[index].shape.size
  proved require @can_read(index, store.disk)

  claim store.disk.holds_all(@clusters) and store.is_ready()
  claim never panics except [to_size]
  claim store.has_counted_since(old store)
  claim 0
    <= store.packer.attempt_count - old store.packer.attempt_count
    <= Int((old @clusters)[index].shape.is_packed or not @standing.is_given_up)
  claim store.reader.unpack_count <= old store.reader.unpack_count + 1
  claim is_cut_down(
    @clusters[index],
    (old @clusters)[index],
    @standing.is_given_up,
    store.disk.geometry,
  )
  claim @clusters.size == old @clusters.size
  claim store.disk.free_blocks() >= (old store).disk.free_blocks()
  claim every i, cluster in @clusters { i == index or identical(cluster, (old @clusters)[i]) }
  claim @clusters[index].shape.size == size
    and is_thrifty(@clusters[index].shape, store.disk.geometry.block_size)
  claim store.disk.free_blocks() + blocks_held(@clusters)
    == (old store).disk.free_blocks() + blocks_held(old @clusters)
  claim @clusters[index].contents.bytes == (old @clusters)[index].contents.bytes[..size]
  claim store.disk.spares_others(@clusters, old store.disk, old @clusters)

  // A raw cluster can't grow by being cut, so its draft always fits.
  if not @clusters[index].shape.is_packed {
    draft = @draft(edit store, index, Change.keep(size), skips_raw: @standing.is_given_up)
    return draft.store(edit store.disk, edit @clusters[index])
  }

  // A packed one is unpacked here and not by its draft, so that once is enough for both ways of
  // storing it.
  var kept = List.filled(size, u8(0))
  store.reader.read(store.disk, @clusters[index], 0, edit kept)
  draft = @draft(edit store, index, Change { size, offset: 0, bytes: kept }, skips_raw: false)
  edit cluster = @clusters[index]

  // Fewer bytes can pack a little worse, if the cut spoils a match.
  if draft.outgrows(cluster) {
    cut_in_place(edit store.disk, edit cluster, kept)
  } else {
    draft.store(edit store.disk, edit cluster)
  }
}

// Cuts a packed cluster down to the bytes that it starts with, and frees the blocks that it no
// longer needs.
fn cut_in_place(edit disk: Disk, edit cluster: Cluster, kept: [u8]) {
  proved require disk.holds(cluster) and cluster.shape.is_packed
  proved require 0 < kept.size <= cluster.shape.size and kept == cluster.contents.bytes[..kept.size]

  claim cluster.contents.bytes == kept
    and cluster.shape.block_count <= old cluster.shape.block_count

  var packed = List.filled(cluster.shape.block_count * disk.geometry.block_size, u8(0))
  disk.load(cluster, 0, edit packed)
  proof coder.start_is_spelled_too(packed, cluster.contents.bytes, kept.size)
  stored_size = coder.cut(edit packed, kept, disk.geometry.block_size) catch _ {
    panic("a packed cluster holds what the coder wrote")
  }

  packed.truncate(stored_size)
  shape = packed_shape(disk.geometry, kept.size, stored_size)
  disk.store(edit cluster, shape, packed, 0, proof_only(Contents { bytes: kept, stored: packed }))
}

// Packs each raw cluster that saves a block. This never needs a free block.
pub fn File.squeeze(edit self, edit store: Store) {
  proved require @is_on(store.disk) and store.is_ready()

  claim never panics except [to_size]
  claim store.has_counted_since(old store)
  claim store.packer.attempt_count
    == old store.packer.attempt_count + squeeze_tries(old @clusters, store.disk.geometry)
  claim store.reader.unpack_count == old store.reader.unpack_count
  claim @is_squeezed_from(old self, store.disk.geometry)
  claim identical(self, File { ..old self, clusters: @clusters, standing: @standing })
  claim @standing == Standing { ..old @standing, known_failures: Stretch {} }
  claim @is_on(store.disk) and store.is_ready()
  claim store.disk.spares_others(@clusters, old store.disk, old @clusters)
  claim store.disk.free_blocks() >= (old store).disk.free_blocks()
  claim store.disk.free_blocks() + blocks_held(@clusters)
    == (old store).disk.free_blocks() + blocks_held(old @clusters)

  @standing.forget_failures()
  for index in 0..@clusters.size {
    invariant @is_on(store.disk) and store.is_ready()
    invariant every i, cluster in @clusters {
      was = (old @clusters)[i]
      if i < index {
        is_squeezed(cluster, was, store.disk.geometry)
      } else {
        identical(cluster, was)
      }
    }

    shape = @clusters[index].shape
    if shape.is_packed { continue }

    // Drafting a cluster's own bytes packs it just as a write would, and stores nothing yet.
    draft = @draft(edit store, index, Change.keep(shape.size), skips_raw: false)
    if draft.shape.is_packed { draft.store(edit store.disk, edit @clusters[index]) }
  }
}

pub fn File.discard(take self, edit disk: Disk) {
  proved require disk.holds_all(@clusters)

  claim disk.free_blocks() == (old disk).free_blocks() + blocks_held(old @clusters)
  claim disk.spares_others([], old disk, old @clusters)

  discard_all(edit disk, take @clusters)
}

fn discard_all(edit disk: Disk, take clusters: List<Cluster>) {
  proved require disk.holds_all(clusters)

  claim never panics except [to_size]
  claim disk.free_blocks() == (old disk).free_blocks() + blocks_held(clusters)
  claim disk.spares_others([], old disk, clusters)

  for cluster in take clusters { disk.discard(cluster) }
}

pub fn count_blocks(clusters: [Cluster]) -> Size {
  proved require blocks_held(clusters) <= 1 << 56

  claim never panics
  claim result == blocks_held(clusters)

  clusters.sum(cluster => Int(cluster.shape.block_count))
}
