// A file is a list of clusters, all of which are full apart from the last.
//
// A write has two phases. The first drafts each cluster that will change, in memory, and fails if
// they won't all fit. The second stores the drafts, and can't fail.
import ./disk { Cluster, Disk, Geometry, Shape, Small }
import ./packer { Packer, is_thrifty, raw_shape }
import ./patience { FailureLimit, Patience }
import ./reader { Reader }

// What a volume's files share.
pub data Store { disk: Disk, packer: Packer, reader: Reader }

pub fn Store.new(block_count: Size, geometry: Geometry) -> Store {
  Store {
    disk: Disk.new(block_count, geometry),
    packer: Packer.new(geometry),
    reader: Reader.new(geometry),
  }
}

pub type File {
  pub readonly size: Size = 0,
  pub readonly clusters: List<Cluster> = [],
  pub readonly patience: Patience,
}

// The clusters hold exactly `size` bytes, and each one that's packed saves a block.
pub spec fn File.is_sound(self, geometry: Geometry) -> Bool {
  cluster_size = geometry.cluster_size()
  @clusters.size == @size.ceil_div(cluster_size)
    and every i, cluster in @clusters { is_sound_shape(cluster.shape, i, @size, geometry) }
}

spec fn is_sound_shape(shape: Shape, index: Int, file_size: Int, geometry: Geometry) -> Bool {
  cluster_size = geometry.cluster_size()
  shape.size == min(cluster_size, file_size - index * cluster_size)
    and is_thrifty(shape, geometry.block_size)
}

// No block is in both files.
pub spec fn File.is_apart_from(self, other: File) -> Bool {
  every a in @clusters {
    every b in other.clusters { a.is_apart_from(b) }
  }
}

pub spec fn blocks_held(clusters: [Cluster]) -> Int {
  clusters.sum(cluster => cluster.shape.block_count)
}

// The file has been given up on, and none of its clusters from `offset` on is packed.
pub spec fn File.skips_from(self, offset: Int, geometry: Geometry) -> Bool {
  first = min(offset, @size) / geometry.cluster_size()
  @patience.has_run_out()
    and every i, cluster in @clusters { i < first or not cluster.shape.is_packed }
}

pub data NoSpace {}

pub fn File.new(give_up_after: FailureLimit) -> File {
  File { patience: Patience.new(give_up_after) }
}

// Fills `out` with the file's bytes from `offset` on.
pub fn File.read(self, disk: Disk, edit reader: Reader, offset: Size, edit out: [u8]) {
  require offset + out.size <= @size

  claim reader.unpack_count - old reader.unpack_count
    <= clusters_touched(offset, out.size, disk.geometry)

  cluster_size = disk.geometry.cluster_size()
  if out.is_empty() { return }
  end = offset + out.size
  for index in offset / cluster_size..end.ceil_div(cluster_size) {
    start = index * cluster_size
    from = max(offset, start)
    to = min(end, start + cluster_size)
    reader.read(disk, @clusters[index], from - start, edit out[from - offset..to - offset])
  }
}

// How many clusters hold some of the `count` bytes from `offset` on.
pub spec fn clusters_touched(offset: Int, count: Int, geometry: Geometry) -> Int {
  cluster_size = geometry.block_size * geometry.cluster_blocks
  if count == 0 {
    0
  } else {
    (offset + count - 1) / cluster_size - offset / cluster_size + 1
  }
}

// What a write does to one cluster: it gets this size, with these bytes at this offset.
data Change { size: Small, offset: Small, bytes: [u8] }

// A cluster that's ready to be stored. It has no payload if storing the change's bytes is enough.
data Draft { shape: Shape, change: Change, payload: List<u8>? }

// Writes the bytes at `offset`. If that's past the end, the gap is filled with zeros.
pub fn File.write(edit self, edit store: Store, offset: Size, bytes: [u8]) fails NoSpace {
  proved require store.disk.holds_all(@clusters)

  claim store.disk.holds_all(@clusters)
  claim store.disk.spares_others(@clusters, old store.disk, old @clusters)
  claim if fails {
    identical(self, old self) and identical(store.disk, old store.disk)
  }

  claim if succeeds and bytes.size > 0 { @size == max(old @size, offset + bytes.size) }

  claim if (old self).is_sound(store.disk.geometry) { @is_sound(store.disk.geometry) }

  claim store.disk.free_blocks() + blocks_held(@clusters)
    == (old store).disk.free_blocks() + blocks_held(old @clusters)

  claim if old @patience.has_run_out() { @patience.has_run_out() }
  claim if (old self).skips_from(offset, store.disk.geometry) {
    store.packer.attempt_count == old store.packer.attempt_count
  }

  if bytes.is_empty() { return }
  cluster_size = store.disk.geometry.cluster_size()
  new_size = max(@size, offset + bytes.size)
  first = min(offset, @size) / cluster_size
  count = (offset + bytes.size).ceil_div(cluster_size) - first
  var room = store.disk.free_blocks() + count_blocks(@clusters[first..].first_items(count))

  // Each cluster needs a block, so this refuses a huge gap before any time is spent on it.
  if count > room { fail NoSpace {} }
  var drafts = List<Draft>(), patience = @patience
  for index in first..first + count {
    invariant drafts.size == index - first
    invariant every i, done in drafts {
      is_sound_shape(done.shape, first + i, new_size, store.disk.geometry)
    }

    start = index * cluster_size
    change = change_within(start, min(start + cluster_size, new_size), offset, bytes)
    draft = @draft(edit store, index, change, patience)
    patience.learn(@shape_at(index), draft.shape, cluster_size)
    room -= draft.shape.block_count
    if room < 0 { fail NoSpace {} }
    drafts.push(draft)
  }

  @clusters.grow_to(first + count, Cluster.empty())
  store_all(edit store.disk, edit @clusters[first..first + count], drafts)
  @size = new_size
  @patience = patience
}

// Returns the part of a write at `offset` that falls between `start` and `end` in the file.
fn change_within(start: Int, end: Int, offset: Size, bytes: [u8]) -> Change {
  if offset >= end {
    return Change { size: end - start, offset: 0, bytes: bytes[..0] }
  }

  from = max(offset, start)
  Change {
    size: end - start,
    offset: from - start,
    bytes: bytes[from - offset..].first_items(end - from),
  }
}

// A cluster past the end of the file is empty.
fn File.shape_at(self, index: Size) -> Shape { @clusters.get(index)?.shape else Shape {} }

fn File.draft(self, edit store: Store, index: Size, change: Change, patience: Patience) -> Draft {
  claim is_thrifty(result.shape, store.disk.geometry.block_size)
    and result.shape.size == change.size

  geometry = store.disk.geometry
  current = @shape_at(index)
  raw = raw_shape(geometry, change.size)
  should_pack = patience.is_worth_packing(current)
  if not should_pack and can_patch(current, raw, change) {
    return Draft { shape: raw, change, payload: none }
  }

  merged = @merged(store.disk, edit store.reader, index, change)
  bytes = if merged is some(whole) { whole[..] } else { change.bytes }
  if should_pack and store.packer.pack(geometry, bytes) is some((shape, payload)) {
    return Draft { shape, change, payload }
  }

  Draft { shape: raw, change, payload: merged }
}

// Whether a raw cluster needs only the change's bytes written: it won't move, and has no gap to
// zero.
fn can_patch(before: Shape, after: Shape, change: Change) -> Bool {
  after.block_count == before.block_count
    and change.offset <= before.size
    and after.size <= max(before.size, change.offset + change.bytes.size)
}

// Returns the bytes that a cluster will have after a change, or none if the change has them all.
fn File.merged(self, disk: Disk, edit reader: Reader, index: Size, change: Change) -> List<u8>? {
  if change.bytes.size == change.size { return none }
  var bytes = List.filled(change.size, u8(0))
  if @clusters.get(index) is some(cluster) {
    reader.read(disk, cluster, 0, edit bytes.first_items(cluster.shape.size))
  }

  bytes[change.offset..change.offset + change.bytes.size].copy_from(change.bytes)
  bytes
}

// The clusters that grow are stored last, since they may need the blocks that others give up.
fn store_all(edit disk: Disk, edit clusters: [Cluster], drafts: [Draft]) {
  require clusters.size == drafts.size
  proved require disk.holds_all(clusters)

  claim disk.holds_all(clusters) and disk.spares_others(clusters, old disk, old clusters)
  claim every i, draft in drafts { clusters[i].shape == draft.shape }
  claim disk.free_blocks() + blocks_held(clusters)
    == (old disk).free_blocks() + blocks_held(old clusters)

  for i, draft in drafts {
    invariant disk.holds_all(clusters) and disk.spares_others(clusters, old disk, old clusters)
    invariant every j in 0..i {
      clusters[j].shape == drafts[j].shape or drafts[j].outgrows(clusters[j])
    }

    if not draft.outgrows(clusters[i]) { draft.store(edit disk, edit clusters[i]) }
  }

  for i, draft in drafts {
    invariant disk.holds_all(clusters) and disk.spares_others(clusters, old disk, old clusters)

    if draft.outgrows(clusters[i]) { draft.store(edit disk, edit clusters[i]) }
  }
}

fn Draft.outgrows(self, cluster: Cluster) -> Bool { @shape.block_count > cluster.shape.block_count }

fn Draft.store(self, edit disk: Disk, edit cluster: Cluster) {
  proved require disk.holds(cluster)

  match @payload {
    some(payload) => disk.store(edit cluster, @shape, payload)
    none => disk.store(edit cluster, @shape, @change.bytes, @change.offset)
  }
}

// Keeps at most the first `size` bytes. This never needs a free block.
pub fn File.truncate(edit self, edit store: Store, size: Size) {
  proved require store.disk.holds_all(@clusters)

  claim @size == min(old @size, size)
  claim store.disk.holds_all(@clusters)
  claim store.disk.spares_others(@clusters, old store.disk, old @clusters)
  claim if (old self).is_sound(store.disk.geometry) { @is_sound(store.disk.geometry) }

  claim store.disk.free_blocks() + blocks_held(@clusters)
    == (old store).disk.free_blocks() + blocks_held(old @clusters)

  if size >= @size { return }
  cluster_size = store.disk.geometry.cluster_size()
  discard_all(edit store.disk, @clusters.split_off(size.ceil_div(cluster_size)))
  if size % cluster_size > 0 {
    @shorten(edit store, size / cluster_size, size % cluster_size)
  }

  @size = size

  // An emptied file may be filled with something quite different.
  if size == 0 { @patience = Patience.new(@patience.limit) }
}

fn File.shorten(edit self, edit store: Store, index: Size, size: Small) {
  proved require store.disk.holds_all(@clusters)

  claim store.disk.holds_all(@clusters)
  claim store.disk.spares_others(@clusters, old store.disk, old @clusters)

  draft = @draft(edit store, index, Change { size, offset: 0, bytes: "" }, @patience)
  edit cluster = @clusters[index]
  if draft.shape.block_count <= cluster.shape.block_count {
    draft.store(edit store.disk, edit cluster)
  } else {
    // Fewer bytes can pack a little worse, if the cut spoils a match. The old packed bytes still
    // serve, since unpacking can stop anywhere.
    store.disk.store(edit cluster, Shape { ..cluster.shape, size }, [])
  }
}

pub fn File.discard(take self, edit disk: Disk) {
  proved require disk.holds_all(@clusters)

  claim disk.free_blocks() == (old disk).free_blocks() + blocks_held(old @clusters)
  claim disk.spares_others([], old disk, old @clusters)

  discard_all(edit disk, take @clusters)
}

fn discard_all(edit disk: Disk, take clusters: List<Cluster>) {
  proved require disk.holds_all(clusters)

  claim disk.free_blocks() == (old disk).free_blocks() + blocks_held(clusters)
  claim disk.spares_others([], old disk, clusters)

  for i, cluster in take clusters {
    invariant every j in i..(old clusters).size { disk.holds((old clusters)[j]) }
    invariant disk.spares_others([], old disk, old clusters)

    disk.discard(cluster)
  }
}

pub fn count_blocks(clusters: [Cluster]) -> Size {
  clusters.sum(cluster => Int(cluster.shape.block_count))
}
