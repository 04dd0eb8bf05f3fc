// A file as an image has it. Its bytes are borrowed from the image, which may be forged.
part of file

pub data SavedCluster { shape: Shape, stored: [u8] } where stored.size == shape.stored_size

pub data SavedFile { name: Str, size: Size, is_given_up: Bool, clusters: List<SavedCluster> }

// Whether the file keeps the rules that a volume's files do.
pub fn SavedFile.is_valid(self, geometry: Geometry, give_up_after: FailureLimit) -> Bool {
  claim never panics
  claim result == @is_sound(geometry, give_up_after)

  cluster_size = geometry.cluster_size()
  if @clusters.size != @size.ceil_div(cluster_size) { return false }
  for index, cluster in @clusters {
    size = min(cluster_size, @size - index * cluster_size)
    if cluster.shape.size != size or not cluster.is_valid(geometry) { return false }
  }

  not @is_given_up or @size / cluster_size >= give_up_after
}

fn SavedCluster.is_valid(self, geometry: Geometry) -> Bool {
  claim result == @is_sound(geometry.block_size)

  raw = raw_shape(geometry, @shape.size)
  if not @shape.is_packed { return @shape == raw }
  @shape.block_count < raw.block_count
    and @stored.size <= @shape.block_count * geometry.block_size
    and coder.is_valid(@stored, @shape.size)
}

// Makes a file from a valid saved one. Its clusters are stored in order, just as they were saved.
pub fn File.restore(saved: SavedFile, edit disk: Disk, give_up_after: FailureLimit) -> File {
  proved require saved.is_sound(disk.geometry, give_up_after)
  proved require blocks_saved(saved.clusters) <= disk.free_blocks()

  claim never panics except [to_size]
  claim result.is_on(disk) and result.standing.give_up_after == give_up_after
  claim result.is_long_enough_if_given_up(disk.geometry)
  claim result.saved(saved.name) == saved and result.bytes == saved.bytes()
  claim disk.spares_others(result.clusters, old disk, [])
  claim blocks_held(result.clusters) == blocks_saved(saved.clusters)
  claim disk.free_blocks() + blocks_saved(saved.clusters) == (old disk).free_blocks()

  var clusters = List<Cluster>()
  for index, cluster in saved.clusters {
    invariant clusters.size == index
    invariant disk.holds_all(clusters) and disk.spares_others(clusters, old disk, [])
    invariant every i, done in clusters { saved.clusters[i].is_in(done) }
    invariant blocks_held(clusters) == blocks_saved(saved.clusters[..index])
    invariant disk.free_blocks() + blocks_held(clusters) == (old disk).free_blocks()

    clusters.push(cluster.restore(edit disk))
  }

  proof clusters_join_up(saved.clusters, disk.geometry.cluster_size(), saved.size)
  File {
    size: saved.size,
    clusters,
    standing: Standing { give_up_after, is_given_up: saved.is_given_up },
    bytes: proof_only(saved.bytes()),
  }
}

fn SavedCluster.restore(self, edit disk: Disk) -> Cluster {
  proved require @is_sound(disk.geometry.block_size) and @shape.block_count <= disk.free_blocks()

  claim never panics except [to_size]
  claim @is_in(result) and disk.holds(result) and disk.spares_others([result], old disk, [])
  claim disk.free_blocks() + @shape.block_count == (old disk).free_blocks()

  var cluster = Cluster.empty()
  proof if @shape.is_packed { coder.well_formed_is_packing(@stored, @shape.size) }
  disk.store(
    edit cluster,
    @shape,
    @stored,
    0,
    proof_only(Contents { bytes: @bytes(), stored: @stored }),
  )
  cluster
}
