// A file as an image has it. Its bytes are borrowed from the image, which may be forged.
part of file

pub data SavedCluster { shape: Shape, stored: [u8] }

pub data SavedFile { name: Str, size: Size, is_given_up: Bool, clusters: List<SavedCluster> }

// Whether the file keeps the rules that a volume's files do.
pub fn SavedFile.is_valid(self, geometry: Geometry, give_up_after: FailureLimit) -> Bool {
  cluster_size = geometry.cluster_size()
  if @clusters.size != @size.ceil_div(cluster_size) { return false }
  for index, cluster in @clusters {
    size = min(cluster_size, @size - index * cluster_size)
    if cluster.shape.size != size or not cluster.is_valid(geometry) { return false }
  }

  not @is_given_up or @has_row_of_failures(give_up_after, cluster_size)
}

fn SavedCluster.is_valid(self, geometry: Geometry) -> Bool {
  raw = raw_shape(geometry, @shape.size)
  if not @shape.is_packed { return @shape == raw }
  @shape.block_count < raw.block_count
    and @stored.size <= @shape.block_count * geometry.block_size
    and coder.is_valid(@stored, @shape.size)
}

fn SavedFile.has_row_of_failures(self, count: FailureLimit, cluster_size: Size) -> Bool {
  var failures = 0
  for cluster in @clusters {
    failures = if has_failed(cluster.shape, cluster_size) { failures + 1 } else { 0 }
    if failures == count { return true }
  }

  false
}

// Makes a file from a valid saved one. Its clusters are stored in order, just as they were saved.
pub fn File.restore(saved: SavedFile, edit disk: Disk, give_up_after: FailureLimit) -> File {
  var clusters = List<Cluster>()
  for saved_cluster in saved.clusters {
    var cluster = Cluster.empty()
    disk.store(edit cluster, saved_cluster.shape, saved_cluster.stored)
    clusters.push(cluster)
  }

  File { size: saved.size, clusters, give_up_after, is_given_up: saved.is_given_up }
}
