// The terms in which the claims on a saved file are written.
part of file

// It keeps the rules of a cluster on a volume.
spec fn SavedCluster.is_sound(self, block_size: Int) -> Bool {
  is_thrifty(@shape, block_size)
    and @stored.size <= @shape.block_count * block_size
    and if @shape.is_packed {
      coder.is_well_formed(@stored, @shape.size)
    } else {
      @stored.size == @shape.size
    }
}

pub spec fn SavedFile.is_sound(self, geometry: Geometry, give_up_after: Int) -> Bool {
  cluster_size = geometry.block_size * geometry.cluster_blocks
  @clusters.size == @size.ceil_div(cluster_size)
    and (not @is_given_up or @size / cluster_size >= give_up_after)
    and every i, cluster in @clusters {
      cluster.shape.size == min(cluster_size, @size - i * cluster_size)
        and cluster.is_sound(geometry.block_size)
    }
}

pub spec fn blocks_saved(clusters: [SavedCluster]) -> Int {
  clusters.sum(cluster => cluster.shape.block_count)
}

// The file's bytes that the cluster spells out.
spec fn SavedCluster.bytes(self) -> [u8] {
  if @shape.is_packed { coder.text_of(@stored, @shape.size) } else { @stored }
}

pub spec fn SavedFile.bytes(self) -> [u8] { @clusters.flat_map(cluster => cluster.bytes()) }

// All that an image keeps of a cluster. That leaves out where it lies, and the rest of its blocks.
pub spec fn saved_cluster(cluster: Cluster) -> SavedCluster {
  SavedCluster { shape: cluster.shape, stored: cluster.contents.stored }
}

pub spec fn File.saved(self, name: Str) -> SavedFile {
  SavedFile {
    name,
    size: @size,
    is_given_up: @standing.is_given_up,
    clusters: @clusters.map(saved_cluster),
  }
}

spec fn SavedCluster.is_in(self, cluster: Cluster) -> Bool {
  cluster.shape == @shape
    and cluster.contents.stored == @stored
    and cluster.contents.bytes == @bytes()
}
