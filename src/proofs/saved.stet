// The lemmas for a saved file's claims.
part of file

// Each cluster's bytes are at its own place in the file's.
proof fn clusters_join_up(clusters: [SavedCluster], cluster_size: Int, size: Int) {
  spec bytes = clusters.flat_map(cluster => cluster.bytes())

  require cluster_size > 0, size >= 0, clusters.size == size.ceil_div(cluster_size)
  require every i, cluster in clusters {
    cluster.bytes().size == min(cluster_size, size - i * cluster_size)
  }

  decreases clusters.size

  claim bytes.size == size
  claim every i, cluster in clusters { appears_at(bytes, cluster.bytes(), i * cluster_size) }

  last = clusters.size - 1
  if last >= 0 {
    clusters_join_up(clusters[..last], cluster_size, last * cluster_size)
  }
}

pub proof fn file_saves_soundly(file: File, name: Str, disk: Disk) {
  require file.is_on(disk), file.is_long_enough_if_given_up(disk.geometry)

  claim file.saved(name).is_sound(disk.geometry, file.standing.give_up_after)
  claim blocks_saved(file.saved(name).clusters) == blocks_held(file.clusters)
  claim file.saved(name).bytes() == file.bytes

  cluster_size = disk.geometry.cluster_size()
  saved = file.saved(name)
  prove every i, cluster in file.clusters {
    saved.clusters[i].is_sound(disk.geometry.block_size) and saved.clusters[i].is_in(cluster)
  } by {
    if cluster.shape.is_packed {
      coder.packing_is_well_formed(cluster.contents.stored, cluster.contents.bytes)
    }
  }

  clusters_join_up(saved.clusters, cluster_size, file.size)
  prove every at in 0..file.size { saved.bytes()[at] == file.bytes[at] } by {
    index = at / cluster_size
    prove appears_at(saved.bytes(), saved.clusters[index].bytes(), index * cluster_size)
  }
}
