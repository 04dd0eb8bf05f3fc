// The lemmas for a saved file's claims.
part of file

// Each cluster's bytes are at its own place in the file's.
proof fn clusters_join_up(clusters: [SavedCluster], cluster_size: Int, size: Int) {
  spec bytes = clusters.flat_map(cluster => cluster.bytes())

  require cluster_size > 0, size >= 0, clusters.size == size.ceil_div(cluster_size)
  require every i, cluster in clusters {
    cluster.bytes().size == min(cluster_size, size - i * cluster_size)
  }

  decreases clusters.size

  claim bytes.size == size
  claim every i, cluster in clusters { appears_at(bytes, cluster.bytes(), i * cluster_size) }

  last = clusters.size - 1
  if last >= 0 {
    clusters_join_up(clusters[..last], cluster_size, last * cluster_size)
  }
}
