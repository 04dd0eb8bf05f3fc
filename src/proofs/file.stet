// The lemmas for a file's claims.
part of file

// A change to one file leaves another on the disk, and apart from it.
pub proof fn other_file_is_spared(
  other: File,
  file: File,
  disk: Disk,
  before: File,
  disk_before: Disk,
) {
  require disk_before.holds_all(other.clusters), other.is_apart_from(before)
  require disk.spares_others(file.clusters, disk_before, before.clusters)

  claim disk.holds_all(other.clusters) and other.is_apart_from(file) and file.is_apart_from(other)

  prove every cluster in other.clusters { disk.holds_beside(file.clusters, cluster) } by {
    prove disk_before.holds_beside(before.clusters, cluster)
  }
}

// A write leaves a file sound if the clusters that it changes are, and the others are as they were.
proof fn stays_sound(before: File, after: File, offset: Size, bytes: [u8], geometry: Geometry) {
  spec plan = before.plan_for(offset, bytes, geometry)

  require before.is_sound(geometry), bytes.size > 0
  require after.bytes == plan.bytes, after.size == plan.bytes.size
  require after.clusters.size == max(before.clusters.size, plan.end)
  require every i, cluster in after.clusters {
    if plan.first <= i < plan.end {
      is_part_of(after.bytes, i, cluster.shape, cluster.contents, geometry)
    } else {
      i < before.clusters.size and identical(cluster, before.clusters[i])
    }
  }

  claim after.is_sound(geometry)

  cluster_size = geometry.cluster_size()
  prove after.clusters.size == after.size.ceil_div(cluster_size)
  prove every i, cluster in after.clusters {
    is_part_of(after.bytes, i, cluster.shape, cluster.contents, geometry)
  } by {
    prove is_part_of(before.bytes, i, cluster.shape, cluster.contents, geometry)
    if i < plan.first {
      prove (i + 1) * cluster_size <= min(offset, before.size)
    } else {
      prove offset + bytes.size <= i * cluster_size < before.size
    }
  }
}

// If no cluster shrinks, then none grows by more than they all do.
proof fn growth_is_within_total(clusters: [Cluster], drafts: [Draft]) {
  require clusters.size == drafts.size
  require every i, draft in drafts { clusters[i].shape.block_count <= draft.shape.block_count }
  decreases drafts.size

  claim blocks_held(clusters) <= blocks_drafted(drafts)
  claim every i, draft in drafts {
    draft.shape.block_count - clusters[i].shape.block_count
      <= blocks_drafted(drafts) - blocks_held(clusters)
  }

  if drafts.size > 0 {
    growth_is_within_total(clusters[..drafts.size - 1], drafts[..drafts.size - 1])
  }
}
