// The lemmas for a file's claims.
part of file

// A write leaves a file sound if the clusters that it changes are, and the others are as they were.
proof fn stays_sound(before: File, after: File, offset: Size, bytes: [u8], geometry: Geometry) {
  spec plan = before.plan_for(offset, bytes, geometry)

  require before.is_sound(geometry), bytes.size > 0
  require after.bytes == plan.bytes, after.size == plan.bytes.size
  require after.clusters.size == max(before.clusters.size, plan.end)
  require every i, cluster in after.clusters {
    if plan.first <= i < plan.end {
      is_part_of(after.bytes, i, cluster.shape, cluster.contents, geometry)
    } else {
      i < before.clusters.size and identical(cluster, before.clusters[i])
    }
  }

  claim after.is_sound(geometry)

  cluster_size = geometry.cluster_size()
  prove after.clusters.size == after.size.ceil_div(cluster_size)
  prove every i, cluster in after.clusters {
    is_part_of(after.bytes, i, cluster.shape, cluster.contents, geometry)
  } by {
    prove is_part_of(before.bytes, i, cluster.shape, cluster.contents, geometry)
    if i >= plan.first { prove offset + bytes.size <= i * cluster_size < before.size }
  }
}

// Applying a cluster's change to it gives that cluster's part of the file after the whole write.
proof fn change_gives_its_part(
  file: File,
  offset: Size,
  bytes: [u8],
  index: Int,
  change: Change,
  geometry: Geometry,
) {
  spec after = overwritten(file.bytes, offset, bytes)
  spec start = index * geometry.cluster_size()

  require file.is_sound(geometry), bytes.size > 0, 0 <= index, start < offset + bytes.size
  require change
    == change_within(start, min(start + geometry.cluster_size(), after.size), offset, bytes)

  claim appears_at(after, change.applied_to(cluster_at(file.clusters, index)), start)
}

// If no cluster shrinks, then none grows by more than they all do.
proof fn growth_is_within_total(clusters: [Cluster], drafts: [Draft]) {
  require clusters.size == drafts.size
  require every i, draft in drafts { clusters[i].shape.block_count <= draft.shape.block_count }
  decreases drafts.size

  claim blocks_held(clusters) <= blocks_drafted(drafts)
  claim every i, draft in drafts {
    draft.shape.block_count - clusters[i].shape.block_count
      <= blocks_drafted(drafts) - blocks_held(clusters)
  }

  if drafts.size > 0 {
    growth_is_within_total(clusters[..drafts.size - 1], drafts[..drafts.size - 1])
  }
}
