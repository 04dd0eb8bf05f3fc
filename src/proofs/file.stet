// The lemmas for a file's claims.
part of file

// A write leaves a file sound if the clusters that it changes are, and the others are as they were.
proof fn stays_sound(before: File, after: File, offset: Size, bytes: [u8], geometry: Geometry) {
  spec plan = before.plan_for(offset, bytes, geometry)

  require before.is_sound(geometry), bytes.size > 0
  require after.bytes == plan.bytes, after.size == plan.bytes.size
  require after.clusters.size == max(before.clusters.size, plan.end)
  require after.standing.knows_failures_of(shapes_of(after.clusters), geometry.cluster_size())
  require every i, cluster in after.clusters {
    if plan.first <= i < plan.end {
      is_part_of(after.bytes, i, cluster.shape, cluster.contents, geometry)
    } else {
      i < before.clusters.size and identical(cluster, before.clusters[i])
    }
  }

  claim after.is_sound(geometry)

  cluster_size = geometry.cluster_size()
  prove after.clusters.size == after.size.ceil_div(cluster_size)
  prove every i, cluster in after.clusters {
    is_part_of(after.bytes, i, cluster.shape, cluster.contents, geometry)
  } by {
    prove is_part_of(before.bytes, i, cluster.shape, cluster.contents, geometry)
    if i >= plan.first { prove offset + bytes.size <= i * cluster_size < before.size }
  }
}

// Applying a cluster's change to it gives that cluster's part of the file after the whole write.
proof fn change_gives_its_part(
  file: File,
  offset: Size,
  bytes: [u8],
  index: Int,
  change: Change,
  geometry: Geometry,
) {
  spec after = overwritten(file.bytes, offset, bytes)
  spec start = index * geometry.cluster_size()

  require file.is_sound(geometry), bytes.size > 0, 0 <= index, start < offset + bytes.size
  require min(offset, file.size) < start + geometry.cluster_size()
  require change
    == file.change_within(start, min(start + geometry.cluster_size(), after.size), offset, bytes)

  claim appears_at(after, change.applied_to(cluster_at(file.clusters, index)), start)
}

// The drafts so far complete a row of failures just when the plan has counted one.
proof fn drafts_fail_as_planned(drafts: [Draft], plan: Plan) {
  spec end = plan.first + drafts.size
  spec cluster_size = plan.geometry.cluster_size()
  spec shapes = shapes_with(plan.clusters, plan.first, drafts)

  require are_planned(drafts, plan), 0 <= plan.first <= plan.clusters.size, plan.give_up_after > 0

  claim has_row_before(shapes, end, plan.give_up_after, cluster_size)
    == (plan.tally_before(end).failures >= plan.give_up_after)

  row_is_counted(plan, end, plan.give_up_after)
  prove every i in 0..end { plan.has_failed(i) == is_failure(shapes[i], cluster_size) }
}

// The plan stands given up at `end` just if the clusters of a file that follows it say so.
proof fn plan_judges_by_clusters(file: File, plan: Plan, end: Int) {
  require file.is_outcome_of(plan), plan.first <= end <= plan.end
  decreases end - plan.first

  claim plan.tally_before(end).is_given_up == file.stood_given_up_at(end, plan)

  if end > plan.first {
    plan_judges_by_clusters(file, plan, end - 1)
    plan_judges_one_cluster(file, plan, end - 1)
  }
}

// The plan gives up where the file has a row of failures, and resumes where it has a packed sample.
proof fn plan_judges_one_cluster(file: File, plan: Plan, index: Int) {
  spec cluster_size = plan.geometry.cluster_size()

  require file.is_outcome_of(plan), plan.first <= index < plan.end

  claim plan.tally_before(index + 1).is_given_up
    == ((plan.tally_before(index).is_given_up and not file.packed_sample(index, plan))
      or (has_row_before(shapes_of(file.clusters), index + 1, plan.give_up_after, cluster_size)
        and not plan.edits_failure(index)))

  row_is_counted(plan, index + 1, plan.give_up_after)
  prove every i in 0..index + 1 {
    plan.has_failed(i) == is_failure(file.clusters[i].shape, cluster_size)
  }
}

// The plan sees a small edit of failures as just that, at each cluster that it touches.
proof fn small_edit_only_edits(file: File, offset: Size, bytes: [u8], geometry: Geometry) {
  spec plan = file.plan_for(offset, bytes, geometry)

  require file.is_sound(geometry), bytes.size > 0

  claim if file.is_small_edit_of_failures(offset, bytes.size, geometry) {
    every i in plan.first..plan.end { plan.edits_failure(i) }
  }
}

// A file that stays given up on through a write packs none of its raw clusters, so it keeps its
// row.
proof fn plan_keeps_a_row(file: File, plan: Plan) {
  spec cluster_size = plan.geometry.cluster_size()

  require file.is_outcome_of(plan), plan.clusters.size <= file.clusters.size
  require every i, was in plan.clusters { was.shape.size <= file.clusters[i].shape.size }

  claim if not plan.is_given_up
      or has_row_anywhere(shapes_of(plan.clusters), plan.give_up_after, cluster_size) {
    file.has_row_if_given_up(plan.geometry)
  }

  plan_judges_by_clusters(file, plan, plan.end)
  if plan.is_given_up and file.packed_no_sample(plan.first, plan.end, plan) {
    prove every i, was in plan.clusters {
      was.shape.is_packed or not file.clusters[i].shape.is_packed
    } by {
      if plan.first <= i < plan.end { plan_judges_by_clusters(file, plan, i) }
    }

    prove every end in 1..plan.clusters.size + 1 {
      if has_row_before(shapes_of(plan.clusters), end, plan.give_up_after, cluster_size) {
        has_row_before(shapes_of(file.clusters), end, plan.give_up_after, cluster_size)
      }
    }
  }
}

// A file that has a row of failures has at least that many full clusters.
proof fn row_is_enough(file: File, geometry: Geometry) {
  require file.is_sound(geometry)

  claim if file.has_row_if_given_up(geometry) { file.is_long_enough_if_given_up(geometry) }
}

proof fn plan_misses_no_saving(file: File, plan: Plan) {
  require file.is_outcome_of(plan)

  claim file.missed_no_saving(plan)

  prove every i in plan.first..plan.end {
    plan.tally_before(i).is_given_up == file.stood_given_up_at(i, plan)
  } by {
    plan_judges_by_clusters(file, plan, i)
  }
}

proof fn plan_wastes_no_try(file: File, plan: Plan, end: Int) {
  require file.is_outcome_of(plan), plan.first <= end <= plan.end
  decreases end - plan.first

  claim plan.tally_before(end).pack_count <= file.tries_allowed(end, plan)

  if end > plan.first {
    plan_wastes_no_try(file, plan, end - 1)
    plan_judges_by_clusters(file, plan, end - 1)
  }
}

// If no cluster shrinks, then none grows by more than they all do.
proof fn growth_is_within_total(clusters: [Cluster], drafts: [Draft]) {
  require clusters.size == drafts.size
  require every i, draft in drafts { clusters[i].shape.block_count <= draft.shape.block_count }
  decreases drafts.size

  claim blocks_held(clusters) <= blocks_drafted(drafts)
  claim every i, draft in drafts {
    draft.shape.block_count - clusters[i].shape.block_count
      <= blocks_drafted(drafts) - blocks_held(clusters)
  }

  if drafts.size > 0 {
    growth_is_within_total(clusters[..drafts.size - 1], drafts[..drafts.size - 1])
  }
}
