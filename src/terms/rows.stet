// The terms in which the claims on rows of failures are written. They go by the clusters' shapes
// alone, so they serve for a file, for its drafts and for its image.
part of file

spec fn shapes_of(clusters: [Cluster]) -> [Shape] { clusters.map(cluster => cluster.shape) }

pub spec fn SavedFile.shapes(self) -> [Shape] { @clusters.map(cluster => cluster.shape) }

// The shapes once the drafts have replaced the clusters from `first` on.
spec fn shapes_with(clusters: [Cluster], first: Int, drafts: [Draft]) -> [Shape] {
  opaque

  claim result.size == max(clusters.size, first + drafts.size)
  claim every i, shape in result {
    shape
      == if first <= i < first + drafts.size {
        drafts[i - first].shape
      } else {
        cluster_at(clusters, i).shape
      }
  }

  range_list(0, max(clusters.size, first + drafts.size))
    .map(i => drafts.get(i - first)?.shape else cluster_at(clusters, i).shape)
}

// The cluster is full and raw.
spec fn is_failure(shape: Shape, cluster_size: Int) -> Bool {
  shape.size == cluster_size and not shape.is_packed
}

// There are clusters from `start` up to `end`, and they're all failures.
spec fn are_failures(shapes: [Shape], start: Int, end: Int, cluster_size: Int) -> Bool {
  start >= end
    or (0 <= start
      and end <= shapes.size
      and every i in start..end { is_failure(shapes[i], cluster_size) })
}

// The `count` clusters just before `end` are all failures.
spec fn has_row_before(shapes: [Shape], end: Int, count: Int, cluster_size: Int) -> Bool {
  are_failures(shapes, end - count, end, cluster_size)
}

pub spec fn has_row_anywhere(shapes: [Shape], count: Int, cluster_size: Int) -> Bool {
  opaque

  any end in 1..shapes.size + 1 { has_row_before(shapes, end, count, cluster_size) }
}

spec fn Stretch.has_failed_in(self, shapes: [Shape], cluster_size: Int) -> Bool {
  are_failures(shapes, @start, @end, cluster_size)
}
