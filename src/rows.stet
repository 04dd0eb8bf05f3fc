// Finds rows of failures, in a file or in its image. A failure is a cluster that's full and raw,
// and a row is `give_up_after` of them side by side. A search remembers the last failures that it
// looked at, so that a series of writes or truncates doesn't look at the same ones again and again.
part of file

// A cluster, whether it's on a volume or in an image.
pub trait Shaped { own_shape(self) -> Shape }

pub Cluster is Shaped {
  fn own_shape(self) -> Shape { @shape }
}

pub SavedCluster is Shaped {
  fn own_shape(self) -> Shape { @shape }
}

// The clusters from `start` up to `end`.
data Stretch { start: Size = 0, end: Size = 0 }

// The part of the stretch that's before this cluster.
fn Stretch.before(self, index: Size) -> Stretch {
  Stretch { start: min(@start, index), end: min(@end, index) }
}

// A short cluster says little, so only a full one counts as a failure.
fn has_failed(shape: Shape, cluster_size: Size) -> Bool {
  shape.size == cluster_size and not shape.is_packed
}

// Whether the last `count` of the clusters and the drafts that follow them have all failed to pack.
// It passes over the `known` failures in one step, and leaves there any that it finds.
inline fn end_in_failures<C: Shaped>(
  clusters: [C],
  drafts: [Draft],
  count: FailureLimit,
  cluster_size: Size,
  edit known: Stretch,
) -> Bool {
  spec shapes = clusters.map(cluster => cluster.own_shape()) + drafts.map(draft => draft.shape)

  proved require shapes.size <= 1 << 56
  proved require are_failures(shapes, known.start, min(known.end, shapes.size), cluster_size)

  claim never panics
  claim result == has_row_before(shapes, shapes.size, count, cluster_size)
  claim known == old known
    or (known.end == shapes.size and known.has_failed_in(shapes, cluster_size))

  end = clusters.size + drafts.size
  if end < count { return false }
  var start = end
  while end - start < count {
    decreases start

    // Everything that has been passed is a failure, whether it was looked at or known.
    invariant 0 <= start <= end and are_failures(shapes, start, end, cluster_size)

    last = start - 1
    shape = if last < clusters.size {
      clusters[last].own_shape()
    } else {
      drafts[last - clusters.size].shape
    }

    if not has_failed(shape, cluster_size) { break }
    start = if known.start <= last < known.end { known.start } else { last }
  }

  if start < end { known = Stretch { start, end } }
  end - start >= count
}

// Whether `count` clusters side by side have all failed to pack. Unless those are `known`, it looks
// from the end, which is where a file that has been given up on usually has them.
fn find_row<C: Shaped>(
  clusters: [C],
  count: FailureLimit,
  cluster_size: Size,
  edit known: Stretch,
) -> Bool {
  spec shapes = clusters.map(cluster => cluster.own_shape())

  proved require known.has_failed_in(shapes, cluster_size)

  claim never panics
  claim result == has_row_anywhere(shapes, count, cluster_size)
  claim known.has_failed_in(shapes, cluster_size)

  if known.end - known.start >= count { return true }

  var end = clusters.size
  while end >= count {
    decreases end
    invariant end <= clusters.size and known.has_failed_in(shapes, cluster_size)
    invariant every later in end + 1..shapes.size + 1 {
      not has_row_before(shapes, later, count, cluster_size)
    }

    // A row that ends at any of the last `count` clusters has the first of them in it.
    if not has_failed(clusters[end - count].own_shape(), cluster_size) {
      end -= count
      continue
    }

    is_found = end_in_failures(clusters[..end], [], count, cluster_size, edit known)
    prove is_found == has_row_before(shapes, end, count, cluster_size)
    if is_found { return true }
    end -= 1
  }

  false
}

// The same search, for a caller that has nowhere to remember failures.
pub fn has_row_of_failures<C: Shaped>(
  clusters: [C],
  count: FailureLimit,
  cluster_size: Size,
) -> Bool {
  var known = Stretch {}
  find_row(clusters, count, cluster_size, edit known)
}
