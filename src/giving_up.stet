// When a file is given up on, and when that ends. Every such rule is here.
//
// - A write starts a giving up where it completes a row of failures, and ends one where a sample
//   packs.
// - A truncate never starts one, and ends one unless a row is left.
// - A squeeze does neither.
part of file

pub type FailureLimit = Int where it >= 1

// How a file stands, and what's needed to judge it.
pub type Standing {
  // How many failures side by side make a row.
  pub readonly give_up_after: FailureLimit,
  pub readonly is_given_up: Bool = false,

  // Some clusters that are all failures. This only saves time, and isn't kept in an image.
  known_failures: Stretch = Stretch {},
}

// Whether a write leaves the cluster at `index` untried, if it's raw or new.
fn Standing.skips(self, index: Size, change: Change, cluster_size: Size) -> Bool {
  @is_given_up and not change.ends_sample(index, cluster_size)
}

// Judges the file once a write has drafted one more cluster, which is the last of `drafts`. Those
// will replace the file's `clusters` from `first` on.
inline fn Standing.judge_draft(
  edit self,
  clusters: [Cluster],
  first: Size,
  drafts: [Draft],
  cluster_size: Size,
) {
  spec last = drafts.size - 1
  spec shapes = shapes_with(clusters, first, drafts)

  proved require drafts.size > 0 and first <= clusters.size and first + drafts.size <= 1 << 56
  proved require shape_at(clusters, first + last).size <= drafts[last].shape.size <= cluster_size
  proved require @knows_failures_of(shapes_with(clusters, first, drafts[..last]), cluster_size)

  claim never panics
  claim @knows_failures_of(shapes, cluster_size)
  claim @is_given_up
    == if old @is_given_up {
      not (drafts[last].shape.is_packed
        and drafts[last].change.ends_sample(first + last, cluster_size))
    } else {
      has_row_before(shapes, first + drafts.size, @give_up_after, cluster_size)
        and not drafts[last].change.edits_failure(shape_at(clusters, first + last), cluster_size)
    }

  index = first + drafts.size - 1
  draft = drafts[drafts.size - 1]

  // A packed cluster is no failure, so the known ones have to stop short of it. Those that start
  // after it are kept, or rewriting a file's header would forget them each time.
  if draft.shape.is_packed and index >= @known_failures.start {
    @known_failures = @known_failures.before(index)
  }

  if draft.shape.is_packed and draft.change.ends_sample(index, cluster_size) {
    @is_given_up = false
  } else if not @is_given_up
      and not draft.change.edits_failure(shape_at(clusters, index), cluster_size) {
    @is_given_up =
      end_in_failures(clusters[..first], drafts, @give_up_after, cluster_size, edit @known_failures)
  }
}

// Judges a file that a truncate has shortened to these clusters, of which `full_count` are full.
fn Standing.judge_cut(edit self, clusters: [Cluster], full_count: Size, cluster_size: Size) {
  spec shapes = shapes_of(clusters)

  proved require @known_failures.before(full_count).has_failed_in(shapes, cluster_size)

  claim @knows_failures_of(shapes, cluster_size)
  claim @is_given_up
    == (old @is_given_up and has_row_anywhere(shapes, @give_up_after, cluster_size))

  // Only a cluster that's still full can be a failure.
  @known_failures = @known_failures.before(full_count)
  @is_given_up =
    @is_given_up and find_row(clusters, @give_up_after, cluster_size, edit @known_failures)
}

// A squeeze may pack any of the known failures.
fn Standing.forget_failures(edit self) { @known_failures = Stretch {} }

// Counting from 1, every eighth cluster is a sample, which gives its file a second chance.
const sample_interval = 8

// Whether the change sets the last byte of a sample. Waiting for that byte means that a sample is
// tried just once, however many appends fill it.
fn Change.ends_sample(self, index: Size, cluster_size: Size) -> Bool {
  (index + 1) % sample_interval == 0 and @offset + @bytes.size == cluster_size
}

// Whether the change sets only part of a cluster that had already failed. Most of that is old news,
// so no giving up starts there.
fn Change.edits_failure(self, before: Shape, cluster_size: Size) -> Bool {
  has_failed(before, cluster_size) and @bytes.size < cluster_size
}
