// Learns whether a file is worth packing, from how its clusters have turned out.
import ./disk { Shape }

pub type FailureLimit = Int where it >= 1
type Count = Int where it >= 0

pub type Patience { pub readonly limit: FailureLimit, pub readonly failures_in_a_row: Count = 0 }

pub fn Patience.new(limit: FailureLimit) -> Patience {
  claim not result.has_run_out()

  Patience { limit }
}

pub fn Patience.has_run_out(self) -> Bool { @failures_in_a_row >= @limit }

// A cluster that's already packed is always tried, or changing one byte would swell it to full
// size.
pub fn Patience.is_worth_packing(self, current: Shape) -> Bool {
  current.is_packed or not @has_run_out()
}

// Notes how a write changed a cluster.
pub fn Patience.learn(edit self, before: Shape, after: Shape, cluster_size: Size) {
  // A short cluster says little, and would be counted again for each small append.
  if @has_run_out() or after.size < cluster_size { return }
  if after.is_packed {
    @failures_in_a_row = 0
  } else if after != before {
    // If it was already full and raw, this is the same failure over again.
    @failures_in_a_row += 1
  }
}
