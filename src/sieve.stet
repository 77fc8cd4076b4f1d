// Picks out the simplest differences in each stream of a batch. Most inputs are no simpler than an
// earlier one with the same signature, and those are dropped a whole group at a time.
import masks
import ./batch { Batch }
import ./difference { Kind }
import ./format { Format }
import ./formula { Inputs }
import ./row { Comparison, Lane, first_lane, group_size, has_lane, max_groups, signature_count }
import ./simplicity
import ./tally { Candidate, Keeper }

// The streams take turns along a batch, and their number has to divide a group's size.
pub type Sieve<streams> {
  pub readonly keepers: List<Keeper>,
  // For each stream and each of `Comparison.signatures`, the lowest cost so far.
  lowest: [[u32; signature_count]; streams],
}

pub fn Sieve.new() -> Sieve<streams> {
  Sieve {
    keepers: List.filled(streams, Keeper.new()),
    lowest: [[u32.max_value(); signature_count]; streams],
  }
}

pub simd fn Sieve.record(
  edit self,
  format: Format,
  input_count: Size,
  batch: Batch,
  comparison: Comparison,
) {
  if first_lane(comparison.differing_lanes()) is none { return }

  groups = batch.groups()
  var costs = [[u32(0); group_size]; max_groups]
  for i in 0..input_count {
    simplicity.add_costs(format, batch.column(i)[..groups], edit costs)
  }

  for g in 0..groups {
    signatures = comparison.signatures(g)
    var lowest = [u32(0); group_size]
    for k in 0..group_size { lowest[k] = @lowest[k % streams][signatures[k]] }

    if masks.bitmask_x16(k => costs[g][k] < lowest[k]) == 0 { continue }

    for k in 0..min(group_size, batch.size - g * group_size) {
      (lane, cost) = (g * group_size + k, costs[g][k])
      edit best = @lowest[k % streams][signatures[k]]
      if cost < best {
        best = cost
        offer(edit @keepers[k % streams], comparison, lane, batch.inputs(lane), cost)
      }
    }
  }
}

fn offer(edit keeper: Keeper, comparison: Comparison, lane: Lane, inputs: Inputs, cost: Int) {
  for kind in Kind.all {
    if has_lane(comparison.differs[Int(kind)], lane) {
      keeper.offer(comparison.raised_in(lane), Candidate { kind, cost, inputs })
    }
  }
}
