// Looks for differences in a format that has too many inputs to try them all.
import parallel
import ./arithmetic { Arithmetic }
import ./difference { Kind }
import ./draws { Drawer, Seed, Seedbed }
import ./format { Format }
import ./formula { Inputs, Rewrite }
import ./row { Comparison, Lane, first_lane, group_size, has_lane, max_groups, verdict_count }
import ./rows { Plan, Rows }
import ./simplicity
import ./streams { Stream, stream_count }
import ./tally { Candidate, Tally }

// Each part of the draws has a stream and a tally. This is fixed, so that the answer doesn't depend
// on the number of cores.
const part_count = 16

// Half of the draws stretch a seed, if there are any. The others are guesses, for differences that
// no narrower format has. The draws are the same in every run.
pub fn hunt(
  rewrite: Rewrite,
  arithmetic: Arithmetic,
  seeds: [Seed],
  draws: Size,
) -> List<Candidate> {
  format = arithmetic.format
  seedbed = Seedbed.new(seeds, format)
  plan = Plan.for_batches(rewrite, arithmetic)
  found = parallel.filled_by(part_count / stream_count, task => {
    first_part = task * stream_count
    var counts = [Size(0); stream_count]
    for i, edit count in counts {
      count = max(draws - (first_part + i), 0).ceil_div(part_count)
    }

    var drawer = Drawer.new(rewrite, format, first_part, counts)
    var rows = Rows.new(plan)
    var sieve = Sieve.new()
    while drawer.refill(seedbed) {
      rows.compare(plan, drawer.batch)
      sieve.record(format, rewrite.input_names.size, drawer, rows.comparison)
    }

    sieve.tallies.flat_map(tally => tally.candidates())
  })

  found.flat_map(candidates => candidates)
}

// Keeps from each stream's tally the many draws that are no simpler than an earlier one with the
// same verdict.
type Sieve {
  tallies: List<Tally>,
  // For each stream and each of `Comparison.verdicts`, the lowest cost so far.
  lowest: [u32; stream_count * verdict_count],
}

fn Sieve.new() -> Sieve {
  Sieve {
    tallies: List.filled(stream_count, Tally.new()),
    lowest: [u32.max_value(); stream_count * verdict_count],
  }
}

simd fn Sieve.record(
  edit self,
  format: Format,
  input_count: Size,
  drawer: Drawer,
  comparison: Comparison,
) {
  if first_lane(comparison.differing_lanes()) is none { return }

  groups = drawer.batch.groups()
  var costs = [[u32(0); group_size]; max_groups], keys = [[u32(0); group_size]; max_groups]
  for i in 0..input_count {
    simplicity.add_costs(format, drawer.batch.column(i)[..groups], edit costs)
  }

  for g in 0..groups {
    var group = comparison.verdicts(g)
    for k in 0..group_size {
      group[k] += u32(drawer.sources[g * group_size + k]) * verdict_count
    }

    keys[g] = group
  }

  for g in 0..groups {
    for k in 0..group_size {
      (lane, cost) = (g * group_size + k, costs[g][k])
      edit lowest = @lowest[keys[g][k]]
      if cost < lowest and lane < drawer.batch.size {
        lowest = cost
        offer(
          edit @tallies[drawer.sources[lane]],
          comparison,
          lane,
          drawer.batch.inputs(lane),
          cost,
        )
      }
    }
  }
}

fn offer(edit tally: Tally, comparison: Comparison, lane: Lane, inputs: Inputs, cost: Int) {
  for kind in Kind.all {
    if has_lane(comparison.differs[Int(kind)], lane) {
      tally.offer(comparison.raised_in(lane), Candidate { kind, cost, inputs })
    }
  }
}
