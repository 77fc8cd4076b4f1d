// Looks for differences in a format that has too many inputs to try them all.
import parallel
import random { Rng }
import ./arithmetic { Arithmetic }
import ./batch { Batch }
import ./difference { Kind }
import ./format { Bits, Format, Scaled }
import ./formula { Inputs, Rewrite }
import ./rounding { round }
import ./row {
  Comparison, Lane, first_lane, group_size, has_lane, max_groups, max_lanes, verdict_count,
}
import ./rows { Plan, Rows }
import ./simplicity
import ./stretch { stretch }
import ./tally { Candidate, Tally }

// A counterexample from a narrower format.
pub data Seed { format: Format, kind: Kind, inputs: Inputs }

// This is fixed, so that the answer doesn't depend on the number of cores.
const part_count = 16

// Half of the draws stretch a seed, if there are any. The others are guesses, for differences that
// no narrower format has. The draws are the same in every run.
pub fn hunt(
  rewrite: Rewrite,
  arithmetic: Arithmetic,
  seeds: [Seed],
  draws: Size,
) -> List<Candidate> {
  format = arithmetic.format
  notable = notable_values(rewrite, format)

  // Each kind gets an equal share, however few seeds it has.
  groups = Kind.all
    .map(kind => seeds.filter(seed => seed.kind == kind))
    .filter(group => not group.is_empty())

  plan = Plan.for_batches(rewrite, arithmetic)
  input_count = rewrite.input_names.size
  found = parallel.filled_by(part_count, part => {
    var sieve = Sieve.new()
    var rng = random.stream(0, part)
    var rows = Rows.new(plan)
    var batch = Batch.new()
    var remaining = max(draws - part, 0).ceil_div(part_count)
    while remaining > 0 {
      batch.clear()
      for _ in 0..min(remaining, max_lanes) {
        batch.push(
          if groups.is_empty() or rng.below(2) == 0 {
            guess(format, input_count, notable, edit rng)
          } else {
            group = groups[rng.below(groups.size)]
            seed = group[rng.below(group.size)]
            stretch(seed.inputs, seed.format, format, edit rng)
          }
        )
      }

      remaining -= batch.size
      rows.compare(plan, batch)
      sieve.record(format, input_count, batch, rows.comparison)
    }

    sieve.tally.candidates()
  })

  found.flat_map(candidates => candidates)
}

// Keeps from the tally the many draws that are no simpler than an earlier one with the same
// verdict.
type Sieve {
  tally: Tally,
  // For each of `Comparison.verdicts`, the lowest cost so far.
  lowest: [u32; verdict_count],
}

fn Sieve.new() -> Sieve {
  Sieve { tally: Tally.new(), lowest: [u32.max_value(); verdict_count] }
}

simd fn Sieve.record(
  edit self,
  format: Format,
  input_count: Size,
  batch: Batch,
  comparison: Comparison,
) {
  if first_lane(comparison.differing_lanes()) is none { return }

  groups = batch.groups()
  var costs = [[u32(0); group_size]; max_groups]
  for i in 0..input_count {
    simplicity.add_costs(format, batch.column(i)[..groups], edit costs)
  }

  for g in 0..groups {
    verdicts = comparison.verdicts(g)
    for k in 0..group_size {
      (lane, cost) = (g * group_size + k, costs[g][k])
      edit lowest = @lowest[verdicts[k] % verdict_count]
      if cost < lowest and lane < batch.size {
        lowest = cost
        @offer(comparison, lane, batch.inputs(lane), cost)
      }
    }
  }
}

fn Sieve.offer(edit self, comparison: Comparison, lane: Lane, inputs: Inputs, cost: Int) {
  for kind in Kind.all {
    if has_lane(comparison.differs[Int(kind)], lane) {
      @tally.offer(comparison.raised_in(lane), Candidate { kind, cost, inputs })
    }
  }
}

// The format's special values and the formulas' constants, with the values on each side of them.
pub fn notable_values(rewrite: Rewrite, format: Format) -> List<Bits> {
  var centers: List<Bits> = [
    0,
    format.min_normal(),
    format.one(),
    format.infinity(),
    format.quiet_nan(),
  ]
  for step in rewrite.steps {
    if step is :constant(_, value) { centers.push_unique(value.in_format(format).bits) }
  }

  var values = List<Bits>()
  for center in centers {
    values.push_unique(center)
    if center > 0 { values.push_unique(center - 1) }
    if center + 1 < format.sign_bit() { values.push_unique(center + 1) }
  }

  values
}

type Guess = notable | short | near_one | any_bits | near_previous

pub fn guess(format: Format, input_count: Size, notable: [Bits], edit rng: Rng) -> Inputs {
  var inputs: Inputs = [0, 0, 0], style = Guess.notable
  for i in 0..input_count {
    if i == 0 or rng.below(2) == 0 { style = Guess.all[rng.below(Guess.all.size)] }
    magnitude = match style {
      :notable => notable[rng.below(notable.size)]
      :short => {
        significand = u64(1 + rng.below(1 << rng.below(12)))
        round(format, :zero, 0, Scaled { significand, exponent: -rng.below(3) }).bits
      }
      :near_one => {
        exponent = rng.between(-2, 1) * rng.below(format.fraction_bits + 3) - 62
        round(format, :zero, 0, Scaled {
          significand: (rng.next() >> 1) | (1 << 62),
          exponent,
        }).bits
      }
      :any_bits => rng.next()
      :near_previous => inputs[max(i - 1, 0)] ^ (rng.next() >> (63 - rng.below(format.width())))
    }

    inputs[i] = format.sign(rng.next()) | format.magnitude(magnitude)
  }

  inputs
}
