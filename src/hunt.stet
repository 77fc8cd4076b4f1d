// Looks for differences in a format that has too many inputs to try them all.
import parallel
import random { Rng }
import ./arithmetic { Arithmetic }
import ./difference { Kind }
import ./format { Bits, Format, Scaled }
import ./formula { Inputs, Rewrite }
import ./rounding { round }
import ./simplicity
import ./stretch { stretch }
import ./tally { Candidate, Tally }

// A counterexample from a narrower format.
pub data Seed { format: Format, kind: Kind, inputs: Inputs }

// This is fixed, so that the answer doesn't depend on the number of cores.
const part_count = 16

// Half of the draws stretch a seed, if there are any. The others are guesses, for differences that
// no narrower format has. The draws are the same in every run.
pub fn hunt(
  rewrite: Rewrite,
  arithmetic: Arithmetic,
  seeds: [Seed],
  draws: Size,
) -> List<Candidate> {
  format = arithmetic.format
  notable = notable_values(rewrite, format)

  // Each kind gets an equal share, however few seeds it has.
  groups = Kind.all
    .map(kind => seeds.filter(seed => seed.kind == kind))
    .filter(group => not group.is_empty())

  tallies = parallel.filled_by(part_count, part => {
    var tally = Tally.new(), rng = random.stream(0, part)
    for _ in part..draws by part_count {
      inputs = if groups.is_empty() or rng.below(2) == 0 {
        guess(format, rewrite.input_names.size, notable, edit rng)
      } else {
        group = groups[rng.below(groups.size)]
        seed = group[rng.below(group.size)]
        stretch(seed.inputs, seed.format, format, edit rng)
      }

      outcomes = rewrite.evaluate(arithmetic, inputs)
      tally.record(format, inputs, outcomes, simplicity.total_cost(format, inputs))
    }

    tally
  })

  tallies.flat_map(tally => tally.candidates())
}

// The format's special values and the formulas' constants, with the values on each side of them.
fn notable_values(rewrite: Rewrite, format: Format) -> List<Bits> {
  var centers: List<Bits> = [
    0,
    format.min_normal(),
    format.one(),
    format.infinity(),
    format.quiet_nan(),
  ]
  for step in rewrite.steps {
    if step is :constant(_, value) { centers.push_unique(value.in_format(format).bits) }
  }

  var values = List<Bits>()
  for center in centers {
    values.push_unique(center)
    if center > 0 { values.push_unique(center - 1) }
    if center + 1 < format.sign_bit() { values.push_unique(center + 1) }
  }

  values
}

type Guess = notable | short | near_one | any_bits | near_previous

fn guess(format: Format, input_count: Size, notable: [Bits], edit rng: Rng) -> Inputs {
  var inputs: Inputs = [0, 0, 0], style = Guess.notable
  for i in 0..input_count {
    if i == 0 or rng.below(2) == 0 { style = Guess.all[rng.below(Guess.all.size)] }
    magnitude = match style {
      :notable => notable[rng.below(notable.size)]
      :short => {
        significand = u64(1 + rng.below(1 << rng.below(12)))
        round(format, :zero, 0, Scaled { significand, exponent: -rng.below(3) }).bits
      }
      :near_one => {
        exponent = rng.between(-2, 1) * rng.below(format.fraction_bits + 3) - 62
        round(format, :zero, 0, Scaled {
          significand: (rng.next() >> 1) | (1 << 62),
          exponent,
        }).bits
      }
      :any_bits => rng.next()
      :near_previous => inputs[max(i - 1, 0)] ^ (rng.next() >> (63 - rng.below(format.width())))
    }

    inputs[i] = format.sign(rng.next()) | format.magnitude(magnitude)
  }

  inputs
}
