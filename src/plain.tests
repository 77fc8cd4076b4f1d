// The searches, one input at a time. The fast ones have to find exactly what these do.
import random { Rng }
import ./arithmetic { Arithmetic }
import ./confine { Confiner }
import ./difference { Kind }
import ./domain { Domain }
import ./formula { Inputs, Rewrite }
import ./draws { Seed }
import ./format { Bits, Format, Scaled }
import ./guess { notable_values }
import ./plain_stretch { stretch }
import ./rounding { round }
import ./simplicity { total_cost }
import ./tally { Candidate, Tally }

pub fn hunt(
  rewrite: Rewrite,
  arithmetic: Arithmetic,
  domain: Domain,
  seeds: [Seed],
  count: Size,
) -> List<Candidate> {
  (format, confiner) = (arithmetic.format, Confiner.new(domain))
  var candidates = List<Candidate>()
  for part in 0..16 {
    var tally = Tally.new()
    for turn, draw in draws(rewrite, format, seeds, part, (count + 15 - part) / 16) {
      inputs = confiner.confined(draw, 16 * turn + part)
      tally.record(format, inputs, rewrite.evaluate(arithmetic, inputs), total_cost(format, inputs))
    }

    candidates.append(tally.candidates())
  }

  candidates
}

pub fn draws(
  rewrite: Rewrite,
  format: Format,
  seeds: [Seed],
  stream: Int,
  count: Size,
) -> List<Inputs> {
  notable = notable_values(rewrite, format)
  by_kind = Kind.all
    .map(kind => seeds.filter(seed => seed.kind == kind and seed.format.fits_in(format)))
    .filter(of_kind => not of_kind.is_empty())

  var rng = random.stream(0, stream)
  List.filled_by(count, _ => {
    if by_kind.is_empty() or rng.below(2) == 0 {
      guess(format, rewrite.input_names.size, notable, edit rng)
    } else {
      of_kind = by_kind[rng.below(by_kind.size)]
      seed = of_kind[rng.below(of_kind.size)]
      stretch(seed.inputs, seed.format, format, edit rng)
    }
  })
}

type Guess = notable | small | near_one | any_bits | near_previous

fn guess(format: Format, input_count: Size, notable: [Bits], edit rng: Rng) -> Inputs {
  var inputs: Inputs = [0, 0, 0], style = Guess.notable
  for i in 0..input_count {
    if i == 0 or rng.below(2) == 0 { style = Guess.all[rng.below(Guess.all.size)] }
    magnitude = match style {
      :notable => notable[rng.below(notable.size)]
      :small => {
        significand = u64(1 + rng.below(1 << rng.below(12)))
        round(format, :zero, 0, Scaled { significand, exponent: -rng.below(3) }).bits
      }
      :near_one => {
        exponent = rng.between(-2, 1) * rng.below(format.fraction_bits + 3) - 62
        round(format, :zero, 0, Scaled {
          significand: (rng.next() >> 1) | (1 << 62),
          exponent,
        }).bits
      }
      :any_bits => rng.next()
      :near_previous => inputs[max(i - 1, 0)] ^ (rng.next() >> (63 - rng.below(format.width())))
    }

    inputs[i] = format.sign(rng.next()) | format.magnitude(magnitude)
  }

  inputs
}
