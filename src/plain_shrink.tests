// Shrinks by trying one neighbor at a time. shrink.stet has to give exactly the same results.
import ./arithmetic { Arithmetic }
import ./format { Bits, Format, Scaled }
import ./formula { Inputs, Rewrite, max_inputs }
import ./plain_range
import ./range { Limits }
import ./rounding { round }
import ./simplicity { total_cost }
import ./tally { Candidate }

// Goes on until no single change helps, so there may be a simpler one elsewhere.
pub fn shrink(
  rewrite: Rewrite,
  arithmetic: Arithmetic,
  limits: Limits,
  candidate: Candidate,
) -> Candidate {
  format = arithmetic.format
  var best = candidate
  loop {
    start = best
    each_neighbor(format, start.inputs, inputs => {
      cost = total_cost(format, inputs)
      if cost < best.cost
          and start.kind.separates(format, rewrite.evaluate(arithmetic, inputs))
          and plain_range.allows(rewrite, limits, format, inputs) {
        best = Candidate { kind: start.kind, cost, inputs }
      }
    })

    if best.cost == start.cost { return best }
  }
}

// A subset of the inputs has a bit for each one that's in it.
const subset_count = 1 << max_inputs

fn each_neighbor(format: Format, inputs: Inputs, visit: fn(Inputs)) {
  // Changing several inputs in the same way keeps them equal, if they were.
  for subset in 1..subset_count {
    visit(changed(inputs, subset, x => x ^ format.sign_bit()))
    for value in replacements(format) {
      visit(changed(inputs, subset, x => format.sign(x) | value))
    }

    for place in 0..format.fraction_bits {
      bit = u64(1) << place
      below = 2 * bit - 1
      visit(changed(inputs, subset, x => x & ~bit))
      visit(changed(inputs, subset, x => x & ~below))
      visit(changed(inputs, subset, x => if format.is_ordinary(x) { (x | below) + 1 } else { x }))
    }
  }

  // Scaling inputs together keeps how a sum rounds, and scaling them apart keeps a product.
  for step in scaling_steps(format, inputs) {
    for up in 0..subset_count {
      for down in 0..subset_count {
        if up & down != 0 { continue }
        raised = changed(inputs, up, x => scaled(format, x, step))
        visit(changed(raised, down, x => scaled(format, x, -step)))
      }
    }
  }
}

// Powers of two, and the steps that would make each input an odd whole number.
fn scaling_steps(format: Format, inputs: Inputs) -> List<Int> {
  List.filled_by(format.exponent_bits, i => 1 << i)
    + inputs.filter(x => format.is_ordinary(x)).map(x => format.unpack(x).lowest_place())
}

fn changed(inputs: Inputs, subset: Int, change: fn(Bits) -> Bits) -> Inputs {
  var result = inputs
  for i in 0..max_inputs {
    if (subset >> i) & 1 == 1 { result[i] = change(inputs[i]) }
  }

  result
}

fn replacements(format: Format) -> List<Bits> {
  var values: List<Bits> = [0, format.infinity(), format.quiet_nan()]
  for halves in 1..=32 {
    values.push(round(format, :zero, 0, Scaled { significand: u64(halves), exponent: -1 }).bits)
  }

  values
}

// Multiplies by 2^power.
fn scaled(format: Format, x: Bits, power: Int) -> Bits {
  if not format.is_ordinary(x) { return x }

  number = format.unpack(x)
  round(format, :zero, format.sign(x), Scaled { ..number, exponent: number.exponent + power }).bits
}
