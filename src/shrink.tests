import random
import ./awkward { any_formula, any_limits, awkward_value, limits_of }
import ./confine { Confiner }
import ./difference { Kind }
import ./format { binary64 }
import ./formula
import ./plain_shrink
import ./range { Limits }
import ./simplicity { total_cost }

fn shrunk(left: Str, right: Str, kind: Kind, values: [F64; 3], ranges: [Text] = []) -> List<F64> {
  rewrite = formula.parse(left, right)
  arithmetic = Arithmetic { format: binary64 }
  inputs = [values[0].bits(), values[1].bits(), values[2].bits()]
  expect difference.confirm(rewrite, arithmetic, kind, inputs) is not none

  candidate = Candidate { kind, cost: total_cost(binary64, inputs), inputs }
  domain = Domain.new(binary64, rewrite.input_names.size, limits_of(rewrite, ranges))
  result = shrink_all(rewrite, arithmetic, domain, [candidate])[0]
  expect difference.confirm(rewrite, arithmetic, kind, result.inputs) is not none
  result.inputs.map(bits => F64.from_bits(bits))
}

test "a long counterexample becomes a short one" {
  expect shrunk("x / 10", "x * 0.1", :value, [-0.7e200, 0.0, 0.0]) == [3.0, 0.0, 0.0]
  expect shrunk("x - y", "-(y - x)", :zero_sign, [0.1, 0.1, 0.0]) == [0.0, 0.0, 0.0]
}

test "inputs are scaled together, as far as the difference allows" {
  huge = [2.0.powi(500), 2.0.powi(553), 0.0]
  expect shrunk("(x + y) - y", "x", :value, huge) == [1.0, 2.0.powi(53), 0.0]
}

test "a counterexample is only simplified as far as its ranges allow" {
  huge = [2.0.powi(500), 2.0.powi(553), 0.0]
  expect shrunk("(x + y) - y", "x", :value, huge, ["x=7.5:inf", "y=1e9:inf"])
    == [8.0, 2.0.powi(56), 0.0]
}

test "every neighbor is in its format" (format: Format, noise: [u64; 3]) {
  inputs = [
    noise[0] & format.all_bits(),
    noise[1] & format.all_bits(),
    noise[2] & format.all_bits(),
  ]
  var variants = Variants {}
  for x in inputs {
    variants.set(format, x, replacements(format), scaling_steps(format, inputs))
    for group in variants.values { expect group.all(value => value <= format.all_bits()) }
  }
}

test "candidates shrink as the plain version shrinks them" (arithmetic: Arithmetic, seed: u32) {
  is_limited = each(false, true)
  var rng = random.new(seed), candidates = List<Candidate>()
  (left, right) = [
    ("(x + y) + z", "x + (y + z)"),
    ("x / y", "x * (1 / y)"),
    ("x * {any_formula(2, 3, edit rng)}", any_formula(1, 1, edit rng)),
  ][rng.below(3)]
  rewrite = formula.parse(left, right)
  limits = if is_limited { any_limits(rewrite, arithmetic.format, 0, edit rng) } else { Limits {} }
  domain = Domain.new(arithmetic.format, rewrite.input_names.size, limits)
  if domain.is_empty() { return }

  for number in 0..8 {
    var inputs: Inputs = [0, 0, 0]
    for i in 0..rewrite.input_names.size { inputs[i] = awkward_value(arithmetic.format, edit rng) }
    inputs = Confiner.new(domain).confined(inputs, number)
    for kind in Kind.all {
      if difference.confirm(rewrite, arithmetic, kind, inputs) is none { continue }
      candidates.push(Candidate { kind, cost: total_cost(arithmetic.format, inputs), inputs })
    }
  }

  given = candidates + candidates.first_items(2)
  expect shrink_all(rewrite, arithmetic, domain, given)
    == given.map(candidate => plain_shrink.shrink(rewrite, arithmetic, limits, candidate))
}
