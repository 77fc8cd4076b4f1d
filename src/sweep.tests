import random
import ./awkward { any_formula, tiny_format }
import ./format { binary16, binary64 }
import ./formula
import ./plain_sweep
import ./rounding { Rounding }
import ./simplicity
import ./tiny { e2m2, e3m2, e8m5 }

// Lists every combination of inputs, in order of z, then y, then x.
fn every_case(rewrite: Rewrite, format: Format) -> List<Inputs> {
  highest = [0, 1, 2].map(i => if i < rewrite.input_names.size { format.all_bits() } else { 0 })
  var cases = List<Inputs>()
  for z in 0..=highest[2] {
    for y in 0..=highest[1] {
      for x in 0..=highest[0] { cases.push([x, y, z]) }
    }
  }

  cases
}

fn expect_as_plain_loops(left: Str, right: Str, arithmetic: Arithmetic) {
  rewrite = formula.parse(left, right)
  census = exhaust(rewrite, arithmetic)
  for candidate in census.candidates {
    expect difference.confirm(rewrite, arithmetic, candidate.kind, candidate.inputs) is not none
    expect candidate.cost == simplicity.total_cost(arithmetic.format, candidate.inputs)
  }

  cases = every_case(rewrite, arithmetic.format)
  part_size = max(cases.size / 64, 1 << min(arithmetic.format.width(), 8))
  plain_sweep.expect_census(census, rewrite, arithmetic, cases, part_size)
}

test "a sweep finds what plain loops find" {
  set_time_limit(120s)
  rounding = each(Rounding.all)
  in_e2m2 = Arithmetic { format: e2m2, rounding }
  expect_as_plain_loops("(x + y) + z", "x + (y + z)", in_e2m2)
  expect_as_plain_loops("x * y - z", "fma(x, y, -z)", in_e2m2)
  expect_as_plain_loops("sqrt(x)", "y", in_e2m2)

  in_e4m4 = Arithmetic { format: Format { exponent_bits: 4, fraction_bits: 4 }, rounding }
  expect_as_plain_loops("x / y", "x * (1 / y)", in_e4m4)

  // Here a row is only part of an input's range.
  expect_as_plain_loops("x / 3", "x * (1 / 3)", Arithmetic { format: binary16, rounding })
  expect_as_plain_loops("0.1 + 0.2", "0.3", Arithmetic { format: binary64, rounding })
}

// Between 1 and 2, this divisor changes sign without ever being zero.
test "a root of quotients that have both signs is counted as plain loops count it" {
  format = each(binary16, e8m5)
  expect_as_plain_loops("sqrt(1 / (x * x - 3))", "1 / sqrt(x * x - 3)", Arithmetic { format })
}

// The same fault once gave these formulas a wrong count, with no panic to show it.
test "a root of quotients that have both signs isn't taken for a row of NaNs" {
  left = "sqrt(fma(x, 0.1, -x) * (x / x) / (x / x - fma(x, x, -x)))"
  format = Format { exponent_bits: 5, fraction_bits: 9 }
  expect_as_plain_loops(left, "sqrt(x * (x + x))", Arithmetic { format })
}

// The quotient is zero for any large x, so the doubling overflows in the top binade, for each sign.
test "an overflow is seen after a product that's beyond even an F64's range" {
  right = "0 / (x{" * x".repeat(8)} * (x - x + 2)) + x"
  format = Format { exponent_bits: 8, fraction_bits: 10 }
  census = exhaust(formula.parse("({right}) * 2 / 2", right), Arithmetic { format })
  expect census.differing == [2 * 1024, 0, 0]
}

// These formats use tables, both carriers and the wide rows between them.
test "the signs of NaNs are counted as plain loops count them" {
  set_time_limit(120s)
  rounding = each(Rounding.nearest, Rounding.down)
  in_e3m2 = Arithmetic { format: e3m2, rounding }
  expect_as_plain_loops("copysign(x + z, y)", "copysign(y, -x) * z", in_e3m2)

  format = each(binary16, e8m5)
  expect_as_plain_loops("copysign(1, x)", "copysign(1, -(x * -1))", Arithmetic { format, rounding })
  expect_as_plain_loops("copysign(1, sqrt(x))", "copysign(1, -x)", Arithmetic { format, rounding })
}

// Between 1 and 2 the copied sign changes, though the magnitudes stay far from zero.
test "a root of copied signs isn't taken for a row of NaNs" {
  format = each(binary16, e8m5)
  expect_as_plain_loops("sqrt(copysign(x, x - 1.5))", "sqrt(x)", Arithmetic { format })
}

test "a difference at a single input is found" {
  census = exhaust(formula.parse("x + 0", "x * 1"), Arithmetic { format: binary16 })
  expect census.differing == [0, 1, 0]
  expect census.candidates.map(candidate => candidate.inputs) == [[0x8000, 0, 0]]
}

test "a sweep of any formulas finds what plain loops find" (rounding: Rounding, seed: u32) {
  var rng = random.new(seed)
  input_count = rng.between(1, 3)
  format = tiny_format(input_count, edit rng)
  (left, right) = (any_formula(3, input_count, edit rng), any_formula(2, input_count, edit rng))
  expect_as_plain_loops(left, right, Arithmetic { format, rounding })
}
