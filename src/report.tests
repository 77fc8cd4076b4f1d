import random
import ./awkward { any_formula, any_limits, limits_of, tiny_format }
import ./format { binary64 }
import ./formula { Inputs, Outcomes }
import ./plain_range
import ./range { Limits }
import ./rounding { Rounding }
import ./tiny { e2m1 }

pub fn report_lines(rewrite: Rewrite, settings: Settings) -> List<Text> {
  findings = check.check(rewrite, settings)
  text(rewrite, settings, findings, :every_format).lines().map(line => "{line}")
}

// Returns the names in the line on computed NaNs' signs.
fn listed_formats(rewrite: Rewrite, settings: Settings) -> List<Text> {
  start = "A computed NaN's sign is copied, so \"same\" and counts may not hold on your processor: "
  report_lines(rewrite, settings)
    .filter_map(line => { "{(try line.strip_prefix(start)).trim_suffix(".")}" })
}

// Runs the formulas as a processor might that gives each NaN that it computes either sign.
fn with_any_signs(
  rewrite: Rewrite,
  arithmetic: Arithmetic,
  inputs: Inputs,
  edit rng: random.Rng,
) -> Outcomes {
  var results = List<Outcome>()
  for step in rewrite.steps {
    var outcome = step.outcome(arithmetic, inputs, results)
    if step is :apply(:add | :subtract | :multiply | :divide | :sqrt | :fma, _)
        and arithmetic.format.is_nan(outcome.bits) {
      outcome.bits ^= arithmetic.format.sign(rng.next())
    }

    results.push(outcome)
  }

  Outcomes { left: results[rewrite.left], right: results[rewrite.right] }
}

test "a format is listed just if an input would get the warning, and else no such sign matters" (
  rounding: Rounding,
  seed: u32,
) {
  set_time_limit(120s)
  var rng = random.new(seed)
  input_count = rng.between(1, 3)
  format = tiny_format(input_count, edit rng)
  arithmetic = Arithmetic { format, rounding }
  [a, b, c, d] =
    List.filled_by(4, _ => any_formula(rng.below(3), input_count, edit rng)) else return

  shapes: List<Text> = [
    "copysign({a}, {b})",
    "{c} * -copysign({a}, - {b})",
    "abs(copysign({a}, {b})) + {c}",
    "copysign({a}, copysign({b}, {c}))",
    "copysign(copysign({a}, {b}), {c})",
  ]
  shape = shapes[rng.below(shapes.size)]
  rewrite = if rng.chance(0.5) { formula.parse(shape, d) } else { formula.parse(d, shape) }
  limits = if each(false, true) { any_limits(rewrite, format, 1, edit rng) } else { Limits {} }
  settings = Settings { formats: [format], rounding, limits, exhaust_bits: 12, draws: 0 }
  is_listed = listed_formats(rewrite, settings) == [format.name()]
  cases = plain_range.cases(rewrite, limits, format)
  if not is_listed {
    for inputs in cases {
      here = rewrite.evaluate(arithmetic, inputs)
      elsewhere = with_any_signs(rewrite, arithmetic, inputs, edit rng)
      expect Kind.all.all(kind => kind.separates(format, here) == kind.separates(format, elsewhere))
    }
  }

  expect is_listed == cases.any(inputs => rewrite.uses_open_sign(arithmetic, inputs))
}

// The quotient is 0 / 0 at just one value. Its neighbors are swept with it, and then without it.
test "one such input among many is enough, in any format" (arithmetic: Arithmetic, seed: u32) {
  var rng = random.new(seed)
  Arithmetic { format, rounding } = arithmetic
  x = 2 + rng.next() % (format.max_finite() - 2)
  low = x - 1 - u64(rng.below(Int(min(x - 1, 3000))))
  high = min(x + 1 + u64(rng.below(3000)), format.max_finite())
  text = numeral.hexadecimal(format, x)
  rewrite = formula.parse("copysign(1, (x - {text}) / (x - {text}))", "1")
  is_in_range = each(true, false)
  spans: List<(Bits, Bits)> = if is_in_range {
    [(low, high)]
  } else {
    [(low, x - 1), (x + 1, high)]
  }

  ranges = spans.map(((first, last)) => {
    "{numeral.hexadecimal(format, first)}:{numeral.hexadecimal(format, last)}"
  })

  limits = limits_of(rewrite, ranges)
  settings = Settings { formats: [format], rounding, limits, exhaust_bits: 13, draws: 0 }
  expect listed_formats(rewrite, settings).has(format.name()) == is_in_range
}

test "formulas with no inputs are listed in every format" {
  settings = Settings { formats: [binary64, e2m1], exhaust_bits: 0, draws: 0 }
  expect listed_formats(formula.parse("1", "copysign(1, inf - inf)"), settings)
    == ["e2m1, binary64"]
  expect listed_formats(formula.parse("1", "copysign(1, nan)"), settings).is_empty()
}
