import random
import ./awkward { any_formula, any_limits, limits_of, tiny_format }
import ./format { binary16, binary64 }
import ./formula { Inputs, Outcomes }
import ./plain_range
import ./range { Limits }
import ./rounding { Rounding }
import ./tiny { e2m1 }

fn report_lines(rewrite: Rewrite, settings: Settings) -> List<Text> {
  findings = check.check(rewrite, settings)
  text(rewrite, settings, findings, :every_format).lines().map(line => "{line}")
}

fn mentions_c(left: Str, right: Str) -> Bool {
  settings = Settings { formats: [e2m1], exhaust_bits: 4, draws: 0 }
  lines = report_lines(formula.parse(left, right), settings)
  expect lines[2..].all(line => not line.contains("unlike in C"))
  lines[1] == "Every number is a float here, unlike in C: 1 / 2 is 0.5, and -0 is -0.0."
}

fn is_pointed_out(source: Str) -> Bool { mentions_c(source, "1") }

test is_pointed_out {
  "(1 + 2) / -3"           => true
  "0x1e / 2"               => true
  "-(0)"                   => true
  "1 / 2 * x + 1 / 3 - -0" => true
  "4 / 2"                  => true
  "1 / 0"                  => true
  "-(2 * 3 - 0x6)"         => true
  "-(0x10000000000000000 - 18446744073709551616)" => true
  "-(0x10000000000000001 - 18446744073709551616)" => false
  "-(4294967296 * 4294967296 * 4294967296 * 4294967296)" => false
  "x * 1 / 2"              => false
  "1e0 / 2"                => false
  "x - 0"                  => false
  "0 - 0"                  => false
  "abs(1) / 2"             => false
  "0 * -1"                 => false
}

// Part of a formula as C sees it. It has an `integer` value if its type is int.
data Expression { source: Text, integer: Int? = none, needs_note: Bool = false }

fn any_operand(edit rng: random.Rng) -> Expression {
  n = rng.below(3)
  if rng.chance(0.75) {
    (source, value) =
      [("{n}", n), ("0{n}", n), ("0x{n}", n), ("0X{n}E", 16 * n + 14), ("30", 30)][rng.below(5)]
    return Expression { source, integer: value }
  }

  floats: List<Text> = [
    "x",
    "inf",
    "NAN",
    "{n}.",
    ".{n}",
    "{n}.0",
    "{n}e0",
    "{n}E1",
    "0x{n}p0",
    "0X{n}P1",
    "0x{n}.0",
  ]
  Expression { source: floats[rng.below(floats.size)] }
}

fn any_expression(depth: Int, edit rng: random.Rng) -> Expression {
  if depth == 0 { return any_operand(edit rng) }

  a = any_expression(depth - 1, edit rng)
  b = any_expression(rng.below(depth), edit rng)
  needs_note = a.needs_note or b.needs_note
  match rng.below(8) {
    0 => Expression { ..a, source: "+ {a.source}" }
    1 | 2 => Expression {
      source: "- {a.source}",
      integer: a.integer.map(n => -n),
      needs_note: a.needs_note or a.integer == 0,
    }
    3 => Expression { source: "copysign({a.source}, {b.source})", needs_note }
    else => {
      symbol = ["+", "-", "*", "/"][rng.below(4)]
      (left, right) = if rng.chance(0.5) { (a, b) } else { (b, a) }
      source = "({left.source} {symbol} {right.source})"
      (some(m), some(n)) = (left.integer, right.integer)
        else return Expression { source, needs_note }

      match symbol {
        "+" => Expression { source, integer: m + n, needs_note }
        "-" => Expression { source, integer: m - n, needs_note }
        "*" => Expression { source, integer: m * n, needs_note }
        else => Expression { source, needs_note: true }
      }
    }
  }
}

test "the line on C is there just if a formula divides integers or negates an integer zero" (
  seed: u32,
) {
  var rng = random.new(seed)
  for _ in 0..10 {
    left = any_expression(rng.below(4), edit rng)
    right = any_expression(rng.below(4), edit rng)
    expect (left, right, mentions_c(left.source, right.source))
      == (left, right, left.needs_note or right.needs_note)
  }
}

// Returns the names in the line on computed NaNs' signs.
fn listed_formats(rewrite: Rewrite, settings: Settings) -> List<Text> {
  start = "A computed NaN's sign is copied, so \"same\" and counts may not hold on your processor: "
  report_lines(rewrite, settings)
    .filter_map(line => { "{(try line.strip_prefix(start)).trim_suffix(".")}" })
}

// Runs the formulas as a processor might that gives each NaN that it computes either sign.
fn with_any_signs(
  rewrite: Rewrite,
  arithmetic: Arithmetic,
  inputs: Inputs,
  edit rng: random.Rng,
) -> Outcomes {
  var results = List<Outcome>()
  for step in rewrite.steps {
    var outcome = step.outcome(arithmetic, inputs, results)
    if step is :apply(:add | :subtract | :multiply | :divide | :sqrt | :fma, _)
        and arithmetic.format.is_nan(outcome.bits) {
      outcome.bits ^= arithmetic.format.sign(rng.next())
    }

    results.push(outcome)
  }

  Outcomes { left: results[rewrite.left], right: results[rewrite.right] }
}

test "a format is listed just if an input would get the warning, and else no such sign matters" (
  rounding: Rounding,
  seed: u32,
) {
  set_time_limit(120s)
  var rng = random.new(seed)
  input_count = rng.between(1, 3)
  format = tiny_format(input_count, edit rng)
  arithmetic = Arithmetic { format, rounding }
  [a, b, c, d] =
    List.filled_by(4, _ => any_formula(rng.below(3), input_count, edit rng)) else return

  shapes: List<Text> = [
    "copysign({a}, {b})",
    "{c} * -copysign({a}, - {b})",
    "abs(copysign({a}, {b})) + {c}",
    "copysign({a}, copysign({b}, {c}))",
    "copysign(copysign({a}, {b}), {c})",
  ]
  shape = shapes[rng.below(shapes.size)]
  rewrite = if rng.chance(0.5) { formula.parse(shape, d) } else { formula.parse(d, shape) }
  limits = if each(false, true) { any_limits(rewrite, format, 1, edit rng) } else { Limits {} }
  settings = Settings { formats: [format], rounding, limits, exhaust_bits: 12, draws: 0 }
  is_listed = listed_formats(rewrite, settings) == [format.name()]
  cases = plain_range.cases(rewrite, limits, format)
  if not is_listed {
    for inputs in cases {
      here = rewrite.evaluate(arithmetic, inputs)
      elsewhere = with_any_signs(rewrite, arithmetic, inputs, edit rng)
      expect Kind.all.all(kind => kind.separates(format, here) == kind.separates(format, elsewhere))
    }
  }

  expect is_listed == cases.any(inputs => rewrite.uses_open_sign(arithmetic, inputs))
}

// The quotient is 0 / 0 at just one value. Its neighbors are swept with it, and then without it.
test "one such input among many is enough, in any format" (arithmetic: Arithmetic, seed: u32) {
  var rng = random.new(seed)
  Arithmetic { format, rounding } = arithmetic
  x = 2 + rng.next() % (format.max_finite() - 2)
  low = x - 1 - u64(rng.below(Int(min(x - 1, 3000))))
  high = min(x + 1 + u64(rng.below(3000)), format.max_finite())
  text = numeral.hexadecimal(format, x)
  rewrite = formula.parse("copysign(1, (x - {text}) / (x - {text}))", "1")
  is_in_range = each(true, false)
  spans: List<(Bits, Bits)> = if is_in_range {
    [(low, high)]
  } else {
    [(low, x - 1), (x + 1, high)]
  }

  ranges = spans.map(((first, last)) => {
    "{numeral.hexadecimal(format, first)}:{numeral.hexadecimal(format, last)}"
  })

  limits = limits_of(rewrite, ranges)
  settings = Settings { formats: [format], rounding, limits, exhaust_bits: 13, draws: 0 }
  expect listed_formats(rewrite, settings).has(format.name()) == is_in_range
}

test "formulas with no inputs are listed in every format" {
  settings = Settings { formats: [binary64, e2m1], exhaust_bits: 0, draws: 0 }
  expect listed_formats(formula.parse("1", "copysign(1, inf - inf)"), settings)
    == ["e2m1, binary64"]
  expect listed_formats(formula.parse("1", "copysign(1, nan)"), settings).is_empty()
}

// binary32 has 2^25 combinations in these ranges, and binary64 has too many for any sweep.
test "an --exhaust that sweeps no more of the reported formats gives the same report" {
  set_time_limit(120s)
  (left, right) = each(("x / y", "x * (1 / y)"), ("(x + y) * 3", "x * 3 + y * 3"))
  rewrite = formula.parse(left, right)
  limits = limits_of(rewrite, ["x=1:0x1.001ffep0", "y=3:0x1.803ffep1"])
  usual = Settings { formats: [binary16, binary64], limits, exhaust_bits: 24, draws: 20 }
  expect report_lines(rewrite, Settings { ..usual, exhaust_bits: each(25, 59) })
    == report_lines(rewrite, usual)
}
