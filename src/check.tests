import random
import ./awkward { any_formula, any_limits, limits_of, tiny_format }
import ./difference { Kind }
import ./finding { Verdict }
import ./format { Bits, FractionBits, Scaled }
import ./formula
import ./numeral
import ./plain_range
import ./report { report_lines }
import ./rounding { round }
import ./simplicity { total_cost }
import ./tiny { e3m2 }

fn verdicts(left: Str, right: Str, format: Format, exhaust_bits: InputBits = 18) -> List<Verdict> {
  findings =
    check(formula.parse(left, right), Settings { formats: [format], exhaust_bits, draws: 1000 })
  Kind.all.map(kind => findings[0].verdict(kind))
}

test "each kind of difference gets its own verdict" {
  expect verdicts("x + y", "y + x", e3m2) == [:same, :same, :same]
  expect verdicts("x - y", "-(y - x)", e3m2) == [:same, :differs, :same]
  expect verdicts("x * 1", "x", e3m2) == [:same, :same, :differs]
  expect verdicts("(x + y) + z", "x + (y + z)", e3m2) == [:differs, :same, :differs]
}

test "agreement isn't claimed for a format that's one bit too large to exhaust" {
  expect verdicts("x + y", "y + x", e3m2, 12) == [:same, :same, :same]
  expect verdicts("x + y", "y + x", e3m2, 11) == [:none_found, :none_found, :none_found]
}

test "formats are reported once each, narrowest first" {
  settings = Settings { formats: [binary64, e3m2, binary16, e3m2], exhaust_bits: 0, draws: 0 }
  findings = check(formula.parse("1", "2"), settings)
  expect findings.map(finding => finding.format) == [e3m2, binary16, binary64]
}

test "a difference that no tiny format has is still found at full width" {
  left = "x + 1e-30 + 0"
  expect verdicts(left, "x + 0", binary16) == [:same, :same, :same]
  expect verdicts(left, "x + 0", binary32) == [:differs, :none_found, :differs]
}

// The one draw differs in its flags alone. It's then simplified to inputs whose values differ too.
test "a difference that one kind's example shows is reported under its own kind too" {
  settings = Settings { formats: [binary64], exhaust_bits: 24, draws: 1 }
  finding = check(formula.parse("x * y", "x"), settings)[0]
  expect finding.examples.any(example => Kind.value.separates(binary64, example.outcomes))
  expect finding.verdict(:value) == :differs
}

// The truth is known here, because the format can also be exhausted.
test "a hunt finds every kind of difference that there is, and nearly the simplest example" {
  set_time_limit(120s)
  (left, right) = each(
    ("x / y", "x * (1 / y)"),
    ("(x + y) / 2", "x / 2 + y / 2"),
    ("x * x - y * y", "(x + y) * (x - y)"),
    ("x * y - x * y", "fma(x, y, -(x * y))"),
  )
  rewrite = formula.parse(left, right)
  format = Format { exponent_bits: 5, fraction_bits: 4 }
  truth = check(rewrite, Settings { formats: [format], exhaust_bits: 20, draws: 0 })[0].examples
  found =
    check(rewrite, Settings { formats: [format], exhaust_bits: 16, draws: 10_000 })[0].examples
  expect found.map(example => example.kind) == truth.map(example => example.kind)
  for i, example in found {
    lowest = total_cost(format, truth[i].inputs)
    expect lowest <= total_cost(format, example.inputs) <= lowest + lowest / 4
  }
}

test "fusing a product by 1024 changes a value in binary32" {
  expect verdicts("x*1024 - x", "fma(x, 1024, -x)", binary32) == [:differs, :none_found, :differs]
}

// Returns whole * 2^exponent, if the format holds it exactly.
fn held_value(format: Format, sign: Bits, whole: u8, exponent: Int) -> Bits? {
  if whole == 0 { return sign }
  rounded = round(format, :zero, sign, Scaled { significand: whole, exponent })
  if rounded.flags == 0 { rounded.bits } else { none }
}

fn sample(
  rewrite: Rewrite,
  arithmetic: Arithmetic,
  draws: Size,
  limits: Limits = Limits {},
) -> Finding {
  Arithmetic { format, rounding } = arithmetic
  check(rewrite, Settings { formats: [format], rounding, limits, exhaust_bits: 0, draws })[0]
}

// These formulas differ in the sign of zero at x alone. Rounding up or down parts their values too.
test "any one short value is found, with no draws" (arithmetic: Arithmetic, whole: u8, seed: u32) {
  set_time_limit(120s)
  var rng = random.new(seed)
  format = arithmetic.format
  (lowest, highest) = (format.min_exponent() - format.fraction_bits, format.bias())
  exponent =
    [lowest, format.min_exponent() - 4, highest - 7, rng.between(lowest, highest)][rng.below(4)]
  x = held_value(format, format.sign(rng.next()), whole, exponent) else return
  text = numeral.hexadecimal(format, x)
  finding = sample(formula.parse("x - {text}", "-({text} - x)"), arithmetic, 0)
  zero_signs = finding.examples.filter(example => example.kind == :zero_sign)
  expect zero_signs.map(example => example.inputs[0]) == [x]
  if arithmetic.rounding is :nearest | :zero {
    expect Kind.all.map(kind => finding.verdict(kind)) == [:none_found, :differs, :none_found]
  }
}

type FewExponentBits = Int where 2 <= it <= 6

test "no short value in range shows a difference that has no example, or a less simple one" (
  exponent_bits: FewExponentBits,
  fraction_bits: FractionBits,
  rounding: Rounding,
  seed: u32,
) {
  set_time_limit(120s)
  var rng = random.new(seed)
  format = Format { exponent_bits, fraction_bits }
  arithmetic = Arithmetic { format, rounding }
  rewrite = formula.parse("x * {any_formula(2, 1, edit rng)}", any_formula(2, 1, edit rng))
  limits = if each(false, true) { any_limits(rewrite, format, 1, edit rng) } else { Limits {} }
  examples = sample(rewrite, arithmetic, rng.below(20), limits).examples
  for exponent in format.min_exponent() - fraction_bits..=format.bias() {
    for whole in 0..=255 {
      for sign in [0, format.sign_bit()] {
        x = held_value(format, sign, u8(whole), exponent) else continue
        outcomes = rewrite.evaluate(arithmetic, [x, 0, 0])
        for kind in Kind.all {
          if not kind.separates(format, outcomes) { continue }
          is_covered = examples.any(own => {
            own.kind == kind and total_cost(format, own.inputs) <= total_cost(format, [x, 0, 0])
          })

          expect is_covered or not plain_range.allows(rewrite, limits, format, [x, 0, 0])
        }
      }
    }
  }
}

test "short values aren't tried for two or three inputs" {
  rewrite = formula.parse(each("x + y", "x + y + z"), "1")
  expect sample(rewrite, Arithmetic { format: binary32 }, 0).examples.is_empty()
}

fn in_range(
  left: Str,
  right: Str,
  options: [Text],
  format: Format,
  exhaust_bits: InputBits,
) -> Finding {
  rewrite = formula.parse(left, right)
  limits = limits_of(rewrite, options)
  check(rewrite, Settings { formats: [format], limits, exhaust_bits, draws: 1000 })[0]
}

test "a format is exhausted if it has at most 2^BITS combinations in range" {
  exactly = in_range("x + y", "y + x", ["1:0x1.000000000000fp0"], binary64, 8)
  expect exactly.verdict(:value) == :same_in_range
  one_more = in_range("x + y", "y + x", ["x=1:1", "y=1:0x1.00000000001p0"], binary64, 8)
  expect one_more.verdict(:value) == :none_found
}

// binary32 has 2^25 combinations in these ranges, and binary64 has too many for any sweep.
test "an --exhaust that sweeps no more of the reported formats gives the same report" {
  set_time_limit(120s)
  (left, right) = each(("x / y", "x * (1 / y)"), ("(x + y) * 3", "x * 3 + y * 3"))
  rewrite = formula.parse(left, right)
  limits = limits_of(rewrite, ["x=1:0x1.001ffep0", "y=3:0x1.803ffep1"])
  usual = Settings { formats: [binary16, binary64], limits, exhaust_bits: 24, draws: 20 }
  expect report_lines(rewrite, Settings { ..usual, exhaust_bits: each(25, 59) })
    == report_lines(rewrite, usual)
}

test "a sum that's regrouped differs in a range where the tiny formats have no values" {
  format = each(binary32, binary64)
  expect in_range("(x + y) + z", "x + (y + z)", ["1e10:2e10"], format, 24).verdict(:value)
    == :differs
}

test "verdicts and examples are those of the inputs in range" (rounding: Rounding, seed: u32) {
  var rng = random.new(seed)
  input_count = rng.between(1, 3)
  format = tiny_format(input_count, edit rng)
  rewrite = formula.parse(
    "x * {any_formula(2, input_count, edit rng)}",
    any_formula(2, input_count, edit rng),
  )
  limits = any_limits(rewrite, format, rng.below(2), edit rng)
  exhaust_bits = InputBits(rng.below(13))
  settings = Settings { formats: [format], rounding, limits, exhaust_bits, draws: rng.below(50) }
  finding = check(rewrite, settings)[0]
  cases = plain_range.cases(rewrite, limits, format)
  expect finding.examples.all(example => cases.has(example.inputs))
  for kind in Kind.all {
    differing = cases.filter(inputs => {
      kind.separates(format, rewrite.evaluate(Arithmetic { format, rounding }, inputs))
    })

    verdict = finding.verdict(kind)
    if cases.is_empty() {
      expect verdict == :untried
    } else if cases.size > 1 << exhaust_bits {
      expect verdict is :differs | :none_found
    } else if differing.is_empty() {
      expect verdict == if limits.is_empty() { :same } else { :same_in_range }
    } else {
      expect finding.coverage.differing(kind) == differing.size
      own = finding.examples.filter(example => example.kind == kind)
      expect own.map(example => total_cost(format, example.inputs)).first()
        == differing.map(inputs => total_cost(format, inputs)).min()
    }
  }
}

test "a difference that's only out of range is never found" (format: Format, seed: u32) {
  var rng = random.new(seed)
  rewrite = formula.parse("x * 1 + 0", "x")
  limits = limits_of(rewrite, ["-inf:-1e-999", "1e-999:inf"])
  expect sample(rewrite, Arithmetic { format }, rng.below(2000), limits).examples.is_empty()
}

// These formulas differ in the sign of zero at one combination of inputs alone.
test "any one combination of ends is found, with no draws" {
  (x, y, z) = (each(0..4), each(0..2), each(0..2))

  // The second range lies inside the first, and binary32 holds none of the ends as they're typed.
  options: List<Text> = ["x=0.1:0.7", "x=0.3:0.4", "-0.7:-0.1"]
  xs: List<Bits> = [0x3dcc_cccd, 0x3f33_3333, 0x3e99_999a, 0x3ecc_cccc]
  inputs = [xs[x], xs[y] | binary32.sign_bit(), xs[z] | binary32.sign_bit()]
  [a, b, c] = inputs.map(bits => numeral.hexadecimal(binary32, bits)) else return
  distance = "(abs(x - {a}) + abs(y - {b}) + abs(z - {c}))"
  rewrite = formula.parse(distance, "-(0 - {distance})")
  finding = sample(rewrite, Arithmetic { format: binary32 }, 0, limits_of(rewrite, options))
  expect finding.examples.map(example => (example.kind, example.inputs)) == [(:zero_sign, inputs)]
}

test "an end that's zero is tried with both signs" {
  rewrite = formula.parse("x * y + 0", "x * y")
  limits = limits_of(rewrite, ["x=0:1", "y=1:2"])
  examples = sample(rewrite, Arithmetic { format: binary32 }, 0, limits).examples
  expect examples.map(example => example.inputs) == [[binary32.sign_bit(), binary32.one(), 0]]
}

test "ends aren't tried unless every input is limited" {
  rewrite = formula.parse("x + y", "7")
  limits = limits_of(rewrite, [each("x=1:2", "y=1:2")])
  expect sample(rewrite, Arithmetic { format: binary32 }, 0, limits).examples.is_empty()
}
