import ./finding { Verdict }
import ./formula
import ./simplicity

const e3m2 = Format { exponent_bits: 3, fraction_bits: 2 }

fn verdicts(left: Str, right: Str, format: Format, exhaust_bits: InputBits = 18) -> List<Verdict> {
  findings =
    check(formula.parse(left, right), Settings { formats: [format], exhaust_bits, draws: 1000 })
  Kind.all.map(kind => findings[0].verdict(kind))
}

test "each kind of difference gets its own verdict" {
  expect verdicts("x + y", "y + x", e3m2) == [:same, :same, :same]
  expect verdicts("x - y", "-(y - x)", e3m2) == [:same, :differs, :same]
  expect verdicts("x * 1", "x", e3m2) == [:same, :same, :differs]
  expect verdicts("(x + y) + z", "x + (y + z)", e3m2) == [:differs, :same, :differs]
}

test "agreement isn't claimed for a format that's one bit too large to exhaust" {
  expect verdicts("x + y", "y + x", e3m2, 12) == [:same, :same, :same]
  expect verdicts("x + y", "y + x", e3m2, 11) == [:none_found, :none_found, :none_found]
}

test "formats are reported once each, narrowest first" {
  settings = Settings { formats: [binary64, e3m2, binary16, e3m2], exhaust_bits: 0, draws: 0 }
  findings = check(formula.parse("1", "2"), settings)
  expect findings.map(finding => finding.format) == [e3m2, binary16, binary64]
}

test "a difference that no tiny format has is still found at full width" {
  left = "x + 1e-30 + 0"
  expect verdicts(left, "x + 0", binary16) == [:same, :same, :same]
  expect verdicts(left, "x + 0", binary32) == [:differs, :none_found, :differs]
}

// The one draw differs in its flags alone. It's then simplified to inputs whose values differ too.
test "a difference that one kind's example shows is reported under its own kind too" {
  settings = Settings { formats: [binary64], exhaust_bits: 24, draws: 1 }
  finding = check(formula.parse("x * y", "x"), settings)[0]
  expect finding.examples.any(example => Kind.value.separates(binary64, example.outcomes))
  expect finding.verdict(:value) == :differs
}

// The truth is known here, because the format can also be exhausted.
test "a hunt finds every kind of difference that there is, and nearly the simplest example" {
  set_time_limit(120s)
  (left, right) = each(
    ("x / y", "x * (1 / y)"),
    ("(x + y) / 2", "x / 2 + y / 2"),
    ("x * x - y * y", "(x + y) * (x - y)"),
    ("x * y - x * y", "fma(x, y, -(x * y))"),
  )
  rewrite = formula.parse(left, right)
  format = Format { exponent_bits: 5, fraction_bits: 4 }
  truth = check(rewrite, Settings { formats: [format], exhaust_bits: 20, draws: 0 })[0].examples
  found =
    check(rewrite, Settings { formats: [format], exhaust_bits: 16, draws: 10_000 })[0].examples
  expect found.map(example => example.kind) == truth.map(example => example.kind)
  for i, example in found {
    lowest = simplicity.total_cost(format, truth[i].inputs)
    expect lowest <= simplicity.total_cost(format, example.inputs) <= lowest + lowest / 4
  }
}
