import ./finding { Verdict }
import ./formula

const e3m2 = Format { exponent_bits: 3, fraction_bits: 2 }

fn verdicts(left: Str, right: Str, format: Format, exhaust_bits: InputBits = 18) -> List<Verdict> {
  findings =
    check(formula.parse(left, right), Settings { formats: [format], exhaust_bits, draws: 1000 })
  Kind.all.map(kind => findings[0].verdict(kind))
}

test "each kind of difference gets its own verdict" {
  expect verdicts("x + y", "y + x", e3m2) == [:same, :same, :same]
  expect verdicts("x - y", "-(y - x)", e3m2) == [:same, :differs, :same]
  expect verdicts("x * 1", "x", e3m2) == [:same, :same, :differs]
  expect verdicts("(x + y) + z", "x + (y + z)", e3m2) == [:differs, :same, :differs]
}

test "agreement isn't claimed for a format that's one bit too large to exhaust" {
  expect verdicts("x + y", "y + x", e3m2, 12) == [:same, :same, :same]
  expect verdicts("x + y", "y + x", e3m2, 11) == [:none_found, :none_found, :none_found]
}

test "formats are reported once each, narrowest first" {
  settings = Settings { formats: [binary64, e3m2, binary16, e3m2], exhaust_bits: 0, draws: 0 }
  findings = check(formula.parse("1", "2"), settings)
  expect findings.map(finding => finding.format) == [e3m2, binary16, binary64]
}

test "a difference that no tiny format has is still found at full width" {
  left = "x + 1e-30 + 0"
  expect verdicts(left, "x + 0", binary16) == [:same, :same, :same]
  expect verdicts(left, "x + 0", binary32) == [:differs, :none_found, :differs]
}
