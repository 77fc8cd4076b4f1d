// Writes the findings out for a person to read.
import unicode
import ./arithmetic { Arithmetic }
import ./check { Settings }
import ./difference { Counterexample, Kind }
import ./finding { Finding }
import ./format { Bits, Format }
import ./formula { Rewrite }
import ./integers
import ./numeral
import ./rounding { Flags, Outcome }
import ./sweep

// Which formats' counterexamples are printed. A selection is the narrowest and the two widest.
pub type Detail = selection | every_format

const integer_note = "Every number is a float here, unlike in C: 1 / 2 is 0.5, and -0 is -0.0.\n"

const open_sign_warning =
  "This copies the sign of a computed NaN. That's + here, but it may be - on your processor.\n"

const open_sign_note =
  "A computed NaN's sign is copied, so \"same\" and counts may not hold on your processor"

pub fn text(rewrite: Rewrite, settings: Settings, findings: [Finding], detail: Detail) -> Text {
  var out = "Rounding {settings.rounding.description}. Any two NaNs count as the same result.\n"
  for i, name in rewrite.input_names {
    ranges = settings.limits.ranges[i].map(range => range.text)
    if not ranges.is_empty() { out.add("{name} is limited to {ranges.join(" or ")}.\n") }
  }

  if integers.need_a_note(rewrite) { out.add(integer_note) }

  out.add("\n{summary(rewrite, findings)}")
  if findings.any(finding => Kind.all.any(kind => finding.verdict(kind) == :none_found)) {
    out.add("\n\"none found\" isn't agreement: only some of that format's inputs were tried.\n")
  }

  doubtful = findings.filter(finding => finding.coverage.uses_open_sign())
  if not doubtful.is_empty() {
    out.add("\n{open_sign_note}: {doubtful.map(finding => finding.format.name()).join(", ")}.\n")
  }

  for kind in Kind.all {
    examples =
      findings.flat_map(finding => finding.examples).filter(example => example.kind == kind)
    for i, example in examples {
      is_selected = i == 0 or i >= examples.size - 2
      if detail == :selection and not is_selected { continue }

      out.add("\n{example_text(rewrite, example)}")
      arithmetic = Arithmetic { format: example.format, rounding: settings.rounding }
      if rewrite.uses_open_sign(arithmetic, example.inputs) { out.add(open_sign_warning) }
    }
  }

  out
}

fn summary(rewrite: Rewrite, findings: [Finding]) -> Text {
  header: List<Text> = ["format", "inputs tried"]
  var rows: List<List<Text>> = [header + Kind.all.map(kind => "{kind.title}")]
  for finding in findings {
    var row: List<Text> = [finding.format.name(), coverage_text(rewrite, finding)]
    for kind in Kind.all { row.push(verdict_text(finding, kind)) }
    rounded = rounded_constants(rewrite, finding.format).map(((name, _)) => name)
    if not rounded.is_empty() { row.push("(rounds {rounded.join(", ")})") }
    rows.push(row)
  }

  unicode.format_table(rows, [])
}

fn coverage_text(rewrite: Rewrite, finding: Finding) -> Text {
  match finding.coverage {
    :every_input(census) => "all {census.tried.with_commas()}"
    :every_in_range(census) => "all {census.tried.with_commas()} in range"
    :sample(draws) if finding.domain.is_limited() => "{draws.with_commas()} draws in range"
    :sample(draws) =>
      "{draws.with_commas()} draws from 2^{sweep.input_bits(rewrite, finding.format)}"
    :none_in_range => "none in range"
  }
}

fn verdict_text(finding: Finding, kind: Kind) -> Text {
  match finding.verdict(kind) {
    :same => "same"
    :same_in_range => "same in range"
    :none_found => "none found"
    :untried => "-"
    :differs => match finding.coverage.differing(kind) {
      some(count) => "differs for {count.with_commas()}"
      none => "differs"
    }
  }
}

// A constant that a format can't hold may be the whole cause of a difference, so it's pointed out.
fn rounded_constants(rewrite: Rewrite, format: Format) -> List<(Text, Bits)> {
  var constants = List<(Text, Bits)>()
  for step in rewrite.steps {
    :constant(name, value) = step else continue
    rounded = value.in_format(format)
    if rounded.flags != 0 { constants.push((name, rounded.bits)) }
  }

  constants
}

fn example_text(rewrite: Rewrite, example: Counterexample) -> Text {
  format = example.format
  var rows = List<List<Text>>()
  for i, name in rewrite.input_names { rows.push(value_row(name, format, example.inputs[i])) }
  for (name, bits) in rounded_constants(rewrite, format) {
    rows.push(value_row(name, format, bits))
  }

  rows.push(outcome_row("left formula", format, example.outcomes.left))
  rows.push(outcome_row("right formula", format, example.outcomes.right))
  "Different {example.kind.title} in {format.name()}:\n{unicode.format_table(rows, [])}"
}

fn value_row(label: Str, format: Format, x: Bits) -> List<Text> {
  [
    "  {label}",
    numeral.decimal(format, x),
    numeral.hexadecimal(format, x),
    numeral.bit_pattern(format, x),
  ]
}

fn outcome_row(label: Str, format: Format, outcome: Outcome) -> List<Text> {
  value_row(label, format, outcome.bits) + [flags_text(outcome.flags)]
}

table Flag       | bit: Flags              | title: Str {
  invalid        | rounding.invalid        | "invalid"
  divide_by_zero | rounding.divide_by_zero | "divide-by-zero"
  overflow       | rounding.overflow       | "overflow"
  underflow      | rounding.underflow      | "underflow"
  inexact        | rounding.inexact        | "inexact"
}

fn flags_text(flags: Flags) -> Text {
  if flags == 0 { return "no flags" }
  Flag.all.filter(flag => flags & flag.bit != 0).map(flag => flag.title).join(", ")
}
