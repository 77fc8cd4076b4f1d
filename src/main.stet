// floatcheck LEFT RIGHT
//
// Exits with 0 if no difference was found, 1 if one was, 2 for a mistake on the command line and 3
// if the report couldn't be written.
import cli
import io
import system
import ./census { InputBits }
import ./check { Settings }
import ./format { Format }
import ./formula { Rewrite, SyntaxError }
import ./range { BadRange }
import ./report
import ./rounding { Rounding }

// Tests whether two floating-point formulas give identical bits. They can use up to three inputs,
// numbers, + - * /, abs(a), copysign(a, b), sqrt(a) and fma(a, b, c).
data Options {
  left: cli.AnyText,
  right: cli.AnyText,
  formats: List<Text>,  // report on binary16, bfloat16, binary32, binary64 or a format like e4m3
  // limit an input, or with no NAME= all that have no range, to LOW through HIGH
  ranges: List<cli.AnyText>,
  rounding: Rounding = :nearest,
  exhaust: InputBits = 24,  // try every input if a format has at most 2^BITS in range
  draws: Size = 1_000_000,  // how many inputs to try in each larger format
}

Options is cli.Cli {
  left as "LEFT",
  right as "RIGHT",
  formats as "--format NAME",
  ranges as "--range [NAME=]LOW:HIGH",
  rounding as "--rounding",
  exhaust as "--exhaust BITS",
  draws as "--draws N"
}

type UnknownFormat { name: Text }
type NothingInRange {}

// cli takes -h for a request for help wherever it stands. So unless it's the only argument, it's
// passed in disguise. No real argument can hold a NUL.
const disguised_h = "-h\0"

fn read_options() -> Options {
  arguments = Env.args().map(argument => "{argument}")
  words =
    arguments.map(word => if word == "-h" and arguments.size > 1 { disguised_h } else { word[..] })
  cli.parse<Options>("floatcheck", words)
}

fn as_typed(argument: cli.AnyText) -> Text {
  if argument.text() == disguised_h { "-h" } else { argument.text() }
}

fn read_formats(names: [Text]) -> List<Format> {
  if names.is_empty() { return check.usual_formats }
  names.map(name => Format.from_name(name) else fail UnknownFormat { name })
}

fn read_settings(options: Options, formats: [Format], rewrite: Rewrite) -> Settings {
  settings = Settings {
    formats,
    rounding: options.rounding,
    limits: range.read_limits(options.ranges.map(as_typed), rewrite.input_names),
    exhaust_bits: options.exhaust,
    draws: options.draws,
  }

  if formats.all(format => settings.domain(rewrite, format).is_empty()) { fail NothingInRange {} }
  settings
}

fn run(options: Options) -> u8 {
  formats = read_formats(options.formats)
  rewrite = formula.parse(as_typed(options.left), as_typed(options.right))
  settings = read_settings(options, formats, rewrite)
  findings = check.check(rewrite, settings)
  detail: report.Detail = if options.formats.is_empty() { :selection } else { :every_format }
  io.with_stdout(add => add(report.text(rewrite, settings, findings, detail)))
  u8(findings.any(finding => not finding.examples.is_empty()))
}

const format_help =
  "use binary16, bfloat16, binary32, binary64 or eXmY, with X from 2 to 11 and Y from 1 to 52"

fn main() -> u8 {
  options = read_options() catch e { return cli.report(e) }
  run(options) catch e {
    match e {
      UnknownFormat(unknown) => complain(2, "{unknown.name} isn't a format: {format_help}")
      SyntaxError(error) =>
        complain(2, "{error.side} formula, column {error.column}: {error.message}")
      BadRange(bad) => complain(2, "--range {bad.option}: {bad.problem.message}")
      NothingInRange(_) =>
        complain(2, "no format that you asked for has a value in range for every input")
      io.Error(error) => complain(3, "the report is incomplete: {error}")
    }
  }
}

fn complain(exit_code: u8, message: Str) -> u8 {
  io.report(exit_code, "floatcheck: {system.unquoted_line(message)}")
}
