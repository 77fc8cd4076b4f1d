// What's known about one format, and what may be concluded from it.
import ./arithmetic { Arithmetic }
import ./census { Census }
import ./difference { Counterexample, Kind, differs }
import ./domain { Domain }
import ./format { Format }
import ./formula { Inputs, Rewrite }
import ./question { Question }
import ./range_sweep
import ./rounding { Rounding }
import ./rows { suits_tables }
import ./simplicity { total_cost }
import ./sweep
import ./walk

pub type Coverage =
  | every_input(Census)
  | every_in_range(Census)
  | sample(draws: Size)
  | none_in_range

// Returns the census, if the format was swept.
fn Coverage.census(self) -> read Census? {
  match self {
    :every_input(census) | :every_in_range(census) => census
    :sample(_) | :none_in_range => none
  }
}

// Returns how many inputs differ in this way, if they were counted.
pub fn Coverage.differing(self, kind: Kind) -> Int? { (try @census()).differing[Int(kind)] }

// Says whether every input in range was tried, and one of them copies the sign of a computed NaN.
pub fn Coverage.uses_open_sign(self) -> Bool { @census()?.uses_open_sign else false }

// There's at most one example of each kind.
pub data Finding {
  format: Format,
  domain: Domain,
  coverage: Coverage,
  examples: List<Counterexample>,
}

// Says that a finding's census and examples are those of these formulas, in its own format.
pub spec fn Finding.is_of(self, rewrite: Rewrite, rounding: Rounding) -> Bool {
  arithmetic = Arithmetic { format: @format, rounding }
  has_true_census = match @coverage {
    :every_input(census) => sweep.is_census_of(census, rewrite, arithmetic)
    :every_in_range(census) =>
      range_sweep.is_census_of(census, rewrite, arithmetic, @domain) and census.tried > 0
    :sample(_) | :none_in_range => true
  }

  has_true_census
    and @domain.is_of(rewrite, @format)
    and every example in @examples { example.is_of(rewrite, arithmetic) }
}

// Says that whatever kind of difference an example shows, that kind has one that's no less simple.
pub spec fn hides_nothing(format: Format, examples: [Counterexample]) -> Bool {
  every example in examples {
    every kind: Kind {
      if kind.separates(format, example.outcomes) {
        any own in examples {
          own.kind == kind and total_cost(format, own.inputs) <= total_cost(format, example.inputs)
        }
      }
    }
  }
}

pub type Verdict = same | same_in_range | differs | none_found | untried

pub fn Finding.verdict(self, kind: Kind) -> Verdict {
  claim (result == :differs) == @examples.any(example => example.kind == kind)

  // Agreement takes a count of every input, in which none differed.
  claim (result == :same)
    == (result != :differs
      and @coverage is :every_input(census)
      and census.differing[Int(kind)] == 0)

  claim (result == :same_in_range)
    == (result != :differs
      and @coverage is :every_in_range(census)
      and census.differing[Int(kind)] == 0)
  claim (result == :untried) == (result != :differs and @coverage is :none_in_range)

  if @examples.any(example => example.kind == kind) { return :differs }
  if @coverage.differing(kind) is some(count) and count != 0 {
    panic("a difference was counted, but has no example")
  }

  match @coverage {
    :every_input(_) => :same
    :every_in_range(_) => :same_in_range
    :sample(_) => :none_found
    :none_in_range => :untried
  }
}

// Nobody is told "same" while some input differs, unless the row arithmetic has slipped.
pub proof fn same_is_true(
  finding: Finding,
  rewrite: Rewrite,
  rounding: Rounding,
  kind: Kind,
  inputs: Inputs,
) {
  spec arithmetic = Arithmetic { format: finding.format, rounding }

  require finding.is_of(rewrite, rounding)
  require every i in 0..3 {
    inputs[i] < Question { rewrite, arithmetic, kind }.choices(i)
  }

  claim if finding.verdict(kind) returns :same {
    finding.coverage is :every_input(census)
      and census.tried == 1 << (rewrite.input_names.size * finding.format.width())
      and not (census.rows_were_right
        and differs(rewrite, arithmetic, kind, inputs[0], inputs[1], inputs[2]))
  }

  // With tables, it can't have.
  claim if finding.verdict(kind) returns :same and suits_tables(rewrite, finding.format) {
    not differs(rewrite, arithmetic, kind, inputs[0], inputs[1], inputs[2])
  }

  question = Question { rewrite, arithmetic, kind }
  if finding.coverage is :every_input(census)
      and census.rows_were_right
      and census.differing[Int(kind)] == 0 {
    sweep.none_differs(question, inputs)
  }
}

// Nobody is told "same in range" if nothing is in range, or if something in range wasn't tried. So
// no input in range differs, unless the row arithmetic has slipped.
pub proof fn same_in_range_is_true(
  finding: Finding,
  rewrite: Rewrite,
  rounding: Rounding,
  kind: Kind,
  inputs: Inputs,
) {
  spec arithmetic = Arithmetic { format: finding.format, rounding }
  spec domain = finding.domain

  require finding.is_of(rewrite, rounding)

  claim if finding.verdict(kind) returns :same_in_range {
    domain.allows(walk.case(domain, 0))
      and finding.coverage is :every_in_range(census)
      and census.tried == domain.count()
      and not (census.rows_were_right
        and domain.allows(inputs)
        and differs(rewrite, arithmetic, kind, inputs[0], inputs[1], inputs[2]))
  }

  if finding.coverage is :every_in_range(census) {
    walk.each_case_is_in_range(domain, 0)
    if census.rows_were_right and census.differing[Int(kind)] == 0 and domain.allows(inputs) {
      range_sweep.none_differs(census, Question { rewrite, arithmetic, kind }, domain, inputs)
    }
  }
}
