// Examines a rewrite in one format after another, from the tiniest up. In each:
// 1. Every input in range is swept, or if there are too many, a hunt draws a sample of them.
// 2. What that finds becomes seeds, for the hunts in wider formats to stretch.
// 3. A sample that's to be reported is also tried on short values and ends. These come after the
//    seeds, since as seeds they would change wider formats' draws.
// 4. The simplest examples are chosen for the report.
import ./arithmetic { Arithmetic }
import ./census { InputBits }
import ./choice
import ./difference { Counterexample }
import ./domain { Domain }
import ./draws { Seed }
import ./ends
import ./finding { Coverage, Finding, hides_nothing }
import ./format { Format, bfloat16, binary16, binary32, binary64 }
import ./formula { Rewrite }
import ./hunt { Hunter }
import ./range { Limits }
import ./range_sweep
import ./rounding { Rounding }
import ./short
import ./shrink
import ./sweep
import ./tally { Candidate }

pub const usual_formats: List<Format> = [
  Format { exponent_bits: 2, fraction_bits: 1 },
  Format { exponent_bits: 3, fraction_bits: 2 },
  Format { exponent_bits: 3, fraction_bits: 4 },
  Format { exponent_bits: 4, fraction_bits: 3 },
  Format { exponent_bits: 5, fraction_bits: 2 },
  Format { exponent_bits: 5, fraction_bits: 6 },
  binary16,
  bfloat16,
  binary32,
  binary64,
]

// A format that only supplies seeds isn't worth a long sweep.
const max_unreported_bits = 24

pub data Settings {
  formats: List<Format>,
  rounding: Rounding = :nearest,
  limits: Limits = Limits {},
  // Each of those is exhausted if it has at most 2^exhaust_bits combinations of inputs in range.
  exhaust_bits: InputBits,
  // How many inputs are tried in each of the other formats.
  draws: Size,
}

// Returns a finding for each of the settings' formats, narrowest first.
pub fn check(rewrite: Rewrite, settings: Settings) -> List<Finding> {
  claim every finding in result { finding.is_of(rewrite, settings.rounding) }
  claim every finding in result { hides_nothing(finding.format, finding.examples) }

  // Nothing outside the ranges is shown, and only an example makes a verdict "differs".
  claim every finding in result {
    finding.domain.limits == settings.limits
      and every example in finding.examples { finding.domain.allows(example.inputs) }
  }

  // No format that was asked for is left out, and no other can decide the exit code.
  claim every format in settings.formats { result.any(finding => finding.format == format) }
  claim every finding in result { settings.formats.has(finding.format) }

  // A format isn't merely sampled if it's small enough to exhaust.
  claim every finding in result {
    (finding.coverage is :every_input(_))
      == (settings.limits.is_empty()
        and rewrite.input_names.size * finding.format.width() <= settings.exhaust_bits)
  }

  claim every finding in result {
    count = finding.domain.count()
    (finding.coverage is :sample(_)) == (count > 1 << settings.exhaust_bits)
      and (finding.coverage is :none_in_range) == (count == 0)
  }

  // Nobody waits on a sweep of over 2^24 inputs for a format that isn't reported.
  spec most_unreported = 1 << min(settings.exhaust_bits, 24)
  claim before sweep.exhaust(_, swept) {
    settings.formats.has(swept.format)
      or 1 << (rewrite.input_names.size * swept.format.width()) <= most_unreported
  }

  claim before range_sweep.exhaust(_, swept, values) {
    settings.formats.has(swept.format) or values.count() <= most_unreported
  }

  // Up to that size, a sweep still gives the seeds.
  claim before Hunter.hunt(_, _, values, _) { values.count() > most_unreported }

  // With one input, a sample misses nothing that a short value in range shows, however few its
  // draws.
  claim every finding in result {
    if rewrite.input_names.size == 1 and finding.coverage is :sample(_) {
      arithmetic = Arithmetic { format: finding.format, rounding: settings.rounding }
      short.misses_none(rewrite, arithmetic, finding.domain, finding.examples)
    }
  }

  // Nor does it miss anything that a combination of ends shows.
  claim every finding in result {
    if finding.coverage is :sample(_) {
      arithmetic = Arithmetic { format: finding.format, rounding: settings.rounding }
      ends.misses_none(rewrite, arithmetic, finding.domain, finding.examples)
    }
  }

  var findings = List<Finding>(), seeds = List<Seed>()
  var hunter = Hunter.new(rewrite, settings.draws)
  formats = formats_to_search(rewrite, settings)
  for done, format in formats {
    invariant every earlier in formats[..done] {
      if settings.formats.has(earlier) { findings.any(finding => finding.format == earlier) }
    }

    arithmetic = Arithmetic { format, rounding: settings.rounding }
    domain = settings.domain(rewrite, format)
    (coverage, candidates) =
      sweep_or_hunt(rewrite, arithmetic, domain, settings, seeds, edit hunter)
    for candidate in candidates {
      seeds.push(Seed { format, kind: candidate.kind, inputs: candidate.inputs })
    }

    if not settings.formats.has(format) { continue }

    var others = List<Counterexample>()
    if coverage is :sample(_) { others = short_values_and_ends(rewrite, arithmetic, domain) }
    examples = choice.examples(rewrite, arithmetic, domain, candidates, others)
    prove if rewrite.input_names.size == 1 and coverage is :sample(_) {
      short.misses_none(rewrite, arithmetic, domain, examples)
    }

    findings.push(Finding { format, domain, coverage, examples })
  }

  findings
}

pub fn Settings.domain(self, rewrite: Rewrite, format: Format) -> Domain {
  Domain.new(format, rewrite.input_names.size, @limits)
}

fn Settings.exhaust_bits_for(self, format: Format) -> InputBits {
  if @formats.has(format) { @exhaust_bits } else { min(@exhaust_bits, max_unreported_bits) }
}

fn Settings.can_exhaust(self, domain: Domain) -> Bool {
  domain.size_within(@exhaust_bits_for(domain.format)) is not none
}

// A format that's too large to exhaust needs the usual formats below it, to supply its seeds.
fn formats_to_search(rewrite: Rewrite, settings: Settings) -> List<Format> {
  claim every format in settings.formats { result.has(format) }

  large =
    settings.formats.filter(format => not settings.can_exhaust(settings.domain(rewrite, format)))
  sources = usual_formats.filter(source => large.any(format => source.fits_in(format)))
  var formats =
    (settings.formats + sources).sorted_by(format => (format.width(), format.exponent_bits))
  formats.dedup()
  formats
}

fn sweep_or_hunt(
  rewrite: Rewrite,
  arithmetic: Arithmetic,
  domain: Domain,
  settings: Settings,
  seeds: [Seed],
  edit hunter: Hunter,
) -> (Coverage, List<Candidate>) {
  proved require domain.is_of(rewrite, arithmetic.format)
  claim if result.0 is :every_in_range(census) {
    range_sweep.is_census_of(census, rewrite, arithmetic, domain) and census.tried > 0
  }

  claim if result.0 is :every_input(census) {
    census.tried == 1 << (rewrite.input_names.size * arithmetic.format.width())
      and sweep.is_census_of(census, rewrite, arithmetic)
  }

  claim (result.0 is :every_input(_)) == (settings.can_exhaust(domain) and not domain.is_limited())

  claim (result.0 is :sample(_)) == (domain.count() > 1 << settings.exhaust_bits_for(domain.format))
  claim (result.0 is :none_in_range) == (domain.count() == 0)

  if domain.is_empty() { return (:none_in_range, []) }

  if not settings.can_exhaust(domain) {
    found = hunter.hunt(arithmetic, domain, seeds)
    return (:sample(settings.draws), found + shrink.shrink_all(rewrite, arithmetic, domain, found))
  }

  if domain.is_limited() {
    census = range_sweep.exhaust(rewrite, arithmetic, domain)
    return (:every_in_range(census), census.candidates)
  }

  census = sweep.exhaust(rewrite, arithmetic)
  (:every_input(census), census.candidates)
}

// Returns the examples among the inputs that are tried in every sample, whatever its draws were.
fn short_values_and_ends(
  rewrite: Rewrite,
  arithmetic: Arithmetic,
  domain: Domain,
) -> List<Counterexample> {
  proved require domain.is_of(rewrite, arithmetic.format)
  claim every example in result {
    example.is_of(rewrite, arithmetic) and domain.allows(example.inputs)
  }

  claim if rewrite.input_names.size == 1 { short.misses_none(rewrite, arithmetic, domain, result) }
  claim ends.misses_none(rewrite, arithmetic, domain, result)

  var found = List<Counterexample>()
  if rewrite.input_names.size == 1 { found.append(short.examples(rewrite, arithmetic, domain)) }
  found.append(ends.examples(rewrite, arithmetic, domain))
  found
}
