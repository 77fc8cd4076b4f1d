// Examines a rewrite in one format after another, from the tiniest up.
import ./arithmetic { Arithmetic }
import ./difference { Counterexample, Kind }
import ./finding { Finding }
import ./format { Format, bfloat16, binary16, binary32, binary64 }
import ./formula { Rewrite }
import ./rounding { Rounding }
import ./sweep { InputBits }
import ./tally { Candidate }

pub const usual_formats: List<Format> = [
  Format { exponent_bits: 2, fraction_bits: 1 },
  Format { exponent_bits: 3, fraction_bits: 2 },
  Format { exponent_bits: 3, fraction_bits: 4 },
  Format { exponent_bits: 4, fraction_bits: 3 },
  Format { exponent_bits: 5, fraction_bits: 2 },
  Format { exponent_bits: 5, fraction_bits: 6 },
  binary16,
  bfloat16,
  binary32,
  binary64,
]

pub data Settings {
  formats: List<Format>,
  rounding: Rounding = :nearest,
  // A format is exhausted if the inputs have at most this many bits together.
  exhaust_bits: InputBits,
}

// Returns a finding for each of the settings' formats, narrowest first.
pub fn check(rewrite: Rewrite, settings: Settings) -> List<Finding> {
  var formats = settings.formats.sorted_by(format => (format.width(), format.exponent_bits))
  formats.dedup()
  formats.map(format => examine(rewrite, settings, format))
}

fn examine(rewrite: Rewrite, settings: Settings, format: Format) -> Finding {
  claim result.format == format
  claim if result.coverage is :every_input(census) {
    census.tried == 1 << (rewrite.input_names.size * format.width())
  }

  arithmetic = Arithmetic { format, rounding: settings.rounding }
  if sweep.input_bits(rewrite, format) > settings.exhaust_bits {
    return Finding { format, coverage: :sample(0), examples: [] }
  }

  census = sweep.exhaust(rewrite, arithmetic)
  examples = simplest_examples(rewrite, arithmetic, census.candidates)
  Finding { format, coverage: :every_input(census), examples }
}

fn simplest_examples(
  rewrite: Rewrite,
  arithmetic: Arithmetic,
  candidates: [Candidate],
) -> List<Counterexample> {
  var examples = List<Counterexample>()
  for kind in Kind.all {
    of_kind = candidates.filter(candidate => candidate.kind == kind)
    simplest = of_kind.min_by(candidate => candidate.cost) else continue
    example = difference.confirm(rewrite, arithmetic, kind, simplest.inputs)
    examples.push(example else panic("a search's candidate shows no difference"))
  }

  examples
}
