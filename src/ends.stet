// Tries every combination of the ranges' ends, where a draw seldom lands and a difference often is.
import parallel
import ./arithmetic { Arithmetic }
import ./difference { Counterexample, Kind }
import ./domain { Domain, spans_of }
import ./format { Bits, Format }
import ./formula { Inputs, Rewrite, max_inputs }
import ./listed { covers }
import ./range { Interval, Range, signed }

// Says that x is the lowest or highest value that the format holds of one of an input's ranges.
spec fn is_end(domain: Domain, input: Int, x: Bits) -> Bool {
  require 0 <= input < max_inputs

  if input >= domain.input_count { return x == 0 }

  format = domain.format
  any range in domain.limits.ranges[input] {
    range.holds(format, x)
      and (signed(format, x) == range.lowest(format) or signed(format, x) == range.highest(format))
  }
}

pub spec fn misses_none(
  rewrite: Rewrite,
  arithmetic: Arithmetic,
  domain: Domain,
  examples: [Counterexample],
) -> Bool {
  every inputs: Inputs {
    every kind: Kind {
      if is_end(domain, 0, inputs[0])
          and is_end(domain, 1, inputs[1])
          and is_end(domain, 2, inputs[2]) {
        covers(rewrite, arithmetic, examples, kind, inputs)
      }
    }
  }
}

// An input with no range has no ends, so nothing is tried unless every input is limited.
pub fn examples(rewrite: Rewrite, arithmetic: Arithmetic, domain: Domain) -> List<Counterexample> {
  claim every example in result { example.is_of(rewrite, arithmetic) }
  claim misses_none(rewrite, arithmetic, domain, result)

  (xs, ys, zs) = (ends_of_input(domain, 0), ends_of_input(domain, 1), ends_of_input(domain, 2))
  zs.flat_map(z => {
    lines = parallel.map(ys, y => listed.examples(rewrite, arithmetic, xs.map(x => [x, y, z])))
    lines.flat_map(own => own)
  })
}

fn ends_of_input(domain: Domain, input: Int) -> List<Bits> {
  if input >= domain.input_count { return [0] }

  var ends = domain.limits.ranges[input].flat_map(range => ends_of(domain.format, range)).sorted()
  ends.dedup()
  ends
}

// An end that's zero has both signs.
fn ends_of(format: Format, range: Range) -> List<Bits> {
  interval = range.in_format(format)
  if interval.is_empty() { return [] }

  [interval.low, interval.high]
    .flat_map(end => spans_of(format, Interval { low: end, high: end }))
    .map(span => span.first)
}
