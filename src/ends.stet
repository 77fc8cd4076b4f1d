// Tries every combination of the ranges' ends, where a draw seldom lands and a difference often is.
import parallel
import ./arithmetic { Arithmetic }
import ./difference { Counterexample, Kind }
import ./domain { Domain }
import ./format { Bits, Format }
import ./formula { Inputs, Rewrite, are_patterns, max_inputs }
import ./ieee { is_pattern }
import ./listed { covers }
import ./range { Range, signed }

// Says that x is the lowest or highest value that the format holds of one of an input's ranges.
spec fn is_end(domain: Domain, input: Int, x: Bits) -> Bool {
  require 0 <= input < max_inputs

  if input >= domain.input_count { return x == 0 }

  any range in domain.limits.ranges[input] { is_end_of(domain.format, range, x) }
}

spec fn is_end_of(format: Format, range: Range, x: Bits) -> Bool {
  range.holds(format, x)
    and (signed(format, x) == range.lowest(format) or signed(format, x) == range.highest(format))
}

pub spec fn misses_none(
  rewrite: Rewrite,
  arithmetic: Arithmetic,
  domain: Domain,
  examples: [Counterexample],
) -> Bool {
  every inputs: Inputs {
    every kind: Kind {
      if is_end(domain, 0, inputs[0])
          and is_end(domain, 1, inputs[1])
          and is_end(domain, 2, inputs[2]) {
        covers(rewrite, arithmetic, examples, kind, inputs)
      }
    }
  }
}

// An input with no range has no ends, so nothing is tried unless every input is limited.
pub fn examples(rewrite: Rewrite, arithmetic: Arithmetic, domain: Domain) -> List<Counterexample> {
  proved require domain.format == arithmetic.format
  claim every example in result {
    example.is_of(rewrite, arithmetic) and domain.allows(example.inputs)
  }

  claim misses_none(rewrite, arithmetic, domain, result)

  (xs, ys, zs) = (ends_of_input(domain, 0), ends_of_input(domain, 1), ends_of_input(domain, 2))
  var found = List<Counterexample>()
  for done, z in zs {
    invariant every example in found {
      example.is_of(rewrite, arithmetic) and domain.allows(example.inputs)
    }

    invariant every earlier in zs[..done] {
      covers_plane(rewrite, arithmetic, found, xs, ys, earlier)
    }

    found.append(examples_in_plane(rewrite, arithmetic, xs, ys, z))
  }

  found
}

spec fn covers_plane(
  rewrite: Rewrite,
  arithmetic: Arithmetic,
  examples: [Counterexample],
  xs: [Bits],
  ys: [Bits],
  z: Bits,
) -> Bool {
  every x in xs {
    every y in ys {
      every kind: Kind { covers(rewrite, arithmetic, examples, kind, [x, y, z]) }
    }
  }
}

fn examples_in_plane(
  rewrite: Rewrite,
  arithmetic: Arithmetic,
  xs: [Bits],
  ys: [Bits],
  z: Bits,
) -> List<Counterexample> {
  proved require every x in xs {
    every y in ys { are_patterns(arithmetic.format, [x, y, z]) }
  }

  claim every example in result {
    example.is_of(rewrite, arithmetic)
      and xs.has(example.inputs[0])
      and ys.has(example.inputs[1])
      and example.inputs[2] == z
  }

  claim covers_plane(rewrite, arithmetic, result, xs, ys, z)

  lines = parallel.filled_by(ys.size, j => listed.examples(rewrite, arithmetic, xs.map(x => [
    x,
    ys[j],
    z,
  ])))
  joined = lines.flat_map(own => own)
  prove every j in 0..ys.size {
    every x in xs {
      every kind: Kind { covers(rewrite, arithmetic, joined, kind, [x, ys[j], z]) }
    }
  } by {
    prove covers(rewrite, arithmetic, lines[j], kind, [x, ys[j], z])
  }

  joined
}

fn ends_of_input(domain: Domain, input: Int) -> List<Bits> {
  proved require 0 <= input < max_inputs
  claim every x: Bits { result.has(x) == is_end(domain, input, x) }

  if input >= domain.input_count { return [0] }

  ranges = domain.limits.ranges[input]
  var ends = List<Bits>()
  for done, range in ranges {
    invariant every x: Bits {
      ends.has(x) == any earlier in ranges[..done] { is_end_of(domain.format, earlier, x) }
    }

    ends.append(ends_of(domain.format, range))
  }

  ends.sort()
  ends.dedup()
  ends
}

fn ends_of(format: Format, range: Range) -> List<Bits> {
  claim every x: Bits { result.has(x) == is_end_of(format, range, x) }

  interval = range.in_format(format)
  if interval.is_empty() { return [] }

  with_rank(format, interval.low) + with_rank(format, interval.high)
}

// Zero has both signs.
fn with_rank(format: Format, rank: Int) -> List<Bits> {
  proved require rank.abs() <= format.infinity()
  claim every x: Bits {
    result.has(x) == (is_pattern(format, x) and signed(format, x) == rank)
  }

  (positive, negative) = (u64(rank.abs()), format.sign_bit() + u64(rank.abs()))
  if rank > 0 { [positive] } else if rank < 0 { [negative] } else { [positive, negative] }
}
