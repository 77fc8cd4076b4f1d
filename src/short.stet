// Tries formulas with one input on every short value that's in range. There are about half a
// million at most, so this uses the plain arithmetic, which is proved.
part proofs/short

import parallel
import ./arithmetic { Arithmetic }
import ./difference { Counterexample, Kind }
import ./domain { Domain }
import ./format { Bits, Format, reads_as_ieee }
import ./formula { Rewrite }
import ./ieee
import ./listed { covers }

// A short value is a whole number from 0 to 255 times a power of two, with either sign.
pub spec fn is_short(format: Format, x: Bits) -> Bool {
  number = ieee.decode(format, x)
  ieee.is_pattern(format, x) and number.class == :finite and any places in 0..64 {
    number.significand % (1 << places) == 0 and number.significand / (1 << places) <= 255
  }
}

spec fn is_due(format: Format, domain: Domain, x: Bits) -> Bool {
  is_short(format, x) and domain.takes(0, x)
}

pub spec fn misses_none(
  rewrite: Rewrite,
  arithmetic: Arithmetic,
  domain: Domain,
  examples: [Counterexample],
) -> Bool {
  every x: Bits {
    every kind: Kind {
      if is_due(arithmetic.format, domain, x) {
        covers(rewrite, arithmetic, examples, kind, [x, 0, 0])
      }
    }
  }
}

// Returns each binade's simplest example of each kind.
pub fn examples(rewrite: Rewrite, arithmetic: Arithmetic, domain: Domain) -> List<Counterexample> {
  proved require domain.input_count == 1
  claim every example in result {
    example.is_of(rewrite, arithmetic) and domain.allows(example.inputs)
  }

  claim misses_none(rewrite, arithmetic, domain, result)

  format = arithmetic.format
  found = parallel.filled_by(2 << format.exponent_bits, head => {
    examples_in_binade(rewrite, arithmetic, domain, u64(head))
  })

  joined = found.flat_map(own => own)
  prove every x: Bits {
    every kind: Kind {
      if is_due(format, domain, x) { covers(rewrite, arithmetic, joined, kind, [x, 0, 0]) }
    }
  } by {
    if is_due(format, domain, x) {
      prove covers(rewrite, arithmetic, found[Int(x >> format.fraction_bits)], kind, [x, 0, 0])
      prove every own in found[Int(x >> format.fraction_bits)] { joined.has(own) }
    }
  }

  joined
}

// A binade's values have the same sign and exponent field. Those bits are its head.
fn examples_in_binade(
  rewrite: Rewrite,
  arithmetic: Arithmetic,
  domain: Domain,
  head: u64,
) -> List<Counterexample> {
  proved require domain.input_count == 1
  proved require head < 2 << arithmetic.format.exponent_bits
  claim every example in result {
    example.is_of(rewrite, arithmetic) and domain.allows(example.inputs)
  }

  claim every x: Bits {
    every kind: Kind {
      if is_due(arithmetic.format, domain, x) and x >> arithmetic.format.fraction_bits == head {
        covers(rewrite, arithmetic, result, kind, [x, 0, 0])
      }
    }
  }

  format = arithmetic.format
  values = values_in_binade(format, head).filter(x => domain.values[0].has(x))
  listed.examples(rewrite, arithmetic, values.map(x => [x, 0, 0]))
}

fn values_in_binade(format: Format, head: u64) -> List<Bits> {
  proved require head < 2 << format.exponent_bits
  claim every x in result { ieee.is_pattern(format, x) }
  claim every x: Bits {
    if is_short(format, x) and x >> format.fraction_bits == head { result.has(x) }
  }

  var values = List<Bits>(), x = head << format.fraction_bits
  while x >> format.fraction_bits == head and format.is_finite(x) {
    invariant every value in values { ieee.is_pattern(format, value) }
    invariant every y: Bits {
      if is_short(format, y) and y >> format.fraction_bits == head and y < x { values.has(y) }
    }

    values.push(x)
    x = next_short(format, x)
  }

  prove every y: Bits {
    if is_short(format, y) and y >> format.fraction_bits == head { y < x }
  } by {
    if is_short(format, y) { reads_as_ieee(format, y) }
    finite_by_head(format, x, y)
  }

  values
}

// Adds one to the eighth bit from the top of the significand, and clears those below it.
fn next_short(format: Format, x: Bits) -> Bits {
  require format.is_finite(x)
  claim result > x
  claim every y: Bits {
    if is_short(format, y) and y >> format.fraction_bits == x >> format.fraction_bits and y > x {
      result <= y
    }
  } by {
    if is_short(format, y) and y >> format.fraction_bits == x >> format.fraction_bits and y > x {
      ends_in_zeros(format, y)
      none_is_skipped(format, x, y)
    }
  }

  (x | spare_bits(format, x)) + 1
}

// Returns a mask of the significand's bits that come after its first eight.
fn spare_bits(format: Format, x: Bits) -> u64 {
  (u64(1) << max(format.unpack(x).significand.bit_width() - 8, 0)) - 1
}
