// Short values: a whole number from 0 to 255 times a power of two, with either sign.
import ./arithmetic { Arithmetic }
import ./difference { Counterexample, Kind, differs }
import ./format { Bits, Format }
import ./formula { Rewrite }
import ./ieee
import ./simplicity { total_cost }

pub spec fn is_short(format: Format, x: Bits) -> Bool {
  number = ieee.decode(format, x)
  ieee.is_pattern(format, x)
    and number.class == :finite
    and any places in 0..64 {
      number.significand % (1 << places) == 0 and number.significand / (1 << places) <= 255
    }
}

// Says that each kind of difference that a short value shows has an example that's no less simple.
pub spec fn misses_none(rewrite: Rewrite, arithmetic: Arithmetic, examples: [Counterexample]) -> Bool {
  format = arithmetic.format
  every x: Bits {
    every kind: Kind {
      if is_short(format, x) and differs(rewrite, arithmetic, kind, x, 0, 0) {
        any own in examples {
          own.kind == kind and total_cost(format, own.inputs) <= total_cost(format, [x, 0, 0])
        }
      }
    }
  }
}
