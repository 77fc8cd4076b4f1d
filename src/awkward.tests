// Operands for tests.
import random
import ./format { Bits, Format }

// Leans toward the ends of the range and long runs of equal bits, where mistakes hide.
pub fn awkward_value(format: Format, edit rng: random.Rng) -> Bits {
  fields = 1 << format.exponent_bits
  center = [0, format.bias() / 2, format.bias(), format.bias(), rng.below(fields)][rng.below(5)]
  spread = [2, format.fraction_bits + 4][rng.below(2)]
  field = (center + rng.between(-spread, spread)).floor_mod(fields)
  run = (u64(1) << rng.below(format.fraction_bits + 1)) - 1
  fraction = format.fraction([0, run, ~run, run + 1, rng.next(), rng.next()][rng.below(6)])
  format.sign(rng.next()) | (u64(field) << format.fraction_bits) | fraction
}
