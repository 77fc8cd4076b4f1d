// Turns an exact result into a value of a format, and says which exceptions that raises.
part proofs/rounding

import ./format { Bits, Format, Scaled }
import ./ieee
import ./proofs/sticky { stands_for }

pub table Rounding | description: Str {
  nearest          | "to nearest, ties to even"
  zero             | "toward zero"
  up               | "toward +inf"
  down             | "toward -inf"
}

// A set of IEEE 754's exception flags, with a bit for each.
pub type Flags = u8

pub const invalid: Flags = 1
pub const divide_by_zero: Flags = 2
pub const overflow: Flags = 4
pub const underflow: Flags = 8
pub const inexact: Flags = 16
pub const flag_count = 5

pub data Outcome { bits: Bits, flags: Flags = 0 }

// What a rounding mode does to a magnitude, once its sign is known.
pub type Direction = nearest | toward_zero | away_from_zero

pub table direction_of(rounding: Rounding, is_negative: Bool) -> Direction {
  :nearest | _     => :nearest
  :up      | false => :away_from_zero
  :down    | true  => :away_from_zero
  _        | _     => :toward_zero
}

// Rounds a magnitude that isn't zero, and whose significand is below 2^63. A number that doesn't
// fit in the significand has to fill at least 55 bits of it, and have its lowest bit set to stand
// for the part that was cut off. That *sticky bit* is then too low to be mistaken for a tie.
pub inline fn round(format: Format, rounding: Rounding, sign: Bits, number: Scaled) -> Outcome {
  claim if number.significand > 0 and sign == format.sign(sign) {
    ieee.round(format, rounding, sign != 0, number.significand, number.exponent).matches(result)
  }

  aligned = number.with_top_bit(62)
  proof if number.significand > 0 and sign == format.sign(sign) {
    cut = number.exponent - aligned.exponent
    sticky.rounds_alike(
      format,
      rounding,
      sign != 0,
      number.significand,
      aligned.significand,
      cut,
      number.exponent,
    )
    in_steps_is_right(format, rounding, sign, aligned.significand, aligned.exponent)
  }

  round_aligned(format, direction_of(rounding, sign != 0), sign, aligned)
}

// Rounds a number whose top bit is bit 62.
inline fn round_aligned(
  format: Format,
  direction: Direction,
  sign: Bits,
  aligned: Scaled,
) -> Outcome {
  claim if 1 << 62 <= aligned.significand < 1 << 63 {
    result == in_steps(format, direction, sign, aligned.significand, aligned.exponent + 62)
  }

  extra_bits = 62 - format.fraction_bits
  exponent = aligned.exponent + 62
  proof if 1 << 62 <= aligned.significand < 1 << 63 {
    units_are_in_range(format, direction, aligned.significand, exponent)
  }

  if exponent > format.bias() { return overflowed(format, direction, sign) }
  if exponent < format.min_exponent() { return round_small(format, direction, sign, aligned) }

  // The hidden bit adds 1 to the exponent field, and so does a carry out of the fraction.
  field = u64(exponent - format.min_exponent()) << format.fraction_bits
  magnitude = field + shift_rounding(aligned.significand, extra_bits, direction)
  if magnitude >= format.infinity() { return overflowed(format, direction, sign) }

  is_exact = aligned.significand.trailing_zeros() >= extra_bits
  Outcome { bits: sign | magnitude, flags: if is_exact { 0 } else { inexact } }
}

fn overflowed(format: Format, direction: Direction, sign: Bits) -> Outcome {
  magnitude = if direction == :toward_zero { format.max_finite() } else { format.infinity() }
  Outcome { bits: sign | magnitude, flags: overflow | inexact }
}

// Rounds a number that's below the normal range, and whose top bit is bit 62.
inline fn round_small(format: Format, direction: Direction, sign: Bits, number: Scaled) -> Outcome {
  extra_bits = 62 - format.fraction_bits
  shortfall = format.min_exponent() - (number.exponent + 62)
  subnormal = shift_sticky(number.significand, shortfall)
  bits = sign | shift_rounding(subnormal, extra_bits, direction)
  if subnormal.trailing_zeros() >= extra_bits { return Outcome { bits } }

  // A number isn't tiny if rounding it to full precision would carry it into the normal range.
  at_full_precision = shift_rounding(number.significand, extra_bits, direction)
  is_tiny = shortfall > 1 or at_full_precision < 2 * format.min_normal()
  Outcome { bits, flags: if is_tiny { underflow | inexact } else { inexact } }
}

// Divides by 2^count, and rounds to a whole number.
inline fn shift_rounding(n: u64, count: Int, direction: Direction) -> u64 {
  require n < 1 << 63, 1 <= count <= 62
  claim is_rounded(n, u64(1) << count, result << count, direction) by bits

  below_one = (u64(1) << count) - 1
  increment = match direction {
    :nearest => (below_one >> 1) + ((n >> count) & 1)
    :toward_zero => 0
    :away_from_zero => below_one
  }

  (n + increment) >> count
}

// Says whether `multiple` is the right multiple of `unit`, a power of two, to round n to.
spec fn is_rounded(n: u64, unit: u64, multiple: u64, direction: Direction) -> Bool {
  distance = max(n, multiple) - min(n, multiple)
  is_even = multiple & unit == 0
  match direction {
    :nearest => distance < unit / 2 or (distance == unit / 2 and is_even)
    :toward_zero => multiple <= n and distance < unit
    :away_from_zero => multiple >= n and distance < unit
  }
}

// Shifts right by any count, and sets the lowest bit if a set bit was lost.
pub inline fn shift_sticky(n: u64, count: Int) -> u64 {
  require n < 1 << 63, count >= 0

  shift = min(count, 63)  // This already loses every bit.
  (n >> shift) | u64(n & ((u64(1) << shift) - 1) != 0)
}

// Rounds a magnitude toward zero, with no flags and no branches. Its significand's top bit is bit
// 62, and `exponent` is that bit's.
pub inline fn truncated(format: Format, significand: u64, exponent: Int) -> Bits {
  require -10_000 <= exponent <= 10_000

  binade = exponent - format.min_exponent()
  kept = significand >> min(62 - format.fraction_bits - min(binade, 0), 63)
  field = u64(min(max(binade, 0), 2 * format.bias())) << format.fraction_bits
  min(field + kept, format.max_finite())
}
