// What makes one counterexample simpler than another. A lower cost is simpler.
import ./format { Bits, Format }
import ./formula { Inputs }

// Each weight is more than three inputs can cost by the lesser weights together.
const per_binary_point = 4
const per_set_bit = 16
const per_digit = 4096
const per_infinity = 4096 * per_digit
const per_quiet_nan = 4 * per_infinity
const per_signaling_nan = 4 * per_quiet_nan

// A finite value costs the digits that it takes to write out in binary, with no exponent. So 3 is
// simpler than 0.25, and anything near 1 is simpler than a value that's about to overflow. Ties go
// to fewer set bits, then to a whole number, and then to no minus sign.
pub inline fn cost(format: Format, x: Bits) -> Int {
  minus_sign = Int(format.is_negative(x))
  if format.is_zero(x) { return minus_sign }
  if format.is_infinite(x) { return per_infinity + minus_sign }
  if format.is_nan(x) {
    base = if format.is_signaling(x) { per_signaling_nan } else { per_quiet_nan }
    return base + per_set_bit * format.fraction(x).count_ones() + minus_sign
  }

  number = format.unpack(x)
  highest_place = number.exponent + number.significand.bit_width() - 1
  lowest_place = number.lowest_place()
  digits = max(highest_place, 0) - min(lowest_place, 0) + 1
  per_digit * digits
    + per_set_bit * number.significand.count_ones()
    + per_binary_point * Int(lowest_place < 0)
    + minus_sign
}

pub fn total_cost(format: Format, inputs: Inputs) -> Int { inputs.sum(x => cost(format, x)) }
