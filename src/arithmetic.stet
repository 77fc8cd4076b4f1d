// IEEE 754's operations, in integer arithmetic. Every NaN that they compute is the same quiet one.
import ./format { Bits, Format, Scaled }
import ./rounding { Outcome, Rounding, divide_by_zero, invalid, round, shift_sticky }

pub data Arithmetic { format: Format, rounding: Rounding = :nearest }

pub table Operation | arity: Int {
  negate            | 1
  abs               | 1
  add               | 2
  subtract          | 2
  multiply          | 2
  divide            | 2
}

// An operation ignores the operands that are past its arity.
pub inline fn Arithmetic.apply(self, operation: Operation, a: Bits, b: Bits) -> Outcome {
  match operation {
    // These two only change the sign bit, so even a signaling NaN raises nothing.
    :negate => Outcome { bits: a ^ @format.sign_bit() }
    :abs => Outcome { bits: @format.magnitude(a) }
    :add => @add(a, b)
    :subtract => @add(a, b ^ @format.sign_bit())
    :multiply => @multiply(a, b)
    :divide => @divide(a, b)
  }
}

inline fn Arithmetic.add(self, a: Bits, b: Bits) -> Outcome {
  format = @format
  (large, small) = if format.magnitude(a) >= format.magnitude(b) { (a, b) } else { (b, a) }
  is_difference = format.sign(a) != format.sign(b)
  if not format.is_finite(large) {
    if format.is_nan(large) { return @propagate_nan([a, b]) }
    if is_difference and format.is_infinite(small) { return @invalid_operation() }
    return Outcome { bits: large }
  }

  // There are at least 9 spare bits, so bits are only lost when too few cancel for it to matter.
  spare_bits = 61 - format.fraction_bits
  x = format.unpack(large)
  y = format.unpack(small)
  upper = x.significand << spare_bits
  lower = shift_sticky(y.significand << spare_bits, x.exponent - y.exponent)
  significand = if is_difference { upper - lower } else { upper + lower }
  if significand == 0 { return @zero_sum(format.sign(a), format.sign(b)) }

  @round(format.sign(large), Scaled { significand, exponent: x.exponent - spare_bits })
}

inline fn Arithmetic.multiply(self, a: Bits, b: Bits) -> Outcome {
  format = @format
  sign = format.sign(a ^ b)
  has_zero = format.is_zero(a) or format.is_zero(b)
  if not (format.is_finite(a) and format.is_finite(b)) {
    if format.is_nan(a) or format.is_nan(b) { return @propagate_nan([a, b]) }
    return if has_zero { @invalid_operation() } else { Outcome { bits: sign | format.infinity() } }
  }

  if has_zero { return Outcome { bits: sign } }

  x = format.unpack(a).with_top_bit(62)
  y = format.unpack(b).with_top_bit(62)
  significand = x.significand.mul_high(y.significand) | u64(x.significand *% y.significand != 0)
  @round(sign, Scaled { significand, exponent: x.exponent + y.exponent + 64 })
}

inline fn Arithmetic.divide(self, a: Bits, b: Bits) -> Outcome {
  format = @format
  sign = format.sign(a ^ b)
  infinity = sign | format.infinity()
  if format.is_nan(a) or format.is_nan(b) { return @propagate_nan([a, b]) }
  if format.is_infinite(a) {
    return if format.is_infinite(b) { @invalid_operation() } else { Outcome { bits: infinity } }
  }

  if format.is_zero(b) {
    if format.is_zero(a) { return @invalid_operation() }
    return Outcome { bits: infinity, flags: divide_by_zero }
  }

  if format.is_zero(a) or format.is_infinite(b) { return Outcome { bits: sign } }

  // This divides x * 2^64 by y, for a quotient of 61 or 62 bits.
  x = format.unpack(a).with_top_bit(52)
  y = format.unpack(b).with_top_bit(55)
  (quotient, remainder) = x.significand.div_wide(0, y.significand)
  significand = quotient | u64(remainder != 0)
  @round(sign, Scaled { significand, exponent: x.exponent - y.exponent - 64 })
}

inline fn Arithmetic.round(self, sign: Bits, number: Scaled) -> Outcome {
  round(@format, @rounding, sign, number)
}

// Returns the zero that two terms with these signs add up to.
fn Arithmetic.zero_sum(self, first_sign: Bits, second_sign: Bits) -> Outcome {
  Outcome {
    bits: if @rounding == :down { first_sign | second_sign } else { first_sign & second_sign },
  }
}

inline fn Arithmetic.propagate_nan(self, operands: [Bits]) -> Outcome {
  is_signaling = operands.any(operand => @format.is_signaling(operand))
  Outcome { bits: @format.quiet_nan(), flags: if is_signaling { invalid } else { 0 } }
}

fn Arithmetic.invalid_operation(self) -> Outcome {
  Outcome { bits: @format.quiet_nan(), flags: invalid }
}
