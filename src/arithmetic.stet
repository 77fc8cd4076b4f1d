// IEEE 754's operations, in integer arithmetic. Every NaN that they compute is the same quiet one.
part proofs/arithmetic

import u128 { U128 }
import ./format { Bits, Format, Scaled, reads_as_ieee }
import ./ieee { Number, decode, is_pattern }
import ./proofs/sticky { stands_for }
import ./rounding {
  Outcome, Rounding, divide_by_zero, invalid, round, shift_sticky, sticky_stands_for,
}

pub data Arithmetic { format: Format, rounding: Rounding = :nearest }

pub table Operation | arity: Int {
  negate            | 1
  abs               | 1
  sqrt              | 1
  add               | 2
  subtract          | 2
  multiply          | 2
  divide            | 2
  copysign          | 2
  fma               | 3
}

// An operation ignores the operands that are past its arity.
pub inline fn Arithmetic.apply(self, operation: Operation, a: Bits, b: Bits, c: Bits) -> Outcome {
  claim if is_pattern(@format, a) and is_pattern(@format, b) and is_pattern(@format, c) {
    ieee.apply(@format, @rounding, operation, a, b, c).matches(result)
      and is_pattern(@format, result.bits)
  }

  proof if is_pattern(@format, a) and is_pattern(@format, b) {
    sign_changes(@format, a)
    sign_changes(@format, b)
    sign_is_copied(@format, a, b)
  }

  proof if is_pattern(@format, a) and is_pattern(@format, b) and is_pattern(@format, c) {
    result_fits(self, operation, a, b, c)
  }

  match operation {
    // These three only change the sign bit, so even a signaling NaN raises nothing.
    :negate => Outcome { bits: a ^ @format.sign_bit() }
    :abs => Outcome { bits: @format.magnitude(a) }
    :copysign => Outcome { bits: @format.magnitude(a) | @format.sign(b) }
    :sqrt => @sqrt(a)
    :add => @add(a, b)
    :subtract => @add(a, b ^ @format.sign_bit())
    :multiply => @multiply(a, b)
    :divide => @divide(a, b)
    :fma => @fma(a, b, c)
  }
}

// copysign changes nothing of a value but its sign, even of a signaling NaN, and raises no flag.
pub proof fn copysign_only_signs(arithmetic: Arithmetic, a: Bits, b: Bits) {
  spec format = arithmetic.format

  require is_pattern(format, a), is_pattern(format, b)

  claim if arithmetic.apply(:copysign, a, b, b) returns outcome {
    outcome.flags == 0
      and decode(format, outcome.bits)
        == Number { ..decode(format, a), is_negative: decode(format, b).is_negative }
  }

  sign_changes(format, a)
  unfold ieee.apply(format, arithmetic.rounding, :copysign, a, b, b)
}

// What IEEE 754 makes of an operation on earlier results, whose flags stay raised.
pub spec fn Arithmetic.meaning(
  self,
  operation: Operation,
  a: Outcome,
  b: Outcome,
  c: Outcome,
) -> Outcome {
  own = ieee.apply(@format, @rounding, operation, a.bits, b.bits, c.bits).outcome()
  Outcome { bits: own.bits, flags: own.flags | (a.flags | b.flags | c.flags) }
}

inline fn Arithmetic.add(self, a: Bits, b: Bits) -> Outcome {
  spec are_valid = is_pattern(@format, a) and is_pattern(@format, b)
  claim if are_valid {
    @gives(ieee.sum(decode(@format, a), decode(@format, b), @rounding), result)
  }

  format = @format
  proof if are_valid {
    operand(format, a)
    operand(format, b)
    signs(format, a, b)
    landmarks(format)
  }

  (large, small) = if format.magnitude(a) >= format.magnitude(b) { (a, b) } else { (b, a) }
  is_difference = format.sign(a) != format.sign(b)
  if not format.is_finite(large) {
    if format.is_nan(large) { return @propagate_nan([a, b]) }
    if is_difference and format.is_infinite(small) { return @invalid_operation() }
    return Outcome { bits: large }
  }

  // There are at least 9 spare bits, so bits are only lost when too few cancel for it to matter.
  spare_bits = 61 - format.fraction_bits
  x = format.unpack(large)
  y = format.unpack(small)
  upper = x.significand << spare_bits
  lower = shift_sticky(y.significand << spare_bits, x.exponent - y.exponent)
  proof if are_valid { aligned_terms_add_alike(self, large, small, upper, lower) }
  significand = if is_difference { upper - lower } else { upper + lower }
  prove if are_valid {
    ieee.answer(format, @rounding, ieee.sum(decode(format, a), decode(format, b), @rounding))
      == ieee.answer(
        format,
        @rounding,
        finite(
          if significand == 0 and is_difference {
            @rounding == :down
          } else {
            format.is_negative(large)
          },
          significand,
          x.exponent - spare_bits,
        ),
      )
  }

  if significand == 0 { return @zero_sum(format.sign(a), format.sign(b)) }

  @round(format.sign(large), Scaled { significand, exponent: x.exponent - spare_bits })
}

inline fn Arithmetic.multiply(self, a: Bits, b: Bits) -> Outcome {
  spec are_valid = is_pattern(@format, a) and is_pattern(@format, b)
  claim if are_valid {
    @gives(ieee.product(decode(@format, a), decode(@format, b)), result)
  }

  format = @format
  proof if are_valid {
    operand(format, a)
    operand(format, b)
    signs(format, a, b)
    landmarks(format)
  }

  sign = format.sign(a ^ b)
  has_zero = format.is_zero(a) or format.is_zero(b)
  if not (format.is_finite(a) and format.is_finite(b)) {
    if format.is_nan(a) or format.is_nan(b) { return @propagate_nan([a, b]) }
    return if has_zero { @invalid_operation() } else { Outcome { bits: sign | format.infinity() } }
  }

  if has_zero { return Outcome { bits: sign } }

  x = format.unpack(a).with_top_bit(62)
  y = format.unpack(b).with_top_bit(62)
  significand = x.significand.mul_high(y.significand) | u64(x.significand *% y.significand != 0)
  proof if are_valid {
    high_word_stands_for_product(self, decode(format, a), decode(format, b), x, y, significand)
  }

  @round(sign, Scaled { significand, exponent: x.exponent + y.exponent + 64 })
}

inline fn Arithmetic.divide(self, a: Bits, b: Bits) -> Outcome {
  spec are_valid = is_pattern(@format, a) and is_pattern(@format, b)
  claim if are_valid {
    ieee.divide(@format, @rounding, decode(@format, a), decode(@format, b)).matches(result)
  }

  format = @format
  proof if are_valid {
    operand(format, a)
    operand(format, b)
    signs(format, a, b)
    landmarks(format)
  }

  sign = format.sign(a ^ b)
  infinity = sign | format.infinity()
  if format.is_nan(a) or format.is_nan(b) { return @propagate_nan([a, b]) }
  if format.is_infinite(a) {
    return if format.is_infinite(b) { @invalid_operation() } else { Outcome { bits: infinity } }
  }

  if format.is_zero(b) {
    if format.is_zero(a) { return @invalid_operation() }
    return Outcome { bits: infinity, flags: divide_by_zero }
  }

  if format.is_zero(a) or format.is_infinite(b) { return Outcome { bits: sign } }

  // This divides x * 2^64 by y, for a quotient of 61 or 62 bits.
  x = format.unpack(a).with_top_bit(52)
  y = format.unpack(b).with_top_bit(55)
  (quotient, remainder) = x.significand.div_wide(0, y.significand)
  proof if are_valid {
    quotient_has_enough_bits(self, decode(format, a), decode(format, b), x, y, quotient, remainder)
  }

  significand = quotient | u64(remainder != 0)
  @round(sign, Scaled { significand, exponent: x.exponent - y.exponent - 64 })
}

inline fn Arithmetic.sqrt(self, a: Bits) -> Outcome {
  claim if is_pattern(@format, a) { @gives(ieee.root(decode(@format, a)), result) }

  format = @format
  proof if is_pattern(format, a) {
    operand(format, a)
    signs(format, a, a)
    landmarks(format)
    infinity_is_unique(format, a)
  }

  if format.is_nan(a) { return @propagate_nan([a]) }
  if format.is_zero(a) or a == format.infinity() { return Outcome { bits: a } }
  if format.is_negative(a) { return @invalid_operation() }

  aligned = format.unpack(a).with_top_bit(62)
  head = aligned.with_top_bit(62 + (aligned.exponent & 1))
  (root, is_exact) = wide_root(head.significand)
  proof if is_pattern(format, a) {
    made_even(decode(format, a), aligned, head)
    root_has_enough_bits(self, decode(format, a), head, root)
  }

  @round(0, Scaled { significand: root | u64(not is_exact), exponent: head.exponent / 2 - 24 })
}

// Returns the root of head * 2^48, rounded down, and whether that's exact. It has 56 bits, and one
// step of Newton's method from the root of head lands on it or just above it.
inline fn wide_root(head: u64) -> (u64, Bool) {
  spec square = head * (1 << 48)
  claim result.0 * result.0 <= square < (result.0 + 1) * (result.0 + 1)
  claim result.1 == (result.0 * result.0 == square)

  radicand = U128 { high: head >> 16, low: head <<% 48 }
  estimate = head.isqrt() << 24
  (quotient, _) = radicand.high.div_wide(radicand.low, estimate)
  var root = (estimate + quotient) / 2
  proof newton_is_not_low(square, estimate, quotient, root)
  while radicand.less(u128.mul_wide(root, root)) { root -= 1 }

  (root, u128.mul_wide(root, root) == radicand)
}

// Computes a * b + c with a single rounding.
inline fn Arithmetic.fma(self, a: Bits, b: Bits, c: Bits) -> Outcome {
  spec are_valid = is_pattern(@format, a) and is_pattern(@format, b) and is_pattern(@format, c)
  claim if are_valid { @gives(@fused(a, b, c), result) }

  format = @format
  proof if are_valid {
    operand(format, a)
    operand(format, b)
    operand(format, c)
    signs(format, c, c)
    landmarks(format)
  }

  if format.is_nan(a) or format.is_nan(b) or format.is_nan(c) { return @propagate_nan([a, b, c]) }
  if not (format.is_ordinary(a) and format.is_ordinary(b)) { return @fma_of_special(a, b, c) }
  if format.is_infinite(c) { return Outcome { bits: c } }
  if format.is_zero(c) {
    proof if are_valid {
      adding_zero(self, ieee.product(decode(format, a), decode(format, b)), decode(format, c))
    }

    return @multiply(a, b)
  }

  // Both terms have their top bit at 124 or 125, and at least 20 spare bits at the bottom.
  x = format.unpack(a).with_top_bit(62)
  y = format.unpack(b).with_top_bit(62)
  z = format.unpack(c).with_top_bit(60)
  proof if are_valid {
    fused_terms(self, a, b, c, x, y, z)
    signs(format, a, b)
  }

  product = Term {
    sign: format.sign(a ^ b),
    significand: i128(x.significand) * y.significand,
    exponent: x.exponent + y.exponent,
  }

  addend = Term {
    sign: format.sign(c),
    significand: i128(z.significand) << 64,
    exponent: z.exponent - 64,
  }

  @add_terms(product, addend)
}

// The number significand * 2^exponent, with a sign bit.
data Term { sign: Bits, significand: i128, exponent: Int }

inline fn Arithmetic.add_terms(self, x: Term, y: Term) -> Outcome {
  spec are_valid = is_wide_term(x.number())
    and is_wide_term(y.number())
    and -10_000 < x.exponent - y.exponent < 10_000
    and (x.sign == 0 or x.sign == @format.sign_bit())
    and (y.sign == 0 or y.sign == @format.sign_bit())
  claim if are_valid { @gives(ieee.sum(x.number(), y.number(), @rounding), result) }

  exponent = max(x.exponent, y.exponent)
  first = shift_sticky_wide(x.significand, exponent - x.exponent)
  second = shift_sticky_wide(y.significand, exponent - y.exponent)
  sum = if x.sign == y.sign { first + second } else { first - second }
  proof if are_valid {
    moved_terms_add_alike(self, x.number(), y.number())
    wide_sticky_stands_for(x.significand, exponent - x.exponent)
    wide_sticky_stands_for(y.significand, exponent - y.exponent)
    landmarks(@format)
    signs(@format, 0, 0)
    prove ieee.sum(moved(x.number(), exponent), moved(y.number(), exponent), @rounding) == finite(
      if sum == 0 and x.sign != y.sign {
        @rounding == :down
      } else if sum > 0 {
        x.sign != 0
      } else {
        y.sign != 0
      },
      max(sum, -sum),
      exponent,
    )
  }

  if sum == 0 { return @zero_sum(x.sign, y.sign) }

  (sign, magnitude) = (if sum > 0 { x.sign } else { y.sign }, sum.abs())
  excess = u64(magnitude >> 63).bit_width()
  proof top_word_stands_for_sum(self, sign != 0, magnitude, exponent)
  @round(sign, Scaled {
    significand: u64(shift_sticky_wide(magnitude, excess)),
    exponent: exponent + excess,
  })
}

// When a factor is zero or infinite, the product is exact, so fusing changes nothing.
fn Arithmetic.fma_of_special(self, a: Bits, b: Bits, c: Bits) -> Outcome {
  spec exact = ieee.product(decode(@format, a), decode(@format, b))
  spec are_valid = is_pattern(@format, a)
    and is_pattern(@format, b)
    and is_pattern(@format, c)
    and not (decode(@format, a).is_nan()
      or decode(@format, b).is_nan()
      or decode(@format, c).is_nan())
    and (exact.is_zero() or exact.class != :finite)
  claim if are_valid { @gives(@fused(a, b, c), result) }

  product = @multiply(a, b)
  proof if are_valid and not exact.is_nan() {
    special_product_is_exact(self, exact, product, decode(@format, c))
  }

  if product.flags == invalid { product } else { @add(product.bits, c) }
}

inline fn Arithmetic.round(self, sign: Bits, number: Scaled) -> Outcome {
  claim if number.significand > 0 and sign == @format.sign(sign) {
    @gives(finite(sign != 0, number.significand, number.exponent), result)
  }

  round(@format, @rounding, sign, number)
}

// Returns the zero that two terms with these signs add up to.
fn Arithmetic.zero_sum(self, first_sign: Bits, second_sign: Bits) -> Outcome {
  claim result.flags == 0
  claim if first_sign == second_sign { result.bits == first_sign }
  claim if min(first_sign, second_sign) == 0 {
    result.bits == if @rounding == :down { max(first_sign, second_sign) } else { 0 }
  }

  Outcome {
    bits: if @rounding == :down { first_sign | second_sign } else { first_sign & second_sign },
  }
}

inline fn Arithmetic.propagate_nan(self, operands: [Bits]) -> Outcome {
  is_signaling = operands.any(operand => @format.is_signaling(operand))
  Outcome { bits: @format.quiet_nan(), flags: if is_signaling { invalid } else { 0 } }
}

fn Arithmetic.invalid_operation(self) -> Outcome {
  Outcome { bits: @format.quiet_nan(), flags: invalid }
}

// The same as `shift_sticky`, for a number that's from 0 to below 2^127.
inline fn shift_sticky_wide(n: i128, count: Int) -> i128 {
  if count > 126 { return i128(n != 0) }

  kept = n >> count
  kept + i128(kept <<% count != n and kept % 2 == 0)
}
