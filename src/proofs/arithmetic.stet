// Why each operation gives what IEEE 754 asks for.
part of arithmetic

// Says that an outcome is this exact result, fitted into the format.
spec fn Arithmetic.gives(self, exact: Number, outcome: Outcome) -> Bool {
  ieee.answer(@format, @rounding, exact).matches(outcome)
}

spec fn finite(is_negative: Bool, significand: Int, exponent: Int) -> Number {
  Number { class: :finite, is_negative, significand, exponent }
}

pub proof fn landmarks(format: Format) {
  spec top = ieee.top_field(format)
  claim ieee.encode(format, false, 0, 0) == 0
    and ieee.encode(format, true, 0, 0) == format.sign_bit()
  claim ieee.encode(format, false, top, 0) == format.infinity()
  claim ieee.encode(format, true, top, 0) == format.sign_bit() | format.infinity()
  claim ieee.encode(format, false, top, 1 << (format.fraction_bits - 1)) == format.quiet_nan()
}

proof fn signs(format: Format, a: Bits, b: Bits) {
  claim format.sign(a) == if format.is_negative(a) { format.sign_bit() } else { 0 }
  claim format.sign(b) == if format.is_negative(b) { format.sign_bit() } else { 0 }
  claim format.sign(a ^ b)
    == if format.is_negative(a) != format.is_negative(b) { format.sign_bit() } else { 0 }
  claim format.sign(format.sign_bit()) == format.sign_bit() and format.sign(0) == 0
}

proof fn operand(format: Format, a: Bits) {
  spec x = decode(format, a)

  require is_pattern(format, a)

  claim 0 <= x.significand < 2 << format.fraction_bits and -1100 <= x.exponent <= 1100
  claim if x.class == :infinite { a == format.sign(a) | format.infinity() }
  claim if x.is_zero() { a == format.sign(a) }
  claim format.is_nan(a) == x.is_nan() and format.is_signaling(a) == (x.class == :signaling_nan)
  claim format.is_infinite(a) == (x.class == :infinite)
    and format.is_finite(a) == (x.class == :finite)
  claim format.is_zero(a) == x.is_zero() and format.is_negative(a) == x.is_negative
  claim format.is_ordinary(a) == (x.class == :finite and x.significand > 0)
  claim format.unpack(a).significand == x.significand and format.unpack(a).exponent == x.exponent

  reads_as_ieee(format, a)
}

// `short` stands for `long`, which has `cut` more bits.
proof fn answers_alike(arithmetic: Arithmetic, short: Number, long: Number) {
  spec cut = short.exponent - long.exponent

  require short.class == :finite, long.class == :finite, short.is_negative == long.is_negative
  require cut >= 0,
    short.significand >= 0,
    stands_for(short.significand, long.significand, 1 << cut)
  require long.significand == short.significand * (1 << cut) or short.significand >= 1 << 54

  claim ieee.answer(arithmetic.format, arithmetic.rounding, short)
    == ieee.answer(arithmetic.format, arithmetic.rounding, long)

  if short.significand > 0 {
    sticky.rounds_alike(
      arithmetic.format, arithmetic.rounding, short.is_negative, short.significand,
      long.significand, cut, short.exponent,
    )
  }
}

// Says that a number is another with more zeros at its end.
spec fn is_scaled(long: Number, short: Number) -> Bool {
  long.class == :finite
    and short.class == :finite
    and long.is_negative == short.is_negative
    and short.significand >= 0
    and long.exponent <= short.exponent
    and long.significand == short.significand * (1 << (short.exponent - long.exponent))
}

proof fn scaled_terms_add_alike(arithmetic: Arithmetic, long: Number, short: Number, y: Number) {
  spec rounding = arithmetic.rounding

  require is_scaled(long, short), y.class == :finite

  claim ieee.answer(arithmetic.format, rounding, ieee.sum(long, y, rounding))
    == ieee.answer(arithmetic.format, rounding, ieee.sum(short, y, rounding))

  (low, high) = (min(long.exponent, y.exponent), min(short.exponent, y.exponent))
  prove long.in_units(low) == short.in_units(low)
  total = short.in_units(high) + y.in_units(high)
  prove long.in_units(low) + y.in_units(low) == total * (1 << (high - low))
  answers_alike(arithmetic, ieee.sum(short, y, rounding), ieee.sum(long, y, rounding))
}

proof fn sums_commute(x: Number, y: Number, rounding: Rounding) {
  require x.class == :finite, y.class == :finite
  claim ieee.sum(x, y, rounding) == ieee.sum(y, x, rounding)
}

// The smaller term can be cut short, if the larger is even and too few bits cancel to bring the
// sticky bit up.
proof fn cut_term_adds_alike(arithmetic: Arithmetic, upper: Number, lower: Number, y: Number) {
  spec rounding = arithmetic.rounding
  spec unit = 1 << max(lower.exponent - y.exponent, 0)

  require upper.class == :finite, lower.class == :finite, y.class == :finite
  require upper.exponent == lower.exponent,
    y.exponent <= lower.exponent,
    lower.is_negative == y.is_negative
  require upper.significand >= 0,
    lower.significand >= 0,
    stands_for(lower.significand, y.significand, unit)
  require y.significand == lower.significand * unit
    or (upper.significand % 2 == 0 and upper.significand - lower.significand >= 1 << 54)

  claim ieee.answer(arithmetic.format, rounding, ieee.sum(upper, lower, rounding))
    == ieee.answer(arithmetic.format, rounding, ieee.sum(upper, y, rounding))

  if y.significand == lower.significand * unit {
    scaled_terms_add_alike(arithmetic, y, lower, upper)
  } else {
    is_difference = upper.is_negative != y.is_negative
    short = upper.significand + if is_difference { -lower.significand } else { lower.significand }
    long = upper.significand * unit + if is_difference { -y.significand } else { y.significand }
    prove stands_for(short, long, unit)

    // So `short` stands for the exact sum.
    prove ieee.sum(upper, y, rounding) == finite(upper.is_negative, long, y.exponent)
    answers_alike(arithmetic, ieee.sum(upper, lower, rounding), ieee.sum(upper, y, rounding))
  }
}

proof fn has_hidden_bit(format: Format, x: Bits) {
  claim format.fraction(x) < format.min_normal()
  claim format.unpack(x).significand
    == format.fraction(x) + if format.exponent_field(x) == 0 { 0 } else { format.min_normal() }
}

proof fn larger_has_higher_exponent(format: Format, large: Bits, small: Bits) {
  spec x = format.unpack(large)
  spec y = format.unpack(small)

  require format.magnitude(large) >= format.magnitude(small)

  claim x.exponent >= y.exponent
  claim x.significand >= if x.exponent > y.exponent { format.min_normal() } else { y.significand }

  prove if format.exponent_field(large) == format.exponent_field(small) {
    format.fraction(large) >= format.fraction(small)
  } by bits

  prove format.exponent_field(large) >= format.exponent_field(small) by bits
  has_hidden_bit(format, large)
}

proof fn spare_bits_suffice(fraction_bits: Int, x: u64, y: u64, gap: Int) {
  spec upper = x << (61 - fraction_bits)
  spec whole = y << (61 - fraction_bits)

  require 1 <= fraction_bits <= 52, x < 2 << fraction_bits, y < 2 << fraction_bits, 0 <= gap <= 3000
  require x >= if gap > 0 { 1 << fraction_bits } else { y }

  claim upper < 1 << 62 and whole < 1 << 62 and upper % 2 == 0
  claim shift_sticky(u64(whole), gap) <= upper
  claim if gap <= 9 {
    whole == shift_sticky(u64(whole), gap) * (1 << gap)
  } else {
    upper - shift_sticky(u64(whole), gap) >= 1 << 54
  }
}

proof fn aligned_terms_add_alike(
  arithmetic: Arithmetic,
  large: Bits,
  small: Bits,
  upper: u64,
  lower: u64,
) {
  spec format = arithmetic.format
  spec rounding = arithmetic.rounding
  spec x = decode(format, large)
  spec y = decode(format, small)
  spec spare_bits = 61 - format.fraction_bits
  spec aligned = ieee.sum(
    finite(x.is_negative, upper, x.exponent - spare_bits),
    finite(y.is_negative, lower, x.exponent - spare_bits),
    rounding,
  )

  require is_pattern(format, large), is_pattern(format, small)
  require format.is_finite(large), format.magnitude(large) >= format.magnitude(small)
  require upper == format.unpack(large).significand << spare_bits
  require lower == shift_sticky(
    format.unpack(small).significand << spare_bits,
    format.unpack(large).exponent - format.unpack(small).exponent,
  )

  claim lower <= upper
  claim ieee.answer(format, rounding, ieee.sum(x, y, rounding))
    == ieee.answer(format, rounding, aligned)
  claim ieee.sum(x, y, rounding) == ieee.sum(y, x, rounding)

  operand(format, large)
  operand(format, small)
  larger_has_higher_exponent(format, large, small)
  gap = x.exponent - y.exponent
  spare_bits_suffice(format.fraction_bits, u64(x.significand), u64(y.significand), gap)
  long_x = finite(x.is_negative, upper, x.exponent - spare_bits)
  long_y = finite(y.is_negative, y.significand << spare_bits, y.exponent - spare_bits)
  sticky_stands_for(u64(long_y.significand), gap)
  cut_term_adds_alike(arithmetic, long_x, finite(y.is_negative, lower, long_x.exponent), long_y)
  scaled_sum(arithmetic, long_x, x, long_y, y)
}

proof fn scaled_sum(arithmetic: Arithmetic, long_x: Number, x: Number, long_y: Number, y: Number) {
  spec rounding = arithmetic.rounding

  require is_scaled(long_x, x), is_scaled(long_y, y)

  claim ieee.answer(arithmetic.format, rounding, ieee.sum(long_x, long_y, rounding))
    == ieee.answer(arithmetic.format, rounding, ieee.sum(x, y, rounding))
  claim ieee.sum(x, y, rounding) == ieee.sum(y, x, rounding)

  scaled_terms_add_alike(arithmetic, long_x, x, long_y)
  scaled_terms_add_alike(arithmetic, long_y, y, x)
}

proof fn scaled_product(long_x: Number, x: Number, long_y: Number, y: Number) {
  require is_scaled(long_x, x), is_scaled(long_y, y)
  claim is_scaled(ieee.product(long_x, long_y), ieee.product(x, y))
}

spec fn number(is_negative: Bool, magnitude: Scaled) -> Number {
  finite(is_negative, magnitude.significand, magnitude.exponent)
}

proof fn high_word_stands_for_product(
  arithmetic: Arithmetic,
  a: Number,
  b: Number,
  x: Scaled,
  y: Scaled,
  short: u64,
) {
  require is_scaled(number(a.is_negative, x), a), is_scaled(number(b.is_negative, y), b)
  require x.significand >= 1 << 62, y.significand >= 1 << 62
  require short == x.significand.mul_high(y.significand) | u64(x.significand *% y.significand != 0)
  claim short > 0
  claim ieee.answer(arithmetic.format, arithmetic.rounding, ieee.product(a, b)) == ieee.answer(
    arithmetic.format,
    arithmetic.rounding,
    finite(a.is_negative != b.is_negative, short, x.exponent + y.exponent + 64),
  )

  long = ieee.product(number(a.is_negative, x), number(b.is_negative, y))
  scaled_product(number(a.is_negative, x), a, number(b.is_negative, y), b)
  answers_alike(arithmetic, ieee.product(a, b), long)
  sticky.sets_last_bit(x.significand.mul_high(y.significand), x.significand *% y.significand != 0)
  answers_alike(arithmetic, finite(long.is_negative, short, long.exponent + 64), long)
}

// top / bottom is `unit` times a quotient whose divisor is bottom * scale.
proof fn longer_quotient(
  top: Int,
  bottom: Int,
  scale: Int,
  unit: Int,
  quotient: Int,
  remainder: Int,
) {
  require bottom > 0, scale > 0, unit > 0, quotient >= 0, 0 <= remainder < bottom * scale
  require (quotient * (bottom * scale) + remainder) * unit == top * scale
  claim quotient * unit <= top / bottom < quotient * unit + unit
  claim (remainder == 0) == (top / bottom == quotient * unit and top % bottom == 0)
}

proof fn quotient_has_enough_bits(
  arithmetic: Arithmetic,
  a: Number,
  b: Number,
  x: Scaled,
  y: Scaled,
  quotient: u64,
  remainder: u64,
) {
  spec short = finite(
    a.is_negative != b.is_negative,
    quotient | u64(remainder != 0),
    x.exponent - y.exponent - 64,
  )

  require is_scaled(number(a.is_negative, x), a), is_scaled(number(b.is_negative, y), b)
  require a.significand > 0, b.significand > 0, 1 << 52 <= x.significand, y.significand < 1 << 56
  require remainder < y.significand,
    quotient * y.significand + remainder == x.significand * (1 << 64)

  claim short.significand > 0
  claim ieee.answer(arithmetic.format, arithmetic.rounding, ieee.quotient(a, b))
    == ieee.answer(arithmetic.format, arithmetic.rounding, short)

  (up, down) = (a.exponent - x.exponent, b.exponent - y.exponent)
  if quotient < 1 << 54 { sticky.products_grow(quotient, 1 << 54, y.significand) }
  places = 64 + down - up
  top = a.significand * (1 << 128)
  shift_of_sum(up, places)
  shift_of_sum(64, down)
  prove x.significand * (1 << 64) * (1 << places) == top * (1 << down)
  longer_quotient(top, b.significand, 1 << down, 1 << places, quotient, remainder)
  sticky.sets_last_bit(quotient, remainder != 0)
  answers_alike(arithmetic, short, ieee.quotient(a, b))
}

// A step of Newton's method never lands below the root.
proof fn newton_is_not_low(square: Int, estimate: Int, quotient: Int, root: Int) {
  require estimate > 0,
    quotient >= 0,
    square < (quotient + 1) * estimate,
    root == (estimate + quotient) / 2
  claim square < (root + 1) * (root + 1)
}

proof fn longer_root(square: Int, unit: Int, root: Int) {
  spec longer = ieee.whole_root(square * (unit * unit))

  require unit > 0, root >= 0, root * root <= square < (root + 1) * (root + 1)

  claim root * unit <= longer < root * unit + unit
  claim (root * root == square)
    == (longer == root * unit and longer * longer == square * (unit * unit))

  sticky.keeps_sign(square - root * root, unit * unit)
}

proof fn root_has_enough_bits(arithmetic: Arithmetic, a: Number, head: Scaled, root: u64) {
  spec square = head.significand * (1 << 48)
  spec short = finite(false, root | u64(root * root != square), head.exponent / 2 - 24)

  require is_scaled(number(false, head), a),
    a.significand > 0,
    head.significand >= 1 << 62,
    head.exponent % 2 == 0
  require root * root <= square < (root + 1) * (root + 1)

  claim short.significand > 0
  claim ieee.answer(arithmetic.format, arithmetic.rounding, ieee.root(a))
    == ieee.answer(arithmetic.format, arithmetic.rounding, short)

  (up, odd) = (a.exponent - head.exponent, Int(a.exponent % 2 != 0))
  places = (208 + odd - up) / 2
  prove 2 * places + up == 208 + odd
  shift_of_sum(up, 2 * places)
  shift_of_sum(48, 208 + odd)
  long_square = a.significand * (1 << (256 + odd))
  prove long_square == square * ((1 << places) * (1 << places))
  longer_root(square, 1 << places, root)
  sticky.sets_last_bit(root, root * root != square)
  answers_alike(arithmetic, short, ieee.root(a))
}

proof fn infinity_is_unique(format: Format, a: Bits) {
  require is_pattern(format, a)
  claim (a == format.infinity()) == (format.is_infinite(a) and not format.is_negative(a))
}

proof fn made_even(a: Number, aligned: Scaled, head: Scaled) {
  require is_scaled(number(false, aligned), a), 1 << 62 <= aligned.significand < 1 << 63
  require head.exponent
    == aligned.exponent - (63 + (aligned.exponent & 1) - aligned.significand.bit_width())
  require head.exponent <= aligned.exponent,
    head.significand == aligned.significand * (1 << (aligned.exponent - head.exponent))
  claim is_scaled(number(false, head), a) and head.exponent % 2 == 0 and head.significand >= 1 << 62
}

spec fn Arithmetic.fused(self, a: Bits, b: Bits, c: Bits) -> Number {
  ieee.fused(decode(@format, a), decode(@format, b), decode(@format, c), @rounding)
}

spec fn Term.number(self) -> Number { finite(@sign != 0, @significand, @exponent) }

proof fn adding_zero(arithmetic: Arithmetic, x: Number, zero: Number) {
  spec total = ieee.sum(x, zero, arithmetic.rounding)

  require x.class == :finite, x.significand > 0, zero.is_zero()

  claim ieee.answer(arithmetic.format, arithmetic.rounding, total)
    == ieee.answer(arithmetic.format, arithmetic.rounding, x)

  answers_alike(arithmetic, x, total)
}

// A product that's zero or infinite is still the same term once it's been fitted into the format.
proof fn special_product_is_exact(
  arithmetic: Arithmetic,
  exact: Number,
  fitted: Outcome,
  z: Number,
) {
  spec format = arithmetic.format
  spec rounding = arithmetic.rounding

  require exact.is_zero() or exact.class == :infinite, arithmetic.gives(exact, fitted)

  claim is_pattern(format, fitted.bits) and fitted.flags == 0
  claim ieee.answer(format, rounding, ieee.sum(decode(format, fitted.bits), z, rounding))
    == ieee.answer(format, rounding, ieee.sum(exact, z, rounding))

  landmarks(format)
  special_patterns(format, fitted.bits, exact.is_negative, exact.class == :infinite)
  operand(format, fitted.bits)
  again = decode(format, fitted.bits)
  if exact.is_zero() and z.class == :finite {
    if again.exponent <= exact.exponent {
      scaled_terms_add_alike(arithmetic, again, exact, z)
    } else {
      scaled_terms_add_alike(arithmetic, exact, again, z)
    }
  }
}

proof fn special_patterns(format: Format, bits: Bits, is_negative: Bool, is_infinite: Bool) {
  require bits
    == (if is_negative { format.sign_bit() } else { 0 })
      | (if is_infinite { format.infinity() } else { 0 })
  claim is_pattern(format, bits) and format.is_negative(bits) == is_negative
  claim if is_infinite { format.is_infinite(bits) } else { format.is_zero(bits) }
}

proof fn wide_sticky_stands_for(n: i128, count: Int) {
  require n >= 0, count >= 0
  claim 0 <= shift_sticky_wide(n, count) and stands_for(shift_sticky_wide(n, count), n, 1 << count)

  if count > 126 {
    sticky.shifts_grow(127, count)
  } else {
    kept = n >> count
    prove kept <<% count == kept * (1 << count)
      and kept * (1 << count) <= n < kept * (1 << count) + (1 << count)
  }
}

// Says that a term of a fused sum has its top bit at 124 or 125, and 20 spare bits at the bottom.
spec fn is_wide_term(term: Number) -> Bool {
  term.class == :finite
    and 1 << 124 <= term.significand < 1 << 126
    and term.significand % (1 << 20) == 0
}

proof fn wide_spare_bits_suffice(n: i128, gap: Int) {
  require 0 <= n < 1 << 126, n % (1 << 20) == 0, gap >= 0
  claim if gap <= 20 {
    n == shift_sticky_wide(n, gap) * (1 << gap)
  } else {
    shift_sticky_wide(n, gap) <= 1 << 106
  }
}

// What's left of a term when it's given a higher exponent.
spec fn moved(term: Number, exponent: Int) -> Number {
  require is_wide_term(term), term.exponent <= exponent < term.exponent + 10_000

  finite(
    term.is_negative,
    shift_sticky_wide(i128(term.significand), exponent - term.exponent),
    exponent,
  )
}

proof fn moved_term_adds_alike(arithmetic: Arithmetic, upper: Number, y: Number) {
  spec rounding = arithmetic.rounding

  require is_wide_term(upper), is_wide_term(y), y.exponent <= upper.exponent < y.exponent + 10_000

  claim moved(upper, upper.exponent) == upper
  claim ieee.answer(
    arithmetic.format,
    rounding,
    ieee.sum(upper, moved(y, upper.exponent), rounding),
  ) == ieee.answer(arithmetic.format, rounding, ieee.sum(upper, y, rounding))

  wide_sticky_stands_for(i128(y.significand), upper.exponent - y.exponent)
  wide_spare_bits_suffice(i128(y.significand), upper.exponent - y.exponent)
  cut_term_adds_alike(arithmetic, upper, moved(y, upper.exponent), y)
}

proof fn moved_terms_add_alike(arithmetic: Arithmetic, x: Number, y: Number) {
  spec rounding = arithmetic.rounding
  spec exponent = max(x.exponent, y.exponent)

  require is_wide_term(x), is_wide_term(y), -10_000 < x.exponent - y.exponent < 10_000

  claim ieee.answer(
    arithmetic.format,
    rounding,
    ieee.sum(moved(x, exponent), moved(y, exponent), rounding),
  ) == ieee.answer(arithmetic.format, rounding, ieee.sum(x, y, rounding))

  if x.exponent >= y.exponent {
    moved_term_adds_alike(arithmetic, x, y)
  } else {
    moved_term_adds_alike(arithmetic, y, x)
    sums_commute(x, y, rounding)
  }
}

// Says that x is a value's magnitude, with its top bit moved up to this position.
spec fn is_aligned(x: Scaled, format: Format, a: Bits, position: Int) -> Bool {
  is_scaled(number(format.is_negative(a), x), decode(format, a))
    and 0 <= position
    and 1 << position <= x.significand < 2 << position
}

proof fn aligned_operand(format: Format, a: Bits, x: Scaled, position: Int) {
  require is_pattern(format, a),
    position == 60 or position == 62,
    is_aligned(x, format, a, position)
  claim -1200 <= x.exponent <= 1200 and (position == 60 or x.significand % 1024 == 0)

  operand(format, a)
  (short, up) = (decode(format, a).significand, decode(format, a).exponent - x.exponent)
  if position == 62 { shift_of_sum(10, up - 10) }
}

proof fn wide_product(x: Int, y: Int) {
  require 1 << 62 <= x < 1 << 63, 1 << 62 <= y < 1 << 63, x % 1024 == 0, y % 1024 == 0
  claim 1 << 124 <= x * y < 1 << 126 and x * y % (1 << 20) == 0
}

proof fn fused_terms(
  arithmetic: Arithmetic,
  a: Bits,
  b: Bits,
  c: Bits,
  x: Scaled,
  y: Scaled,
  z: Scaled,
) {
  spec format = arithmetic.format
  spec rounding = arithmetic.rounding
  spec product = ieee.product(number(format.is_negative(a), x), number(format.is_negative(b), y))
  spec addend = finite(format.is_negative(c), z.significand * (1 << 64), z.exponent - 64)

  require is_pattern(format, a), is_pattern(format, b), is_pattern(format, c)
  require is_aligned(x, format, a, 62), is_aligned(y, format, b, 62), is_aligned(z, format, c, 60)

  claim is_wide_term(product)
    and is_wide_term(addend)
    and -10_000 < product.exponent - addend.exponent < 10_000
  claim ieee.answer(format, rounding, ieee.sum(product, addend, rounding)) == ieee.answer(
    format,
    rounding,
    ieee.fused(decode(format, a), decode(format, b), decode(format, c), rounding),
  )

  aligned_operand(format, a, x, 62)
  aligned_operand(format, b, y, 62)
  aligned_operand(format, c, z, 60)
  wide_product(x.significand, y.significand)
  scaled_product(
    number(format.is_negative(a), x),
    decode(format, a),
    number(format.is_negative(b), y),
    decode(format, b),
  )
  shift_of_sum(decode(format, c).exponent - z.exponent, 64)
  scaled_sum(
    arithmetic,
    product,
    ieee.product(decode(format, a), decode(format, b)),
    addend,
    decode(format, c),
  )
}

proof fn top_word_stands_for_sum(
  arithmetic: Arithmetic,
  is_negative: Bool,
  magnitude: i128,
  exponent: Int,
) {
  spec excess = u64(magnitude >> 63).bit_width()
  spec short = shift_sticky_wide(magnitude, excess)

  require magnitude > 0

  claim short > 0
  claim ieee.answer(
    arithmetic.format,
    arithmetic.rounding,
    finite(is_negative, short, exponent + excess),
  ) == ieee.answer(arithmetic.format, arithmetic.rounding, finite(is_negative, magnitude, exponent))

  wide_sticky_stands_for(magnitude, excess)
  answers_alike(
    arithmetic,
    finite(is_negative, short, exponent + excess),
    finite(is_negative, magnitude, exponent),
  )
}

proof fn sign_changes(format: Format, a: Bits) {
  spec x = decode(format, a)

  require is_pattern(format, a)

  claim is_pattern(format, a ^ format.sign_bit())
  claim decode(format, a ^ format.sign_bit()) == Number { ..x, is_negative: not x.is_negative }
  claim a ^ format.sign_bit()
    == if x.is_negative { a - format.sign_bit() } else { a + format.sign_bit() }
  claim format.magnitude(a) == if x.is_negative { a - format.sign_bit() } else { a }

  other = a ^ format.sign_bit()
  prove is_pattern(format, other)
    and format.magnitude(other) == format.magnitude(a)
    and format.fraction(other) == format.fraction(a)
    and format.is_negative(other) != format.is_negative(a) by bits
  prove other
    == if format.is_negative(a) { a - format.sign_bit() } else { a + format.sign_bit() } by bits
  prove format.magnitude(a) == if format.is_negative(a) { a - format.sign_bit() } else { a } by bits
  operand(format, a)
  operand(format, other)
}

proof fn sign_is_copied(format: Format, a: Bits, b: Bits) {
  require is_pattern(format, a), is_pattern(format, b)

  claim format.magnitude(a) | format.sign(b)
    == if format.is_negative(a) == format.is_negative(b) {
      a
    } else {
      a ^ format.sign_bit()
    } by bits
}

proof fn encoding_fits(format: Format, is_negative: Bool, field: Int, fraction: Int) {
  require 0 <= field <= ieee.top_field(format), 0 <= fraction < 1 << format.fraction_bits
  claim field + fraction <= ieee.encode(format, is_negative, field, fraction) < 1 << format.width()
}

pub proof fn answer_fits(format: Format, rounding: Rounding, exact: Number) {
  require exact.significand >= 0
  claim 0 <= ieee.answer(format, rounding, exact).bits < 1 << format.width()

  (sign, n, top) = (exact.is_negative, exact.significand, ieee.top_field(format))
  encoding_fits(format, sign, top, 0)
}

proof fn result_fits(arithmetic: Arithmetic, operation: Operation, a: Bits, b: Bits, c: Bits) {
  spec format = arithmetic.format
  spec rounding = arithmetic.rounding

  require is_pattern(format, a), is_pattern(format, b), is_pattern(format, c)

  claim ieee.apply(format, rounding, operation, a, b, c).bits < 1 << format.width()

  (x, y, z) = (decode(format, a), decode(format, b), decode(format, c))
  operand(format, c)
  if operation == :sqrt { answer_fits(format, rounding, ieee.root(x)) }
}
