// Why `round` gives what IEEE 754 asks for.
part of rounding

pub proof fn sticky_stands_for(n: u64, count: Int) {
  require n < 1 << 63, count >= 0
  claim stands_for(shift_sticky(n, count), n, 1 << count)
}

proof fn shift_is_to_whole(n: u64, count: Int, is_negative: Bool, rounding: Rounding) {
  require n < 1 << 63, 1 <= count <= 62
  claim shift_rounding(n, count, direction_of(rounding, is_negative))
    == ieee.to_whole(n, count, is_negative, rounding)
  claim (n.trailing_zeros() >= count) == ieee.is_whole(n, count)
}

// The significand of a number in this binade, once it's been moved down to be a subnormal's.
spec fn kept(format: Format, n: u64, binade: Int) -> u64 {
  require n < 1 << 63

  if binade >= format.min_exponent() {
    n
  } else {
    shift_sticky(n, min(format.min_exponent() - binade, 63))
  }
}

// Rounds a number whose top bit is bit 62, and has the exponent `binade`, with no early exits.
spec fn in_steps(format: Format, direction: Direction, sign: Bits, n: u64, binade: Int) -> Outcome {
  require n < 1 << 63

  extra_bits = 62 - format.fraction_bits
  carry = Int(shift_rounding(n, extra_bits, direction) == 2 << format.fraction_bits)
  units = shift_rounding(kept(format, n, binade), extra_bits, direction)
  is_exact = kept(format, n, binade).trailing_zeros() >= extra_bits
  assembled(format, direction, sign, units, is_exact, binade, carry)
}

pub spec fn assembled(
  format: Format,
  direction: Direction,
  sign: Bits,
  units: u64,
  is_exact: Bool,
  binade: Int,
  carry: Int,
) -> Outcome {
  if binade > format.bias() { return overflowed(format, direction, sign) }

  magnitude = (max(binade - format.min_exponent(), 0) << format.fraction_bits) + units
  if magnitude >= format.infinity() { return overflowed(format, direction, sign) }

  is_tiny = binade + carry < format.min_exponent()
  Outcome {
    bits: sign | u64(magnitude),
    flags: if is_exact { 0 } else if is_tiny { underflow | inexact } else { inexact },
  }
}

pub spec fn is_in_range(format: Format, units: u64, binade: Int, carry: Int) -> Bool {
  hidden_bit = 1 << format.fraction_bits
  0 <= carry <= 1
    and if binade >= format.min_exponent() {
      hidden_bit <= units <= 2 * hidden_bit and carry == Int(units == 2 * hidden_bit)
    } else {
      units <= hidden_bit
    }
}

proof fn units_are_in_range(format: Format, direction: Direction, n: u64, binade: Int) {
  spec extra_bits = 62 - format.fraction_bits
  spec full = shift_rounding(n, extra_bits, direction)

  require 1 << 62 <= n < 1 << 63

  claim full <= 2 << format.fraction_bits and format.min_normal() < format.infinity()
  claim kept(format, n, binade) < 1 << 63
  claim is_in_range(
    format,
    shift_rounding(kept(format, n, binade), extra_bits, direction),
    binade,
    Int(full == 2 << format.fraction_bits),
  )
}

proof fn sign_is_added(format: Format, sign: Bits, magnitude: Bits) {
  require sign == format.sign(sign), magnitude < format.sign_bit()
  claim sign | magnitude == magnitude + if sign != 0 { format.sign_bit() } else { 0 }
}

proof fn fields_are_added(format: Format, sign: Bits, field: Int, fraction: Int) {
  spec magnitude = (field << format.fraction_bits) + fraction

  require sign == format.sign(sign),
    0 <= field <= ieee.top_field(format),
    0 <= fraction < 1 << format.fraction_bits

  claim 0 <= magnitude < format.sign_bit()
    and (magnitude >= format.infinity()) == (field == ieee.top_field(format))
  claim ieee.encode(format, sign != 0, field, fraction) == sign | u64(magnitude)

  sign_is_added(format, sign, u64(magnitude))
  shift_of_sum(format.exponent_bits, format.fraction_bits)
}

proof fn overflow_is_right(format: Format, sign: Bits) {
  spec infinity = ieee.encode(format, sign != 0, ieee.top_field(format), 0)

  require sign == format.sign(sign)

  claim sign | format.infinity() == infinity and sign | format.max_finite() == infinity - 1
  claim format.bias() == ieee.max_exponent(format)
    and ieee.top_field(format) == 2 * format.bias() + 1
}

pub proof fn assembled_is_packed(
  format: Format,
  rounding: Rounding,
  sign: Bits,
  units: u64,
  is_exact: Bool,
  binade: Int,
  carry: Int,
) {
  require sign == format.sign(sign), is_in_range(format, units, binade, carry)
  claim ieee.pack(format, rounding, sign != 0, ieee.Rounded {
    units,
    is_exact,
    binade: binade + carry,
  })
    .matches(
      assembled(format, direction_of(rounding, sign != 0), sign, units, is_exact, binade, carry)
    )

  overflow_is_right(format, sign)
  if binade <= format.bias() {
    hidden_bit = 1 << format.fraction_bits
    below = max(binade - format.min_exponent(), 0)
    extra = if units < hidden_bit { 0 } else if units < 2 * hidden_bit { 1 } else { 2 }
    prove units % hidden_bit == units - extra * hidden_bit
    fields_are_added(format, sign, below + extra, units % hidden_bit)
  }
}

proof fn in_steps_is_right(format: Format, rounding: Rounding, sign: Bits, n: u64, exponent: Int) {
  require 1 << 62 <= n < 1 << 63, sign == format.sign(sign)
  claim ieee.round(format, rounding, sign != 0, n, exponent)
    .matches(in_steps(format, direction_of(rounding, sign != 0), sign, n, exponent + 62))

  (direction, extra_bits, binade) =
    (direction_of(rounding, sign != 0), 62 - format.fraction_bits, exponent + 62)
  shortfall = max(format.min_exponent() - binade, 0)
  short = kept(format, n, binade)
  sticky.top_place_is(n, 62)
  sticky_stands_for(n, min(shortfall, 63))
  sticky.same_whole(short, n, shortfall, extra_bits, sign != 0, rounding)
  units_are_in_range(format, direction, n, binade)
  shift_is_to_whole(n, extra_bits, sign != 0, rounding)
  shift_is_to_whole(short, extra_bits, sign != 0, rounding)
  carry = Int(shift_rounding(n, extra_bits, direction) == 2 << format.fraction_bits)
  assembled_is_packed(
    format,
    rounding,
    sign,
    shift_rounding(short, extra_bits, direction),
    short.trailing_zeros() >= extra_bits,
    binade,
    carry,
  )
}
