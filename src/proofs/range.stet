// Why an end is still a number once it's been rounded.
part of range

spec fn is_number(format: Format, bits: Int) -> Bool {
  0 <= bits < 1 << format.width() and signed(format, bits).abs() <= format.infinity()
}

proof fn has_no_nan(format: Format, rounding: Rounding, end: End) {
  spec bits = ieee.answer(format, rounding, end.number()).bits
  spec sign = if end.is_negative { format.sign_bit() } else { 0 }
  claim is_number(format, bits)
  claim if end.size == :zero { bits == sign }
  claim if end.size == :infinity { bits == sign + format.infinity() }

  encodes(format, end.is_negative, 0, 0)
  encodes(format, end.is_negative, ieee.top_field(format), 0)
  if end.size is :ordinary(size) {
    rounds_to_number(format, rounding, end.is_negative, size.significand, size.exponent)
  }
}

proof fn rounds_to_number(
  format: Format,
  rounding: Rounding,
  is_negative: Bool,
  n: Int,
  exponent: Int,
) {
  require n > 0
  claim is_number(format, ieee.round(format, rounding, is_negative, n, exponent).bits)

  unfold ieee.round(format, rounding, is_negative, n, exponent)
  binade = ieee.top_place(n) + exponent
  last_place = max(binade, 1 - ieee.max_exponent(format)) - format.fraction_bits
  unlimited = ieee.to_whole(n, ieee.top_place(n) - format.fraction_bits, is_negative, rounding)
  packs_a_number(format, rounding, is_negative, ieee.Rounded {
    units: ieee.to_whole(n, last_place - exponent, is_negative, rounding),
    is_exact: ieee.is_whole(n, last_place - exponent),
    binade: binade + Int(unlimited == 2 << format.fraction_bits),
  })
}

proof fn packs_a_number(
  format: Format,
  rounding: Rounding,
  is_negative: Bool,
  rounded: ieee.Rounded,
) {
  require rounded.units >= 0
  claim is_number(format, ieee.pack(format, rounding, is_negative, rounded).bits)

  encodes(format, is_negative, ieee.top_field(format), 0)
  if rounded.binade <= ieee.max_exponent(format) {
    hidden_bit = 1 << format.fraction_bits
    field = if rounded.units < hidden_bit {
      0
    } else {
      max(rounded.binade + ieee.max_exponent(format), 1)
    }

    encodes(format, is_negative, field, rounded.units % hidden_bit)
  }
}

proof fn encodes(format: Format, is_negative: Bool, field: Int, fraction: Int) {
  spec magnitude = field * (1 << format.fraction_bits) + fraction

  require 0 <= field <= ieee.top_field(format), 0 <= fraction < 1 << format.fraction_bits

  claim ieee.encode(format, is_negative, field, fraction)
    == magnitude + if is_negative { format.sign_bit() } else { 0 }
  claim format.infinity() == ieee.top_field(format) * (1 << format.fraction_bits)
  claim if field < ieee.top_field(format) { magnitude < format.infinity() }
}
