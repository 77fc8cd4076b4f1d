// Why an end is still a number once it's been rounded.
part of range

spec fn is_number(format: Format, bits: Int) -> Bool {
  0 <= bits < 1 << format.width() and signed(format, bits).abs() <= format.infinity()
}

proof fn has_no_nan(format: Format, rounding: Rounding, end: End) {
  spec bits = ieee.answer(format, rounding, end.number()).bits
  spec sign = if end.is_negative { format.sign_bit() } else { 0 }
  claim is_number(format, bits)
  claim if end.size == :zero { bits == sign }
  claim if end.size == :infinity { bits == sign + format.infinity() }

  encodes(format, end.is_negative, ieee.top_field(format), 0)
}

proof fn encodes(format: Format, is_negative: Bool, field: Int, fraction: Int) {
  spec magnitude = field * (1 << format.fraction_bits) + fraction

  require 0 <= field <= ieee.top_field(format), 0 <= fraction < 1 << format.fraction_bits

  claim ieee.encode(format, is_negative, field, fraction)
    == magnitude + if is_negative { format.sign_bit() } else { 0 }
  claim format.infinity() == ieee.top_field(format) * (1 << format.fraction_bits)
  claim if field < ieee.top_field(format) { magnitude < format.infinity() }
}
