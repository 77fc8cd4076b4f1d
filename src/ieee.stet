// What IEEE 754 asks for, in whole numbers of any size. Claims hold the arithmetic to this, so it
// mustn't call any of the program's own functions.
import ./format { Format }

pub type Class = finite | infinite | quiet_nan | signaling_nan

// A finite number's magnitude is significand * 2^exponent.
pub spec data Number { class: Class, is_negative: Bool, significand: Int, exponent: Int }

pub spec fn Number.is_nan(self) -> Bool { @class is :quiet_nan | :signaling_nan }
pub spec fn Number.is_zero(self) -> Bool { @class == :finite and @significand == 0 }

pub spec fn max_exponent(format: Format) -> Int { (1 << (format.exponent_bits - 1)) - 1 }
pub spec fn top_field(format: Format) -> Int { (1 << format.exponent_bits) - 1 }

pub spec fn is_pattern(format: Format, bits: u64) -> Bool {
  bits < 1 << (1 + format.exponent_bits + format.fraction_bits)
}

pub spec fn decode(format: Format, bits: u64) -> Number {
  opaque

  hidden_bit = 1 << format.fraction_bits
  (head, fraction) = (Int(bits) / hidden_bit, Int(bits) % hidden_bit)
  field = head % (1 << format.exponent_bits)
  class: Class = if field < top_field(format) {
    :finite
  } else if fraction == 0 {
    :infinite
  } else if 2 * fraction >= hidden_bit {
    :quiet_nan
  } else {
    :signaling_nan
  }

  Number {
    class,
    is_negative: head > top_field(format),
    significand: if field == 0 { fraction } else { hidden_bit + fraction },
    exponent: max(field, 1) - max_exponent(format) - format.fraction_bits,
  }
}
