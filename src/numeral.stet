// Numbers as text, in C's decimal and hexadecimal notations.
import big { Integer, Nat }
import ./arithmetic
import ./format { Bits, Format, Scaled, binary64 }
import ./ieee { Number }
import ./rounding { Outcome, round }

// A number from a formula, with enough bits to be rounded correctly into any format.
pub type Constant = zero | ordinary(Positive) | infinity | nan

pub type Positive = Scaled where it.significand > 0

pub spec fn Constant.number(self) -> Number {
  match self {
    :zero => ieee.special(:finite, false)
    :ordinary(size) => Number {
      class: :finite,
      is_negative: false,
      significand: size.significand,
      exponent: size.exponent,
    }
    :infinity => ieee.special(:infinite, false)
    :nan => ieee.special(:quiet_nan, false)
  }
}

// Reads a number with no sign, such as 3, 0.1, 1e-5, 0x1.8p+3, inf, infinity or nan.
pub fn parse(text: Str) -> Constant? {
  lower = text.lower_ascii()
  if lower == "inf" or lower == "infinity" { return :infinity }
  if lower == "nan" { return :nan }

  is_hex = lower.starts_with("0x")
  (mantissa, exponent_text) = if is_hex { lower[2..].cut('p') } else { lower.cut('e') }
  exponent = Int(try i32.of(try (exponent_text else "0").to_int()))
  (whole, after_point) = mantissa.cut('.')
  fraction = after_point else ""
  digit_text = "{whole}{fraction}"
  digits = try Nat.parse_radix(digit_text, if is_hex { 16 } else { 10 }, digit_text.size)
  if digits.is_zero() { return :zero }

  :ordinary(
    if is_hex {
      from_ratio(digits, Nat.from_u64(1), exponent - 4 * fraction.size)
    } else {
      from_decimal(digits, exponent - fraction.size)
    }
  )
}

// Reads a decimal or hex number that has no sign, point or exponent.
pub fn parse_integer(text: Str) -> Integer? {
  lower = text.lower_ascii()
  (digits, radix) = if lower.starts_with("0x") { (lower[2..], 16) } else { (lower[..], 10) }
  (try Nat.parse_radix(digits, radix, digits.size)).to_integer()
}

// Converts digits * 10^power.
fn from_decimal(digits: Nat, power: Int) -> Scaled {
  // These are far outside every format, so any number that's as far out rounds the same way, and
  // the power needn't be computed.
  if power > 400 { return Scaled { significand: 1, exponent: 2000 } }
  if power + digits.bit_length() < -400 { return Scaled { significand: 1, exponent: -2000 } }

  five = Nat.from_u64(5)
  from_ratio(digits.mul(five.pow(max(power, 0))), five.pow(max(-power, 0)), power)
}

// Converts top / bottom * 2^exponent to 62 or 63 bits, of which the lowest is sticky.
fn from_ratio(top: Nat, bottom: Nat, exponent: Int) -> Scaled {
  shift = 62 + bottom.bit_length() - top.bit_length()
  division = top.shl(max(shift, 0)).div_rem(bottom.shl(max(-shift, 0))) else panic("bottom is 0")
  quotient = division.quotient.to_u64() else panic("the shift leaves at most 63 bits")
  Scaled {
    significand: quotient | u64(not division.remainder.is_zero()),
    exponent: exponent - shift,
  }
}

// Rounds to nearest whatever the run's rounding mode is, as a compiler does.
pub fn Constant.in_format(self, format: Format) -> Outcome {
  claim ieee.answer(format, :nearest, @number()).matches(result)
  claim ieee.is_pattern(format, result.bits)

  match self {
    :zero => Outcome { bits: 0 }
    :ordinary(number) => round(format, :nearest, 0, number)
    :infinity => Outcome { bits: format.infinity() }
    :nan => Outcome { bits: format.quiet_nan() }
  }
}

// Returns the shortest decimal that reads back as this value in binary64, and so in its own format.
pub fn decimal(format: Format, x: Bits) -> Text {
  with_sign(format, x, number => {
    text = "{F64.from_bits(round(binary64, :nearest, 0, number).bits)}"
    if text.has('.') or text.has('e') { text } else { "{text}.0" }  // C mustn't see an integer.
  })
}

// Returns the exact value, as in 0x1.8p+3.
pub fn hexadecimal(format: Format, x: Bits) -> Text {
  with_sign(format, x, number => {
    aligned = number.with_top_bit(52)
    exponent = aligned.exponent + 52
    var fraction = binary64.fraction(aligned.significand).hex(13)
    while fraction.ends_with("0") { _ = fraction.pop() }
    point = if fraction.is_empty() { "" } else { "." }
    "0x1{point}{fraction}p{if exponent < 0 { "" } else { "+" }}{exponent}"
  })
}

pub fn bit_pattern(format: Format, x: Bits) -> Text { "0x{x.hex(format.width().ceil_div(4))}" }

fn with_sign(format: Format, x: Bits, ordinary_text: fn(Scaled) -> Text) -> Text {
  sign = if format.is_negative(x) { "-" } else { "" }
  if format.is_signaling(x) { return "{sign}snan" }
  if format.is_nan(x) { return "{sign}nan" }
  if format.is_infinite(x) { return "{sign}inf" }
  if format.is_zero(x) { return "{sign}0.0" }
  "{sign}{ordinary_text(format.unpack(x))}"
}
