// Binary floating-point formats of any width up to binary64's, laid out as in IEEE 754: a sign, a
// biased exponent and a fraction, with subnormals, two zeros, two infinities and NaNs.
import ./ieee

pub type ExponentBits = Int where 2 <= it <= 11
pub type FractionBits = Int where 1 <= it <= 52

// A value is its bit pattern, in the low bits of a u64. It only has a meaning beside its Format.
pub type Bits = u64

pub data Format { exponent_bits: ExponentBits, fraction_bits: FractionBits }

pub const binary16 = Format { exponent_bits: 5, fraction_bits: 10 }
pub const bfloat16 = Format { exponent_bits: 8, fraction_bits: 7 }
pub const binary32 = Format { exponent_bits: 8, fraction_bits: 23 }
pub const binary64 = Format { exponent_bits: 11, fraction_bits: 52 }

table Standard | format: Format {
  binary16     | binary16
  bfloat16     | bfloat16
  binary32     | binary32
  binary64     | binary64
}

// Reads a standard name, or one such as e4m3, which has 4 bits of exponent and 3 of fraction.
pub fn Format.from_name(name: Str) -> Format? {
  if Standard.from_name(name) is some(standard) { return standard.format }

  (exponent, fraction) = (try name.strip_prefix("e")).cut('m')
  Format {
    exponent_bits: try ExponentBits.of(try exponent.parse_digits(10)),
    fraction_bits: try FractionBits.of(try (try fraction).parse_digits(10)),
  }
}

pub fn Format.name(self) -> Text {
  for standard in Standard.all {
    if standard.format == self { return "{standard.name}" }
  }

  "e{@exponent_bits}m{@fraction_bits}"
}

pub fn Format.width(self) -> Int { 1 + @exponent_bits + @fraction_bits }

// Says whether neither field is wider than the other format's.
pub fn Format.fits_in(self, other: Format) -> Bool {
  @exponent_bits <= other.exponent_bits and @fraction_bits <= other.fraction_bits
}

// The bias is also the exponent of the largest finite values.
pub fn Format.bias(self) -> Int { (1 << (@exponent_bits - 1)) - 1 }

// The exponent of the smallest normal value.
pub fn Format.min_exponent(self) -> Int { 1 - @bias() }

pub fn Format.sign_bit(self) -> Bits { u64(1) << (@exponent_bits + @fraction_bits) }
pub fn Format.all_bits(self) -> Bits { @sign_bit() | (@sign_bit() - 1) }
pub fn Format.min_normal(self) -> Bits { u64(1) << @fraction_bits }
pub fn Format.one(self) -> Bits { u64(@bias()) << @fraction_bits }
pub fn Format.infinity(self) -> Bits { @sign_bit() - @min_normal() }
pub fn Format.max_finite(self) -> Bits { @infinity() - 1 }
pub fn Format.quiet_nan(self) -> Bits { @infinity() | (@min_normal() >> 1) }

// The exponent field of the infinities, which has every bit set.
pub fn Format.top_field(self) -> u64 { (u64(1) << @exponent_bits) - 1 }

pub fn Format.sign(self, x: Bits) -> Bits { x & @sign_bit() }
pub fn Format.magnitude(self, x: Bits) -> Bits { x & (@sign_bit() - 1) }
pub fn Format.exponent_field(self, x: Bits) -> Int { Int(@magnitude(x) >> @fraction_bits) }
pub fn Format.fraction(self, x: Bits) -> u64 { x & (@min_normal() - 1) }

pub fn Format.is_negative(self, x: Bits) -> Bool { @sign(x) != 0 }
pub fn Format.is_zero(self, x: Bits) -> Bool { @magnitude(x) == 0 }
pub fn Format.is_finite(self, x: Bits) -> Bool { @magnitude(x) < @infinity() }
pub fn Format.is_infinite(self, x: Bits) -> Bool { @magnitude(x) == @infinity() }
pub fn Format.is_nan(self, x: Bits) -> Bool { @magnitude(x) > @infinity() }
pub fn Format.is_signaling(self, x: Bits) -> Bool { @infinity() < @magnitude(x) < @quiet_nan() }

// Says whether a value is finite and isn't zero.
pub fn Format.is_ordinary(self, x: Bits) -> Bool { 0 < @magnitude(x) < @infinity() }

// The number significand * 2^exponent.
pub data Scaled { significand: u64, exponent: Int }

// Returns the magnitude of a finite value.
pub inline fn Format.unpack(self, x: Bits) -> Scaled {
  field = @exponent_field(x)
  hidden_bit = if field == 0 { 0 } else { @min_normal() }
  Scaled {
    significand: hidden_bit | @fraction(x),
    exponent: max(field, 1) - @bias() - @fraction_bits,
  }
}

// Each bit pattern is read as IEEE 754 reads it.
pub proof fn reads_as_ieee(format: Format, x: Bits) {
  spec number = ieee.decode(format, x)

  require ieee.is_pattern(format, x)

  claim format.is_nan(x) == number.is_nan()
  claim format.is_signaling(x) == (number.class == :signaling_nan)
  claim format.is_infinite(x) == (number.class == :infinite)
  claim format.is_finite(x) == (number.class == :finite)
  claim format.is_zero(x) == number.is_zero()
  claim format.is_ordinary(x) == (number.class == :finite and number.significand > 0)
  claim format.is_negative(x) == number.is_negative
  claim format.unpack(x).significand == number.significand
  claim format.unpack(x).exponent == number.exponent

  unfold ieee.decode(format, x)
}

// Returns the same number with its highest set bit at the given position, which can't be lower.
pub inline fn Scaled.with_top_bit(self, position: Int) -> Scaled {
  claim result.exponent <= @exponent
    and result.significand == @significand * (1 << (@exponent - result.exponent))
  claim result.exponent == @exponent - (position + 1 - @significand.bit_width())
  claim if @significand > 0 { 1 << position <= result.significand < 2 << position }

  shift = position + 1 - @significand.bit_width()
  Scaled { significand: @significand << shift, exponent: @exponent - shift }
}

// Returns the exponent of the lowest set bit.
pub fn Scaled.lowest_place(self) -> Int { @exponent + @significand.trailing_zeros() }

// The same as `F64(n)`, in steps that every vector unit has.
pub inline fn small_to_f64(n: u64) -> F64 {
  require n < 1 << 52

  offset = F64(1 << 52)
  F64.from_bits(offset.bits() | n) - offset
}
