// The floats that hold a narrow format's values, and each operation's result before it's rounded.
//
// A carrier has over twice the format's precision and range, so it never overflows or underflows,
// and its own rounding never shows (Roux, "Innocuous double rounding of basic arithmetic
// operations").
import ./format { Bits, Format, binary32, binary64 }

pub trait Carrier {
  // The widest format that can be carried.
  const widest: Format
  const precision: Int

  // Whether quotients and roots take the processor so long that it pays to improve an estimate.
  const divides_slowly: Bool

  // The carrier's own format, and a value's bits in it. All NaNs have the same.
  const layout: Format
  pattern(self) -> Bits uses nothing

  has_same_bits(self, other: Self) -> Bool uses nothing

  // Takes a sum that was rounded to nearest, and its error, and rounds it to odd instead. The last
  // bit is then sticky, so that it can be rounded again.
  to_odd(self, error: Self) -> Self uses nothing
}

pub F32 is Carrier {
  widest = Format { exponent_bits: 6, fraction_bits: 10 }
  precision = 24
  divides_slowly = false
  layout = binary32

  inline fn pattern(self) -> Bits { @bits() }
  inline fn has_same_bits(self, other: F32) -> Bool { @bits() == other.bits() }

  inline fn to_odd(self, error: F32) -> F32 {
    odd = F32.from_bits((@bits() -% u32((error < 0.0) != (self < 0.0))) | 1)
    if error.abs() > 0.0 { odd } else { self }
  }
}

pub F64 is Carrier {
  widest = Format { exponent_bits: 9, fraction_bits: 24 }
  precision = 53
  divides_slowly = true
  layout = binary64

  inline fn pattern(self) -> Bits { @bits() }
  inline fn has_same_bits(self, other: F64) -> Bool { @bits() == other.bits() }

  inline fn to_odd(self, error: F64) -> F64 {
    odd = F64.from_bits((@bits() -% u64((error < 0.0) != (self < 0.0))) | 1)
    if error.abs() > 0.0 { odd } else { self }
  }
}

pub fn can_carry<T: Carrier>(format: Format) -> Bool { format.fits_in(T.widest) }

// A result in the carrier, which rounds to the format as the true one does. If the operation is a
// sum, that may have lost a whole term, so the terms are kept too.
pub data Exact<T> { value: T, terms: (T, T)? = none, has_zero_divisor: Bool = false }

pub inline fn Exact.of<T: Plain>(value: T) -> Exact<T> { Exact { value } }

pub inline fn sum<T: Float + Ordered>(x: T, y: T) -> Exact<T> {
  Exact { value: x + y, terms: (x, y) }
}

pub inline fn quotient<T: Float + Ordered>(x: T, y: T) -> Exact<T> {
  Exact { value: x / y, has_zero_divisor: y == 0.0 }
}

// Divides one ordinary value by another. The correction makes a quotient exact if it can be, and
// leaves any other too close to the truth to round differently.
pub inline fn by_reciprocal<T: Float + Ordered>(x: T, y: T, reciprocal: T) -> Exact<T> {
  Exact.of(corrected(x * reciprocal, x, y, reciprocal))
}

inline fn corrected<T: Float + Ordered>(estimate: T, x: T, y: T, reciprocal: T) -> T {
  (-estimate).mul_add(y, x).mul_add(reciprocal, estimate)
}

// `near` is 1 / y to 10 bits. Newton's method makes that 20, and each correction adds 20 more.
pub inline fn refined_quotient<T: Float + Ordered>(x: T, y: T, near: T) -> Exact<T> {
  reciprocal = corrected(near, T(1.0), y, near)
  Exact.of(corrected(corrected(x * reciprocal, x, y, reciprocal), x, y, reciprocal))
}

// The same for a root, where `near` is that to 11 bits, and `slope` is 1 / (2 * near).
pub inline fn refined_root<T: Float + Ordered>(x: T, near: T, slope: T) -> Exact<T> {
  first = x.mul_add(slope, near * 0.5)
  half_reciprocal = first.mul_add(slope * slope * -2.0, slope * 2.0)
  second = corrected(first, x, first, half_reciprocal)
  Exact.of(corrected(second, x, second, half_reciprocal))
}

// The product is exact, but it has too many bits for the sum to be rounded twice. The sum's error
// is from Knuth's 2Sum.
pub inline fn fused<T: Carrier + Float + Ordered>(x: T, y: T, z: T) -> Exact<T> {
  product = x * y
  total = product + z
  z_part = total - product
  Exact.of(total.to_odd((product - (total - z_part)) + (z - z_part)))
}

pub inline fn Exact.differs_from<T: Float + Ordered>(self, rounded: T) -> Bool {
  (x, y) = @terms else return rounded != @value

  // Taking away the larger term is exact, whichever that is.
  (rounded - x != y) | (rounded - y != x)
}
