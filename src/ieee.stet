// What IEEE 754 asks for, in whole numbers of any size. Claims hold the arithmetic to this, so it
// mustn't call any of the program's own functions.
import ./arithmetic { Operation }
import ./format { Format }
import ./rounding {
  Flags, Outcome, Rounding, divide_by_zero, inexact, invalid, overflow, underflow,
}

pub type Class = finite | infinite | quiet_nan | signaling_nan

// A finite number's magnitude is significand * 2^exponent.
pub spec data Number { class: Class, is_negative: Bool, significand: Int, exponent: Int }

pub spec fn Number.is_nan(self) -> Bool { @class is :quiet_nan | :signaling_nan }
pub spec fn Number.is_zero(self) -> Bool { @class == :finite and @significand == 0 }

pub spec fn max_exponent(format: Format) -> Int { (1 << (format.exponent_bits - 1)) - 1 }
pub spec fn top_field(format: Format) -> Int { (1 << format.exponent_bits) - 1 }

pub spec fn is_pattern(format: Format, bits: u64) -> Bool {
  bits < 1 << (1 + format.exponent_bits + format.fraction_bits)
}

pub spec fn decode(format: Format, bits: u64) -> Number {
  opaque

  hidden_bit = 1 << format.fraction_bits
  (head, fraction) = (Int(bits) / hidden_bit, Int(bits) % hidden_bit)
  field = head % (1 << format.exponent_bits)
  class: Class = if field < top_field(format) {
    :finite
  } else if fraction == 0 {
    :infinite
  } else if 2 * fraction >= hidden_bit {
    :quiet_nan
  } else {
    :signaling_nan
  }

  Number {
    class,
    is_negative: head > top_field(format),
    significand: if field == 0 { fraction } else { hidden_bit + fraction },
    exponent: max(field, 1) - max_exponent(format) - format.fraction_bits,
  }
}

// A result's bits, and the flags that it raises.
pub spec data Answer { bits: Int, flags: Flags = 0 }

pub spec fn Answer.matches(self, outcome: Outcome) -> Bool {
  @bits == outcome.bits and @flags == outcome.flags
}

pub spec fn Answer.outcome(self) -> Outcome {
  Outcome { bits: if 0 <= @bits < 1 << 64 { u64(@bits) } else { 0 }, flags: @flags }
}

pub spec fn encode(format: Format, is_negative: Bool, field: Int, fraction: Int) -> Int {
  head = field + if is_negative { 1 << format.exponent_bits } else { 0 }
  head * (1 << format.fraction_bits) + fraction
}

// The position of a number's highest set bit.
pub spec fn top_place(n: Int) -> Int {
  opaque

  claim result >= 0
  claim if n > 0 { 1 << result <= n < 1 << (result + 1) }

  if n <= 1 { 0 } else { top_place(n / 2) + 1 }
}

// Divides a magnitude by 2^places, and rounds it to a whole number.
pub spec fn to_whole(n: Int, places: Int, is_negative: Bool, rounding: Rounding) -> Int {
  opaque

  claim if n >= 0 { result >= 0 }

  if places <= 0 { return n * (1 << -places) }

  unit = 1 << places
  (below, rest) = (n / unit, n % unit)
  goes_up = match rounding {
    :nearest => 2 * rest > unit or (2 * rest == unit and below % 2 == 1)
    :zero => false
    :up => rest > 0 and not is_negative
    :down => rest > 0 and is_negative
  }

  below + Int(goes_up)
}

pub spec fn is_whole(n: Int, places: Int) -> Bool {
  opaque

  places <= 0 or n % (1 << places) == 0
}

// Rounds the magnitude n * 2^exponent, which isn't zero.
pub spec fn round(
  format: Format,
  rounding: Rounding,
  is_negative: Bool,
  n: Int,
  exponent: Int,
) -> Answer {
  opaque

  binade = top_place(n) + exponent
  last_place = max(binade, 1 - max_exponent(format)) - format.fraction_bits

  // Overflow and tininess are judged by the result that an unlimited exponent would give.
  unlimited = to_whole(n, top_place(n) - format.fraction_bits, is_negative, rounding)
  pack(format, rounding, is_negative, Rounded {
    units: to_whole(n, last_place - exponent, is_negative, rounding),
    is_exact: is_whole(n, last_place - exponent),
    binade: binade + Int(unlimited == 2 << format.fraction_bits),
  })
}

// A magnitude as a count of its last place, and the exponent that it would have with no limits.
pub spec data Rounded { units: Int, is_exact: Bool, binade: Int }

pub spec fn pack(
  format: Format,
  rounding: Rounding,
  is_negative: Bool,
  rounded: Rounded,
) -> Answer {
  Rounded { units, is_exact, binade } = rounded
  hidden_bit = 1 << format.fraction_bits
  if binade > max_exponent(format) {
    stops_short = rounding == :zero or rounding == if is_negative { :up } else { :down }
    infinity = encode(format, is_negative, top_field(format), 0)
    return Answer { bits: infinity - Int(stops_short), flags: overflow | inexact }
  }

  is_tiny = binade < 1 - max_exponent(format)
  field = if units < hidden_bit { 0 } else { max(binade + max_exponent(format), 1) }
  Answer {
    bits: encode(format, is_negative, field, units % hidden_bit),
    flags: if is_exact { 0 } else if is_tiny { underflow | inexact } else { inexact },
  }
}

// An operation that has no answer gives this, since both come out as a quiet NaN and raise invalid.
spec fn undefined() -> Number { special(:signaling_nan, false) }

pub spec fn special(class: Class, is_negative: Bool) -> Number {
  Number { class, is_negative, significand: 0, exponent: 0 }
}

// Fits an exact result into a format.
pub spec fn answer(format: Format, rounding: Rounding, exact: Number) -> Answer {
  Number { class, is_negative, significand, exponent } = exact
  nan = encode(format, false, top_field(format), 1 << (format.fraction_bits - 1))
  match class {
    :finite if significand == 0 => Answer { bits: encode(format, is_negative, 0, 0) }
    :finite => round(format, rounding, is_negative, significand, exponent)
    :infinite => Answer { bits: encode(format, is_negative, top_field(format), 0) }
    :quiet_nan => Answer { bits: nan }
    :signaling_nan => Answer { bits: nan, flags: invalid }
  }
}

// What an operation gives if one of these is a NaN.
spec fn nan_from(x: Number, y: Number) -> Number {
  signals = x.class == :signaling_nan or y.class == :signaling_nan
  if signals { undefined() } else { special(:quiet_nan, false) }
}

// A finite number, in units of 2^exponent.
pub spec fn Number.in_units(self, exponent: Int) -> Int {
  require exponent <= @exponent

  magnitude = @significand * (1 << (@exponent - exponent))
  if @is_negative { -magnitude } else { magnitude }
}

pub spec fn sum(x: Number, y: Number, rounding: Rounding) -> Number {
  signs_differ = x.is_negative != y.is_negative
  if x.is_nan() or y.is_nan() { return nan_from(x, y) }
  if x.class == :infinite {
    return if y.class == :infinite and signs_differ { undefined() } else { x }
  }

  if y.class == :infinite { return y }

  exponent = min(x.exponent, y.exponent)
  total = x.in_units(exponent) + y.in_units(exponent)
  zero_is_negative = if signs_differ { rounding == :down } else { x.is_negative }
  Number {
    class: :finite,
    is_negative: total < 0 or (total == 0 and zero_is_negative),
    significand: max(total, -total),
    exponent,
  }
}

pub spec fn product(x: Number, y: Number) -> Number {
  is_negative = x.is_negative != y.is_negative
  if x.is_nan() or y.is_nan() { return nan_from(x, y) }
  if x.class == :infinite or y.class == :infinite {
    return if x.is_zero() or y.is_zero() { undefined() } else { special(:infinite, is_negative) }
  }

  Number {
    class: :finite,
    is_negative,
    significand: x.significand * y.significand,
    exponent: x.exponent + y.exponent,
  }
}

// A quotient or a root may never end. So it's worked out to 128 places, which is far more than any
// format keeps, and then a last bit says whether there's more.
spec fn cut_off(is_negative: Bool, whole: Int, has_more: Bool, exponent: Int) -> Number {
  Number {
    class: :finite,
    is_negative,
    significand: 2 * whole + Int(has_more),
    exponent: exponent - 1,
  }
}

pub spec fn quotient(x: Number, y: Number) -> Number {
  is_negative = x.is_negative != y.is_negative
  if x.is_nan() or y.is_nan() { return nan_from(x, y) }
  if (x.class == :infinite and y.class == :infinite) or (x.is_zero() and y.is_zero()) {
    return undefined()
  }

  if x.class == :infinite or y.is_zero() { return special(:infinite, is_negative) }
  if x.is_zero() or y.class == :infinite { return special(:finite, is_negative) }

  top = x.significand * (1 << 128)
  cut_off(is_negative, top / y.significand, top % y.significand != 0, x.exponent - y.exponent - 128)
}

pub spec fn divide(format: Format, rounding: Rounding, x: Number, y: Number) -> Answer {
  fitted = answer(format, rounding, quotient(x, y))
  is_pole = x.class == :finite and not x.is_zero() and y.is_zero()
  if is_pole { Answer { ..fitted, flags: divide_by_zero } } else { fitted }
}

pub spec fn whole_root(n: Int) -> Int {
  opaque

  claim result >= 0
  claim if n >= 0 { result * result <= n < (result + 1) * (result + 1) }

  if n <= 0 { return 0 }
  below = whole_root(n - 1)
  if (below + 1) * (below + 1) <= n { below + 1 } else { below }
}

pub spec fn root(x: Number) -> Number {
  if x.is_nan() or x.is_zero() { return x }
  if x.is_negative { return undefined() }
  if x.class == :infinite { return x }

  odd = Int(x.exponent % 2 != 0)
  square = x.significand * (1 << (256 + odd))
  whole = whole_root(square)
  cut_off(false, whole, whole * whole != square, (x.exponent - odd) / 2 - 128)
}

// As on x86, zero times infinity isn't invalid if a quiet NaN is added to it.
pub spec fn fused(x: Number, y: Number, z: Number, rounding: Rounding) -> Number {
  if z.is_nan() and not (x.is_nan() or y.is_nan()) { z } else { sum(product(x, y), z, rounding) }
}

pub spec fn apply(
  format: Format,
  rounding: Rounding,
  operation: Operation,
  a: u64,
  b: u64,
  c: u64,
) -> Answer {
  opaque

  (x, y, z) = (decode(format, a), decode(format, b), decode(format, c))
  sign = encode(format, true, 0, 0)
  match operation {
    :negate => Answer { bits: if x.is_negative { a - sign } else { a + sign } }
    :abs => Answer { bits: if x.is_negative { a - sign } else { a } }
    :copysign => Answer { bits: a + sign * (Int(y.is_negative) - Int(x.is_negative)) }
    :sqrt => answer(format, rounding, root(x))
    :add => answer(format, rounding, sum(x, y, rounding))
    :subtract =>
      answer(format, rounding, sum(x, Number { ..y, is_negative: not y.is_negative }, rounding))
    :multiply => answer(format, rounding, product(x, y))
    :divide => divide(format, rounding, x, y)
    :fma => answer(format, rounding, fused(x, y, z, rounding))
  }
}
