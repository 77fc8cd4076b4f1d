// A slow model of IEEE 754, in exact fractions. It calls none of the program's own arithmetic.
import big { Nat }
import ./arithmetic { Arithmetic, Operation }
import ./format { Bits, Format }
import ./rounding { Outcome, Rounding, divide_by_zero, inexact, invalid, overflow, underflow }

// A fraction that isn't negative.
pub data Ratio { top: Nat, bottom: Nat }

pub fn whole(n: u64) -> Ratio { Ratio { top: Nat.from_u64(n), bottom: Nat.from_u64(1) } }

// Multiplies by 2^power.
pub fn Ratio.scaled(self, power: Int) -> Ratio {
  Ratio { top: @top.shl(max(power, 0)), bottom: @bottom.shl(max(-power, 0)) }
}

fn Ratio.compare(self, other: Ratio) -> Int {
  @top.mul(other.bottom).compare(other.top.mul(@bottom))
}

fn Ratio.floor(self) -> Nat {
  (@top.div_rem(@bottom) else panic("a ratio over zero")).quotient
}

fn Ratio.floor_log2(self) -> Int {
  guess = @top.bit_length() - @bottom.bit_length()
  if @compare(whole(1).scaled(guess)) >= 0 { guess } else { guess - 1 }
}

fn max_exponent(format: Format) -> Int { 2.pow(format.exponent_bits - 1) - 1 }
fn top_field(format: Format) -> Int { 2.pow(format.exponent_bits) - 1 }

fn encode(format: Format, is_negative: Bool, field: Int, fraction: u64) -> Bits {
  head = Int(is_negative) * 2.pow(format.exponent_bits) + field
  u64(head) * u64(2).pow(format.fraction_bits) + fraction
}

fn infinite(format: Format, is_negative: Bool) -> Bits {
  encode(format, is_negative, top_field(format), 0)
}

// Rounds a magnitude to a whole number.
fn to_whole(x: Ratio, is_negative: Bool, rounding: Rounding) -> u64 {
  below = x.floor().to_u64() else panic("more than a significand")
  if x.compare(whole(below)) == 0 { return below }

  versus_half = x.compare(whole(2 * below + 1).scaled(-1))
  goes_up = match rounding {
    :nearest => versus_half > 0 or (versus_half == 0 and below % 2 == 1)
    :zero => false
    :up => not is_negative
    :down => is_negative
  }

  if goes_up { below + 1 } else { below }
}

pub fn round(format: Format, rounding: Rounding, is_negative: Bool, x: Ratio) -> Outcome {
  if x.top.is_zero() { return Outcome { bits: encode(format, is_negative, 0, 0) } }

  // Overflow and tininess are judged by the result that an unlimited exponent would give.
  places = format.fraction_bits
  hidden_bit = u64(2).pow(places)
  free_unit = x.floor_log2() - places
  free = whole(to_whole(x.scaled(-free_unit), is_negative, rounding)).scaled(free_unit)
  if free.floor_log2() > max_exponent(format) {
    largest = encode(format, is_negative, top_field(format) - 1, hidden_bit - 1)
    stops_short = rounding == :zero or rounding == if is_negative { :up } else { :down }
    bits = if stops_short { largest } else { infinite(format, is_negative) }
    return Outcome { bits, flags: overflow | inexact }
  }

  min_exponent = 1 - max_exponent(format)
  unit = max(free_unit, min_exponent - places)
  units = to_whole(x.scaled(-unit), is_negative, rounding)
  rounded = whole(units).scaled(unit)
  field = if units < hidden_bit { 0 } else { rounded.floor_log2() + max_exponent(format) }
  bits = encode(format, is_negative, field, units % hidden_bit)
  if rounded.compare(x) == 0 { return Outcome { bits } }

  is_tiny = free.floor_log2() < min_exponent
  Outcome { bits, flags: if is_tiny { underflow | inexact } else { inexact } }
}

type Magnitude = finite(Ratio) | infinite | quiet_nan | signaling_nan
data Number { is_negative: Bool, magnitude: Magnitude }

fn Number.is_nan(self) -> Bool { @magnitude is :quiet_nan | :signaling_nan }
fn Number.is_zero(self) -> Bool { @magnitude is :finite(x) and x.top.is_zero() }

fn decode(format: Format, bits: Bits) -> Number {
  hidden_bit = u64(2).pow(format.fraction_bits)
  fraction = bits % hidden_bit
  head = Int(bits / hidden_bit)
  field = head % 2.pow(format.exponent_bits)
  unit = field - max_exponent(format) - format.fraction_bits
  magnitude: Magnitude = if field == 0 {
    :finite(whole(fraction).scaled(unit + 1))
  } else if field < top_field(format) {
    :finite(whole(hidden_bit + fraction).scaled(unit))
  } else if fraction == 0 {
    :infinite
  } else if fraction >= hidden_bit / 2 {
    :quiet_nan
  } else {
    :signaling_nan
  }

  Number { is_negative: head > top_field(format), magnitude }
}

// The exact operations take no NaNs, and return none if they're invalid.
fn sum(a: Number, b: Number, rounding: Rounding) -> Number? {
  same_sign = a.is_negative == b.is_negative
  :finite(x) = a.magnitude
    else return if b.magnitude is :infinite and not same_sign { none } else { a }
  :finite(y) = b.magnitude else return b
  first = x.top.mul(y.bottom)
  second = y.top.mul(x.bottom)
  (is_negative, top) = if same_sign {
    (a.is_negative, first.add(second))
  } else if first == second {
    (rounding == :down, Nat.zero())
  } else if first.checked_sub(second) is some(excess) {
    (a.is_negative, excess)
  } else {
    (b.is_negative, second.checked_sub(first) else panic("one of the two is larger"))
  }

  Number { is_negative, magnitude: :finite(Ratio { top, bottom: x.bottom.mul(y.bottom) }) }
}

fn product(a: Number, b: Number) -> Number? {
  is_negative = a.is_negative != b.is_negative
  if a.magnitude is :finite(x) and b.magnitude is :finite(y) {
    exact = Ratio { top: x.top.mul(y.top), bottom: x.bottom.mul(y.bottom) }
    return Number { is_negative, magnitude: :finite(exact) }
  }

  if a.is_zero() or b.is_zero() { none } else { Number { is_negative, magnitude: :infinite } }
}

fn reciprocal(a: Number) -> Number {
  if a.is_zero() { return Number { ..a, magnitude: :infinite } }
  :finite(x) = a.magnitude else return Number { ..a, magnitude: :finite(whole(0)) }
  Number { ..a, magnitude: :finite(Ratio { top: x.bottom, bottom: x.top }) }
}

fn root(a: Number) -> Number? {
  if a.is_negative and not a.is_zero() { return none }
  :finite(x) = a.magnitude else return a

  // A root that isn't a multiple of 2^-700 is replaced by the midpoint of the two around it, which
  // rounds the same way in every format.
  square = x.scaled(1400).floor()
  below = square.sqrt()
  halves = below.shl(1).add(Nat.from_u64(u64(below.mul(below) != square)))
  Number { ..a, magnitude: :finite(Ratio { top: halves, bottom: Nat.from_u64(1).shl(701) }) }
}

fn fused(a: Number, b: Number, c: Number, rounding: Rounding) -> Number? {
  sum(try product(a, b), c, rounding)
}

pub fn apply(arithmetic: Arithmetic, operation: Operation, operands: [Bits]) -> Outcome {
  Arithmetic { format, rounding } = arithmetic
  numbers = operands.map(bits => decode(format, bits))
  a = numbers[0]
  sign = encode(format, true, 0, 0)
  if operation == :negate or (operation == :abs and a.is_negative) {
    return Outcome { bits: if a.is_negative { operands[0] - sign } else { operands[0] + sign } }
  }

  if operation == :abs { return Outcome { bits: operands[0] } }
  if operation == :copysign {
    return Outcome { bits: operands[0] % sign + if numbers[1].is_negative { sign } else { 0 } }
  }

  nan = encode(format, false, top_field(format), u64(2).pow(format.fraction_bits - 1))
  if numbers.any(x => x.magnitude is :signaling_nan) {
    return Outcome { bits: nan, flags: invalid }
  }

  if numbers.any(x => x.is_nan()) { return Outcome { bits: nan } }

  answer = match operation {
    :negate | :abs | :copysign => panic("these were handled above")
    :sqrt => root(a)
    :add => sum(a, numbers[1], rounding)
    :subtract => sum(a, Number { ..numbers[1], is_negative: not numbers[1].is_negative }, rounding)
    :multiply => product(a, numbers[1])
    :divide => product(a, reciprocal(numbers[1]))
    :fma => fused(a, numbers[1], numbers[2], rounding)
  }

  exact = answer else return Outcome { bits: nan, flags: invalid }
  if exact.magnitude is :finite(x) { return round(format, rounding, exact.is_negative, x) }

  is_pole = operation == :divide and a.magnitude is :finite(_)
  Outcome {
    bits: infinite(format, exact.is_negative),
    flags: if is_pole { divide_by_zero } else { 0 },
  }
}
