// A slow model of IEEE 754, in exact fractions. It calls none of the program's own arithmetic.
import big { Nat }
import ./format { Bits, Format }
import ./rounding { Outcome, Rounding, inexact, overflow, underflow }

// A fraction that isn't negative.
pub data Ratio { top: Nat, bottom: Nat }

pub fn whole(n: u64) -> Ratio { Ratio { top: Nat.from_u64(n), bottom: Nat.from_u64(1) } }

// Multiplies by 2^power.
pub fn Ratio.scaled(self, power: Int) -> Ratio {
  Ratio { top: @top.shl(max(power, 0)), bottom: @bottom.shl(max(-power, 0)) }
}

fn Ratio.compare(self, other: Ratio) -> Int {
  @top.mul(other.bottom).compare(other.top.mul(@bottom))
}

fn Ratio.floor(self) -> Nat {
  (@top.div_rem(@bottom) else panic("a ratio over zero")).quotient
}

fn Ratio.floor_log2(self) -> Int {
  guess = @top.bit_length() - @bottom.bit_length()
  if @compare(whole(1).scaled(guess)) >= 0 { guess } else { guess - 1 }
}

fn max_exponent(format: Format) -> Int { 2.pow(format.exponent_bits - 1) - 1 }
fn top_field(format: Format) -> Int { 2.pow(format.exponent_bits) - 1 }

fn encode(format: Format, is_negative: Bool, field: Int, fraction: u64) -> Bits {
  head = Int(is_negative) * 2.pow(format.exponent_bits) + field
  u64(head) * u64(2).pow(format.fraction_bits) + fraction
}

fn infinite(format: Format, is_negative: Bool) -> Bits {
  encode(format, is_negative, top_field(format), 0)
}

// Rounds a magnitude to a whole number.
fn to_whole(x: Ratio, is_negative: Bool, rounding: Rounding) -> u64 {
  below = x.floor().to_u64() else panic("more than a significand")
  if x.compare(whole(below)) == 0 { return below }

  versus_half = x.compare(whole(2 * below + 1).scaled(-1))
  goes_up = match rounding {
    :nearest => versus_half > 0 or (versus_half == 0 and below % 2 == 1)
    :zero => false
    :up => not is_negative
    :down => is_negative
  }

  if goes_up { below + 1 } else { below }
}

pub fn round(format: Format, rounding: Rounding, is_negative: Bool, x: Ratio) -> Outcome {
  if x.top.is_zero() { return Outcome { bits: encode(format, is_negative, 0, 0) } }

  // Overflow and tininess are judged by the result that an unlimited exponent would give.
  places = format.fraction_bits
  hidden_bit = u64(2).pow(places)
  free_unit = x.floor_log2() - places
  free = whole(to_whole(x.scaled(-free_unit), is_negative, rounding)).scaled(free_unit)
  if free.floor_log2() > max_exponent(format) {
    largest = encode(format, is_negative, top_field(format) - 1, hidden_bit - 1)
    stops_short = rounding == :zero or rounding == if is_negative { :up } else { :down }
    bits = if stops_short { largest } else { infinite(format, is_negative) }
    return Outcome { bits, flags: overflow | inexact }
  }

  min_exponent = 1 - max_exponent(format)
  unit = max(free_unit, min_exponent - places)
  units = to_whole(x.scaled(-unit), is_negative, rounding)
  rounded = whole(units).scaled(unit)
  field = if units < hidden_bit { 0 } else { rounded.floor_log2() + max_exponent(format) }
  bits = encode(format, is_negative, field, units % hidden_bit)
  if rounded.compare(x) == 0 { return Outcome { bits } }

  is_tiny = free.floor_log2() < min_exponent
  Outcome { bits, flags: if is_tiny { underflow | inexact } else { inexact } }
}
