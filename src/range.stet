// The ranges that inputs are limited to, and which of a format's values they hold.
part proofs/range

import ./format { Bits, Format, binary64, reads_as_ieee }
import ./formula { max_inputs }
import ./ieee
import ./numeral { Constant }
import ./rounding { Rounding, round }

pub type Range {
  // LOW:HIGH, as it was typed.
  pub readonly text: Text,
  low: End,
  high: End,
}

type End { is_negative: Bool, size: Constant } where size != :nan

// Rounding each end inward, as IEEE 754 does, leaves just the values between the exact ends.
pub spec fn Range.holds(self, format: Format, x: Bits) -> Bool {
  ieee.is_pattern(format, x) and @lowest(format) <= signed(format, x) <= @highest(format)
}

pub spec fn Range.lowest(self, format: Format) -> Int { @low.rounded(format, :up) }
pub spec fn Range.highest(self, format: Format) -> Int { @high.rounded(format, :down) }

spec fn End.rounded(self, format: Format, rounding: Rounding) -> Int {
  signed(format, ieee.answer(format, rounding, @number()).bits)
}

spec fn End.number(self) -> ieee.Number {
  ieee.Number { ..@size.number(), is_negative: @is_negative }
}

// IEEE 754's values are in the order of their bits, when those are read as a sign and a magnitude.
pub spec fn signed(format: Format, bits: Int) -> Int {
  sign_bit = 1 << (format.exponent_bits + format.fraction_bits)
  if bits < sign_bit { bits } else { sign_bit - bits }
}

// No range holds a NaN, or one zero without the other.
pub proof fn holds_only_numbers(range: Range, format: Format, x: Bits) {
  claim if range.holds(format, x) { not ieee.decode(format, x).is_nan() }
  claim range.holds(format, 0) == range.holds(format, format.sign_bit())

  _ = range.in_format(format)
  if range.holds(format, x) { reads_as_ieee(format, x) }
}

// Each input's ranges. One that has none takes every bit pattern.
pub data Limits { ranges: [List<Range>; max_inputs] = [[], [], []] }

pub spec fn Limits.allow(self, format: Format, input: Int, x: Bits) -> Bool {
  require 0 <= input < max_inputs

  ieee.is_pattern(format, x)
    and (@ranges[input].size == 0 or any range in @ranges[input] { range.holds(format, x) })
}

pub fn Limits.is_empty(self) -> Bool { @ranges.all(own => own.is_empty()) }

pub table Problem | message: Str {
  unreadable      | "write NAME=LOW:HIGH or LOW:HIGH, where each end is a number or inf"
  nan_end         | "an end can't be nan, since no range holds a NaN"
  unknown_name    | "the formulas have no input with that name"
  no_values       | "it holds no binary64 value, since ends are never rounded and LOW comes first"
}

pub data BadRange { option: Text, problem: Problem }

// Reads the values of --range. One with no name is for each input that has none of its own.
pub fn read_limits(options: [Text], input_names: [Text]) -> Limits {
  var limits = Limits {}, unnamed = List<Range>()
  for option in options {
    {
      if option.cut('=') is (name, some(text)) {
        range = read_range(text)
        input = input_names.find(name) else fail Problem.unknown_name
        limits.ranges[input].push(range)
      } else {
        unnamed.push(read_range(option))
      }
    } catch problem {
      fail BadRange { option, problem }
    }
  }

  for input in 0..input_names.size {
    if limits.ranges[input].is_empty() { limits.ranges[input] = unnamed }
  }

  limits
}

fn read_range(text: Str) -> Range {
  (low, some(high)) = text.cut(':') else fail Problem.unreadable
  range = Range { text, low: read_end(low), high: read_end(high) }
  if range.in_format(binary64).is_empty() { fail Problem.no_values }
  range
}

fn read_end(text: Str) -> End {
  unsigned = text.strip_prefix("-") else text.trim_prefix("+")
  size = numeral.parse(unsigned) else fail Problem.unreadable
  if size == :nan { fail Problem.nan_end }
  End { is_negative: text.starts_with("-"), size }
}

// Numbers a format's values in order. Both zeros are 0, and the NaNs lie beyond the infinities.
pub inline fn rank(format: Format, x: Bits) -> Int {
  claim if ieee.is_pattern(format, x) { result == signed(format, x) }

  magnitude = Int(format.magnitude(x))
  if format.is_negative(x) { -magnitude } else { magnitude }
}

// The values whose ranks are from `low` to `high`.
pub data Interval { low: Int, high: Int }

pub fn Interval.is_empty(self) -> Bool { @low > @high }

pub fn Range.in_format(self, format: Format) -> Interval {
  claim result.low == @lowest(format) and result.high == @highest(format)
  claim -Int(format.infinity()) <= result.low and result.high <= format.infinity()

  Interval { low: @low.rounded_rank(format, :up), high: @high.rounded_rank(format, :down) }
}

fn End.rounded_rank(self, format: Format, rounding: Rounding) -> Int {
  claim result == @rounded(format, rounding)
  claim result.abs() <= format.infinity()

  proof has_no_nan(format, rounding, self)
  sign = if @is_negative { format.sign_bit() } else { 0 }
  rank(format, match @size {
    :zero => sign
    :ordinary(number) => round(format, rounding, sign, number).bits
    :infinity | :nan => sign + format.infinity()  // An end is never a NaN.
  })
}
