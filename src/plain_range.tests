// What's in range, by the processor's comparisons of the ends as they were typed. It's only for
// ends that binary64 holds, as `any_range`'s are.
import ./format { Bits, Format, binary64 }
import ./formula { Inputs, Rewrite }
import ./numeral
import ./range { Limits, Range }

pub fn as_f64(format: Format, x: Bits) -> F64 {
  number = format.unpack(x)
  half = number.exponent / 2
  size = if format.is_infinite(x) {
    F64.infinity()
  } else {
    F64(number.significand) * 2.0.powi(half) * 2.0.powi(number.exponent - half)
  }

  if format.is_negative(x) { -size } else { size }
}

fn end_value(text: Str) -> F64 {
  constant = numeral.parse(text.trim_prefix("-")) else panic("{text} isn't a number")
  size = F64.from_bits(constant.in_format(binary64).bits)
  if text.starts_with("-") { -size } else { size }
}

pub fn holds(range: Range, format: Format, x: Bits) -> Bool {
  (low, some(high)) = range.text.cut(':') else panic("a range has two ends")
  not format.is_nan(x) and end_value(low) <= as_f64(format, x) <= end_value(high)
}

fn takes(rewrite: Rewrite, limits: Limits, format: Format, input: Int, x: Bits) -> Bool {
  if input >= rewrite.input_names.size { return x == 0 }

  ranges = limits.ranges[input]
  x <= format.all_bits() and (ranges.is_empty() or ranges.any(range => holds(range, format, x)))
}

pub fn allows(rewrite: Rewrite, limits: Limits, format: Format, inputs: Inputs) -> Bool {
  [0, 1, 2].all(input => takes(rewrite, limits, format, input, inputs[input]))
}

// Lists every combination in range in a tiny format, in order of z, then y, then x.
pub fn cases(rewrite: Rewrite, limits: Limits, format: Format) -> List<Inputs> {
  patterns = List.filled_by(1 << format.width(), x => u64(x))
  values = [0, 1, 2].map(input => patterns.filter(x => takes(rewrite, limits, format, input, x)))
  var found = List<Inputs>()
  for z in values[2] {
    for y in values[1] {
      for x in values[0] { found.push([x, y, z]) }
    }
  }

  found
}
