// Operands, formulas and ranges for tests.
import random
import ./format { Bits, Format, binary64 }
import ./formula { Rewrite }
import ./numeral
import ./range { Limits }

// Leans toward the ends of the range and long runs of equal bits, where mistakes hide.
pub fn awkward_value(format: Format, edit rng: random.Rng) -> Bits {
  fields = 1 << format.exponent_bits
  center = [0, format.bias() / 2, format.bias(), format.bias(), rng.below(fields)][rng.below(5)]
  spread = [2, format.fraction_bits + 4][rng.below(2)]
  field = (center + rng.between(-spread, spread)).floor_mod(fields)
  run = (u64(1) << rng.below(format.fraction_bits + 1)) - 1
  fraction = format.fraction([0, run, ~run, run + 1, rng.next(), rng.next()][rng.below(6)])
  format.sign(rng.next()) | (u64(field) << format.fraction_bits) | fraction
}

// Returns the simplest formula that has so many inputs.
pub fn sum_of_inputs(input_count: Int) -> Str { ["x", "x + y", "x + y + z"][input_count - 1] }

// Returns a formula in the first few of x, y and z.
pub fn any_formula(depth: Int, input_count: Int, edit rng: random.Rng) -> Text {
  if depth == 0 {
    constants = ["0", "1", "2", "3", "0.1", "1e4", "0x1p-14", "1e38", "1e-40", "inf", "nan"]
    is_input = rng.chance(0.75)
    return if is_input { ["x", "y", "z"][rng.below(input_count)] } else { constants[rng.below(11)] }
  }

  a = any_formula(depth - 1, input_count, edit rng)
  b = any_formula(rng.below(depth), input_count, edit rng)
  match rng.below(12) {
    0 => "- {a}"
    1 => "abs({a})"
    2 => "sqrt({a})"
    3 => "fma({a}, {b}, {any_formula(rng.below(depth), input_count, edit rng)})"
    4 | 5 => "({a} {["+", "-"][rng.below(2)]} {b})"
    6 | 7 => "({b} {["+", "-", "*", "/"][rng.below(4)]} {a})"
    8 => "copysign({a}, {b})"
    9 => "copysign({b}, {a})"
    else => "({a} {["*", "/"][rng.below(2)]} {b})"
  }
}

// Returns a formula in x and y with long runs of one operation, which go far outside any range.
pub fn long_formula(edit rng: random.Rng) -> Text {
  var text = any_formula(rng.below(2), 2, edit rng)
  for _ in 0..5 {
    symbol = ["+", "-", "*", "*", "/", "/"][rng.below(6)]
    other = any_formula(rng.below(2), 2, edit rng)
    text = if rng.chance(0.5) {
      "({text}{" {symbol} {other}".repeat(rng.between(1, 16))})"
    } else {
      "({other} {symbol} {text})"
    }
  }

  text
}

pub fn limits_of(rewrite: Rewrite, options: [Text]) -> Limits {
  range.read_limits(options, rewrite.input_names) catch bad { panic("{bad.option} was refused") }
}

// Returns a range whose ends are at or near values of the format, and often close together.
pub fn any_range(format: Format, edit rng: random.Rng) -> Text {
  near = [format, format, binary64][rng.below(3)]
  top = Int(near.infinity())
  first = range.rank(near, awkward_value(near, edit rng)).clamp(-top, top)
  second = if rng.chance(0.5) {
    min(first + rng.below(12), top)
  } else {
    range.rank(near, awkward_value(near, edit rng)).clamp(-top, top)
  }

  [min(first, second), max(first, second)]
    .map(rank => "{if rank < 0 { "-" } else { "" }}{numeral.hexadecimal(near, u64(rank.abs()))}")
    .join(":")
}

// Gives each input up to three ranges, and at least `fewest`.
pub fn any_limits(rewrite: Rewrite, format: Format, fewest: Int, edit rng: random.Rng) -> Limits {
  var options = List<Text>()
  for name in rewrite.input_names {
    for _ in 0..rng.between(fewest, 3) { options.push("{name}={any_range(format, edit rng)}") }
  }

  limits_of(rewrite, options)
}

// Returns a format in which so many inputs have at most 12 bits together.
pub fn tiny_format(input_count: Int, edit rng: random.Rng) -> Format {
  width = rng.between(4, 12 / input_count)
  exponent_bits = rng.between(2, width - 2)
  Format { exponent_bits, fraction_bits: width - 1 - exponent_bits }
}
