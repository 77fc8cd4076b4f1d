import random
import ./format { binary32 }
import ./model

fn expect_as_model(format: Format, rounding: Rounding, is_negative: Bool, number: Scaled) {
  exact = model.whole(number.significand).scaled(number.exponent)
  sign = if is_negative { format.sign_bit() } else { 0 }
  expect round(format, rounding, sign, number) == model.round(format, rounding, is_negative, exact)
}

test "every short number rounds into a tiny format as the model does" {
  format = Format { exponent_bits: each(2, 3), fraction_bits: each(1, 2) }
  rounding = each(Rounding.all)
  is_negative = each(false, true)
  for significand in 1..64 {
    for exponent in -12..5 {
      number = Scaled { significand: u64(significand), exponent }
      expect_as_model(format, rounding, is_negative, number)
    }
  }
}

test "long numbers round as the model does at the ends of any format" (
  format: Format,
  rounding: Rounding,
  is_negative: Bool,
  seed: u32,
) {
  var rng = random.new(seed)
  lowest = format.min_exponent() - format.fraction_bits
  for edge in [lowest - 70, lowest, format.min_exponent(), 0, format.bias()] {
    for exponent in edge - 2..=edge + 1 {
      run_of_ones = (u64.max_value() <<% rng.below(64)) >> 1
      for significand in [rng.next() >> 1, run_of_ones] {
        number = Scaled { significand: significand | (1 << 62), exponent: exponent - 62 }
        expect_as_model(format, rounding, is_negative, number)
      }
    }
  }
}

test "a number that rounds up to the smallest normal is tiny unless it's very close" {
  close = Scaled { significand: (1 << 25) - 1, exponent: -151 }
  expect round(binary32, :nearest, 0, close) == Outcome { bits: 0x0080_0000, flags: inexact }

  farther = Scaled { significand: (1 << 24) - 1, exponent: -150 }
  expect round(binary32, :nearest, 0, farther)
    == Outcome { bits: 0x0080_0000, flags: underflow | inexact }
}

test shift_sticky {
  0b1000, 2 => 0b10
  0b1001, 2 => 0b11
  1, 1000   => 1
  0, 1000   => 0
}
