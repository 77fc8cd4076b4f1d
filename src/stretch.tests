import ./arithmetic { Arithmetic }
import ./difference { Kind }
import ./format { binary64 }
import ./formula

const e4m3 = Format { exponent_bits: 4, fraction_bits: 3 }

fn fraction_in_e4m8(fraction: u64, kept: Size, filler: Filler) -> u64 {
  var rng = random.new(0)
  e4m8 = Format { exponent_bits: 4, fraction_bits: 8 }
  stretch_fraction(fraction, e4m3, e4m8, Cut { kept, filler }, edit rng)
}

test fraction_in_e4m8 {
  0b101, 3, :zeros    => 0b101_00000
  0b101, 0, :zeros    => 0b00000_101
  0b100, 2, :ones     => 0b10_11111_0
  0b110, 1, :neighbor => 0b1_11111_10
  0b011, 2, :repeat   => 0b01_01010_1
}

fn stretches_to(x: Bits, wide: Bits) -> Bool {
  var rng = random.new(0)
  for _ in 0..1000 {
    if stretch([x, 0, 0], e4m3, binary64, edit rng) == [wide, 0, 0] { return true }
  }

  false
}

test "a landmark of a tiny format can become the same landmark of a wide one" {
  expect stretches_to(1, 1)
  expect stretches_to(e4m3.min_normal() - 1, binary64.min_normal() - 1)
  expect stretches_to(e4m3.min_normal(), binary64.min_normal())
  expect stretches_to(e4m3.one() - 1, binary64.one() - 1)
  expect stretches_to(e4m3.one() + 1, binary64.one() + 1)
  expect stretches_to(e4m3.max_finite(), binary64.max_finite())
}

test "a stretched value is in its format, and keeps its sign and class" (
  a: Format,
  b: Format,
  seed: u32,
) {
  to = Format {
    exponent_bits: max(a.exponent_bits, b.exponent_bits),
    fraction_bits: max(a.fraction_bits, b.fraction_bits),
  }

  var rng = random.new(seed)
  for _ in 0..200 {
    x = rng.next() & a.all_bits()
    wide = stretch([x, 0, 0], a, to, edit rng)[0]
    expect wide <= to.all_bits()
    expect to.is_negative(wide) == a.is_negative(x)
    expect to.is_nan(wide) == a.is_nan(x) and to.is_signaling(wide) == a.is_signaling(x)
    expect to.is_infinite(wide) == a.is_infinite(x)
  }
}

test "a counterexample that needs a product to underflow survives stretching" {
  rewrite = formula.parse("x * y + 0", "fma(x, y, 0)")
  tiny: Inputs = [0x10, 0x90, 0]  // 2^-5 and -2^-5
  expect difference.confirm(rewrite, Arithmetic { format: e4m3 }, Kind.zero_sign, tiny) is not none

  var rng = random.new(0), survivors = 0
  for _ in 0..100 {
    wide = stretch(tiny, e4m3, binary64, edit rng)
    example = difference.confirm(rewrite, Arithmetic { format: binary64 }, :zero_sign, wide)
    survivors += Int(example is not none)
  }

  expect survivors >= 20
}
