import random
import random { Rng }
import ./arithmetic { Arithmetic }
import ./awkward { awkward_value }
import ./difference { Kind }
import ./format { binary64 }
import ./formula { Inputs }
import ./plain_stretch { Filler }
import ./tiny { e4m3 }

// Chooses as a hunt does.
fn stretch(inputs: Inputs, from: Format, to: Format, edit rng: Rng) -> Inputs {
  var stretcher = Stretcher.new(to), batch = Batch.new()
  shared = Choices { cut: rng.next(), filler: rng.next(), start_word: rng.next() }
  for i, x in inputs {
    (cut, filler) = if rng.below(3) > 0 {
      (shared.cut, shared.filler)
    } else {
      (rng.next(), rng.next())
    }

    start_word = if rng.below(3) > 0 { shared.start_word } else { rng.next() }
    stretcher.add(Pattern.new(x, from, to), Choices { cut, filler, start_word }, i, 0, edit batch)
  }

  stretcher.finish(edit batch)
  batch.inputs(0)
}

fn widest_of(a: Format, b: Format) -> Format {
  Format {
    exponent_bits: max(a.exponent_bits, b.exponent_bits),
    fraction_bits: max(a.fraction_bits, b.fraction_bits),
  }
}

test "patterns are stretched as the plain version stretches them" (
  a: Format,
  b: Format,
  seed: u32,
) {
  var values = random.new(seed), ours = random.stream(seed, 1), theirs = random.stream(seed, 1)
  to = widest_of(a, b)
  for _ in 0..50 {
    inputs = [
      awkward_value(a, edit values),
      awkward_value(a, edit values),
      values.next() & a.all_bits(),
    ]
    expect stretch(inputs, a, to, edit ours) == plain_stretch.stretch(inputs, a, to, edit theirs)
  }
}

// Returns a word from the middle of those that make this choice out of so many.
fn word_for(choice: Int, count: u64) -> u64 { u64.max_value() / (2 * count) * u64(2 * choice + 1) }

fn fraction_in_e4m8(fraction: u64, kept: Size, filler: Filler) -> u64 {
  choices = Choices { cut: word_for(kept, 4), filler: word_for(Int(filler), 5), start_word: 0 }
  with_gap(fraction << 61, 3, 5, choices, 0) >> 56
}

test fraction_in_e4m8 {
  0b101, 3, :zeros    => 0b101_00000
  0b101, 0, :zeros    => 0b00000_101
  0b100, 2, :ones     => 0b10_11111_0
  0b110, 1, :neighbor => 0b1_11111_10
  0b011, 2, :repeat   => 0b01_01010_1
}

fn stretches_to(x: Bits, wide: Bits) -> Bool {
  var rng = random.new(0)
  for _ in 0..1000 {
    if stretch([x, 0, 0], e4m3, binary64, edit rng) == [wide, 0, 0] { return true }
  }

  false
}

test "a landmark of a tiny format can become the same landmark of a wide one" {
  expect stretches_to(1, 1)
  expect stretches_to(e4m3.min_normal() - 1, binary64.min_normal() - 1)
  expect stretches_to(e4m3.min_normal(), binary64.min_normal())
  expect stretches_to(e4m3.one() - 1, binary64.one() - 1)
  expect stretches_to(e4m3.one() + 1, binary64.one() + 1)
  expect stretches_to(e4m3.max_finite(), binary64.max_finite())
}

test "a stretched value is in its format, and keeps its sign and class" (
  a: Format,
  b: Format,
  seed: u32,
) {
  to = widest_of(a, b)
  var rng = random.new(seed)
  for _ in 0..200 {
    x = rng.next() & a.all_bits()
    wide = stretch([x, 0, 0], a, to, edit rng)[0]
    expect wide <= to.all_bits()
    expect to.is_negative(wide) == a.is_negative(x)
    expect to.is_nan(wide) == a.is_nan(x) and to.is_signaling(wide) == a.is_signaling(x)
    expect to.is_infinite(wide) == a.is_infinite(x)
  }
}

test "a counterexample that needs a product to underflow survives stretching" {
  rewrite = formula.parse("x * y + 0", "fma(x, y, 0)")
  tiny: formula.Inputs = [0x10, 0x90, 0]  // 2^-5 and -2^-5
  expect difference.confirm(rewrite, Arithmetic { format: e4m3 }, Kind.zero_sign, tiny) is not none

  var rng = random.new(0), survivors = 0
  for _ in 0..100 {
    wide = stretch(tiny, e4m3, binary64, edit rng)
    example = difference.confirm(rewrite, Arithmetic { format: binary64 }, :zero_sign, wide)
    survivors += Int(example is not none)
  }

  expect survivors >= 20
}
