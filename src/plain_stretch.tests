// Stretches one pattern at a time. stretch.stet has to give exactly the same results.
import random { Rng }
import ./format { Bits, Format, Scaled }
import ./formula { Inputs }
import ./rounding { round }

// What goes in a fraction's gap. `neighbor` continues the bit before the gap, and `repeat` goes on
// with the whole part before it, as in 1/3.
pub type Filler = zeros | ones | neighbor | repeat | noise

// `kept` is the number of fraction bits that stay before the gap.
data Cut { kept: Size, filler: Filler }

// An exponent that plays the same part in every format: so many halves of the exponent range, and
// so many lengths of the significand, away from 0.
data Landmark { half_ranges: Int, precisions: Int }

fn Landmark.exponent(self, format: Format) -> Int {
  @half_ranges * format.bias() / 2 + @precisions * (format.fraction_bits + 1)
}

// Returns one of the many ways to stretch these inputs.
pub fn stretch(inputs: Inputs, from: Format, to: Format, edit rng: Rng) -> Inputs {
  require from.fits_in(to)

  // Inputs that were equal, or nearly so, only stay that way if they're stretched alike.
  shared_cut = any_cut(from, edit rng)
  shared_start = rng.next()
  var stretched = inputs
  for edit x in stretched {
    cut = if rng.below(3) > 0 { shared_cut } else { any_cut(from, edit rng) }
    var choices = random.new(if rng.below(3) > 0 { shared_start } else { rng.next() })
    x = stretch_value(x, from, to, cut, edit choices)
  }

  stretched
}

fn any_cut(format: Format, edit rng: Rng) -> Cut {
  Cut { kept: rng.below(format.fraction_bits + 1), filler: Filler.all[rng.below(Filler.all.size)] }
}

fn stretch_value(x: Bits, from: Format, to: Format, cut: Cut, edit rng: Rng) -> Bits {
  sign = if from.is_negative(x) { to.sign_bit() } else { 0 }
  if from.is_zero(x) { return sign }
  if not from.is_finite(x) {
    return sign | to.infinity() | (from.fraction(x) << (to.fraction_bits - from.fraction_bits))
  }

  // A subnormal is stretched either as the bits that it's stored in, or as a number like any other.
  if from.exponent_field(x) == 0 and rng.below(2) == 0 {
    return sign | stretch_fraction(from.fraction(x), from, to, cut, edit rng)
  }

  number = from.unpack(x).with_top_bit(from.fraction_bits)
  exponent = stretch_exponent(number.exponent + from.fraction_bits, from, to, edit rng)
  fraction = stretch_fraction(from.fraction(number.significand), from, to, cut, edit rng)
  wide = Scaled { significand: to.min_normal() | fraction, exponent: exponent - to.fraction_bits }
  round(to, :zero, sign, wide).bits
}

fn stretch_fraction(fraction: u64, from: Format, to: Format, cut: Cut, edit rng: Rng) -> u64 {
  gap = to.fraction_bits - from.fraction_bits
  tail_size = from.fraction_bits - cut.kept
  head = fraction >> tail_size
  tail = fraction - (head << tail_size)

  // The gap is filled from the top of this word.
  filling: u64 = match cut.filler {
    :zeros => 0
    :ones => u64.max_value()
    :neighbor => if head & 1 == 1 { u64.max_value() } else { 0 }
    :repeat => repeated(head, cut.kept)
    :noise => rng.next()
  }

  (((head << gap) | (filling >> 1 >> (63 - gap))) << tail_size) | tail
}

// Fills a word with copies of a pattern, starting at the top.
fn repeated(pattern: u64, size: Size) -> u64 {
  if size == 0 { return 0 }

  var word = pattern << (64 - size), filled = size
  while filled < 64 {
    word |= word >> filled
    filled *= 2
  }

  word
}

// Moves an exponent along with a landmark that's near it. Landmarks crowd together in a tiny
// format, so there's no telling which one mattered, and it's drawn at random. If a few draws find
// none nearby, the exponent stays as it is.
fn stretch_exponent(exponent: Int, from: Format, to: Format, edit rng: Rng) -> Int {
  half_ranges = [0, 0, 0, -2, -2, 2, 2, -1, 1]
  precisions = [0, 0, 0, 0, -1, -1, 1, -2, 2]
  for _ in 0..6 {
    landmark = Landmark {
      half_ranges: half_ranges[rng.below(half_ranges.size)],
      precisions: precisions[rng.below(precisions.size)],
    }

    distance = exponent - landmark.exponent(from)
    if distance.abs() <= 2 { return landmark.exponent(to) + distance }
  }

  exponent
}
