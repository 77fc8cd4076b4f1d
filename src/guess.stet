// Guesses at inputs, for differences that no narrower format has, in vector lanes.
import ./format { Bits, Format, binary64, small_to_f64 }
import ./formula { Rewrite }
import ./rounding { truncated }
import ./streams { below, is_in_first }

// A guess's first word picks one of these, which then takes up to three more.
type Style = notable | small | near_one | any_bits | near_previous

inline fn is_before(style_word: u64, style: Style) -> Bool {
  is_in_first(style_word, Int(style), Style.all.size)
}

pub inline fn takes_third_word(style_word: u64) -> Bool {
  (not is_before(style_word, :small)) & is_before(style_word, :any_bits)
}

pub inline fn takes_second_word(style_word: u64) -> Bool {
  takes_third_word(style_word) | (not is_before(style_word, :near_previous))
}

pub const lanes = 8

pub type Vector = [u64; lanes]

// The random words for a guess in each lane. Those that its style doesn't take are ignored.
pub data GuessWords { style: Vector, first: Vector, second: Vector, third: Vector, sign: Vector }

pub type Guesser { format: Format, notable_count: u32, notable: List<Vector> }

pub fn Guesser.new(rewrite: Rewrite, format: Format) -> Guesser {
  values = notable_values(rewrite, format)
  var notable = List.filled(values.size.ceil_div(lanes), [Bits(0); lanes])
  for i, value in values { notable[i / lanes][i % lanes] = value }
  Guesser { format, notable_count: u32(values.size), notable }
}

// The format's special values and the formulas' constants, with the values on each side of them.
pub fn notable_values(rewrite: Rewrite, format: Format) -> List<Bits> {
  var centers: List<Bits> = [
    0,
    format.min_normal(),
    format.one(),
    format.infinity(),
    format.quiet_nan(),
  ]
  for step in rewrite.steps {
    if step is :constant(_, value) { centers.push_unique(value.in_format(format).bits) }
  }

  var values = List<Bits>()
  for center in centers {
    values.push_unique(center)
    if center > 0 { values.push_unique(center - 1) }
    if center + 1 < format.sign_bit() { values.push_unique(center + 1) }
  }

  values
}

// Every lane works out each style, and keeps its own. `previous` has the inputs before these.
pub inline fn Guesser.guess(self, words: GuessWords, previous: Vector) -> Vector {
  format = @format
  var indexes = [u64(0); lanes], notable = [Bits(0); lanes], results = [Bits(0); lanes]
  for k in 0..lanes { indexes[k] = below(words.first[k], @notable_count) }
  for chunk, values in @notable {
    for k in 0..lanes {
      notable[k] = if indexes[k] / lanes == u64(chunk) {
        values[Int(indexes[k] % lanes)]
      } else {
        notable[k]
      }
    }
  }

  for k in 0..lanes {
    (style, first, second, third) =
      (words.style[k], words.first[k], words.second[k], words.third[k])

    // A small guess is a whole number of up to 11 bits, over 1, 2 or 4.
    whole = 1 + (second >> 1 >> (63 - Int(below(first, 12))))
    as_double = small_to_f64(whole).bits()
    top = Int(as_double >> 52) - binary64.bias()
    halvings = 2 - Int(is_in_first(third, 1, 3)) - Int(is_in_first(third, 2, 3))

    is_small = is_before(style, :near_one)
    is_rounded = is_before(style, :any_bits)
    places =
      Int(below(second, u32(if is_rounded { format.fraction_bits + 3 } else { format.width() })))
    significand =
      (if is_small { binary64.fraction(as_double) << 10 } else { third >> 1 }) | (1 << 62)
    exponent = if is_small { top - halvings } else { (Int(first >> 62) - 2) * places }
    magnitude = if is_before(style, :small) {
      notable[k]
    } else if is_rounded {
      truncated(format, significand, exponent)
    } else if is_before(style, :near_previous) {
      first
    } else {
      previous[k] ^ (first >> (63 - places))
    }

    results[k] = format.sign(words.sign[k]) | format.magnitude(magnitude)
  }

  results
}
