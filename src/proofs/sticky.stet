// Why a number that's cut short, with a sticky bit, rounds as the whole number does.
import ../format { Format }
import ../ieee { is_whole, round, to_whole, top_place }
import ../rounding { Rounding }

// Says that `short` is n / unit, or else that it's the odd one of the two whole numbers beside
// that.
pub spec fn stands_for(short: Int, n: Int, unit: Int) -> Bool {
  n == short * unit or (short % 2 == 1 and short * unit - unit < n < short * unit + unit)
}

pub proof fn shifts_grow(low: Int, high: Int) {
  require 0 <= low <= high
  claim 1 <= 1 << low <= 1 << high
}

pub proof fn top_place_is(n: Int, place: Int) {
  require place >= 0, 1 << place <= n < 1 << (place + 1)
  claim top_place(n) == place
}

pub proof fn products_grow(low: Int, high: Int, factor: Int) {
  require low <= high, factor >= 0
  claim low * factor <= high * factor
}

// Both numbers are on the same side of any even mark.
proof fn same_side(short: Int, n: Int, unit: Int, mark: Int) {
  require unit > 0, stands_for(short, n, unit), n == short * unit or mark % 2 == 0
  claim (n < mark * unit) == (short < mark) and (n > mark * unit) == (short > mark)
}

proof fn same_top_place(short: Int, n: Int, cut: Int) {
  require cut >= 0, short > 0, stands_for(short, n, 1 << cut), n == short * (1 << cut) or short > 1
  claim top_place(n) == top_place(short) + cut

  top = top_place(short)
  same_side(short, n, 1 << cut, 1 << top)
}

proof fn same_rest(short: Int, n: Int, unit: Int, half: Int) {
  require unit > 0,
    half > 0,
    short >= 0,
    stands_for(short, n, unit),
    n == short * unit or half % 2 == 0
  claim n / (2 * half * unit) == short / (2 * half)
  claim (n % (2 * half * unit) == 0) == (short % (2 * half) == 0) and n % (2 * half * unit) >= 0
  claim (n % (2 * half * unit) < half * unit) == (short % (2 * half) < half)
  claim (n % (2 * half * unit) > half * unit) == (short % (2 * half) > half)

  below = short / (2 * half)
  mark = 2 * (below * half)
  prove short == mark + short % (2 * half)
  same_side(short, n, unit, mark)
}

pub proof fn same_whole(
  short: Int,
  n: Int,
  cut: Int,
  places: Int,
  is_negative: Bool,
  rounding: Rounding,
) {
  require cut >= 0,
    short >= 0,
    stands_for(short, n, 1 << cut),
    n == short * (1 << cut) or places >= 2
  claim to_whole(n, places + cut, is_negative, rounding)
    == to_whole(short, places, is_negative, rounding)
  claim is_whole(n, places + cut) == is_whole(short, places)

  if places > 0 {
    same_rest(short, n, 1 << cut, 1 << (places - 1))
  } else if places + cut > 0 {
    shift_of_sum(-places, places + cut)
  }
}

// A sticky bit is two or more places below any format's last, once there are 55 bits.
pub proof fn rounds_alike(
  format: Format,
  rounding: Rounding,
  is_negative: Bool,
  short: Int,
  n: Int,
  cut: Int,
  exponent: Int,
) {
  require cut >= 0, short > 0, stands_for(short, n, 1 << cut)
  require n == short * (1 << cut) or short >= 1 << 54
  claim round(format, rounding, is_negative, short, exponent)
    == round(format, rounding, is_negative, n, exponent - cut)

  top = top_place(short)
  same_top_place(short, n, cut)
  last_place = max(top + exponent, 1 - ieee.max_exponent(format)) - format.fraction_bits
  same_whole(short, n, cut, top - format.fraction_bits, is_negative, rounding)
  same_whole(short, n, cut, last_place - exponent, is_negative, rounding)
}

pub proof fn keeps_sign(n: Int, factor: Int) {
  require factor > 0
  claim (n * factor > 0) == (n > 0) and (n * factor < 0) == (n < 0)
}

pub proof fn sets_last_bit(n: u64, is_set: Bool) {
  claim n | u64(is_set) == n + Int(is_set and n % 2 == 0)
}
