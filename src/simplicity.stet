// What makes one counterexample simpler than another. A lower cost is simpler.
import ./format { Bits, Format }
import ./formula { Inputs }
import ./row { Group, GroupCount, group_size, max_groups }

// Each weight is more than three inputs can cost by the lesser weights together.
const per_binary_point = 4
const per_set_bit = 16
const per_digit = 4096
const per_infinity = 4096 * per_digit
const per_quiet_nan = 4 * per_infinity
const per_signaling_nan = 4 * per_quiet_nan

// A finite value costs the digits that it takes to write out in binary, with no exponent. So 3 is
// simpler than 0.25, and anything near 1 is simpler than a value that's about to overflow. Ties go
// to fewer set bits, then to a whole number, and then to no minus sign.
pub inline fn cost(format: Format, x: Bits) -> Int {
  minus_sign = Int(format.is_negative(x))
  if format.is_zero(x) { return minus_sign }
  if format.is_infinite(x) { return per_infinity + minus_sign }
  if format.is_nan(x) {
    base = if format.is_signaling(x) { per_signaling_nan } else { per_quiet_nan }
    return base + per_set_bit * format.fraction(x).count_ones() + minus_sign
  }

  number = format.unpack(x)
  highest_place = number.exponent + number.significand.bit_width() - 1
  lowest_place = number.lowest_place()
  digits = max(highest_place, 0) - min(lowest_place, 0) + 1
  per_digit * digits
    + per_set_bit * number.significand.count_ones()
    + per_binary_point * Int(lowest_place < 0)
    + minus_sign
}

pub fn total_cost(format: Format, inputs: Inputs) -> Int { inputs.sum(x => cost(format, x)) }

// Adds each value's cost to its lane's total. This is `cost` without its branches.
pub simd fn add_costs(format: Format, values: [Group<Bits>], edit totals: [Group<u32>]) {
  require values.size <= totals.size

  (places, top_field, bias) = (format.fraction_bits, u32(format.top_field()), i32(format.bias()))
  for g in 0..values.size {
    // In pieces of 32 bits, a whole group fits in one vector.
    var heads = [u32(0); group_size], highs = [u32(0); group_size], lows = [u32(0); group_size]
    for k in 0..group_size {
      fraction = values[g][k] <<% (64 - places)
      (highs[k], lows[k]) = (u32(fraction >> 32), u32.wrap(fraction))
      heads[k] = u32.wrap(values[g][k] >> places)
    }

    edit total = totals[g]
    for k in 0..group_size {
      (field, high, low) = (heads[k] & top_field, highs[k], lows[k])
      exponent = max(i32(field), 1) - bias
      used_places = if low == 0 {
        32 - i32(high.trailing_zeros())
      } else {
        64 - i32(low.trailing_zeros())
      }

      below_point = max(used_places - exponent, 0)
      finite = per_digit * u32(max(exponent, 0) + below_point + 1)
        + u32(min(below_point, 1)) * per_binary_point
        + min(field, 1) * per_set_bit
      nan: u32 = if high >= 1 << 31 { per_quiet_nan } else { per_signaling_nan }
      special = if high | low == 0 { per_infinity } else { nan }
      base = if field == top_field { special } else if field | high | low == 0 { 0 } else { finite }
      set_bits = u32(high.count_ones()) + u32(low.count_ones())
      total[k] += base + per_set_bit * set_bits + u32(heads[k] > top_field)
    }
  }
}

// The costs of a row of consecutive values, which are only worked out if they're needed.
pub type RowCosts {
  format: Format,
  pub readonly groups: GroupCount,
  first: Bits,
  pub readonly lowest: Int,
  known: List<Group<u32>>,
}

pub fn RowCosts.new(format: Format, groups: GroupCount) -> RowCosts {
  RowCosts { format, groups, first: 0, lowest: 0, known: [] }
}

// The row's size has to be a power of two that divides `first`.
pub fn RowCosts.move_to(edit self, first: Bits) {
  @first = first
  @known.clear()

  // Setting more bits of a fraction only makes a value cost more.
  @lowest = cost(@format, first)
  for offset in 0..@groups * group_size by Int(@format.min_normal()) {
    @lowest = min(@lowest, cost(@format, first + u64(offset)))
  }
}

pub fn RowCosts.each(edit self) -> edit [Group<u32>] {
  if @known.is_empty() {
    @known.grow_to(@groups, [0; group_size])
    add_costs(@format, row.consecutive(@first, @groups), edit @known)
  }

  @known[..]
}
