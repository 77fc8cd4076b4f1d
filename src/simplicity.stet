// What makes one counterexample simpler than another. A lower cost is simpler.
import ./format { Bits, Format }
import ./formula { Inputs }
import ./row { Group, GroupCount, group_size, max_groups }

// Each weight is more than three inputs can cost by the lesser weights together.
const per_binary_point = 4
const per_set_bit = 16
const per_digit = 4096
const per_infinity = 4096 * per_digit
const per_quiet_nan = 4 * per_infinity
const per_signaling_nan = 4 * per_quiet_nan

// A finite value costs the digits that it takes to write out in binary, with no exponent. So 3 is
// simpler than 0.25, and anything near 1 is simpler than a value that's about to overflow. Ties go
// to fewer set bits, then to a whole number, and then to no minus sign.
pub inline fn cost(format: Format, x: Bits) -> Int {
  minus_sign = Int(format.is_negative(x))
  if format.is_zero(x) { return minus_sign }
  if format.is_infinite(x) { return per_infinity + minus_sign }
  if format.is_nan(x) {
    base = if format.is_signaling(x) { per_signaling_nan } else { per_quiet_nan }
    return base + per_set_bit * format.fraction(x).count_ones() + minus_sign
  }

  number = format.unpack(x)
  highest_place = number.exponent + number.significand.bit_width() - 1
  lowest_place = number.lowest_place()
  digits = max(highest_place, 0) - min(lowest_place, 0) + 1
  per_digit * digits
    + per_set_bit * number.significand.count_ones()
    + per_binary_point * Int(lowest_place < 0)
    + minus_sign
}

pub fn total_cost(format: Format, inputs: Inputs) -> Int { inputs.sum(x => cost(format, x)) }

// Adds each value's cost to its lane's total. This is `cost` without its branches.
pub simd fn add_costs(format: Format, values: [Group<Bits>], edit totals: [Group<u32>]) {
  require values.size <= totals.size

  (sign_bit, infinity, quiet_nan) = (format.sign_bit(), format.infinity(), format.quiet_nan())
  (hidden_bit, places, bias) = (format.min_normal(), format.fraction_bits, format.bias())
  for g in 0..values.size {
    edit total = totals[g]
    for k in 0..group_size {
      x = values[g][k]
      magnitude = x & ~sign_bit
      fraction = x & (hidden_bit - 1)
      exponent = max(Int((magnitude >> places) & 0x7ff), 1) - bias
      below_point = max(places - exponent - (fraction | hidden_bit).trailing_zeros(), 0)
      finite = per_digit * (max(exponent, 0) + below_point + 1)
        + (if below_point > 0 { per_binary_point } else { 0 })
        + (if magnitude >= hidden_bit { per_set_bit } else { 0 })
      nan = if magnitude >= quiet_nan { per_quiet_nan } else { per_signaling_nan }
      special = if magnitude == infinity { per_infinity } else { nan }
      base = if magnitude >= infinity { special } else if magnitude == 0 { 0 } else { finite }
      total[k] +%= u32.wrap(base + per_set_bit * fraction.count_ones() + Int(x != magnitude))
    }
  }
}

// The costs of a row of consecutive values, which are only worked out if they're needed.
pub type RowCosts {
  format: Format,
  pub readonly groups: GroupCount,
  first: Bits,
  pub readonly lowest: Int,
  known: List<Group<u32>>,
}

pub fn RowCosts.new(format: Format, groups: GroupCount) -> RowCosts {
  RowCosts { format, groups, first: 0, lowest: 0, known: [] }
}

// The row's size has to be a power of two that divides `first`.
pub fn RowCosts.move_to(edit self, first: Bits) {
  @first = first
  @known.clear()

  // Setting more bits of a fraction only makes a value cost more.
  @lowest = cost(@format, first)
  for offset in 0..@groups * group_size by Int(@format.min_normal()) {
    @lowest = min(@lowest, cost(@format, first + u64(offset)))
  }
}

pub fn RowCosts.each(edit self) -> edit [Group<u32>] {
  if @known.is_empty() {
    @known.grow_to(@groups, [0; group_size])
    add_costs(@format, row.consecutive(@first, @groups), edit @known)
  }

  @known[..]
}
