// Software floats on rows, for any format and rounding mode, with no branches.
//
// A value is taken apart into an exponent and a whole significand. The processor's F64 unit only
// combines significands, far from its own limits, and gives the top 53 bits of the answer and the
// sign of the rest. The format's range, rounding and flags are then applied in integers.
part proofs/wide

import masks { bitmask_x16 }
import ./arithmetic { Arithmetic, Operation }
import ./difference { Kind }
import ./format { Bits, Format, binary64, small_to_f64 }
import ./formula { Outcomes }
import ./ieee
import ./proofs/sticky
import ./rounding {
  Outcome, Rounding, assembled, assembled_is_packed, direction_of, inexact, overflow, underflow,
}
import ./row {
  Calculator, Comparison, Events, Group, GroupCount, Lane, Marks, Mask, group_size, has_lane,
  lane_bit, max_groups,
}

pub type Wide { arithmetic: Arithmetic }

pub fn Wide.new(arithmetic: Arithmetic) -> Wide { Wide { arithmetic } }

pub type WideRow { values: List<Group<Bits>>, marks: Box<Marks> }
  where values.size == 1 or values.size == max_groups

pub Wide is Calculator {
  Row = WideRow

  fn new_row(self, is_uniform: Bool) -> WideRow {
    size = if is_uniform { 1 } else { max_groups }
    WideRow { values: List.filled(size, [Bits(0); group_size]), marks: Box.of(Marks {}) }
  }

  fn fill(self, outcome: Outcome, edit out: WideRow) { fill(@arithmetic.format, outcome, edit out) }

  fn load(self, values: [Group<Bits>], groups: GroupCount, edit out: WideRow) {
    load(@arithmetic.format, values, groups, edit out)
  }

  fn apply(
    self,
    operation: Operation,
    a: WideRow,
    b: WideRow,
    c: WideRow,
    groups: GroupCount,
    edit out: WideRow,
  ) {
    apply(@arithmetic, operation, a, b, c, groups, edit out)
  }

  fn nans(self, row: WideRow, _groups: GroupCount) -> Mask { row.marks.nan }

  fn compare(self, left: WideRow, right: WideRow, groups: GroupCount, edit out: Comparison) {
    compare(@arithmetic.format, left, right, groups, edit out)
  }
}

// A uniform row has one group, which stands for all of them.
inline fn WideRow.group(self, g: Int) -> read Group<Bits> { @values[g & (@values.size - 1)] }

spec fn WideRow.outcome(self, lane: Lane) -> Outcome {
  Outcome { bits: @group(lane / group_size)[lane % group_size], flags: @marks.flags_in(lane) }
}

spec fn WideRow.is_marked(self, format: Format, lane: Lane) -> Bool {
  has_lane(@marks.nan, lane) == format.is_nan(@outcome(lane).bits)
}

simd fn fill(format: Format, outcome: Outcome, edit out: WideRow) {
  for k in 0..group_size { out.values[0][k] = outcome.bits }
  out.marks.fill(format, outcome)
}

simd fn load(format: Format, values: [Group<Bits>], groups: GroupCount, edit out: WideRow) {
  out.values[..groups].copy_from(values[..groups])
  out.marks.load(format, values, groups)
}

simd fn compare(
  format: Format,
  left: WideRow,
  right: WideRow,
  groups: GroupCount,
  edit out: Comparison,
) {
  claim every lane in 0..groups * group_size {
    if left.is_marked(format, lane) and right.is_marked(format, lane) {
      out.sorts(format, lane, Outcomes { left: left.outcome(lane), right: right.outcome(lane) })
    }
  }

  for g in 0..groups {
    invariant every lane in 0..g * group_size {
      (x, y) = (left.outcome(lane).bits, right.outcome(lane).bits)
      are_zeros = format.is_zero(x) and format.is_zero(y)
      has_lane(out.differs[0], lane) == (x != y and not are_zeros)
        and has_lane(out.differs[1], lane) == (x != y and are_zeros)
    }

    (value, zero_sign) = compare_group(format, left.group(g), right.group(g))
    out.differs[Int(Kind.value)][g] = value
    out.differs[Int(Kind.zero_sign)][g] = zero_sign
  }

  out.settle(left.marks, right.marks)
}

// Returns the lanes whose bits differ, other than as zeros, and those that differ as zeros.
inline fn compare_group(format: Format, a: Group<Bits>, b: Group<Bits>) -> (u16, u16) {
  claim every k in 0..group_size {
    are_zeros = format.is_zero(a[k]) and format.is_zero(b[k])
    ((result.0 >> k) & 1 == 1) == (a[k] != b[k] and not are_zeros)
      and ((result.1 >> k) & 1 == 1) == (a[k] != b[k] and are_zeros)
  }

  unequal = bitmask_x16(k => a[k] != b[k])
  zeros = bitmask_x16(k => format.is_zero(a[k] | b[k]))
  (unequal & ~zeros, unequal & zeros)
}

simd fn apply(
  arithmetic: Arithmetic,
  operation: Operation,
  a: WideRow,
  b: WideRow,
  c: WideRow,
  groups: GroupCount,
  edit out: WideRow,
) {
  shape = Shape.of(arithmetic)
  sign = shape.sign_bit
  flip = if arithmetic.rounding == :down { -1.0 } else { 1.0 }
  match operation {
    :negate => change_sign(a, groups, edit out, x => x ^ sign)
    :abs => change_sign(a, groups, edit out, x => x & ~sign)
    :copysign => copy_sign(sign, a, b, groups, edit out)
    :sqrt => compute(shape, a, a, a, groups, edit out, (x, _, _) => root(x))
    :add => compute(shape, a, b, b, groups, edit out, (x, y, _) => sum(x, y, flip, flip))
    :subtract => compute(shape, a, b, b, groups, edit out, (x, y, _) => sum(x, y, flip, -flip))
    :multiply => compute(shape, a, b, b, groups, edit out, (x, y, _) => product(x, y))
    :divide => compute(shape, a, b, b, groups, edit out, (x, y, _) => quotient(x, y))
    :fma => compute(shape, a, b, c, groups, edit out, (x, y, z) => fused(x, y, z, flip))
  }
}

inline fn change_sign(a: WideRow, groups: GroupCount, edit out: WideRow, f: fn(Bits) -> Bits) {
  for g in 0..groups {
    x = a.group(g)
    edit result = out.values[g]
    for k in 0..group_size { result[k] = f(x[k]) }
  }

  out.marks.copy_from(a.marks)
}

inline fn copy_sign(sign: Bits, a: WideRow, b: WideRow, groups: GroupCount, edit out: WideRow) {
  for g in 0..groups {
    (x, y) = (a.group(g), b.group(g))
    edit result = out.values[g]
    for k in 0..group_size { result[k] = (x[k] & ~sign) | (y[k] & sign) }
  }

  out.marks.copy_from(a.marks)
  out.marks.add_flags(b.marks)
}

inline fn compute(
  shape: Shape,
  a: WideRow,
  b: WideRow,
  c: WideRow,
  groups: GroupCount,
  edit out: WideRow,
  operation: fn(Number, Number, Number) -> Exact,
) {
  for g in 0..groups {
    (x, y, z) = (a.group(g), b.group(g), c.group(g))
    edit results = out.values[g]
    var events = Events {}
    for k in 0..group_size {
      exact = operation(shape.unpack(x[k]), shape.unpack(y[k]), shape.unpack(z[k]))
      rounded = shape.round(exact)
      results[k] = rounded.bits
      events.nan |= lane_bit(k, exact.head.is_nan())
      events.infinite |= lane_bit(k, rounded.bits & ~shape.sign_bit == shape.infinity)
      events.zero_divisor |= lane_bit(k, exact.has_zero_divisor)
      events.too_large |= lane_bit(k, rounded.is_too_large)
      events.tiny |= lane_bit(k, rounded.is_tiny)
      events.rounded |= lane_bit(k, rounded.is_inexact)
    }

    out.marks.note(g, events)
  }

  out.marks.settle(a.marks, b.marks, c.marks)
}

type Exponent = Int where -5000 <= it <= 5000

// The number significand * 2^exponent. An infinity or a NaN has that as its significand.
data Number { significand: F64, exponent: Int where -1100 <= it <= 2100 }

// The number (head + tail) * 2^exponent, where head is the nearest F64 to the sum. Only the sign of
// the tail is kept.
data Exact { head: F64, tail: F64, exponent: Exponent, has_zero_divisor: Bool = false }

// A term that's this many places below another only decides which way it rounds, so it's moved no
// further. That keeps it clear of F64's own subnormals.
const max_gap = 200

// Returns 2^-places.
inline fn scale_down(places: Int) -> F64 {
  require places >= 0

  F64.from_bits(u64(binary64.bias() - min(places, max_gap)) << binary64.fraction_bits)
}

// Returns the rounding error of `total`, which is a + b. This is Knuth's 2Sum.
inline fn sum_error(a: F64, b: F64, total: F64) -> F64 {
  b_part = total - a
  (a - (total - b_part)) + (b - b_part)
}

// Terms that cancel give -0 when rounding down. So `flip` is -1 then, and the sum is made upside
// down. The second term is subtracted if its own flip is the opposite.
inline fn sum(x: Number, y: Number, flip: F64, second_flip: F64) -> Exact {
  exponent = max(x.exponent, y.exponent)
  a = x.significand * scale_down(exponent - x.exponent) * flip
  b = y.significand * scale_down(exponent - y.exponent) * second_flip
  total = a + b
  Exact { head: total * flip, tail: sum_error(a, b, total) * flip, exponent }
}

inline fn product(x: Number, y: Number) -> Exact {
  head = x.significand * y.significand
  tail = x.significand.mul_add(y.significand, -head)
  Exact { head, tail, exponent: x.exponent + y.exponent }
}

inline fn quotient(x: Number, y: Number) -> Exact {
  head = x.significand / y.significand
  tail = (-head).mul_add(y.significand, x.significand) * y.significand
  Exact { head, tail, exponent: x.exponent - y.exponent, has_zero_divisor: y.significand == 0.0 }
}

inline fn root(x: Number) -> Exact {
  square = if x.exponent & 1 == 1 { x.significand * 2.0 } else { x.significand }
  head = square.sqrt()
  Exact { head, tail: (-head).mul_add(head, square), exponent: x.exponent >> 1 }
}

// The tail is from Boldo and Muller's "Exact and approximated error of the FMA".
inline fn fused(x: Number, y: Number, z: Number, flip: F64) -> Exact {
  is_zero = x.significand * y.significand == 0.0
  product_exponent = if is_zero { z.exponent } else { x.exponent + y.exponent }
  exponent = max(product_exponent, z.exponent)
  a = x.significand * scale_down(exponent - product_exponent) * flip
  c = z.significand * scale_down(exponent - z.exponent) * flip
  total = a.mul_add(y.significand, c)

  high = a * y.significand
  low = a.mul_add(y.significand, -high)
  inner = c + low
  outer = high + inner
  tail = ((outer - total) + sum_error(high, inner, outer)) + sum_error(c, low, inner)
  Exact { head: total * flip, tail: tail * flip, exponent }
}

// What the loops need to know about a format and a rounding mode.
type Shape {
  arithmetic: ProofOnly<Arithmetic>,
  fraction_bits: format.FractionBits,
  bias: Int where 1 <= it <= 1023,
  hidden_value: F64,
  top_field: u64 where it < 2048,
  sign_bit: Bits,
  infinity: Bits,
  max_finite: Bits,
  quiet_nan: Bits,
  // This is 1 when rounding to nearest, and otherwise 0.
  nearest: u64 where it <= 1,
  // Each of these is all ones if magnitudes with that sign can be rounded up, and otherwise 0.
  positive_rises: u64,
  negative_rises: u64,
}
  claim @fraction_bits == @arithmetic.format.fraction_bits, @bias == @arithmetic.format.bias()
  claim @sign_bit == @arithmetic.format.sign_bit(), @infinity == @arithmetic.format.infinity()
  claim @max_finite == @arithmetic.format.max_finite()
  claim @nearest == Int(@arithmetic.rounding == :nearest)
  claim @positive_rises == rise_mask(@arithmetic.rounding, false),
    @negative_rises == rise_mask(@arithmetic.rounding, true)

spec fn rise_mask(rounding: Rounding, is_negative: Bool) -> u64 {
  if direction_of(rounding, is_negative) == :toward_zero { 0 } else { u64.max_value() }
}

inline fn Shape.of(arithmetic: Arithmetic) -> Shape {
  Arithmetic { format, rounding } = arithmetic
  Shape {
    arithmetic: proof_only(arithmetic),
    fraction_bits: format.fraction_bits,
    bias: format.bias(),
    hidden_value: F64(format.min_normal()),
    top_field: format.top_field(),
    sign_bit: format.sign_bit(),
    infinity: format.infinity(),
    max_finite: format.max_finite(),
    quiet_nan: format.quiet_nan(),
    nearest: u64(rounding == :nearest),
    positive_rises: if rounding is :nearest | :up { u64.max_value() } else { 0 },
    negative_rises: if rounding is :nearest | :down { u64.max_value() } else { 0 },
  }
}

inline fn Shape.unpack(self, x: Bits) -> Number {
  hidden_bit = u64(1) << @fraction_bits
  field = (x >> @fraction_bits) & @top_field
  fraction = x & (hidden_bit - 1)
  size = if field == @top_field {
    F64.from_bits(binary64.infinity() | fraction)
  } else {
    small_to_f64(fraction) + if field == 0 { 0.0 } else { @hidden_value }
  }

  Number {
    significand: if x & @sign_bit == 0 { size } else { -size },
    exponent: max(Int(field), 1) - (@bias + @fraction_bits),
  }
}

data Rounded { bits: Bits, is_inexact: Bool, is_tiny: Bool, is_too_large: Bool }

// These are the flags that `Marks.settle` makes of a real result's events.
spec fn Rounded.outcome(self) -> Outcome {
  lost = if @is_tiny { underflow | inexact } else { inexact }
  Outcome {
    bits: @bits,
    flags: if @is_too_large { overflow | inexact } else if @is_inexact { lost } else { 0 },
  }
}

// Says that the head is one of F64's normal values, as it is unless a result is zero or special.
spec fn Exact.is_ordinary(self) -> Bool {
  binary64.min_normal() < binary64.magnitude(@head.bits()) < binary64.infinity()
}

// This is 1 if the tail makes the magnitude larger, and -1 if it makes it smaller.
spec fn Exact.lean(self) -> Int {
  if @tail * @head < 0.0 { -1 } else if @tail * @head > 0.0 { 1 } else { 0 }
}

// Rounds the head, once it's been moved by an eighth of its last place toward the tail.
spec fn Exact.answer(self, arithmetic: Arithmetic) -> ieee.Answer {
  head = binary64.unpack(binary64.magnitude(@head.bits()))
  is_negative = binary64.is_negative(@head.bits())
  ieee.round(
    arithmetic.format,
    arithmetic.rounding,
    is_negative,
    8 * head.significand + @lean(),
    head.exponent - 3 + @exponent,
  )
}

// A head that's zero, infinite or a NaN goes through the same steps, whose answer is then dropped.
inline fn Shape.round(self, exact: Exact) -> Rounded {
  claim if exact.is_ordinary() { exact.answer(@arithmetic).matches(result.outcome()) }

  head_bits = exact.head.bits()
  is_negative = head_bits >= binary64.sign_bit()
  head_size = head_bits & ~binary64.sign_bit()

  // Cut the magnitude to 53 bits. Two more say whether the rest is none, under a half or over it.
  excess = exact.tail * exact.head
  cut = if excess < 0.0 { head_size -% 1 } else { head_size }
  rest: u64 = if excess < 0.0 { 3 } else if excess > 0.0 { 1 } else { 0 }
  significand = ((binary64.fraction(cut) | binary64.min_normal()) << 2) | rest
  binade = Int(cut >> 52) + exact.exponent + (@bias - 1 - binary64.bias())
  prove head_size == binary64.magnitude(head_bits)
    and is_negative == binary64.is_negative(head_bits)
  proof if exact.is_ordinary() {
    cut_stands_for_head(
      @arithmetic,
      is_negative,
      head_size,
      exact.lean(),
      cut,
      significand,
      exact.exponent,
    )
  }

  rises = (if is_negative { @negative_rises } else { @positive_rises })
  fit = @fit(is_negative, significand, binade)
  is_zero = head_size == 0
  largest = if rises == 0 { @max_finite } else { @infinity }
  finite = if is_zero { 0 } else { min(fit.magnitude, largest) }
  size = if head_size == binary64.infinity() { @infinity } else { finite }
  signed = if is_negative { size | @sign_bit } else { size }

  Rounded {
    bits: if exact.head.is_nan() { @quiet_nan } else { signed },
    is_inexact: fit.is_inexact & (not is_zero),
    is_tiny: fit.is_tiny,
    is_too_large: (fit.magnitude >= @infinity) & (not is_zero),
  }
}

// A rounded magnitude, which may be too large for the format.
data Fit { magnitude: u64, is_inexact: Bool, is_tiny: Bool }

// Rounds a significand of 55 bits. `binade` is 0 for the smallest normal values, and negative below
// them.
inline fn Shape.fit(self, is_negative: Bool, significand: u64, binade: Int) -> Fit {
  spec format = @arithmetic.format
  claim if 1 << 54 <= significand < 1 << 55 {
    ieee.round(
      format,
      @arithmetic.rounding,
      is_negative,
      significand,
      binade + format.min_exponent() - 54,
    ).matches(result.outcome(@arithmetic, is_negative))
  }

  extra_bits = 54 - @fraction_bits
  dropped = min(extra_bits - min(binade, 0), 56)
  below_one = (u64(1) << dropped) - 1
  rises = (if is_negative { @negative_rises } else { @positive_rises })
  increment = ((below_one >> Int(@nearest)) & rises) + ((significand >> dropped) & @nearest)
  field = u64(binade.clamp(0, 2 * @bias)) << @fraction_bits
  magnitude = field + ((significand + increment) >> dropped)

  // A number isn't tiny if rounding it to full precision would carry it into the normal range.
  full_increment = ((((u64(1) << extra_bits) - 1) >> Int(@nearest)) + @nearest) & rises
  carry = Int((significand + full_increment) >> 55)
  fit = Fit { magnitude, is_inexact: significand & below_one != 0, is_tiny: binade + carry < 0 }
  proof if 1 << 54 <= significand < 1 << 55 {
    shift_is_to_whole(significand, dropped, is_negative, @arithmetic)
    carry_is_to_whole(significand, is_negative, @arithmetic)
    fit_is_right(@arithmetic, is_negative, significand, binade, fit)
  }

  fit
}
