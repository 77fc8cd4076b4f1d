// Software floats on rows, for a format that's narrow enough to be carried in an F32 or an F64, and
// only when rounding to nearest. Each result is given the format's precision, range and flags.
import masks { bitmask_x16 }
import ./arithmetic { Operation }
import ./bounds { Bounds, exact_bounds }
import ./carrier {
  Carrier, Exact, by_reciprocal, fused, quotient, refined_quotient, refined_root, sum,
}
import ./difference { Kind }
import ./format { Bits, Format, binary64 }
import ./formula { Outcomes }
import ./rounding { Outcome }
import ./row {
  Calculator, Comparison, Events, Group, GroupCount, Lane, Marks, Mask, group_size, has_lane,
  lane_bit, max_groups, set_all,
}

pub type Narrow<T> {
  format: Format,
  // This is 2 to the power of the carrier's extra bits of precision.
  splitter: T,
  min_normal: T,
  // Magnitudes below the first are still tiny at full precision, and from the second they overflow.
  tiny_limit: T,
  overflow_limit: T,
  // Rounding to nearest changes a normal magnitude by less than this part of it.
  slack: F64,
  min_subnormal: F64,
  // The carrier holds a sum exactly if it's less than this many of its terms' last places.
  span: F64,
}

pub fn Narrow.new<T: Carrier + Float + Ordered>(format: Format) -> Narrow<T> {
  require carrier.can_carry<T>(format)

  precision = format.fraction_bits + 1
  below_a_power = 1.0 - 2.0.powi(-precision - 1)
  Narrow {
    format,
    splitter: T(2.0.powi(T.precision - precision)),
    min_normal: T(2.0.powi(format.min_exponent())),
    tiny_limit: T(2.0.powi(format.min_exponent()) * below_a_power),
    overflow_limit: T(2.0.powi(format.bias() + 1) * below_a_power),
    slack: 2.0.powi(-precision),
    min_subnormal: 2.0.powi(format.min_exponent() - format.fraction_bits),
    span: 2.0.powi(T.precision - 1),
  }
}

// Returns a number that's no more than the last place of any value within these bounds.
inline fn Narrow.unit<T>(self, bounds: Bounds) -> F64 {
  if bounds.least * @slack > @min_subnormal { bounds.least * @slack } else { @min_subnormal }
}

// The loops are so short that they take several groups in each pass.
const block_size = 4
const max_blocks = max_groups / block_size

type Block<T> = [Group<T>; block_size]

pub type NarrowRow<T> {
  blocks: List<Block<T>>,
  marks: Box<Marks>,
  // Which NaNs are negative, since a carrier's NaN has no sign to read. Other lanes mean nothing.
  nan_signs: Box<Mask>,
  bounds: Bounds,
} where blocks.size == 1 or blocks.size == max_blocks

fn NarrowRow.is_uniform<T>(self) -> Bool { @blocks.size == 1 }

fn NarrowRow.first<T: Plain>(self) -> T { @blocks[0][0][0] }

// A uniform row has one block, which stands for all of them.
inline fn NarrowRow.block<T>(self, i: Int) -> read Block<T> { @blocks[i & (@blocks.size - 1)] }

inline fn block_count(groups: GroupCount) -> Int { (groups + block_size - 1) / block_size }

pub Narrow<T: Carrier + Float + Ordered> is Calculator {
  Row = NarrowRow<T>

  fn new_row(self, is_uniform: Bool) -> NarrowRow<T> {
    size = if is_uniform { 1 } else { max_blocks }
    NarrowRow {
      blocks: List.filled(size, [[T(0); group_size]; block_size]),
      marks: Box.of(Marks {}),
      nan_signs: Box.of(row.no_lanes),
      bounds: Bounds {},
    }
  }

  fn fill(self, outcome: Outcome, edit out: NarrowRow<T>) { fill(@format, outcome, edit out) }

  fn load(self, values: [Group<Bits>], groups: GroupCount, edit out: NarrowRow<T>) {
    load(self, values, groups, edit out)
  }

  fn count_up(self, first: Bits, groups: GroupCount, edit out: NarrowRow<T>) {
    last = first + u64(groups * group_size - 1)
    if first >> @format.fraction_bits == last >> @format.fraction_bits
        and @format.is_finite(first) {
      count_in_binade(@format, first, groups, edit out)
    } else {
      load(self, row.consecutive(first, groups), groups, edit out)
    }
  }

  fn apply(
    self,
    operation: Operation,
    a: NarrowRow<T>,
    b: NarrowRow<T>,
    c: NarrowRow<T>,
    groups: GroupCount,
    edit out: NarrowRow<T>,
  ) {
    apply(self, operation, a, b, c, groups, edit out)
  }

  fn nans(self, row: NarrowRow<T>, _groups: GroupCount) -> Mask { row.marks.nan }

  fn compare(
    self,
    left: NarrowRow<T>,
    right: NarrowRow<T>,
    groups: GroupCount,
    edit out: Comparison,
  ) {
    compare(left, right, groups, edit out)
  }
}

// Turns a format's bit patterns into F64s.
data Decoder {
  sign_bit: Bits,
  infinity: Bits,
  min_normal: Bits,
  // These shift the sign out of a word, and then move the rest to where an F64 has them.
  up: Int where 0 < it < 64,
  down: Int where 0 < it < 64,
  rebias: u64 where it < 1 << 62,
}

inline fn Decoder.of(format: Format) -> Decoder {
  Decoder {
    sign_bit: format.sign_bit(),
    infinity: format.infinity(),
    min_normal: format.min_normal(),
    up: 65 - format.width(),
    down: 12 - format.exponent_bits,
    rebias: binary64.one() - (format.one() << (binary64.fraction_bits - format.fraction_bits)),
  }
}

inline fn Decoder.value(self, x: Bits) -> F64 {
  magnitude = x & ~@sign_bit
  moved = ((x <<% @up) >> @down) + @rebias
  normal = F64.from_bits(if magnitude >= @infinity { moved | binary64.infinity() } else { moved })

  // A subnormal has gained a hidden bit, and is half of what it should be.
  hidden_bit = F64.from_bits(@rebias + binary64.min_normal())
  size = if magnitude < @min_normal { normal.mul_add(2.0, -hidden_bit) } else { normal }
  if x == magnitude { size } else { -size }
}

simd fn fill<T: Carrier + Float + Ordered>(
  format: Format,
  outcome: Outcome,
  edit out: NarrowRow<T>,
) {
  value = Decoder.of(format).value(outcome.bits)
  for j in 0..block_size {
    edit results = out.blocks[0][j]
    for k in 0..group_size { results[k] = T(value) }
  }

  out.marks.fill(format, outcome)
  set_all(edit out.nan_signs, format.is_negative(outcome.bits))
  out.bounds = if value.is_finite() {
    Bounds { least: value.abs(), most: value.abs(), may_be_special: false }
  } else {
    Bounds { is_all_nan: value.is_nan() }
  }
}

simd fn load<T: Carrier + Float + Ordered>(
  narrow: Narrow<T>,
  values: [Group<Bits>],
  groups: GroupCount,
  edit out: NarrowRow<T>,
) {
  require groups <= values.size, out.blocks.size == max_blocks

  decoder = Decoder.of(narrow.format)
  for g in 0..groups {
    edit results = out.blocks[g / block_size][g % block_size]
    for k in 0..group_size { results[k] = T(decoder.value(values[g][k])) }
    out.nan_signs[g] = bitmask_x16(k => values[g][k] & decoder.sign_bit != 0)
  }

  out.marks.load(narrow.format, values, groups)
  out.bounds = Bounds { most: F64(narrow.overflow_limit) }
}

// Finite values with the same exponent are evenly spaced.
simd fn count_in_binade<T: Carrier + Float + Ordered>(
  format: Format,
  first: Bits,
  groups: GroupCount,
  edit out: NarrowRow<T>,
) {
  require out.blocks.size == max_blocks

  decoder = Decoder.of(format)
  start = decoder.value(first)
  step = decoder.value(first + 1) - start
  var offsets = [[T(0); group_size]; block_size]
  for j in 0..block_size {
    for k in 0..group_size { offsets[j][k] = T(step) * T(j * group_size + k) }
  }

  var next = T(start)
  edit blocks = out.blocks[..max_blocks]
  for i in 0..block_count(groups) {
    for j in 0..block_size {
      edit results = blocks[i][j]
      for k in 0..group_size { results[k] = next + offsets[j][k] }
    }

    next += T(step) * T(block_size * group_size)
  }

  out.marks.fill(format, Outcome { bits: first })
  most = (start + step * F64(groups * group_size - 1)).abs()
  out.bounds = Bounds { least: start.abs(), most, may_be_special: false }
}

spec fn NarrowRow.value<T: Plain>(self, lane: Lane) -> T {
  g = lane / group_size
  @block(g / block_size)[g % block_size][lane % group_size]
}

// A lane's flags, and its value as the carrier's bits.
spec fn NarrowRow.outcome<T: Carrier + Plain>(self, lane: Lane) -> Outcome {
  Outcome { bits: @value(lane).pattern(), flags: @marks.flags_in(lane) }
}

// Says that a row's marks and bounds are true of this lane, as far as a comparison reads them.
spec fn NarrowRow.is_marked<T: Carrier + Float + Ordered>(self, lane: Lane) -> Bool {
  has_lane(@marks.nan, lane) == @value(lane).is_nan()
    and not (@bounds.least > 0.0 and @value(lane) == 0.0)
}

simd fn compare<T: Carrier + Float + Ordered>(
  left: NarrowRow<T>,
  right: NarrowRow<T>,
  groups: GroupCount,
  edit out: Comparison,
) {
  claim every lane in 0..groups * group_size {
    if left.is_marked(lane) and right.is_marked(lane) {
      out.sorts(T.layout, lane, Outcomes { left: left.outcome(lane), right: right.outcome(lane) })
    }
  }

  if left.bounds.least > 0.0 or right.bounds.least > 0.0 {
    out.differs[Int(Kind.zero_sign)] = row.no_lanes
    compare_values(false, left, right, groups, edit out)
  } else {
    compare_values(true, left, right, groups, edit out)
  }

  out.settle(left.marks, right.marks)
  prove every lane in 0..groups * group_size {
    if left.is_marked(lane) and right.is_marked(lane) {
      out.sorts(T.layout, lane, Outcomes { left: left.outcome(lane), right: right.outcome(lane) })
    }
  } by {
    compares_as_bits(left.value(lane), right.value(lane))
  }
}

proof fn compares_as_bits<T: Carrier + Float + Ordered>(x: T, y: T) {
  spec are_zeros = T.layout.is_zero(x.pattern()) and T.layout.is_zero(y.pattern())
  claim x.is_nan() == T.layout.is_nan(x.pattern()) and y.is_nan() == T.layout.is_nan(y.pattern())
  claim (x == 0.0) == T.layout.is_zero(x.pattern()) and (y == 0.0) == T.layout.is_zero(y.pattern())
  claim x.has_same_bits(y) == (x.pattern() == y.pattern())
  claim (x == y) == (are_zeros or (x.pattern() == y.pattern() and not x.is_nan()))
}

// Says that a lane has been compared, though two NaNs may still count as different.
spec fn is_compared<T: Carrier + Float + Ordered>(
  out: Comparison,
  lane: Lane,
  x: T,
  y: T,
  may_be_zeros: Bool,
) -> Bool {
  has_lane(out.differs[Int(Kind.value)], lane) == (x != y)
    and (not may_be_zeros
      or has_lane(out.differs[Int(Kind.zero_sign)], lane) == (x == y and not x.has_same_bits(y)))
}

inline fn compare_values<T: Carrier + Float + Ordered>(
  may_be_zeros: Bool,
  left: NarrowRow<T>,
  right: NarrowRow<T>,
  groups: GroupCount,
  edit out: Comparison,
) {
  claim may_be_zeros or out.differs[Int(Kind.zero_sign)] == (old out).differs[Int(Kind.zero_sign)]
  claim every lane in 0..groups * group_size {
    is_compared(out, lane, left.value(lane), right.value(lane), may_be_zeros)
  }

  for i in 0..block_count(groups) {
    (a, b) = (left.block(i), right.block(i))
    for j in 0..block_size {
      invariant every lane in 0..(i * block_size + j) * group_size {
        is_compared(out, lane, left.value(lane), right.value(lane), may_be_zeros)
      }

      g = i * block_size + j
      out.differs[Int(Kind.value)][g] = bitmask_x16(k => a[j][k] != b[j][k])
      if may_be_zeros {
        out.differs[Int(Kind.zero_sign)][g] =
          bitmask_x16(k => (a[j][k] == b[j][k]) & (not a[j][k].has_same_bits(b[j][k])))
      }
    }
  }
}

// Which extremes of the format an operation's results may reach. The top includes infinities and
// NaNs.
data Reach { bottom: Bool, top: Bool }

simd fn apply<T: Carrier + Float + Ordered>(
  narrow: Narrow<T>,
  operation: Operation,
  a: NarrowRow<T>,
  b: NarrowRow<T>,
  c: NarrowRow<T>,
  groups: GroupCount,
  edit out: NarrowRow<T>,
) {
  exact = exact_bounds(operation, a.bounds, b.bounds, c.bounds)
  (least, most) = (exact.least * (1.0 - narrow.slack), exact.most * (1.0 + narrow.slack))
  (min_normal, overflow_limit) = (F64(narrow.min_normal), F64(narrow.overflow_limit))
  reach = Reach { bottom: least < min_normal, top: exact.may_be_special or most >= overflow_limit }

  // A sum that's below the normal range is exact, so it needs no rounding there.
  top_only = Reach { bottom: false, top: reach.top }
  are_terms_close = exact.most < narrow.span * min(narrow.unit(a.bounds), narrow.unit(b.bounds))

  match operation {
    :negate => return change_sign(a, groups, edit out, x => -x, signs => ~signs)
    :abs => return change_sign(a, groups, edit out, x => x.abs(), _ => 0)
    :copysign => return copy_sign(a, b, exact, groups, edit out)
    _ if a.bounds.is_all_nan or b.bounds.is_all_nan or c.bounds.is_all_nan =>
      give_nans(groups, edit out)
    :sqrt if a.bounds.is_ordinary() and a.first() < 0.0 => give_nans(groups, edit out)
    :sqrt if T.divides_slowly and a.bounds.is_tight() and not reach.bottom => {
      near = a.first().sqrt()
      slope = T(0.5) / near
      narrow.each_lane(
        false,
        false,
        a,
        a,
        a,
        groups,
        edit out,
        (x, _, _) => refined_root(x, near, slope),
      )
    }
    :sqrt => narrow.compute(reach, a, a, a, groups, edit out, (x, _, _) => Exact.of(x.sqrt()))
    :add | :subtract if are_terms_close => {
      sign = T(if operation == :add { 1.0 } else { -1.0 })
      narrow.compute(top_only, a, b, b, groups, edit out, (x, y, _) => Exact.of(y.mul_add(sign, x)))
    }
    :add => narrow.compute(top_only, a, b, b, groups, edit out, (x, y, _) => sum(x, y))
    :subtract => narrow.compute(top_only, a, b, b, groups, edit out, (x, y, _) => sum(x, -y))
    :multiply => narrow.compute(reach, a, b, b, groups, edit out, (x, y, _) => Exact.of(x * y))
    :divide if b.is_uniform() and a.bounds.is_ordinary() and b.bounds.is_ordinary() => {
      reciprocal = T(1.0) / b.first()
      narrow.compute(reach, a, b, b, groups, edit out, (x, y, _) => by_reciprocal(x, y, reciprocal))
    }
    :divide if T.divides_slowly and b.bounds.is_tight() and not reach.bottom and not reach.top => {
      near = T(1.0) / b.first()
      narrow.each_lane(
        false,
        false,
        a,
        b,
        b,
        groups,
        edit out,
        (x, y, _) => refined_quotient(x, y, near),
      )
    }
    :divide => narrow.compute(reach, a, b, b, groups, edit out, (x, y, _) => quotient(x, y))
    :fma => narrow.compute(reach, a, b, c, groups, edit out, (x, y, z) => fused(x, y, z))
  }

  out.marks.settle(a.marks, b.marks, c.marks)
  set_all(edit out.nan_signs, false)
  out.bounds = Bounds {
    // Where every lane has overflowed, any lower bound is true, and it mustn't go on growing.
    least: if reach.bottom { 0.0 } else { min(least, overflow_limit) },
    most: most.clamp(min_normal, overflow_limit),
    may_be_special: reach.top and out.marks.has_special(groups),
    is_all_nan: reach.top and out.marks.is_all_nan(groups),
  }
}

inline fn give_nans<T: Float + Ordered>(groups: GroupCount, edit out: NarrowRow<T>) {
  for i in 0..block_count(groups) {
    for j in 0..block_size {
      edit results = out.blocks[i][j]
      for k in 0..group_size { results[k] = T.nan() }
    }
  }

  out.marks.clear_events()
  for g in 0..max_groups { out.marks.nan[g] = u16.max_value() }
}

inline fn change_sign<T: Float + Ordered>(
  a: NarrowRow<T>,
  groups: GroupCount,
  edit out: NarrowRow<T>,
  f: fn(T) -> T,
  for_nans: fn(u16) -> u16,
) {
  for i in 0..block_count(groups) {
    x = a.block(i)
    for j in 0..block_size {
      edit result = out.blocks[i][j]
      for k in 0..group_size { result[k] = f(x[j][k]) }
    }
  }

  for g in 0..max_groups { out.nan_signs[g] = for_nans(a.nan_signs[g]) }
  out.marks.copy_from(a.marks)
  out.bounds = a.bounds
}

inline fn copy_sign<T: Carrier + Float + Ordered>(
  a: NarrowRow<T>,
  b: NarrowRow<T>,
  bounds: Bounds,
  groups: GroupCount,
  edit out: NarrowRow<T>,
) {
  for i in 0..block_count(groups) {
    (x, y) = (a.block(i), b.block(i))
    for j in 0..block_size {
      g = i * block_size + j
      carried = bitmask_x16(k => T.layout.is_negative(y[j][k].pattern()))
      signs = (carried & ~b.marks.nan[g]) | (b.nan_signs[g] & b.marks.nan[g])
      edit result = out.blocks[i][j]
      for k in 0..group_size {
        result[k] = if signs & (u16(1) << k) != 0 { -x[j][k].abs() } else { x[j][k].abs() }
      }

      out.nan_signs[g] = signs
    }
  }

  out.marks.copy_from(a.marks)
  out.marks.add_flags(b.marks)
  out.bounds = bounds
}

// Naming each case gives it a loop of its own, with only the steps that it needs.
inline fn Narrow.compute<T: Float + Ordered>(
  self,
  reach: Reach,
  a: NarrowRow<T>,
  b: NarrowRow<T>,
  c: NarrowRow<T>,
  groups: GroupCount,
  edit out: NarrowRow<T>,
  operation: fn(T, T, T) -> Exact<T>,
) {
  match (reach.bottom, reach.top) {
    (false, false) => @each_lane(false, false, a, b, c, groups, edit out, operation)
    (false, true) => @each_lane(false, true, a, b, c, groups, edit out, operation)
    (true, false) => @each_lane(true, false, a, b, c, groups, edit out, operation)
    (true, true) => @each_lane(true, true, a, b, c, groups, edit out, operation)
  }
}

inline fn Narrow.each_lane<T: Float + Ordered>(
  self,
  has_bottom: Bool,
  has_top: Bool,
  a: NarrowRow<T>,
  b: NarrowRow<T>,
  c: NarrowRow<T>,
  groups: GroupCount,
  edit out: NarrowRow<T>,
  operation: fn(T, T, T) -> Exact<T>,
) {
  require out.blocks.size == max_blocks

  out.marks.clear_events()
  edit blocks = out.blocks[..max_blocks]
  for i in 0..block_count(groups) {
    (x, y, z) = (a.block(i), b.block(i), c.block(i))
    for j in 0..block_size {
      edit results = blocks[i][j]
      var events = Events {}
      for k in 0..group_size {
        exact = operation(x[j][k], y[j][k], z[j][k])
        value = exact.value
        rounded = if has_bottom { @round_near_zero(value) } else { @round_normal(value) }
        overflows = has_top and value.abs() >= @overflow_limit
        results[k] = if overflows { value * T.infinity() } else { rounded }
        events.rounded |= lane_bit(k, exact.differs_from(rounded))
        events.tiny |= lane_bit(k, value.abs() < @tiny_limit)
        events.infinite |= lane_bit(k, overflows)
        events.nan |= lane_bit(k, value.is_nan())
        events.zero_divisor |= lane_bit(k, exact.has_zero_divisor)
      }

      g = i * block_size + j
      out.marks.inexact[g] = events.rounded
      if has_bottom { out.marks.underflow[g] = events.tiny }
      if has_top {
        (out.marks.nan[g], out.marks.infinite[g]) = (events.nan, events.infinite)
      }

      if has_top { out.marks.divide_by_zero[g] = events.zero_divisor }
    }
  }
}

// Adding a much larger number pushes the extra bits off the end. This is Veltkamp's splitting,
// which gives ties to even (Boldo, "Pitfalls of a full floating-point proof").
inline fn Narrow.round_normal<T: Float + Ordered>(self, value: T) -> T {
  large = value.mul_add(@splitter, value)
  large - (large - value)
}

// Subnormals are as far apart as the smallest normal values, so they're split like one of those.
inline fn Narrow.round_near_zero<T: Float + Ordered>(self, value: T) -> T {
  floor = @min_normal * 1.5
  large = (if value.abs() > floor { value.abs() } else { floor }).mul_add(@splitter, value)
  rounded = large - (large - value)
  if rounded == 0.0 { value * 0.0 } else { rounded }
}
