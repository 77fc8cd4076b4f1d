import random
import ./arithmetic { Arithmetic }
import ./awkward { any_formula, awkward_value, long_formula }
import ./carrier { Carrier }
import ./format { binary16, binary32 }
import ./formula { Inputs, Rewrite }
import ./tiny { e2m1, e2m2, e3m2 }
import ./trials

test "every operation is right on every input of the tiniest formats" {
  set_time_limit(120s)
  format = each(e2m1, e2m2, e3m2)
  operation = each(Operation.all)
  trials.expect_every_result(Narrow.new<F32>(format), Arithmetic { format }, operation)
  trials.expect_every_result(Narrow.new<F64>(format), Arithmetic { format }, operation)
}

fn carried<T: Carrier>(wanted: Format) -> Format {
  Format {
    exponent_bits: min(wanted.exponent_bits, T.widest.exponent_bits),
    fraction_bits: min(wanted.fraction_bits, T.widest.fraction_bits),
  }
}

fn expect_awkward_results<T: Carrier + Float + Ordered>(wanted: Format, seed: u32) {
  format = carried<T>(wanted)
  trials.expect_awkward_results(Narrow.new<T>(format), Arithmetic { format }, seed)
  trials.expect_counted_results(Narrow.new<T>(format), Arithmetic { format }, seed)
}

test "every operation is right in any format that can be carried" (format: Format, seed: u32) {
  expect_awkward_results<F32>(format, seed)
  expect_awkward_results<F64>(format, seed)
}

test "every operation is right in the standard formats, and the widest" (seed: u32) {
  expect_awkward_results<F32>(binary16, seed)
  expect_awkward_results<F32>(binary64, seed)
  expect_awkward_results<F64>(binary32, seed)
  expect_awkward_results<F64>(binary64, seed)
}

// The loops leave steps out on the word of a row's bounds. So these tests give operands the
// tightest bounds that are true, where nothing hides a slip, and expect true bounds on the result.
fn NarrowRow.values<T: Carrier + Float + Ordered>(self, size: Size) -> List<F64> {
  List.filled_by(size, lane => F64(@block(lane / 64)[lane / 16 % 4][lane % 16]))
}

fn tightest_bounds(values: [F64]) -> Bounds {
  finite = values.filter(value => value.is_finite())
  sizes = finite.map(value => value.abs())
  has_one_sign = finite.all(value => value > 0.0) or finite.all(value => value < 0.0)
  Bounds {
    least: if has_one_sign { sizes.min_by(size => size) else 0.0 } else { 0.0 },
    most: sizes.max_by(size => size) else 0.0,
    may_be_special: finite.size < values.size,
    is_all_nan: values.all(value => value.is_nan()),
  }
}

fn holds_for(bounds: Bounds, values: [F64]) -> Bool {
  tightest = tightest_bounds(values)
  (bounds.least <= tightest.least or not values.any(value => value.is_finite()))
    and bounds.most >= tightest.most
    and (bounds.may_be_special or not tightest.may_be_special)
    and (tightest.is_all_nan or not bounds.is_all_nan)
}

fn expect_true_bounds<T: Carrier + Float + Ordered>(
  narrow: Narrow<T>,
  operation: Operation,
  few: [Inputs],
) {
  cases = List.filled_by(group_size, lane => few[lane % few.size])
  rows = [0, 1, 2].map(i => {
    var operand = trials.loaded(narrow, cases.map(case => case[i]))
    operand.bounds = tightest_bounds(operand.values(group_size))
    operand
  })

  result = trials.checked_row(narrow, Arithmetic { format: narrow.format }, operation, rows, cases)
  expect (operation, few, holds_for(result.bounds, result.values(group_size)))
    == (operation, few, true)
}

test "bounds allow for rounding, on every pair of values" {
  set_time_limit(120s)
  narrow = Narrow.new<F32>(e3m2)
  operation = each(Operation.all)
  for a in u64(0)..32 {
    for b in u64(0)..64 { expect_true_bounds(narrow, operation, [[a, b, b]]) }
  }
}

// An operand's values are alike, opposite or unrelated.
fn expect_true_bounds_on_mixed_rows<T: Carrier + Float + Ordered>(wanted: Format, seed: u32) {
  format = carried<T>(wanted)
  var rng = random.new(seed)
  for _ in 0..10 {
    var first: Inputs = [0, 0, 0], second: Inputs = [0, 0, 0]
    for i in 0..3 {
      x = awkward_value(format, edit rng)
      first[i] = x
      second[i] = [x, x ^ 1, x ^ format.sign_bit(), awkward_value(format, edit rng)][rng.below(4)]
    }

    for operation in Operation.all {
      expect_true_bounds(Narrow.new<T>(format), operation, [first, second])
    }
  }
}

test "bounds hold for rows of mixed sizes and signs" (format: Format, seed: u32) {
  expect_true_bounds_on_mixed_rows<F32>(format, seed)
  expect_true_bounds_on_mixed_rows<F64>(format, seed)
}

test "bounds hold for every row that's filled, loaded or counted" {
  format = Format { exponent_bits: 3, fraction_bits: 5 }
  narrow = Narrow.new<F32>(format)
  var uniform = narrow.new_row(true), counted = narrow.new_row(false)
  for bits in 0..=format.all_bits() {
    narrow.fill(Outcome { bits }, edit uniform)
    expect holds_for(uniform.bounds, uniform.values(group_size))
  }

  groups = each(1, 2, 4, 32)
  for first in 0..512 by groups * group_size {
    narrow.count_up(u64(first), groups, edit counted)
    expect holds_for(counted.bounds, counted.values(groups * group_size))
  }
}

fn expect_true_steps<T: Carrier + Float + Ordered>(
  wanted: Format,
  rewrite: Rewrite,
  edit rng: random.Rng,
) {
  format = carried<T>(wanted)
  size = min(group_size << rng.below(3), 1 << format.width())
  for _ in 0..4 {
    first = trials.any_row(format, size, edit rng)
    rows = trials.checked_steps(
      Narrow.new<T>(format),
      Arithmetic { format },
      rewrite,
      first,
      size / group_size,
    )
    expect rows.all(row => holds_for(row.bounds, row.values(size)))
  }
}

// With 6 bits of fraction, a row is up to a whole binade, so its results can cross zero.
test "every step of any formula has the right results and bounds" (other: Format, seed: u32) {
  var rng = random.new(seed)
  format = [other, Format { ..other, fraction_bits: 6 }][rng.below(2)]
  rewrite = formula.parse(any_formula(4, 3, edit rng), any_formula(3, 1, edit rng))
  expect_true_steps<F32>(format, rewrite, edit rng)
  expect_true_steps<F64>(format, rewrite, edit rng)
}

// Each carrier takes as much of binary64 as it can.
test "every step of a long formula has the right results and bounds" (seed: u32) {
  var rng = random.new(seed)
  for _ in 0..4 {
    rewrite = formula.parse(long_formula(edit rng), "x")
    expect_true_steps<F32>(binary64, rewrite, edit rng)
    expect_true_steps<F64>(binary64, rewrite, edit rng)
  }
}

// A carrier is meant never to overflow or underflow itself. This is where it comes nearest to that.
fn expect_true_extremes<T: Carrier + Float + Ordered>() {
  format = T.widest
  rewrite = formula.parse("x / y + y / x + x * y", "fma(x, y, z) - sqrt(x) + (x - y)")
  extremes: List<Bits> = [1, group_size, format.min_normal(), format.max_finite()]
  for x in extremes {
    for y in extremes {
      for z in extremes + extremes.map(value => value | format.sign_bit()) {
        first = [x.round_down(group_size), y, z]
        _ = trials.checked_steps(Narrow.new<T>(format), Arithmetic { format }, rewrite, first, 1)
      }
    }
  }
}

test "a carrier has the range for the largest and smallest values of its widest format" {
  expect_true_extremes<F32>()
  expect_true_extremes<F64>()
}
