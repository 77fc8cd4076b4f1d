import random
import ./awkward { any_formula, awkward_value }
import ./format { Format, bfloat16, binary16, binary32 }
import ./formula
import ./rounding { Rounding }
import ./row { group_size, has_lane }
import ./tiny { e3m2, e4m3 }
import ./trials { shows_just }

// Between them, these formats use every method.
table Sample | format: Format {
  e3m2       | e3m2
  e4m3       | e4m3
  half       | binary16
  single     | binary32
  widest     | Format { exponent_bits: 6, fraction_bits: 52 }
}

test "a row gives what evaluating its inputs one at a time gives" {
  set_time_limit(120s)
  format = each(Sample.all).format
  arithmetic = Arithmetic { format, rounding: each(Rounding.all) }
  (left, right) = each(
    ("fma(x, y, -z) / (y - z) + 1 / 3", "sqrt(abs(x)) * (z + 0.1) - y * x"),
    ("(y - x) / z + y / (x * x)", "y / x / x - (x - y) / z"),
  )
  rewrite = formula.parse(left, right)
  plan = Plan.for_counting(rewrite, arithmetic)
  size = min(1 << format.width(), 256)
  var rows = Rows.new(plan), rng = random.new(1), first: Inputs = [0, 0, 0]
  for _ in 0..60 {
    // Only some inputs change, so that some steps keep their old results.
    for edit input in first {
      if rng.chance(0.5) { input = rng.next() & format.all_bits() }
    }

    first[0] = first[0].round_down(u64(size))
    rows.count_from(plan, first, size / group_size)
    for i in 0..size {
      outcomes = rewrite.evaluate(arithmetic, [first[0] + u64(i), first[1], first[2]])
      expect shows_just(rows.comparison, i, format, outcomes)
    }
  }
}

// These rows lie near the ends of the range, where a wrong bound would leave out a needed step.
test "a row is right for any formulas" (other: Format, seed: u32) {
  var rng = random.new(seed)
  for format in [
    binary16,
    bfloat16,
    binary32,
    Format { exponent_bits: 2, fraction_bits: 9 },
    other,
  ] {
    arithmetic = Arithmetic { format }
    rewrite = formula.parse(any_formula(3, 2, edit rng), any_formula(1, 2, edit rng))
    plan = Plan.for_counting(rewrite, arithmetic)
    var rows = Rows.new(plan)
    for _ in 0..40 {
      x = awkward_value(format, edit rng).round_down(group_size)
      y = awkward_value(format, edit rng)
      rows.count_from(plan, [x, y, 0], 1)
      for i in 0..group_size {
        outcomes = rewrite.evaluate(arithmetic, [x + u64(i), y, 0])
        expect shows_just(rows.comparison, i, format, outcomes)
      }
    }
  }
}

test "a row marks just the lanes that use the sign of a computed NaN" (
  sample: Sample,
  rounding: Rounding,
  seed: u32,
) {
  var rng = random.new(seed), first: Inputs = [0, 0, 0]
  (format, size) = (sample.format, 4 * group_size)
  arithmetic = Arithmetic { format, rounding }
  left = "copysign({any_formula(2, 3, edit rng)}, {any_formula(2, 3, edit rng)})"
  rewrite = formula.parse(left, any_formula(3, 3, edit rng))
  plan = Plan.for_counting(rewrite, arithmetic)
  var rows = Rows.new(plan)
  for _ in 0..30 {
    // Only some inputs change, so that some steps keep their old NaNs.
    for edit input in first {
      if rng.chance(0.5) { input = awkward_value(format, edit rng) }
    }

    first[0] = first[0].round_down(u64(size))
    rows.count_from(plan, first, size / group_size)
    for i in 0..size {
      expect has_lane(rows.comparison.open_signs, i)
        == rewrite.uses_open_sign(arithmetic, [first[0] + u64(i), first[1], first[2]])
    }
  }
}

test "a long formula shares a few rows" {
  rewrite = formula.parse("x{" * 3 + x".repeat(100)}", "x")
  expect Plan.for_counting(rewrite, Arithmetic { format: binary32 }).places.max() == 3
}
