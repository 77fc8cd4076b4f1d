import random
import ./awkward { any_formula }
import ./format { binary32 }
import ./formula
import ./rounding { Rounding }
import ./tiny { e2m1, e2m2 }
import ./trials

test "every operation is right on every input of the tiniest formats" {
  set_time_limit(120s)
  format = each(e2m1, e2m2, Format { exponent_bits: 3, fraction_bits: 1 })
  arithmetic = Arithmetic { format, rounding: each(Rounding.all) }
  trials.expect_every_result(Wide.new(arithmetic), arithmetic, each(Operation.all))
}

test "every operation is right in any format" (arithmetic: Arithmetic, seed: u32) {
  trials.expect_counted_results(Wide.new(arithmetic), arithmetic, seed)
  trials.expect_awkward_results(Wide.new(arithmetic), arithmetic, seed)
}

test "every operation is right at full width" (rounding: Rounding, seed: u32) {
  for format in [binary32, binary64] {
    arithmetic = Arithmetic { format, rounding }
    trials.expect_awkward_results(Wide.new(arithmetic), arithmetic, seed)
  }
}

test "every step of any formula has the right results" (arithmetic: Arithmetic, seed: u32) {
  var rng = random.new(seed)
  rewrite = formula.parse(any_formula(4, 3, edit rng), any_formula(3, 1, edit rng))
  for _ in 0..4 {
    first = trials.any_row(arithmetic.format, group_size, edit rng)
    _ = trials.checked_steps(Wide.new(arithmetic), arithmetic, rewrite, first, 1)
  }
}
