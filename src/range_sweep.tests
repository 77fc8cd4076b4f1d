import random
import ./awkward { any_formula, any_limits, limits_of, tiny_format }
import ./format { Format, binary32, binary64 }
import ./formula { Inputs }
import ./numeral
import ./plain_range
import ./plain_sweep
import ./range { Limits }
import ./rounding { Rounding }
import ./tiny { e4m3 }

fn expect_as_plain(rewrite: Rewrite, arithmetic: Arithmetic, limits: Limits, cases: [Inputs]) {
  domain = Domain.new(arithmetic.format, rewrite.input_names.size, limits)
  part_size = max(cases.size.ceil_div(64), 1024)
  plain_sweep.expect_census(
    exhaust(rewrite, arithmetic, domain),
    rewrite,
    arithmetic,
    cases,
    part_size,
  )
}

test "a sweep of any ranges finds what plain loops find" (rounding: Rounding, seed: u32) {
  var rng = random.new(seed)
  input_count = rng.between(1, 3)
  format = tiny_format(input_count, edit rng)
  rewrite =
    formula.parse(any_formula(3, input_count, edit rng), any_formula(2, input_count, edit rng))
  limits = any_limits(rewrite, format, 0, edit rng)
  cases = plain_range.cases(rewrite, limits, format)
  expect_as_plain(rewrite, Arithmetic { format, rounding }, limits, cases)
}

test "parts and batches can begin and end anywhere in a range" {
  set_time_limit(120s)
  format = e4m3
  rewrite = formula.parse("(x + y) + z", "x + (y + z)")
  options: List<Text> = each(
    ["x=-3:-0.5", "x=7:100", "y=0:5", "z=-inf:-20", "z=1:1.5"],
    ["x=3:3", "y=-0.1:inf"],
    ["y=3:3", "z=0:0"],
  )
  limits = limits_of(rewrite, options)
  cases = plain_range.cases(rewrite, limits, format)
  expect_as_plain(rewrite, Arithmetic { format }, limits, cases)
}

test "a wide format is swept across zero, and up to infinity" {
  format = each(binary32, binary64)
  arithmetic = Arithmetic { format, rounding: each(Rounding.all) }
  rewrite = formula.parse("x * y * 3 / 3", "y * x")
  (sign, top) = (format.sign_bit(), format.infinity())
  [a, b, c] = [sign + 20, 30, top - 40].map(x => numeral.hexadecimal(format, x)) else return
  xs = List.filled_by(31, i => u64(i)) + List.filled_by(21, i => sign + u64(i))
  cases = List.filled_by(41, i => top - 40 + u64(i)).flat_map(y => xs.map(x => [x, y, 0]))
  expect_as_plain(rewrite, arithmetic, limits_of(rewrite, ["x={a}:{b}", "y={c}:inf"]), cases)
}
