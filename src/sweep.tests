import ./difference { Kind }
import ./format { binary16, binary64 }
import ./formula
import ./rounding { Rounding }

// For each kind of difference, how many inputs show it and the cost of the simplest.
data Summary { tried: Int = 0, differing: [Int; 3] = [0; 3], lowest_cost: [Int?; 3] = [none; 3] }

fn plain_summary(rewrite: Rewrite, arithmetic: Arithmetic) -> Summary {
  format = arithmetic.format
  limits = [0, 1, 2].map(i => if i < rewrite.input_names.size { format.all_bits() } else { 0 })
  var summary = Summary {}
  for x in 0..=limits[0] {
    for y in 0..=limits[1] {
      for z in 0..=limits[2] {
        summary.tried += 1
        outcomes = rewrite.evaluate(arithmetic, [x, y, z])
        for i, kind in Kind.all {
          if not kind.separates(format, outcomes) { continue }
          cost = simplicity.total_cost(format, [x, y, z])
          summary.differing[i] += 1
          summary.lowest_cost[i] = min(summary.lowest_cost[i] else cost, cost)
        }
      }
    }
  }

  summary
}

fn expect_as_plain_loops(left: Str, right: Str, arithmetic: Arithmetic) {
  rewrite = formula.parse(left, right)
  census = exhaust(rewrite, arithmetic)
  var summary = Summary { tried: census.tried, differing: census.differing }
  for candidate in census.candidates {
    expect difference.confirm(rewrite, arithmetic, candidate.kind, candidate.inputs) is not none
    expect candidate.cost == simplicity.total_cost(arithmetic.format, candidate.inputs)
    edit lowest = summary.lowest_cost[Int(candidate.kind)]
    lowest = min(lowest else candidate.cost, candidate.cost)
  }

  expect summary == plain_summary(rewrite, arithmetic)
}

test "a sweep finds what plain loops find" {
  rounding = each(Rounding.all)
  e2m2 = Arithmetic { format: Format { exponent_bits: 2, fraction_bits: 2 }, rounding }
  expect_as_plain_loops("(x + y) + z", "x + (y + z)", e2m2)
  expect_as_plain_loops("x * y - z", "fma(x, y, -z)", e2m2)
  expect_as_plain_loops("sqrt(x)", "y", e2m2)

  // Here a row is only part of an input's range.
  e4m4 = Arithmetic { format: Format { exponent_bits: 4, fraction_bits: 4 }, rounding }
  expect_as_plain_loops("x / y", "x * (1 / y)", e4m4)
  expect_as_plain_loops("x / 3", "x * (1 / 3)", Arithmetic { format: binary16, rounding })
  expect_as_plain_loops("0.1 + 0.2", "0.3", Arithmetic { format: binary64, rounding })
}

test "a difference at a single input is found" {
  census = exhaust(formula.parse("x + 0", "x * 1"), Arithmetic { format: binary16 })
  expect census.differing == [0, 1, 0]
  expect census.candidates.map(candidate => candidate.inputs) == [[0x8000, 0, 0]]
}
