import random
import ./format { Format, binary16, binary32 }
import ./formula
import ./rounding { Rounding }

// Between them, these formats have tables for three operands, two, one and none.
table Sample | format: Format {
  e3m2       | Format { exponent_bits: 3, fraction_bits: 2 }
  e4m3       | Format { exponent_bits: 4, fraction_bits: 3 }
  half       | binary16
  single     | binary32
  widest     | Format { exponent_bits: 6, fraction_bits: 52 }
}

test "a row gives what evaluating its inputs one at a time gives" {
  format = each(Sample.all).format
  arithmetic = Arithmetic { format, rounding: each(Rounding.all) }
  rewrite = formula.parse("fma(x, y, -z) / (y - z) + 1 / 3", "sqrt(abs(x)) * (z + 0.1) - y * x")
  plan = Plan.new(rewrite, arithmetic)
  var rows = Rows.new(plan), rng = random.new(1), first: Inputs = [0, 0, 0]
  for _ in 0..60 {
    // Only some inputs change, so that some steps keep their old results.
    for edit input in first {
      if rng.chance(0.5) { input = rng.next() & format.all_bits() }
    }

    first[0] = first[0].round_down(u64(plan.row_size))
    rows.evaluate(plan, first)
    var actual = List<(Int, Outcomes)>(), expected = List<(Int, Outcomes)>()
    rows.each_mismatch(plan, (i, outcomes) => actual.push((i, outcomes)))
    for i in 0..plan.row_size {
      outcomes = rewrite.evaluate(arithmetic, [first[0] + u64(i), first[1], first[2]])
      if outcomes.left != outcomes.right { expected.push((i, outcomes)) }
    }

    expect actual == expected
  }
}
