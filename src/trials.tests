// Trials that every Calculator has to pass, against the arithmetic that takes one value at a time.
import random
import ./arithmetic { Arithmetic, Operation }
import ./awkward { awkward_value }
import ./difference { Kind }
import ./format { Bits }
import ./formula { Inputs, Outcomes }
import ./rounding { Outcome }
import ./row { Calculator, Comparison, group_size, has_lane, max_lanes }

fn loaded<C: Calculator>(calculator: C, values: [Bits]) -> C.Row {
  var groups = List.filled(values.size.ceil_div(group_size), [values[0]; group_size])
  for lane, value in values { groups[lane / group_size][lane % group_size] = value }
  var out = calculator.new_row(false)
  calculator.load(groups, groups.size, edit out)
  out
}

// A row can only be read by comparing it, so it's compared with the right answers, and then with
// values that are just off.
pub fn expect_results<C: Calculator>(
  calculator: C,
  arithmetic: Arithmetic,
  operation: Operation,
  cases: [Inputs],
) {
  format = arithmetic.format
  for chunk in cases.chunks(max_lanes) {
    groups = chunk.size.ceil_div(group_size)
    rows = [0, 1, 2].map(i => loaded(calculator, chunk.map(x => x[min(i, operation.arity - 1)])))
    var actual = calculator.new_row(false), comparison = Comparison {}
    calculator.apply(operation, rows[0], rows[1], rows[2], groups, edit actual)
    expected = chunk.map(x => arithmetic.apply(operation, x[0], x[1], x[2]))
    for change in [0, 1, format.sign_bit()] {
      others = expected.map(outcome => outcome.bits ^ change)
      calculator.compare(actual, loaded(calculator, others), groups, edit comparison)
      for lane, left in expected {
        outcomes = Outcomes { left, right: Outcome { bits: others[lane] } }
        is_right = comparison.raised_in(lane) == left.flags and Kind.all.all(kind => {
          has_lane(comparison.differs[Int(kind)], lane) == kind.separates(format, outcomes)
        })

        expect (operation, chunk[lane], left, is_right) == (operation, chunk[lane], left, true)
      }
    }
  }
}

pub fn expect_every_result<C: Calculator>(
  calculator: C,
  arithmetic: Arithmetic,
  operation: Operation,
) {
  (width, mask) = (arithmetic.format.width(), arithmetic.format.all_bits())
  cases = List.filled_by(1 << (width * operation.arity), position => {
    index = u64(position)
    [index & mask, (index >> width) & mask, index >> width >> width]
  })

  expect_results(calculator, arithmetic, operation, cases)
}

pub fn expect_awkward_results<C: Calculator>(calculator: C, arithmetic: Arithmetic, seed: u32) {
  var rng = random.new(seed), cases = List<Inputs>()
  format = arithmetic.format
  for _ in 0..100 {
    a = awkward_value(format, edit rng)
    b = awkward_value(format, edit rng)
    cases.push([a, b, awkward_value(format, edit rng)])

    // The first of these makes fma cancel, and the others a quotient or a root nearly exact.
    nudge = u64(rng.below(4))
    product = arithmetic.apply(:multiply, a, b, 0).bits ^ nudge
    cases.push([a, b, product ^ format.sign_bit()])
    cases.push([product, b, a])
    cases.push([arithmetic.apply(:multiply, a, a, 0).bits ^ nudge, a, b])
  }

  for operation in Operation.all { expect_results(calculator, arithmetic, operation, cases) }
}
