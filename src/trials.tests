// Trials that every Calculator has to pass, against the arithmetic that takes one value at a time.
import random
import ./arithmetic { Arithmetic, Operation }
import ./awkward { awkward_value }
import ./difference { Kind }
import ./format { Bits, Format }
import ./formula { Inputs, Outcomes, Rewrite }
import ./rounding { Outcome }
import ./row { Calculator, Comparison, GroupCount, group_size, has_lane, max_lanes }

pub fn loaded<C: Calculator>(calculator: C, values: [Bits]) -> C.Row {
  var groups = List.filled(values.size.ceil_div(group_size), [values[0]; group_size])
  for lane, value in values { groups[lane / group_size][lane % group_size] = value }
  var out = calculator.new_row(false)
  calculator.load(groups, groups.size, edit out)
  out
}

// Says whether a lane is marked with just the flags and the kinds of difference of these outcomes.
pub fn shows_just(comparison: Comparison, lane: Int, format: Format, outcomes: Outcomes) -> Bool {
  comparison.raised_in(lane) == outcomes.left.flags | outcomes.right.flags
    and Kind.all.all(kind => {
      has_lane(comparison.differs[Int(kind)], lane) == kind.separates(format, outcomes)
    })
}

// A row can only be read by comparing it. So it's compared with the right answers, and then with
// values that are just off. Returns the first lane that's wrong.
fn wrong_lane<C: Calculator>(
  calculator: C,
  format: Format,
  actual: C.Row,
  expected: [Outcome],
) -> Size? {
  groups = expected.size.ceil_div(group_size)
  var comparison = Comparison {}
  for change in [0, 1, format.sign_bit()] {
    others = expected.map(outcome => outcome.bits ^ change)
    calculator.compare(actual, loaded(calculator, others), groups, edit comparison)
    for lane, left in expected {
      outcomes = Outcomes { left, right: Outcome { bits: others[lane] } }
      if not shows_just(comparison, lane, format, outcomes) { return lane }
    }
  }

  none
}

// A comparison can't see a NaN's sign, so each lane's sign is also copied to a 1.
fn wrong_lane_or_sign<C: Calculator>(
  calculator: C,
  format: Format,
  actual: C.Row,
  expected: [Outcome],
) -> Size? {
  var one = calculator.new_row(true), signed = calculator.new_row(false)
  calculator.fill(Outcome { bits: format.one() }, edit one)
  calculator.apply(:copysign, one, actual, actual, expected.size.ceil_div(group_size), edit signed)
  ones = expected.map(own => Outcome { ..own, bits: format.one() | format.sign(own.bits) })
  wrong_lane(calculator, format, actual, expected) else wrong_lane(calculator, format, signed, ones)
}

// Applies an operation to rows, whose lanes hold these operands, and expects the right results.
pub fn checked_row<C: Calculator>(
  calculator: C,
  arithmetic: Arithmetic,
  operation: Operation,
  rows: [C.Row],
  cases: [Inputs],
) -> C.Row {
  groups = cases.size.ceil_div(group_size)
  last = operation.arity - 1
  var actual = calculator.new_row(false)
  calculator.apply(operation, rows[0], rows[min(1, last)], rows[last], groups, edit actual)
  expected = cases.map(x => arithmetic.apply(operation, x[0], x[1], x[2]))
  wrong = wrong_lane_or_sign(calculator, arithmetic.format, actual, expected)
  expect wrong.map(lane => (operation, cases[lane], expected[lane])) is none
  actual
}

// Runs formulas on a row along which the first input counts up, and expects the right results from
// every step. Comparing just the two formulas would hide a wrong result wherever they differ
// anyway.
pub fn checked_steps<C: Calculator>(
  calculator: C,
  arithmetic: Arithmetic,
  rewrite: Rewrite,
  first: Inputs,
  groups: GroupCount,
) -> List<C.Row> {
  var rows = List<C.Row>(), is_uniform = List<Bool>()
  var lanes = List.filled(groups * group_size, List<Outcome>())
  for position, step in rewrite.steps {
    for lane, edit earlier in lanes {
      earlier.push(step.outcome(arithmetic, [first[0] + u64(lane), first[1], first[2]], earlier))
    }

    is_uniform.push(match step {
      :input(index) => index > 0
      :constant(_, _) => true
      :apply(_, operands) => operands.all(operand => is_uniform[operand])
    })

    var row = calculator.new_row(is_uniform[position])
    if is_uniform[position] {
      calculator.fill(lanes[0][position], edit row)
    } else if step is :apply(operation, [a, b, c]) {
      calculator.apply(operation, rows[a], rows[b], rows[c], groups, edit row)
    } else {
      calculator.count_up(first[0], groups, edit row)
    }

    expected = lanes.map(earlier => earlier[position])
    wrong = wrong_lane_or_sign(calculator, arithmetic.format, row, expected)
    expect wrong.map(lane => (step, first, lane, lanes[lane][position])) is none
    rows.push(row)
  }

  rows
}

// Returns a row's first inputs. Half of the time the others are near the first, so that terms
// cancel.
pub fn any_row(format: Format, size: Size, edit rng: random.Rng) -> Inputs {
  x = awkward_value(format, edit rng).round_down(u64(size))
  near = x + u64(rng.below(size))
  y = if rng.chance(0.5) { near } else { awkward_value(format, edit rng) }
  z = if rng.chance(0.5) { near ^ format.sign_bit() } else { awkward_value(format, edit rng) }
  [x, y, z]
}

fn expect_results<C: Calculator>(
  calculator: C,
  arithmetic: Arithmetic,
  operation: Operation,
  cases: [Inputs],
) {
  for chunk in cases.chunks(max_lanes) {
    rows = [0, 1, 2].map(i => loaded(calculator, chunk.map(x => x[i])))
    _ = checked_row(calculator, arithmetic, operation, rows, chunk)
  }
}

// These operands count up or stay the same, as in a sweep, which lets a calculator take shortcuts.
pub fn expect_counted_results<C: Calculator>(calculator: C, arithmetic: Arithmetic, seed: u32) {
  var rng = random.new(seed)
  format = arithmetic.format
  for _ in 0..10 {
    size = min(group_size << (rng.below(4) * rng.below(3)), 1 << min(format.width(), 10))
    counting = rng.below(3)
    var rows = List<C.Row>(), cases: List<Inputs> = List.filled(size, [0, 0, 0])
    for i in 0..3 {
      // Half are squares, so that some roots are exact.
      any = awkward_value(format, edit rng)
      value = if rng.chance(0.5) { any } else { arithmetic.apply(:multiply, any, any, 0).bits }
      is_uniform = i != counting and rng.chance(0.5)
      var row = calculator.new_row(is_uniform)
      if is_uniform {
        calculator.fill(Outcome { bits: value }, edit row)
        for edit case in cases { case[i] = value }
      } else {
        first = value.round_down(u64(size))
        calculator.count_up(first, size / group_size, edit row)
        for lane, edit case in cases { case[i] = first + u64(lane) }
      }

      rows.push(row)
    }

    for operation in Operation.all {
      _ = checked_row(calculator, arithmetic, operation, rows, cases)
    }
  }
}

pub fn expect_every_result<C: Calculator>(
  calculator: C,
  arithmetic: Arithmetic,
  operation: Operation,
) {
  (width, mask) = (arithmetic.format.width(), arithmetic.format.all_bits())
  cases = List.filled_by(1 << (width * operation.arity), position => {
    index = u64(position)
    [index & mask, (index >> width) & mask, index >> width >> width]
  })

  expect_results(calculator, arithmetic, operation, cases)
}

pub fn expect_awkward_results<C: Calculator>(calculator: C, arithmetic: Arithmetic, seed: u32) {
  var rng = random.new(seed), cases = List<Inputs>()
  format = arithmetic.format
  for _ in 0..100 {
    a = awkward_value(format, edit rng)
    b = awkward_value(format, edit rng)
    cases.push([a, b, awkward_value(format, edit rng)])

    // The first of these makes fma cancel, and the others a quotient or a root nearly exact.
    nudge = u64(rng.below(4))
    product = arithmetic.apply(:multiply, a, b, 0).bits ^ nudge
    cases.push([a, b, product ^ format.sign_bit()])
    cases.push([product, b, a])
    cases.push([arithmetic.apply(:multiply, a, a, 0).bits ^ nudge, a, b])
  }

  for operation in Operation.all { expect_results(calculator, arithmetic, operation, cases) }
}
