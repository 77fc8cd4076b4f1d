// Tries every input of a format, on all cores.
part proofs/sweep

import parallel
import ./arithmetic { Arithmetic }
import ./census { Census, InputBits, max_input_bits }
import ./difference { Kind, differs, kind_count }
import ./format { Format }
import ./formula { Inputs, Rewrite, are_patterns }
import ./question { Question }
import ./row { GroupCount, group_size, marked, max_groups, max_lanes, no_lanes }
import ./rows { Plan, Rows, is_row, row_is_right, suits_tables }
import ./simplicity { RowCosts }
import ./spot_checks { spot_check, spot_lane }
import ./tally { Tally }

// These are fixed, so that the answer doesn't depend on the number of cores.
const max_parts_log2 = 6
const min_part_size_log2 = 8

pub spec fn are_true_counts(
  differing: [Int; kind_count],
  rewrite: Rewrite,
  arithmetic: Arithmetic,
) -> Bool {
  every kind: Kind {
    differing[Int(kind)] == Question { rewrite, arithmetic, kind }.count()
  }
}

// If its rows were right, a census has the true counts, so no input is left out or counted twice.
// With tables, they always are right.
pub spec fn is_census_of(census: Census, rewrite: Rewrite, arithmetic: Arithmetic) -> Bool {
  has_true_counts = if census.rows_were_right {
    are_true_counts(census.differing, rewrite, arithmetic)
  } else {
    not suits_tables(rewrite, arithmetic.format)
  }

  has_true_counts and census.tried == 1 << (rewrite.input_names.size * arithmetic.format.width())
}

// A count of 0 means that no input differs.
pub proof fn none_differs(question: Question, inputs: Inputs) {
  require question.count() == 0, every i in 0..3 { inputs[i] < question.choices(i) }
  claim not differs(
    question.rewrite,
    question.arithmetic,
    question.kind,
    inputs[0],
    inputs[1],
    inputs[2],
  )

  box_counts_each(question, question.choices(0), question.choices(1), question.choices(2), inputs)
}

pub fn input_bits(rewrite: Rewrite, format: Format) -> Int {
  rewrite.input_names.size * format.width()
}

pub fn exhaust(rewrite: Rewrite, arithmetic: Arithmetic) -> Census {
  require input_bits(rewrite, arithmetic.format) <= max_input_bits
  claim is_census_of(result, rewrite, arithmetic)

  bits = input_bits(rewrite, arithmetic.format)
  total = if bits == 0 { only_case(rewrite, arithmetic) } else { sweep(rewrite, arithmetic, bits) }
  if total.tried != 1 << bits { panic("the sweep didn't try every input once") }
  total
}

// Formulas with no inputs have one case, even in a format that's too wide to sweep.
fn only_case(rewrite: Rewrite, arithmetic: Arithmetic) -> Census {
  proved require rewrite.input_names.size == 0
  claim result.rows_were_right and are_true_counts(result.differing, rewrite, arithmetic)

  var tally = Tally.new()
  tally.record(arithmetic.format, [0, 0, 0], rewrite.evaluate(arithmetic, [0, 0, 0]), 0)
  uses_open_sign = rewrite.uses_open_sign(arithmetic, [0, 0, 0])
  Census(1, tally.differing, tally.candidates(), uses_open_sign, proof_only(true))
}

fn sweep(rewrite: Rewrite, arithmetic: Arithmetic, bits: InputBits) -> Census {
  proved require 0 < bits and bits == input_bits(rewrite, arithmetic.format)
  claim if result.rows_were_right { are_true_counts(result.differing, rewrite, arithmetic) }
  claim if suits_tables(rewrite, arithmetic.format) { result.rows_were_right }

  plan = Plan.for_counting(rewrite, arithmetic)
  size_log2 = max(bits - max_parts_log2, min(arithmetic.format.width(), min_part_size_log2))
  prove arithmetic.format.width() <= bits <= 3 * arithmetic.format.width()
  parts = parallel.filled_by(1 << (bits - size_log2), i => sweep_part(plan, u64(i), size_log2))

  var total = Census.empty()
  for i, part in parts {
    invariant covers(total, plan, 0, u64(i) << size_log2)

    total.add(part)
  }

  prove u64(parts.size) << size_log2 == u64(1) << bits
  prove if total.rows_were_right { are_true_counts(total.differing, rewrite, arithmetic) } by {
    all_cases_are_every_input(Question { rewrite, arithmetic, kind: :value })
    all_cases_are_every_input(Question { rewrite, arithmetic, kind: :zero_sign })
    all_cases_are_every_input(Question { rewrite, arithmetic, kind: :flags })
  }

  total
}

fn sweep_part(plan: Plan, index: u64, size_log2: InputBits) -> Census {
  spec width = plan.arithmetic.format.width()
  proved require width <= max_input_bits, size_log2 >= 4
  proved require (index + 1) << size_log2 <= 1 << min(3 * width, max_input_bits)
  claim covers(result, plan, index << size_log2, (index + 1) << size_log2)

  format = plan.arithmetic.format
  (start, size) = (index << size_log2, u64(1) << size_log2)
  proof aligned_cases_are_a_run(format, start, size)
  proof case_has_patterns(format, start + size - 1)
  (low, high) = (inputs_at(format, start), inputs_at(format, start + size - 1))
  total = sweep_box(plan, low, high)
  prove covers(total, plan, start, start + size) by {
    run_is_counted(asking(plan, :value), low, high, inputs_at(format, start + size))
    run_is_counted(asking(plan, :zero_sign), low, high, inputs_at(format, start + size))
    run_is_counted(asking(plan, :flags), low, high, inputs_at(format, start + size))
  }

  total
}

// Tries each input from its value in `low` to that in `high`. Rows run along the first input. It
// changes least often, since its steps take the longest.
fn sweep_box(plan: Plan, low: Inputs, high: Inputs) -> Census {
  proved require low[0] <= high[0] < 1 << max_input_bits, low[1] <= high[1], low[2] <= high[2]
  proved require is_aligned(low[0], high[0] - low[0] + 1),
    are_patterns(plan.arithmetic.format, high)
  claim if plan.is_proved() { result.rows_were_right }
  claim every kind: Kind {
    if result.rows_were_right {
      result.differing[Int(kind)] == in_slab(asking(plan, kind), low, high, high[0] + 1)
    }
  }

  row_size = min(high[0] - low[0] + 1, max_lanes)
  groups = GroupCount(row_size / group_size)
  prove groups * group_size == row_size by bits
  prove high[0] <= plan.arithmetic.format.all_bits() by bits
  var counter = Counter.new(plan, groups), x = low[0]
  proof first_slab_is_empty(plan, low, high)
  while x <= high[0] {
    invariant low[0] <= x <= high[0] + 1, (x - low[0]) & (row_size - 1) == 0
    invariant counter.has_reached(plan, low, high, row_size, x, low[1], low[2])

    prove x + row_size <= high[0] + 1 and (x + row_size - low[0]) & (row_size - 1) == 0 by bits
    counter.costs.move_to(x)
    for y in low[1]..high[1] + 1 {
      invariant counter.has_reached(plan, low, high, row_size, x, y, low[2])

      for z in low[2]..high[2] + 1 {
        invariant counter.has_reached(plan, low, high, row_size, x, y, z)

        counter.add_row(plan, [x, y, z], groups)
      }
    }

    proof slab_grows(plan, low, high, x, x + row_size)
    x += row_size
  }

  Census(
    tried: counter.row_count * Int(row_size),
    differing: counter.tally.differing,
    candidates: counter.tally.candidates(),
    uses_open_sign: counter.uses_open_sign,
    rows_were_right: counter.rows.were_right,
  )
}

type Counter {
  rows: Rows,
  tally: Tally,
  costs: RowCosts,
  row_count: Size,
  uses_open_sign: Bool = false,
}

fn Counter.new(plan: Plan, groups: GroupCount) -> Counter {
  costs = RowCosts.new(plan.arithmetic.format, groups)
  Counter { rows: Rows.new(plan), tally: Tally.new(), costs, row_count: 0 }
}

inline fn Counter.add_row(edit self, plan: Plan, first: Inputs, groups: GroupCount) {
  spec end = first[0] + groups * group_size
  proved require first[0] < 1 << max_input_bits, is_row(plan.arithmetic.format, first, groups)
  claim if (old self).is_proved(plan) { @is_proved(plan) }
  claim if @rows.were_right { old @rows.were_right }
  claim every kind: Kind {
    if @rows.were_right {
      @tally.differing[Int(kind)]
        == (old @tally.differing)[Int(kind)]
          + asking(plan, kind).in_line(first[0], end, first[1], first[2])
    }
  }

  @rows.count_from(plan, first, groups)
  @tally.record_row(plan.arithmetic.format, @rows.comparison, first, edit @costs)
  if not plan.sign_copies.is_empty() { @uses_open_sign |= @rows.comparison.open_signs != no_lanes }
  if spot_lane(@row_count, groups) is some(lane) {
    spot_check(plan, @rows.comparison, [first[0] + u64(lane), first[1], first[2]], lane)
  }

  @row_count += 1
  proof if @rows.were_right {
    row_is_counted(asking(plan, :value), @rows, first[0], first[1], first[2], groups)
    row_is_counted(asking(plan, :zero_sign), @rows, first[0], first[1], first[2], groups)
    row_is_counted(asking(plan, :flags), @rows, first[0], first[1], first[2], groups)
  }
}

// Numbers the cases, with the first input in the lowest bits.
fn inputs_at(format: Format, index: u64) -> Inputs {
  require format.width() <= max_input_bits

  mask = format.all_bits()
  rest = index >> format.width()
  [index & mask, rest & mask, rest >> format.width()]
}
