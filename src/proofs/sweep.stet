// Why the parts of a sweep, and the rows of each part, add up to the count of every input.
part of sweep

// The differences that come before some inputs, in order of z, then y, then x.
spec fn count_before(question: Question, at: Inputs) -> Int {
  side = 1 << question.arithmetic.format.width()
  [x, y, z] = at
  question.in_box(0, side, 0, side, 0, z)
    + question.in_box(0, side, 0, y, z, z + 1)
    + question.in_line(0, x, y, z)
}

spec fn asking(plan: Plan, kind: Kind) -> Question {
  Question { rewrite: plan.rewrite, arithmetic: plan.arithmetic, kind }
}

// Says that this is the census of the cases from `start` to `end`, if their rows were right.
spec fn covers(census: Census, plan: Plan, start: u64, end: u64) -> Bool {
  format = plan.arithmetic.format
  format.width() <= max_input_bits
    and (census.rows_were_right or not plan.is_proved())
    and every kind: Kind {
      if census.rows_were_right {
        census.differing[Int(kind)]
          == count_before(asking(plan, kind), inputs_at(format, end))
            - count_before(asking(plan, kind), inputs_at(format, start))
      }
    }
}

// The differences in the box from `low` to `high` whose first input is below `x_end`.
spec fn in_slab(question: Question, low: Inputs, high: Inputs, x_end: Int) -> Int {
  question.in_box(low[0], x_end, low[1], high[1] + 1, low[2], high[2] + 1)
}

spec fn Counter.is_proved(self, plan: Plan) -> Bool { @rows.is_ready(plan) and @rows.were_right }

// Says that a counter has done just the rows of a box that come before the one at x, y and z.
spec fn Counter.has_reached(
  self,
  plan: Plan,
  low: Inputs,
  high: Inputs,
  row_size: Int,
  x: Int,
  y: Int,
  z: Int,
) -> Bool {
  (@is_proved(plan) or not plan.is_proved()) and every kind: Kind {
    question = asking(plan, kind)
    if @rows.were_right {
      @tally.differing[Int(kind)]
        == in_slab(question, low, high, x)
          + question.in_box(x, x + row_size, low[1], y, low[2], high[2] + 1)
          + question.in_sheet(x, x + row_size, y, low[2], z)
    }
  }
}

proof fn first_slab_is_empty(plan: Plan, low: Inputs, high: Inputs) {
  claim every kind: Kind { in_slab(asking(plan, kind), low, high, low[0]) == 0 } by {
    flat_box_is_empty(asking(plan, kind), low[0], low[0], low[1], high[1] + 1, low[2], high[2] + 1)
  }
}

proof fn slab_grows(plan: Plan, low: Inputs, high: Inputs, x: Int, x_end: Int) {
  require low[0] <= x <= x_end
  claim every kind: Kind {
    question = asking(plan, kind)
    in_slab(question, low, high, x_end)
      == in_slab(question, low, high, x)
        + question.in_box(x, x_end, low[1], high[1] + 1, low[2], high[2] + 1)
  } by {
    boxes_join_along_x(
      asking(plan, kind),
      low[0],
      x,
      x_end,
      low[1],
      high[1] + 1,
      low[2],
      high[2] + 1,
    )
  }
}

proof fn case_has_patterns(format: Format, index: u64) {
  require format.width() <= max_input_bits, index < 1 << min(3 * format.width(), max_input_bits)
  claim are_patterns(format, inputs_at(format, index)) by bits
}

proof fn lines_join(question: Question, x: Int, x_cut: Int, x_end: Int, y: Int, z: Int) {
  require x <= x_cut <= x_end
  claim question.in_line(x, x_cut, y, z) + question.in_line(x_cut, x_end, y, z)
    == question.in_line(x, x_end, y, z)
}

proof fn sheets_join_along_x(
  question: Question,
  x: Int,
  x_cut: Int,
  x_end: Int,
  y: Int,
  z: Int,
  z_end: Int,
) {
  require x <= x_cut <= x_end
  decreases z_end - z
  claim question.in_sheet(x, x_cut, y, z, z_end) + question.in_sheet(x_cut, x_end, y, z, z_end)
    == question.in_sheet(x, x_end, y, z, z_end)

  if z < z_end {
    lines_join(question, x, x_cut, x_end, y, z_end - 1)
    sheets_join_along_x(question, x, x_cut, x_end, y, z, z_end - 1)
  }
}

proof fn boxes_join_along_x(
  question: Question,
  x: Int,
  x_cut: Int,
  x_end: Int,
  y: Int,
  y_end: Int,
  z: Int,
  z_end: Int,
) {
  require x <= x_cut <= x_end
  decreases y_end - y
  claim question.in_box(x, x_cut, y, y_end, z, z_end)
      + question.in_box(x_cut, x_end, y, y_end, z, z_end)
    == question.in_box(x, x_end, y, y_end, z, z_end)

  if y < y_end {
    sheets_join_along_x(question, x, x_cut, x_end, y_end - 1, z, z_end)
    boxes_join_along_x(question, x, x_cut, x_end, y, y_end - 1, z, z_end)
  }
}

proof fn boxes_join_along_z(
  question: Question,
  side: Int,
  y_end: Int,
  z: Int,
  z_cut: Int,
  z_end: Int,
) {
  require z <= z_cut <= z_end
  decreases y_end
  claim question.in_box(0, side, 0, y_end, z, z_cut)
      + question.in_box(0, side, 0, y_end, z_cut, z_end)
    == question.in_box(0, side, 0, y_end, z, z_end)

  if 0 < y_end {
    boxes_join_along_z(question, side, y_end - 1, z, z_cut, z_end)
  }
}

proof fn one_line_is_a_box(question: Question, x: Int, x_end: Int, y: Int, z: Int) {
  claim question.in_box(x, x_end, y, y + 1, z, z + 1) == question.in_line(x, x_end, y, z)
}

proof fn flat_box_is_empty(
  question: Question,
  x: Int,
  x_end: Int,
  y: Int,
  y_end: Int,
  z: Int,
  z_end: Int,
) {
  require x == x_end or z == z_end
  claim question.in_box(x, x_end, y, y_end, z, z_end) == 0

  if x == x_end { boxes_join_along_x(question, x, x, x, y, y_end, z, z_end) }
}

// Says that the box from `low` to `high` is part of a line, some whole lines or some whole planes,
// and that `next` is what follows it.
spec fn is_run(side: Int, low: Inputs, high: Inputs, next: Inputs) -> Bool {
  has_whole_lines = low[0] == 0 and high[0] == side - 1
  has_whole_planes = has_whole_lines and low[1] == 0 and high[1] == side - 1
  follows = if high[0] < side - 1 {
    next[0] == high[0] + 1 and next[1] == high[1] and next[2] == high[2]
  } else if high[1] < side - 1 {
    next[0] == 0 and next[1] == high[1] + 1 and next[2] == high[2]
  } else {
    next[0] == 0 and next[1] == 0 and next[2] == high[2] + 1
  }

  low[0] <= high[0] < side
    and low[1] <= high[1] < side
    and low[2] <= high[2]
    and (low[1] == high[1] or has_whole_lines)
    and (low[2] == high[2] or has_whole_planes)
    and follows
}

proof fn run_is_counted(question: Question, low: Inputs, high: Inputs, next: Inputs) {
  spec side = 1 << question.arithmetic.format.width()

  require is_run(side, low, high, next)

  claim question.in_box(low[0], high[0] + 1, low[1], high[1] + 1, low[2], high[2] + 1)
    == count_before(question, next) - count_before(question, low)

  one_line_is_a_box(question, low[0], high[0] + 1, high[1], high[2])
  lines_join(question, 0, low[0], high[0] + 1, high[1], high[2])
  boxes_join_along_z(question, side, side, 0, low[2], high[2] + 1)
}

// Says that there are `size` cases from `start`, where that's a power of two that divides `start`.
spec fn is_aligned(start: u64, size: u64) -> Bool {
  group_size <= size <= 1 << max_input_bits
    and start < 1 << max_input_bits
    and size & (size - 1) == 0
    and start & (size - 1) == 0
}

proof fn aligned_cases_are_a_run(format: Format, start: u64, size: u64) {
  spec low = inputs_at(format, start)
  spec high = inputs_at(format, start + size - 1)

  require format.width() <= max_input_bits, is_aligned(start, size)

  claim is_run(1 << format.width(), low, high, inputs_at(format, start + size)) by bits
  claim is_aligned(low[0], high[0] - low[0] + 1) by bits
}

proof fn row_is_counted(
  question: Question,
  rows: Rows,
  x: u64,
  y: u64,
  z: u64,
  groups: GroupCount,
) {
  spec mask = rows.comparison.differs[Int(question.kind)]

  require x < 1 << 62, every g in groups..max_groups { mask[g] == 0 }
  require row_is_right(rows.comparison, question.rewrite, question.arithmetic, [x, y, z], groups)

  claim marked(mask, max_lanes) == question.in_line(x, x + groups * group_size, y, z)

  row.empty_groups_add_nothing(mask, groups)
  prove every end in 0..groups * group_size + 1 {
    marked(mask, end) == question.in_line(x, x + end, y, z)
  }
}

proof fn all_cases_are_every_input(question: Question) {
  spec bits = input_bits(question.rewrite, question.arithmetic.format)

  require 0 < bits <= max_input_bits, question.rewrite.input_names.size <= 3

  claim count_before(question, inputs_at(question.arithmetic.format, u64(1) << bits))
      - count_before(question, inputs_at(question.arithmetic.format, 0))
    == question.count()

  format = question.arithmetic.format
  side = 1 << format.width()
  count = question.rewrite.input_names.size
  end = inputs_at(format, u64(1) << bits)
  prove end[0] == 0
    and end[1] == Int(count == 1)
    and end[2] == if count == 3 { side } else { Int(count == 2) }

  flat_box_is_empty(question, 0, side, 0, side, 0, 0)
}

proof fn sheet_counts_each(question: Question, x_end: Int, y: Int, z_end: Int, at: Inputs) {
  require at[0] < x_end
  decreases z_end
  claim question.in_sheet(0, x_end, y, 0, z_end) >= Int(
    at[2] < z_end and differs(question.rewrite, question.arithmetic, question.kind, at[0], y, at[2])
  )

  if 0 < z_end { sheet_counts_each(question, x_end, y, z_end - 1, at) }
}

proof fn box_counts_each(question: Question, x_end: Int, y_end: Int, z_end: Int, at: Inputs) {
  require at[0] < x_end, at[2] < z_end
  decreases y_end
  claim question.in_box(0, x_end, 0, y_end, 0, z_end) >= Int(
    at[1] < y_end
      and differs(question.rewrite, question.arithmetic, question.kind, at[0], at[1], at[2])
  )

  if 0 < y_end {
    sheet_counts_each(question, x_end, y_end - 1, z_end, at)
    box_counts_each(question, x_end, y_end - 1, z_end, at)
  }
}
