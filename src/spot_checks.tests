import ./arithmetic { Arithmetic }
import ./difference { kind_count }
import ./format { binary16 }
import ./rows { Rows }

test "a spot check notices a difference, a flag or an open sign that a row has missed or made up" {
  rewrite = formula.parse("x / 3", "x * (1 / 3)")
  plan = Plan.for_counting(rewrite, Arithmetic { format: binary16 })
  first: Inputs = [binary16.one(), 0, 0]
  var rows = Rows.new(plan)
  rows.count_from(plan, first, 1)
  lane = each(0..group_size)
  inputs: Inputs = [first[0] + u64(lane), 0, 0]
  expect lane_is_right(plan, rows.comparison, inputs, lane)

  var wrong = copy rows.comparison
  which = each(0..9)
  edit mask = if which < kind_count {
    wrong.differs[which]
  } else if which < 8 {
    wrong.raised[which - kind_count]
  } else {
    wrong.open_signs
  }

  mask[0] ^= u16(1) << lane
  expect not lane_is_right(plan, wrong, inputs, lane)
}

test "spot checks come to every lane" {
  groups = each(1, 16, 64)
  lanes = List
    .filled_by(509 * max_lanes, number => number)
    .filter_map(number => spot_lane(number, groups))
  expect Set.of(lanes).size == groups * group_size
}
