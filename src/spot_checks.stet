// Only tables are proved, and vector code differs from one processor to the next. So both sweeps
// run a few of their inputs again in the plain arithmetic.
import ./difference { Kind }
import ./formula { Inputs }
import ./row { Comparison, GroupCount, Lane, group_size, has_lane, max_lanes }
import ./rows { Plan }

// Chooses a lane of a part's first rows, and then of one row in every so many. The odd numbers keep
// the choice from following the inputs' bits.
pub inline fn spot_lane(row_number: Size, groups: GroupCount) -> Lane? {
  if row_number >= 4 and row_number % 509 != 0 { return none }
  (row_number % max_lanes * 331 + 613) % (groups * group_size)
}

pub fn spot_check(plan: Plan, comparison: Comparison, inputs: Inputs, lane: Lane) {
  if not lane_is_right(plan, comparison, inputs, lane) {
    panic("the row arithmetic and the plain arithmetic disagree")
  }
}

fn lane_is_right(plan: Plan, comparison: Comparison, inputs: Inputs, lane: Lane) -> Bool {
  outcomes = plan.rewrite.evaluate(plan.arithmetic, inputs)
  comparison.raised_in(lane) == outcomes.left.flags | outcomes.right.flags
    and has_lane(comparison.open_signs, lane)
      == plan.rewrite.uses_open_sign(plan.arithmetic, inputs)
    and Kind.all.all(kind => {
      has_lane(comparison.differs[Int(kind)], lane)
        == kind.separates(plan.arithmetic.format, outcomes)
    })
}
