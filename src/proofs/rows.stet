// Why a row's results are right, although steps share rows and aren't all run again.
part of rows

spec fn depends_as_listed(steps: [Step], dependencies: [InputSet], position: Int) -> Bool {
  require 0 <= position < steps.size, position < dependencies.size

  match steps[position] {
    :input(index) => index < 8 and dependencies[position] == 1 << index
    :constant(_, _) => dependencies[position] == 0
    :apply(_, [a, b, c]) => a < position
      and b < position
      and c < position
      and dependencies[position] == dependencies[a] | dependencies[b] | dependencies[c]
  }
}

// Says that these inputs only differ in those that have `changed`.
spec fn differ_only_in(before: Inputs, after: Inputs, changed: InputSet) -> Bool {
  (changed & 1 != 0 or before[0] == after[0])
    and (changed & 2 != 0 or before[1] == after[1])
    and (changed & 4 != 0 or before[2] == after[2])
}

proof fn other_inputs_are_ignored(
  plan: Plan,
  position: Int,
  before: Inputs,
  after: Inputs,
  changed: InputSet,
) {
  require 0 <= position < plan.dependencies.size
  require differ_only_in(before, after, changed), plan.dependencies[position] & changed == 0
  decreases position
  claim plan.meaning(before, position) == plan.meaning(after, position)

  prove depends_as_listed(plan.rewrite.steps, plan.dependencies, position)

  if plan.rewrite.steps[position] is :apply(_, [a, b, c]) {
    other_inputs_are_ignored(plan, a, before, after, changed)
    other_inputs_are_ignored(plan, b, before, after, changed)
    other_inputs_are_ignored(plan, c, before, after, changed)
  }
}

spec fn Plan.meaning(self, inputs: Inputs, position: Int) -> Outcome {
  @rewrite.meaning(@arithmetic, inputs, position)
}

spec fn in_lane(first: Inputs, lane: Int) -> Inputs {
  [if 0 <= first[0] + lane < 1 << 64 { u64(first[0] + lane) } else { 0 }, first[1], first[2]]
}

// Says that a row has a step's results for the inputs that count up from `first`.
spec fn has_results<C: Calculator>(
  calculator: C,
  row: C.Row,
  plan: Plan,
  position: Int,
  first: Inputs,
  groups: Int,
) -> Bool {
  opaque

  every lane in 0..min(groups, max_groups) * group_size {
    calculator.is_sound(row, lane)
      and calculator.outcome(row, lane) == plan.meaning(in_lane(first, lane), position)
  }
}

// Says that whatever the machine keeps of a step's results is right for this row.
spec fn Machine.has<C: Calculator>(
  self,
  plan: Plan,
  position: Int,
  first: Inputs,
  groups: Int,
) -> Bool {
  require 0 <= position < plan.dependencies.size

  place = plan.places.get(position) else 0
  has_uniform = @uniform.get(position) is some(outcome)
    and outcome == plan.meaning(first, position)
    and is_pattern(plan.arithmetic.format, outcome.bits)
  (not plan.is_uniform(position) or has_uniform)
    and (@holders.get(place) != position
      or (place < @rows.size
        and has_results(@calculator, @rows[place], plan, position, first, groups)))
}

spec fn Machine.suits<C: Calculator>(self, plan: Plan) -> Bool {
  @calculator.is_proved()
    and @calculator.proved_arithmetic() == plan.arithmetic
    and plan.varying == 1
}

spec fn Machine.is_ready<C: Calculator>(self, plan: Plan) -> Bool {
  @suits(plan)
    and (@previous_groups == 0 or every position in 0..plan.dependencies.size {
      @has(plan, position, @previous, @previous_groups)
    })
}

proof fn results_stay_right<C: Calculator>(
  machine: Machine<C>,
  plan: Plan,
  position: Int,
  first: Inputs,
  groups: GroupCount,
  changed: InputSet,
) {
  require 0 <= position < plan.dependencies.size,
    machine.has(plan, position, machine.previous, machine.previous_groups)
  require plan.dependencies[position] & changed == 0,
    differ_only_in(machine.previous, first, changed)
  require groups == machine.previous_groups
  claim machine.has(plan, position, first, groups)

  other_inputs_are_ignored(plan, position, machine.previous, first, changed)
  prove every lane in 0..max_lanes {
    plan.meaning(in_lane(machine.previous, lane), position)
      == plan.meaning(in_lane(first, lane), position)
  } by {
    other_inputs_are_ignored(
      plan,
      position,
      in_lane(machine.previous, lane),
      in_lane(first, lane),
      changed,
    )
  }
}

proof fn uniform_lanes_agree(plan: Plan, position: Int, first: Inputs) {
  require 0 <= position < plan.dependencies.size, plan.dependencies[position] & 1 == 0
  claim every lane in 0..max_lanes {
    plan.meaning(in_lane(first, lane), position) == plan.meaning(first, position)
  } by {
    other_inputs_are_ignored(plan, position, in_lane(first, lane), first, 1)
  }
}

proof fn sorted_row_is_right(
  comparison: Comparison,
  plan: Plan,
  first: Inputs,
  groups: GroupCount,
) {
  require is_row(plan.arithmetic.format, first, groups)
  require every lane in 0..groups * group_size {
    comparison.sorts(
      plan.arithmetic.format,
      lane,
      plan.rewrite.meanings(plan.arithmetic, in_lane(first, lane)),
    )
  }

  claim row_is_right(comparison, plan.rewrite, plan.arithmetic, first, groups)
}
