// Evaluates the formulas on a row of inputs at once, by the quickest method that suits the format.
part proofs/rows

import ./arithmetic { Arithmetic, Operation }
import ./batch { Batch }
import ./carrier
import ./difference { Kind, differs, kind_count }
import ./format { Format }
import ./formula { Inputs, Rewrite, SignCopy, Step, are_patterns, max_inputs }
import ./ieee { is_pattern }
import ./narrow { Narrow }
import ./rounding { Outcome }
import ./row {
  Calculator, Comparison, GroupCount, Mask, group_size, has_lane, max_groups, max_lanes, no_lanes,
}
import ./tables { Tables }
import ./wide { Wide }

type Method = tables(Tables) | in_f32(Narrow<F32>) | in_f64(Narrow<F64>) | wide(Wide)

// A bit for each input.
type InputSet = u8

const every_input: InputSet = (1 << max_inputs) - 1

// What the threads of one search share.
pub type Plan {
  pub readonly rewrite: read Rewrite,
  pub readonly arithmetic: Arithmetic,
  method: Method,
  // The inputs that can differ from one lane of a row to the next.
  varying: InputSet,
  // For each step, the inputs that it depends on, and which row holds its result.
  dependencies: List<InputSet>,
  places: List<Size>,
  pub readonly sign_copies: List<SignCopy>,
}
  claim @dependencies.size == @rewrite.steps.size, @places.size == @rewrite.steps.size
  claim every position in 0..@dependencies.size {
    depends_as_listed(@rewrite.steps, @dependencies, position)
  }

// Says that a plan is for counting with tables, whose arithmetic is proved.
pub spec fn Plan.is_proved(self) -> Bool {
  @varying == 1 and @method is :tables(calculator) and calculator.arithmetic == @arithmetic
}

// Tables are used at least when the format has up to 8 bits, and the formulas have more inputs than
// any of their operations takes.
pub spec fn suits_tables(rewrite: Rewrite, format: Format) -> Bool {
  format.width() <= 8 and every step in rewrite.steps {
    if step is :apply(operation, _) { operation.arity < rewrite.input_names.size }
  }
}

// For rows along which the first input counts up, and the others stay the same.
pub fn Plan.for_counting(rewrite: Rewrite, arithmetic: Arithmetic) -> Plan {
  claim identical(result.rewrite, rewrite) and result.arithmetic == arithmetic
  claim if suits_tables(rewrite, arithmetic.format) { result.is_proved() }

  var plan = Plan.new(rewrite, arithmetic, 1)
  operations = Operation.all.filter(operation => {
    rewrite.steps.any(step => step is :apply(used, _) and used == operation)
  })

  if plan.gains_from_tables(operations) {
    plan.method = :tables(Tables.new(arithmetic, operations))
  }

  plan
}

fn Plan.gains_from_tables(self, operations: [Operation]) -> Bool {
  claim if @arithmetic.format.width() <= 8
      and (every used in operations { used.arity < @rewrite.input_names.size }) {
    result
  }

  width = @arithmetic.format.width()
  input_count = @rewrite.input_names.size

  // Filling a table that has as many entries as there are inputs would cost more than it saves.
  are_small = width <= tables.max_width
    and operations.all(
      used => used.arity < input_count and used.arity * width <= tables.max_index_bits
    )

  // A step with two varying operands reads all over its table. If that's a large one, and the step
  // is run for every row, a carrier is quicker.
  misses_cache = width > tables.max_cached_width and @rewrite.steps.any(step => {
    step is :apply(operation, [a, b, _])
      and operation.arity == 2
      and not (@is_uniform(a) or @is_uniform(b))
      and (@dependencies[a] | @dependencies[b]) >> (input_count - 1) != 0
  })

  are_small and (@method is :wide(_) or not misses_cache)
}

// For rows of any inputs.
pub fn Plan.for_batches(rewrite: Rewrite, arithmetic: Arithmetic) -> Plan {
  Plan.new(rewrite, arithmetic, every_input)
}

fn computed(arithmetic: Arithmetic) -> Method {
  Arithmetic { format, rounding } = arithmetic
  if rounding == :nearest and carrier.can_carry<F32>(format) { return :in_f32(Narrow.new(format)) }
  if rounding == :nearest and carrier.can_carry<F64>(format) { return :in_f64(Narrow.new(format)) }
  :wide(Wide.new(arithmetic))
}

fn Plan.new(rewrite: Rewrite, arithmetic: Arithmetic, varying: InputSet) -> Plan {
  var dependencies = List<InputSet>()
  for done, step in rewrite.steps {
    invariant dependencies.size == done

    dependencies.push(match step {
      :input(index) => InputSet(1) << index
      :constant(_, _) => 0
      :apply(_, [a, b, c]) => dependencies[a] | dependencies[b] | dependencies[c]
    })
  }

  places = assign_places(rewrite, dependencies)
  (method, sign_copies) = (computed(arithmetic), rewrite.sign_copies())
  Plan { rewrite, arithmetic, method, varying, dependencies, places, sign_copies }
}

// Lets steps share rows, so that they stay in the cache. Steps with the same dependencies are
// always run together, so a row can pass from one to another once it's been read for the last time.
fn assign_places(rewrite: Rewrite, dependencies: [InputSet]) -> List<Size> {
  claim result.size == rewrite.steps.size

  forever = rewrite.steps.size
  var last_reader = List.filled(rewrite.steps.size, 0)
  (last_reader[rewrite.left], last_reader[rewrite.right]) = (forever, forever)
  for position, step in rewrite.steps {
    :apply(_, operands) = step else continue
    for operand in operands {
      is_kept = dependencies[operand] != dependencies[position]
      last_reader[operand] = max(last_reader[operand], if is_kept { forever } else { position })
    }
  }

  var places = List<Size>(), count = 0, free = List.filled(1 << max_inputs, List<Size>())
  for position, step in rewrite.steps {
    edit unused = free[dependencies[position]]
    if step is :apply(_, operands) {
      for operand in operands {
        if last_reader[operand] == position { unused.push_unique(places[operand]) }
      }
    }

    places.push(unused.pop() else count)
    count = max(count, places[position] + 1)
  }

  places
}

fn Plan.is_uniform(self, step: Size) -> Bool { @dependencies[step] & @varying == 0 }

// One thread's results.
pub type Rows {
  machine: AnyMachine,
  pub readonly comparison: Comparison,
  // Whether `row_is_right` has held for every counted row so far.
  pub readonly were_right: ProofOnly<Bool> = proof_only(true),
}

// Says that a comparison marks just those lanes of a counted row in which the formulas differ.
pub spec fn row_is_right(
  comparison: Comparison,
  rewrite: Rewrite,
  arithmetic: Arithmetic,
  first: Inputs,
  groups: GroupCount,
) -> Bool {
  every kind: Kind {
    every lane in 0..groups * group_size {
      has_lane(comparison.differs[Int(kind)], lane)
        == differs(rewrite, arithmetic, kind, first[0] + lane, first[1], first[2])
    }
  }
}

type AnyMachine =
  | tables(Machine<Tables>)
  | in_f32(Machine<Narrow<F32>>)
  | in_f64(Machine<Narrow<F64>>)
  | wide(Machine<Wide>)

// Says that these rows have only been used to count by this plan, and that its method is proved.
pub spec fn Rows.is_ready(self, plan: Plan) -> Bool {
  opaque

  @machine is :tables(machine) and machine.is_ready(plan)
}

// Says that every lane's inputs are values of the format.
pub spec fn is_row(format: Format, first: Inputs, groups: GroupCount) -> Bool {
  are_patterns(format, first) and first[0] + groups * group_size - 1 <= format.all_bits()
}

pub fn Rows.new(plan: Plan) -> Rows {
  claim result.were_right
  claim if plan.is_proved() { result.is_ready(plan) }

  machine: AnyMachine = match plan.method {
    :tables(calculator) => :tables(Machine.new(plan, calculator))
    :in_f32(calculator) => :in_f32(Machine.new(plan, calculator))
    :in_f64(calculator) => :in_f64(Machine.new(plan, calculator))
    :wide(calculator) => :wide(Machine.new(plan, calculator))
  }

  Rows { machine, comparison: Comparison {} }
}

// Compares the formulas on the row that begins with these inputs.
pub fn Rows.count_from(edit self, plan: Plan, first: Inputs, groups: GroupCount) {
  claim if (old self).is_ready(plan) and is_row(plan.arithmetic.format, first, groups) {
    @is_ready(plan) and row_is_right(@comparison, plan.rewrite, plan.arithmetic, first, groups)
  }

  claim @were_right
    == (old @were_right and row_is_right(@comparison, plan.rewrite, plan.arithmetic, first, groups))
  claim every kind in 0..kind_count {
    every g in groups..max_groups { @comparison.differs[kind][g] == 0 }
  }

  @run(plan, :counting(first), groups)
  @were_right = proof_only(
    @were_right and row_is_right(@comparison, plan.rewrite, plan.arithmetic, first, groups)
  )
}

// Compares the formulas on a batch. The rest of its last group is compared too.
pub fn Rows.compare(edit self, plan: Plan, batch: Batch) {
  require batch.size > 0

  @run(plan, :listed(batch), batch.groups())
}

type Source = counting(Inputs) | listed(read Batch)

fn Rows.run(edit self, plan: Plan, source: Source, groups: GroupCount) {
  claim @were_right == old @were_right
  claim every kind in 0..kind_count {
    every g in groups..max_groups { @comparison.differs[kind][g] == 0 }
  }

  claim if (old self).is_ready(plan)
      and source is :counting(first)
      and is_row(plan.arithmetic.format, first, groups) {
    @is_ready(plan) and row_is_right(@comparison, plan.rewrite, plan.arithmetic, first, groups)
  }

  match edit @machine {
    :tables(machine) => machine.run(plan, source, groups, edit @comparison)
    :in_f32(machine) => machine.run(plan, source, groups, edit @comparison)
    :in_f64(machine) => machine.run(plan, source, groups, edit @comparison)
    :wide(machine) => machine.run(plan, source, groups, edit @comparison)
  }

  @comparison.keep_only(groups)
}

type Machine<C: Calculator> {
  calculator: C,
  rows: List<C.Row>,
  // The step whose result each row holds, or -1 before it has one.
  holders: List<Int>,
  // An operation writes here, since its result may take the place of an operand.
  spare: C.Row,
  // The result of each step that's the same in every lane.
  uniform: List<Outcome>,
  // Each step's NaNs, which outlast its row. It's empty unless the plan has sign copies.
  nans: List<Mask>,
  // The last row's first inputs, and its size, which is 0 until there has been one.
  previous: Inputs = [0; max_inputs],
  previous_groups: Size = 0,
}

fn Machine.new<C: Calculator>(plan: Plan, take calculator: C) -> Machine<C> {
  var rows = List<C.Row>()
  for step, place in plan.places {
    if place == rows.size { rows.push(calculator.new_row(plan.is_uniform(step))) }
  }

  holders = List.filled(rows.size, -1)
  spare = calculator.new_row(false)
  uniform = List.filled(plan.places.size, Outcome { bits: 0 })
  nans = List.filled(if plan.sign_copies.is_empty() { 0 } else { plan.places.size }, no_lanes)
  Machine { calculator, rows, holders, spare, uniform, nans }
}

// A step is only run again if an input that it depends on has changed.
fn Machine.run<C: Calculator>(
  edit self,
  plan: Plan,
  source: Source,
  groups: GroupCount,
  edit comparison: Comparison,
) {
  spec is_valid = (old self).is_ready(plan)
    and source is :counting(start)
    and is_row(plan.arithmetic.format, start, groups)
  claim if is_valid and source is :counting(inputs) {
    @is_ready(plan) and row_is_right(comparison, plan.rewrite, plan.arithmetic, inputs, groups)
  }

  (first, changed, is_fresh) = match source {
    :counting(inputs) => (inputs, changed_inputs(@previous, inputs), groups != @previous_groups)
    :listed(_) => (@previous, every_input, @previous_groups == 0)
  }

  prove every s in 0..plan.dependencies.size {
    if is_valid and not is_fresh and plan.dependencies[s] & changed == 0 {
      @has(plan, s, first, groups)
    }
  } by {
    results_stay_right(self, plan, s, first, groups, changed)
  }

  for position in 0..plan.dependencies.size {
    invariant if is_valid { @suits(plan) }
    invariant every s in 0..plan.dependencies.size {
      if is_valid and (s < position or (not is_fresh and plan.dependencies[s] & changed == 0)) {
        @has(plan, s, first, groups)
      }
    }

    if is_fresh or plan.dependencies[position] & changed != 0 {
      @run_step(plan, position, source, first, groups)
    }
  }

  (left, right) = (@place_of(plan, plan.rewrite.left), @place_of(plan, plan.rewrite.right))
  @calculator.compare(@rows[left], @rows[right], groups, edit comparison)
  if not @nans.is_empty() {
    comparison.open_signs = open_signs(plan.sign_copies, @nans, groups)
  }

  proof if is_valid {
    prove has_results(@calculator, @rows[left], plan, plan.rewrite.left, first, groups)
    prove has_results(@calculator, @rows[right], plan, plan.rewrite.right, first, groups)
    sorted_row_is_right(comparison, plan, first, groups)
  }

  (@previous, @previous_groups) = (first, groups)
}

inline fn Machine.run_step<C: Calculator>(
  edit self,
  plan: Plan,
  position: Size,
  source: Source,
  first: Inputs,
  groups: GroupCount,
) {
  spec is_valid = (old self).suits(plan)
    and source is :counting(_)
    and is_row(plan.arithmetic.format, first, groups)
    and every s in 0..position { (old self).has(plan, s, first, groups) }
  proved require position < plan.dependencies.size
  claim if is_valid { @suits(plan) and @has(plan, position, first, groups) }
  claim every s in 0..plan.dependencies.size {
    if s != position and (old self).has(plan, s, first, groups) { @has(plan, s, first, groups) }
  }

  (step, place) = (plan.rewrite.steps[position], plan.places[position])
  prove depends_as_listed(plan.rewrite.steps, plan.dependencies, position) and step.repeats_last()
  if plan.is_uniform(position) {
    @uniform[position] = step.outcome(plan.arithmetic, first, @uniform)
    prove if is_valid {
      @uniform[position] == plan.meaning(first, position)
        and is_pattern(plan.arithmetic.format, @uniform[position].bits)
    }

    @calculator.fill(@uniform[position], edit @rows[place])
    proof if is_valid { uniform_lanes_agree(plan, position, first) }
  } else if step is :apply(operation, [a, b, c]) {
    (x, y, z) = (@place_of(plan, a), @place_of(plan, b), @place_of(plan, c))
    prove if is_valid {
      @has(plan, a, first, groups) and @has(plan, b, first, groups) and @has(plan, c, first, groups)
    }

    @calculator.apply(operation, @rows[x], @rows[y], @rows[z], groups, edit @spare)
    prove if is_valid {
      has_results(@calculator, @spare, plan, position, first, groups)
    }

    swap(edit @spare, edit @rows[place])
  } else if step is :input(index) and source is :listed(batch) {
    @calculator.load(batch.column(index), groups, edit @rows[place])
  } else {
    @calculator.count_up(first[0], groups, edit @rows[place])
    prove if is_valid { step is :input(0) }
  }

  @holders[place] = position
  if not @nans.is_empty() { @nans[position] = @calculator.nans(@rows[place], groups) }
}

simd fn open_signs(copies: [SignCopy], nans: [Mask], groups: GroupCount) -> Mask {
  var lanes = no_lanes
  for own in copies {
    (from, to) = (nans[own.from], nans[own.to])
    for g in 0..groups { lanes[g] |= from[g] & ~to[g] }
  }

  lanes
}

// Nothing is proved of `assign_places`, so each row is checked as it's read.
inline fn Machine.place_of<C: Calculator>(self, plan: Plan, step: Size) -> Size {
  place = plan.places[step]
  if @holders[place] != step { panic("a row was reused while its result was still needed") }
  place
}

inline fn changed_inputs(before: Inputs, after: Inputs) -> InputSet {
  claim differ_only_in(before, after, result)

  var changed: InputSet = 0
  for i in 0..max_inputs { changed |= InputSet(before[i] != after[i]) << i }
  changed
}
