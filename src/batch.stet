// A list of inputs, laid out so that it can be evaluated as one row.
import ./format { Bits }
import ./formula { Inputs, max_inputs }
import ./row { Group, Lane, group_size, max_groups, max_lanes }

pub type Batch {
  values: Box<[Group<Bits>; max_inputs * max_groups]>,
  pub size: Size where it <= max_lanes,
}

pub fn Batch.new() -> Batch {
  Batch { values: Box.of([[Bits(0); group_size]; max_inputs * max_groups]), size: 0 }
}

pub fn Batch.clear(edit self) { @size = 0 }

inline fn Batch.get(self, input: Int, lane: Lane) -> Bits {
  @values[input * max_groups + lane / group_size][lane % group_size]
}

pub inline fn Batch.set(edit self, input: Int, lane: Lane, x: Bits) {
  @values[input * max_groups + lane / group_size][lane % group_size] = x
}

// Sets one input of eight lanes, starting with lane 8 * `index`.
pub inline fn Batch.set_eight(edit self, input: Int, index: Int, values: [Bits; 8]) {
  edit group = @values[input * max_groups + index / 2]
  for k in 0..8 { group[8 * (index % 2) + k] = values[k] }
}

pub inline fn Batch.set_inputs(edit self, lane: Lane, inputs: Inputs) {
  for i in 0..max_inputs { @set(i, lane, inputs[i]) }
}

pub inline fn Batch.push(edit self, inputs: Inputs) {
  require @size < max_lanes

  @set_inputs(@size, inputs)
  @size += 1
}

pub fn Batch.inputs(self, lane: Lane) -> Inputs { [@get(0, lane), @get(1, lane), @get(2, lane)] }

// Lanes past the end still hold values of the format, so it's safe to evaluate whole groups.
pub fn Batch.groups(self) -> Size { @size.ceil_div(group_size) }

pub fn Batch.column(self, input: Int) -> [Group<Bits>] {
  @values[input * max_groups..(input + 1) * max_groups]
}
