// A list of inputs, laid out so that it can be evaluated as one row.
import ./format { Bits }
import ./formula { Inputs, max_inputs }
import ./row { Group, Lane, group_size, max_groups, max_lanes }

// Where one input of one lane is kept.
pub type Place = Int where 0 <= it < max_inputs * max_lanes

pub inline fn place_of(input: Int, lane: Lane) -> Place { input * max_lanes + lane }

pub type Batch {
  values: Box<[Group<Bits>; max_inputs * max_groups]>,
  pub size: Size where it <= max_lanes,
}

pub fn Batch.new() -> Batch {
  Batch { values: Box.of([[Bits(0); group_size]; max_inputs * max_groups]), size: 0 }
}

pub fn Batch.clear(edit self) { @size = 0 }

pub inline fn Batch.get(self, place: Place) -> Bits {
  @values[place / group_size][place % group_size]
}

pub inline fn Batch.set(edit self, place: Place, x: Bits) {
  @values[place / group_size][place % group_size] = x
}

pub inline fn Batch.push(edit self, inputs: Inputs) {
  require @size < max_lanes

  for i in 0..max_inputs { @set(place_of(i, @size), inputs[i]) }
  @size += 1
}

pub fn Batch.inputs(self, lane: Lane) -> Inputs {
  [@get(place_of(0, lane)), @get(place_of(1, lane)), @get(place_of(2, lane))]
}

// Lanes past the end still hold values of the format, so it's safe to evaluate whole groups.
pub fn Batch.groups(self) -> Size { @size.ceil_div(group_size) }

pub fn Batch.column(self, input: Int) -> [Group<Bits>] {
  @values[input * max_groups..(input + 1) * max_groups]
}
