// Evaluates the formulas on a row of inputs at once, looking operations up in tables if the format
// is tiny. Along a row the first input counts up, and the others stay the same.
import parallel
import ./arithmetic { Arithmetic, Operation }
import ./format { Bits }
import ./formula { Inputs, Outcomes, Rewrite }
import ./rounding { Flags, Outcome, flag_count }

// An Outcome in one number, with the flags below the bits.
type Cell = u64

pub const max_width = 64 - flag_count
const flag_mask: Cell = (1 << flag_count) - 1

inline fn pack(outcome: Outcome) -> Cell { (outcome.bits << flag_count) | outcome.flags }

inline fn unpack(cell: Cell) -> Outcome {
  Outcome { bits: cell >> flag_count, flags: Flags(cell & flag_mask) }
}

const max_row_size = 256

// A table of this many index bits takes 4 MB. A larger one misses the cache too often to pay.
const max_table_bits = 20

// An operation's Cell for all operands, with the first in the lowest bits of the index. If it takes
// two, `swapped` has them the other way around, so that a row can read neighboring entries
// whichever operand varies.
type Table { entries: List<u32>, swapped: List<u32> }

// What the threads of one sweep share.
pub type Plan {
  rewrite: read Rewrite,
  arithmetic: Arithmetic,
  pub readonly row_size: Size,
  // For each operation, its table, or none if it's computed instead.
  tables: List<Table?>,
  // For each step, a bit for each input that it depends on.
  dependencies: List<u8>,
}

pub fn Plan.new(rewrite: Rewrite, arithmetic: Arithmetic) -> Plan {
  require arithmetic.format.width() <= max_width

  width = arithmetic.format.width()
  tables = Operation.all.map(operation => {
    is_used = rewrite.steps.any(step => step is :apply(used, _) and used == operation)

    // Filling a table that has more entries than there are inputs would cost more than it saves.
    is_small = operation.arity * width <= min(max_table_bits, rewrite.input_names.size * width)
    if is_used and is_small { some(Table.new(arithmetic, operation)) } else { none }
  })

  var dependencies = List<u8>()
  for step in rewrite.steps {
    dependencies.push(match step {
      :input(index) => u8(1) << index
      :constant(_, _) => 0
      :apply(_, [a, b, c]) => dependencies[a] | dependencies[b] | dependencies[c]
    })
  }

  Plan { rewrite, arithmetic, row_size: min(1 << width, max_row_size), tables, dependencies }
}

fn Plan.varies_along_row(self, step: Size) -> Bool { @dependencies[step] & 1 != 0 }

fn Table.new(arithmetic: Arithmetic, operation: Operation) -> Table {
  width = arithmetic.format.width()
  mask = arithmetic.format.all_bits()
  entries = parallel.filled_by(1 << (operation.arity * width), position => {
    index = u64(position)
    u32(
      pack(arithmetic.apply(operation, index & mask, (index >> width) & mask, index >> (2 * width)))
    )
  })

  if operation.arity != 2 { return Table { entries, swapped: [] } }

  swapped =
    parallel.filled_by(entries.size, i => entries[(i >> width) | ((i & Int(mask)) << width)])
  Table { entries, swapped }
}

// One thread's results: a row of cells for each step, one row after another.
pub type Rows { cells: List<Cell>, first_inputs: Inputs? }

pub fn Rows.new(plan: Plan) -> Rows {
  Rows { cells: List.filled(plan.rewrite.steps.size * plan.row_size, Cell(0)), first_inputs: none }
}

// Evaluates the row that begins with these inputs. A step is only run again if an input that it
// depends on has changed.
pub fn Rows.evaluate(edit self, plan: Plan, first_inputs: Inputs) {
  var changed: u8 = 0
  if @first_inputs is some(previous) {
    for i, input in first_inputs { changed |= u8(input != previous[i]) << i }
  }

  size = plan.row_size
  for position, step in plan.rewrite.steps {
    if @first_inputs is not none and plan.dependencies[position] & changed == 0 { continue }

    start = position * size
    end = start + if plan.varies_along_row(position) { size } else { 1 }
    match step {
      :input(index) => count_up(edit @cells[start..end], first_inputs[index])
      :constant(_, value) =>
        @cells[start] = pack(Outcome { bits: value.in_format(plan.arithmetic.format).bits })
      :apply(operation, operands) =>
        plan.apply(operation, operands, @cells[..start], edit @cells[start..end])
    }

    cell = @cells[start]
    @cells[end..start + size].fill(cell)
  }

  @first_inputs = first_inputs
}

// Visits each position in the row where the two outcomes aren't identical.
pub inline fn Rows.each_mismatch(self, plan: Plan, visit: fn(Size, Outcomes)) {
  left = row_of(@cells, plan.rewrite.left, plan.row_size)
  right = row_of(@cells, plan.rewrite.right, plan.row_size)
  if left == right { return }

  for i, cell in left {
    if cell != right[i] {
      visit(i, Outcomes { left: unpack(cell), right: unpack(right[i]) })
    }
  }
}

inline fn row_of(cells: [Cell], step: Size, row_size: Size) -> [Cell] {
  cells[step * row_size..(step + 1) * row_size]
}

fn count_up(edit out: [Cell], first: Bits) {
  for i in 0..out.size { out[i] = pack(Outcome { bits: first + u64(i) }) }
}

simd fn Plan.apply(
  self,
  operation: Operation,
  operands: [Size; 3],
  earlier: [Cell],
  edit out: [Cell],
) {
  a = row_of(earlier, operands[0], @row_size)[..out.size]
  b = row_of(earlier, operands[1], @row_size)[..out.size]
  c = row_of(earlier, operands[2], @row_size)[..out.size]
  if @tables[Int(operation)] is some(found) {
    width = @arithmetic.format.width()
    if operation.arity == 2 and not @varies_along_row(operands[0]) {
      return look_up(found.swapped, width, b, a, a, edit out)
    }

    return look_up(found.entries, width, a, b, c, edit out)
  }

  // Naming each operation gives it a loop of its own, with no test of which one it is.
  match operation {
    :negate => compute(@arithmetic, :negate, a, b, c, edit out)
    :abs => compute(@arithmetic, :abs, a, b, c, edit out)
    :sqrt => compute(@arithmetic, :sqrt, a, b, c, edit out)
    :add => compute(@arithmetic, :add, a, b, c, edit out)
    :subtract => compute(@arithmetic, :subtract, a, b, c, edit out)
    :multiply => compute(@arithmetic, :multiply, a, b, c, edit out)
    :divide => compute(@arithmetic, :divide, a, b, c, edit out)
    :fma => compute(@arithmetic, :fma, a, b, c, edit out)
  }
}

inline fn look_up(entries: [u32], width: Int, a: [Cell], b: [Cell], c: [Cell], edit out: [Cell]) {
  require entries.size > 0, 0 <= width <= max_table_bits
  require a.size == out.size, b.size == out.size, c.size == out.size

  // The mask drops the operands that are past the operation's arity.
  mask = u64(entries.size - 1)
  for i in 0..out.size {
    index = unpack(a[i]).bits | (unpack(b[i]).bits <<% width) | (unpack(c[i]).bits <<% (2 * width))
    out[i] = Cell(entries[Int(index & mask)]) | ((a[i] | b[i] | c[i]) & flag_mask)
  }
}

inline fn compute(
  arithmetic: Arithmetic,
  operation: Operation,
  a: [Cell],
  b: [Cell],
  c: [Cell],
  edit out: [Cell],
) {
  for i in 0..out.size {
    own = arithmetic.apply(operation, unpack(a[i]).bits, unpack(b[i]).bits, unpack(c[i]).bits)
    out[i] = pack(own) | ((a[i] | b[i] | c[i]) & flag_mask)
  }
}
