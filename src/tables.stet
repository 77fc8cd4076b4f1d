// A tiny format's arithmetic on rows, by looking each result up in a table.
import masks { bitmask_x32 }
import parallel
import ./arithmetic { Arithmetic, Operation }
import ./difference { Kind }
import ./format { Bits, Format }
import ./rounding { Outcome, flag_count }
import ./row { Calculator, Comparison, Group, GroupCount, Mask, group_size, max_lanes }

// A table of this many index bits takes 2 MB. A larger one misses the cache too often to pay.
pub const max_index_bits = 20

pub const max_width = max_index_bits / 2

// Up to this width, a table for two operands takes at most 128 KB.
pub const max_cached_width = 8

// An Outcome in one number, with the flags above the bits.
type Cell = u16

const bits_mask: Cell = (1 << max_width) - 1

inline fn pack(outcome: Outcome) -> Cell { Cell(outcome.bits) | (Cell(outcome.flags) << max_width) }

// An operation's Cell for all operands, with the first in the lowest bits of the index. If their
// order matters and there are two, `swapped` has them the other way around, so that a row can read
// neighboring entries whichever operand varies.
type Table { entries: List<Cell>, swapped: List<Cell> }

fn Table.new(arithmetic: Arithmetic, operation: Operation) -> Table {
  width = arithmetic.format.width()
  mask = arithmetic.format.all_bits()
  entries = parallel.filled_by(1 << (operation.arity * width), position => {
    index = u64(position)
    pack(arithmetic.apply(operation, index & mask, (index >> width) & mask, index >> (2 * width)))
  })

  if operation is not :subtract | :divide { return Table { entries, swapped: [] } }

  swapped =
    parallel.filled_by(entries.size, i => entries[(i >> width) | ((i & Int(mask)) << width)])
  Table { entries, swapped }
}

// Copies share their tables.
pub type Tables { format: Format, by_operation: Frozen<List<Table?>> }

pub fn Tables.new(arithmetic: Arithmetic, operations: [Operation]) -> Tables {
  require arithmetic.format.width() <= max_width
  require operations.all(used => used.arity * arithmetic.format.width() <= max_index_bits)

  tables = Operation.all.map(operation => {
    if operations.has(operation) { some(Table.new(arithmetic, operation)) } else { none }
  })

  Tables { format: arithmetic.format, by_operation: Frozen.of(tables) }
}

// The loops read every lane of a uniform row, so it's as long as any other.
pub type TableRow { cells: Box<[Cell; max_lanes]>, order: Order }

// `counting` is a row of all the format's bit patterns in order, with no flags.
type Order = uniform | counting | unknown

pub Tables is Calculator {
  Row = TableRow

  fn new_row(self, _is_uniform: Bool) -> TableRow {
    TableRow { cells: Box.of([Cell(0); max_lanes]), order: :uniform }
  }

  fn fill(self, outcome: Outcome, edit out: TableRow) { fill(pack(outcome), edit out) }

  fn load(self, values: [Group<Bits>], groups: GroupCount, edit out: TableRow) {
    lanes = groups * group_size
    var is_counting = lanes == 1 << @format.width()
    for lane in 0..lanes {
      bits = values[lane / group_size][lane % group_size]
      out.cells[lane] = pack(Outcome { bits })
      is_counting &= bits == u64(lane)
    }

    out.order = if is_counting { :counting } else { :unknown }
  }

  fn apply(
    self,
    operation: Operation,
    a: TableRow,
    b: TableRow,
    c: TableRow,
    groups: GroupCount,
    edit out: TableRow,
  ) {
    found = @by_operation[Int(operation)] else panic("the operation has no table")
    width = @format.width()
    edit cells = out.cells[..groups * group_size]
    if operation.arity == 2 and b.order == :uniform {
      look_up_along(found.entries, width, a, b.cells[0], edit cells)
    } else if operation.arity == 2 and a.order == :uniform {
      entries = if found.swapped.is_empty() { found.entries[..] } else { found.swapped[..] }
      look_up_along(entries, width, b, a.cells[0], edit cells)
    } else {
      look_up(found.entries, width, a, b, c, edit cells)
    }

    out.order = :unknown
  }

  fn compare(self, left: TableRow, right: TableRow, groups: GroupCount, edit out: Comparison) {
    compare(@format, left, right, groups, edit out)
  }
}

simd fn fill(cell: Cell, edit out: TableRow) {
  edit cells = out.cells[..]
  for edit each in cells { each = cell }
  out.order = :uniform
}

// When one operand is the same in every lane, only one line of the table is needed.
simd fn look_up_along(
  entries: [Cell],
  width: Int,
  varying: TableRow,
  fixed: Cell,
  edit out: [Cell],
) {
  require out.size <= max_lanes, 0 <= width <= max_width

  start = Int(fixed & bits_mask) << width
  line = entries[start..start + (1 << width)]
  fixed_flags = fixed & ~bits_mask
  if varying.order == :counting and line.size == out.size {
    for i in 0..out.size { out[i] = line[i] | fixed_flags }
    return
  }

  for i in 0..out.size { out[i] = line[Int(varying.cells[i]) & (line.size - 1)] }
  for i in 0..out.size { out[i] |= (varying.cells[i] & ~bits_mask) | fixed_flags }
}

simd fn look_up(
  entries: [Cell],
  width: Int,
  a: TableRow,
  b: TableRow,
  c: TableRow,
  edit out: [Cell],
) {
  require out.size <= max_lanes, 0 <= width <= max_width, entries.size > 0

  // The mask drops the operands that are past the operation's arity.
  mask = u32(entries.size - 1)
  var indexes = [u32(0); max_lanes]
  for i in 0..out.size {
    (x, y, z) = (a.cells[i] & bits_mask, b.cells[i] & bits_mask, c.cells[i] & bits_mask)
    indexes[i] = (u32(x) | (u32(y) << width) | (u32(z) << (2 * width))) & mask
  }

  for i in 0..out.size { out[i] = entries[indexes[i]] }
  for i in 0..out.size {
    out[i] |= (a.cells[i] | b.cells[i] | c.cells[i]) & ~bits_mask
  }
}

simd fn compare(
  format: Format,
  left: TableRow,
  right: TableRow,
  groups: GroupCount,
  edit out: Comparison,
) {
  (magnitude_mask, infinity) = (Cell(format.sign_bit() - 1), Cell(format.infinity()))

  // Cells are so small that two groups fit in a vector.
  for pair in 0..(groups + 1) / 2 {
    var a = [Cell(0); 32], b = [Cell(0); 32]
    for k in 0..32 {
      (a[k], b[k]) = (left.cells[32 * pair + k], right.cells[32 * pair + k])
    }

    unequal = bitmask_x32(k => (a[k] ^ b[k]) & bits_mask != 0)
    zeros = bitmask_x32(k => (a[k] | b[k]) & magnitude_mask == 0)
    nans = bitmask_x32(k => min(a[k] & magnitude_mask, b[k] & magnitude_mask) > infinity)
    set_pair(edit out.differs[Int(Kind.value)], pair, unequal & ~zeros & ~nans)
    set_pair(edit out.differs[Int(Kind.zero_sign)], pair, unequal & zeros)
    set_pair(edit out.differs[Int(Kind.flags)], pair, bitmask_x32(k => a[k] ^ b[k] > bits_mask))
    for flag in 0..flag_count {
      bit = Cell(1) << (max_width + flag)
      set_pair(edit out.raised[flag], pair, bitmask_x32(k => (a[k] | b[k]) & bit != 0))
    }
  }
}

inline fn set_pair(edit mask: Mask, pair: Int, lanes: u32) {
  (mask[2 * pair], mask[2 * pair + 1]) = (u16.wrap(lanes), u16(lanes >> 16))
}
