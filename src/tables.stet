// A tiny format's arithmetic on rows, by looking each result up in a table.
part proofs/tables

import masks { bitmask_x16, bitmask_x32 }
import parallel
import ./arithmetic { Arithmetic, Operation }
import ./difference { Kind }
import ./format { Bits, Format }
import ./formula { Outcomes }
import ./ieee { is_pattern }
import ./rounding { Outcome, flag_count }
import ./row {
  Calculator, Comparison, Group, GroupCount, Lane, Mask, group_size, has_lane, max_lanes, no_lanes,
}

// A table of this many index bits takes 2 MB. A larger one misses the cache too often to pay.
pub const max_index_bits = 20

pub const max_width = max_index_bits / 2

// Up to this width, a table for two operands takes at most 128 KB.
pub const max_cached_width = 8

// An Outcome in one number, with the flags above the bits.
type Cell = u16

const bits_mask: Cell = (1 << max_width) - 1

inline fn pack(outcome: Outcome) -> Cell {
  claim if outcome.bits <= bits_mask { unpack(result) == outcome }

  Cell(outcome.bits) | (Cell(outcome.flags) << max_width)
}

spec fn unpack(cell: Cell) -> Outcome {
  Outcome { bits: cell & bits_mask, flags: u8(cell >> max_width) }
}

// An operation's Cell for all operands, with the first in the lowest bits of the index. If their
// order matters and there are two, `swapped` has them the other way around, so that a row can read
// neighboring entries whichever operand varies.
type Table { entries: List<Cell>, swapped: List<Cell> }

spec fn Table.is_of(self, arithmetic: Arithmetic, operation: Operation) -> Bool {
  (width, mask) = (arithmetic.format.width(), arithmetic.format.all_bits())
  width <= max_width
    and @entries.size == 1 << (operation.arity * width)
    and (every i in 0..@entries.size {
      is_entry(
        @entries[i],
        arithmetic,
        operation,
        u64(i) & mask,
        (u64(i) >> width) & mask,
        u64(i) >> (2 * width),
      )
    })
    and @swapped.size
      == (if operation is :subtract | :divide | :copysign { @entries.size } else { 0 })
    and every i in 0..@swapped.size {
      @entries.get(swap_halves(arithmetic.format, i)) == @swapped[i]
    }
}

fn Table.new(arithmetic: Arithmetic, operation: Operation) -> Table {
  proved require arithmetic.format.width() <= max_width
  claim result.is_of(arithmetic, operation)

  width = arithmetic.format.width()
  mask = arithmetic.format.all_bits()
  entries = parallel.filled_by(1 << (operation.arity * width), position => {
    index = u64(position)
    pack(arithmetic.apply(operation, index & mask, (index >> width) & mask, index >> (2 * width)))
  })

  if operation is not :subtract | :divide | :copysign { return Table { entries, swapped: [] } }

  swapped =
    parallel.filled_by(entries.size, i => entries[(i >> width) | ((i & Int(mask)) << width)])
  Table { entries, swapped }
}

// Copies share their tables.
pub type Tables { pub readonly arithmetic: Arithmetic, by_operation: Frozen<List<Table?>> }
  claim @arithmetic.format.width() <= max_width
  claim every operation: Operation {
    if @by_operation.get(Int(operation)) is some(some(table)) {
      table.is_of(@arithmetic, operation)
    }
  }

pub fn Tables.new(arithmetic: Arithmetic, operations: [Operation]) -> Tables {
  require arithmetic.format.width() <= max_width
  require operations.all(used => used.arity * arithmetic.format.width() <= max_index_bits)
  claim result.arithmetic == arithmetic

  tables = Operation.all.map(operation => {
    if operations.has(operation) { some(Table.new(arithmetic, operation)) } else { none }
  })

  Tables { arithmetic, by_operation: Frozen.of(tables) }
}

// The loops read every lane of a uniform row, so it's as long as any other.
pub type TableRow { cells: Box<[Cell; max_lanes]>, order: Order }

// `counting` is a row of all the format's bit patterns in order, with no flags.
type Order = uniform | counting | unknown

pub Tables is Calculator {
  Row = TableRow

  spec fn is_proved(self) -> Bool { true }
  spec fn proved_arithmetic(self) -> Arithmetic { @arithmetic }
  spec fn outcome(self, row: TableRow, lane: Lane) -> Outcome { unpack(row.cells[lane]) }

  spec fn is_sound(self, row: TableRow, lane: Lane) -> Bool {
    is_value(@arithmetic.format, row.cells[lane]) and match row.order {
      :uniform => row.cells[lane] == row.cells[0]
      :counting => lane < 1 << @arithmetic.format.width() and row.cells[lane] == lane
      :unknown => true
    }
  }

  fn new_row(self, _is_uniform: Bool) -> TableRow {
    TableRow { cells: Box.of([Cell(0); max_lanes]), order: :uniform }
  }

  fn fill(self, outcome: Outcome, edit out: TableRow) { fill(pack(outcome), edit out) }

  fn load(self, values: [Group<Bits>], groups: GroupCount, edit out: TableRow) {
    lanes = groups * group_size
    var is_counting = lanes == 1 << @arithmetic.format.width()
    for lane in 0..lanes {
      invariant every i in 0..lane {
        value = values[i / group_size][i % group_size]
        out.cells[i] == value and (value == i or not is_counting)
      }

      bits = values[lane / group_size][lane % group_size]
      out.cells[lane] = pack(Outcome { bits })
      is_counting &= bits == u64(lane)
    }

    out.order = if is_counting { :counting } else { :unknown }
  }

  fn apply(
    self,
    operation: Operation,
    a: TableRow,
    b: TableRow,
    c: TableRow,
    groups: GroupCount,
    edit out: TableRow,
  ) {
    found = @by_operation[Int(operation)] else panic("the operation has no table")
    width = @arithmetic.format.width()
    prove found.is_of(@arithmetic, operation)
    edit cells = out.cells[..groups * group_size]
    if operation.arity == 2 and b.order == :uniform {
      look_up_along(found.entries, width, a, b.cells[0], edit cells)
    } else if operation.arity == 2 and a.order == :uniform {
      entries = if found.swapped.is_empty() { found.entries[..] } else { found.swapped[..] }
      look_up_along(entries, width, b, a.cells[0], edit cells)
    } else {
      look_up(found.entries, width, a, b, c, edit cells)
    }

    out.order = :unknown
    prove every lane in 0..groups * group_size {
      if @is_sound(a, lane)
          and @is_sound(b, lane)
          and @is_sound(c, lane)
          and (operation.arity == 3 or unpack(c.cells[lane]) == unpack(b.cells[lane])) {
        is_result(
          out.cells[lane],
          @arithmetic,
          operation,
          a.cells[lane],
          b.cells[lane],
          c.cells[lane],
        )
      }
    } by {
      look_up_is_right(found, @arithmetic, operation, a.cells[lane], b.cells[lane], c.cells[lane])
      if operation.arity == 2 {
        lines_are_right(found, @arithmetic, operation, a.cells[lane], b.cells[lane])
      }
    }
  }

  fn nans(self, row: TableRow, groups: GroupCount) -> Mask { nans(@arithmetic.format, row, groups) }

  fn compare(self, left: TableRow, right: TableRow, groups: GroupCount, edit out: Comparison) {
    compare(@arithmetic.format, left, right, groups, edit out)
  }
}

simd fn fill(cell: Cell, edit out: TableRow) {
  claim out.order == :uniform and every lane in 0..max_lanes { out.cells[lane] == cell }

  edit cells = out.cells[..]
  for edit each in cells { each = cell }
  out.order = :uniform
}

// When one operand is the same in every lane, only one line of the table is needed.
simd fn look_up_along(
  entries: [Cell],
  width: Int,
  varying: TableRow,
  fixed: Cell,
  edit out: [Cell],
) {
  require out.size <= max_lanes, 0 <= width <= max_width
  claim out.size == old out.size
  claim every i in 0..out.size {
    cell = varying.cells[i]
    if varying.order != :counting or (cell == i and i < 1 << width) {
      out[i] == entries[index_along(width, cell, fixed)] | ((cell | fixed) & ~bits_mask)
    }
  }

  start = Int(fixed & bits_mask) << width
  line = entries[start..start + (1 << width)]
  fixed_flags = fixed & ~bits_mask
  if varying.order == :counting and line.size == out.size {
    for i in 0..out.size { out[i] = line[i] | fixed_flags }
    return
  }

  for i in 0..out.size { out[i] = line[Int(varying.cells[i]) & (line.size - 1)] }
  for i in 0..out.size { out[i] |= (varying.cells[i] & ~bits_mask) | fixed_flags }
}

simd fn look_up(
  entries: [Cell],
  width: Int,
  a: TableRow,
  b: TableRow,
  c: TableRow,
  edit out: [Cell],
) {
  require out.size <= max_lanes, 0 <= width <= max_width, entries.size > 0
  proved require entries.size <= 1 << 32
  claim out.size == old out.size
  claim every i in 0..out.size {
    (x, y, z) = (a.cells[i], b.cells[i], c.cells[i])
    out[i] == entries[index_of(entries.size, width, x, y, z)] | ((x | y | z) & ~bits_mask)
  }

  // The mask drops the operands that are past the operation's arity.
  mask = u32(entries.size - 1)
  var indexes = [u32(0); max_lanes]
  for i in 0..out.size {
    (x, y, z) = (a.cells[i] & bits_mask, b.cells[i] & bits_mask, c.cells[i] & bits_mask)
    indexes[i] = (u32(x) | (u32(y) << width) | (u32(z) << (2 * width))) & mask
  }

  for i in 0..out.size { out[i] = entries[indexes[i]] }
  for i in 0..out.size {
    out[i] |= (a.cells[i] | b.cells[i] | c.cells[i]) & ~bits_mask
  }
}

simd fn nans(format: Format, row: TableRow, groups: GroupCount) -> Mask {
  (magnitude_mask, infinity) = (Cell(format.sign_bit() - 1), Cell(format.infinity()))
  var lanes = no_lanes
  for g in 0..groups {
    lanes[g] = bitmask_x16(k => row.cells[g * group_size + k] & magnitude_mask > infinity)
  }

  lanes
}

simd fn compare(
  format: Format,
  left: TableRow,
  right: TableRow,
  groups: GroupCount,
  edit out: Comparison,
) {
  proved require format.width() <= max_width
  claim every lane in 0..groups * group_size {
    out.sorts(format, lane, Outcomes {
      left: unpack(left.cells[lane]),
      right: unpack(right.cells[lane]),
    })
  }

  (magnitude_mask, infinity) = (Cell(format.sign_bit() - 1), Cell(format.infinity()))

  // Cells are so small that two groups fit in a vector.
  for pair in 0..(groups + 1) / 2 {
    var a = [Cell(0); 32], b = [Cell(0); 32]
    for k in 0..32 {
      (a[k], b[k]) = (left.cells[32 * pair + k], right.cells[32 * pair + k])
    }

    unequal = bitmask_x32(k => (a[k] ^ b[k]) & bits_mask != 0)
    zeros = bitmask_x32(k => (a[k] | b[k]) & magnitude_mask == 0)
    nans = bitmask_x32(k => min(a[k] & magnitude_mask, b[k] & magnitude_mask) > infinity)
    set_pair(edit out.differs[Int(Kind.value)], pair, unequal & ~zeros & ~nans)
    set_pair(edit out.differs[Int(Kind.zero_sign)], pair, unequal & zeros)
    set_pair(edit out.differs[Int(Kind.flags)], pair, bitmask_x32(k => a[k] ^ b[k] > bits_mask))
    for flag in 0..flag_count {
      bit = Cell(1) << (max_width + flag)
      set_pair(edit out.raised[flag], pair, bitmask_x32(k => (a[k] | b[k]) & bit != 0))
    }

    prove every lane in 32 * pair..32 * pair + 32 {
      out.sorts(format, lane, Outcomes {
        left: unpack(left.cells[lane]),
        right: unpack(right.cells[lane]),
      })
    } by {
      cells_compare_as_outcomes(format, left.cells[lane], right.cells[lane])
    }
  }
}

inline fn set_pair(edit mask: Mask, pair: Int, lanes: u32) {
  claim every lane in 0..max_lanes {
    has_lane(mask, lane)
      == if lane / 32 == pair { (lanes >> (lane % 32)) & 1 == 1 } else { has_lane(old mask, lane) }
  }

  (mask[2 * pair], mask[2 * pair + 1]) = (u16.wrap(lanes), u16(lanes >> 16))
}
