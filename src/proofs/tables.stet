// Why looking a result up gives what IEEE 754 asks for.
part of tables

// Says that a cell is a value of the format, and an operation's own outcome for these operands.
spec fn is_entry(
  cell: Cell,
  arithmetic: Arithmetic,
  operation: Operation,
  x: u64,
  y: u64,
  z: u64,
) -> Bool {
  Arithmetic { format, rounding } = arithmetic
  ieee.apply(format, rounding, operation, x, y, z).matches(unpack(cell)) and is_value(format, cell)
}

spec fn is_value(format: Format, cell: Cell) -> Bool { is_pattern(format, unpack(cell).bits) }

// Where a table has the entry for these operands.
spec fn index_of(size: Int, width: Int, a: Cell, b: Cell, c: Cell) -> Int {
  require 0 <= width <= max_width, 0 < size <= 1 << 32

  (u32(a & bits_mask) | u32(u32(b & bits_mask) << width) | u32(u32(c & bits_mask) << (2 * width)))
    & u32(size - 1)
}

spec fn index_along(width: Int, varying: Cell, fixed: Cell) -> Int {
  require 0 <= width <= max_width

  (Int(fixed & bits_mask) << width) + (Int(varying) & ((1 << width) - 1))
}

proof fn order_is_ignored(arithmetic: Arithmetic, operation: Operation, x: u64, y: u64) {
  spec format = arithmetic.format

  require operation is :add | :multiply

  claim ieee.apply(format, arithmetic.rounding, operation, x, y, 0)
    == ieee.apply(format, arithmetic.rounding, operation, y, x, 0)

  unfold ieee.apply(format, arithmetic.rounding, operation, x, y, 0)
  unfold ieee.apply(format, arithmetic.rounding, operation, y, x, 0)
}

// Says that `out` is right for an operation on these cells.
spec fn is_result(
  out: Cell,
  arithmetic: Arithmetic,
  operation: Operation,
  a: Cell,
  b: Cell,
  c: Cell,
) -> Bool {
  unpack(out) == arithmetic.meaning(operation, unpack(a), unpack(b), unpack(c))
    and is_value(arithmetic.format, out)
}

proof fn flags_are_inherited(
  entry: Cell,
  arithmetic: Arithmetic,
  operation: Operation,
  a: Cell,
  b: Cell,
  c: Cell,
) {
  spec second = if operation.arity >= 2 { unpack(b).bits } else { 0 }
  spec third = if operation.arity == 3 { unpack(c).bits } else { 0 }
  spec out = entry | ((a | b | c) & ~bits_mask)

  require is_entry(entry, arithmetic, operation, unpack(a).bits, second, third)

  claim is_result(out, arithmetic, operation, a, b, c)

  prove unpack(out).bits == unpack(entry).bits
    and unpack(out).flags
      == unpack(entry).flags | (unpack(a).flags | unpack(b).flags | unpack(c).flags) by bits
}

proof fn index_holds_operands(format: Format, arity: Int, a: Cell, b: Cell, c: Cell) {
  spec width = format.width()
  spec mask = format.all_bits()

  require width <= max_width,
    1 <= arity <= 3,
    is_value(format, a),
    is_value(format, b),
    is_value(format, c)

  claim {
    index = u64(index_of(1 << (arity * width), width, a, b, c))
    index < 1 << (arity * width)
      and index & mask == unpack(a).bits
      and (index >> width) & mask == (if arity >= 2 { unpack(b).bits } else { 0 })
      and index >> (2 * width) == (if arity == 3 { unpack(c).bits } else { 0 })
  }
}

proof fn look_up_is_right(
  table: Table,
  arithmetic: Arithmetic,
  operation: Operation,
  a: Cell,
  b: Cell,
  c: Cell,
) {
  spec format = arithmetic.format
  spec index = index_of(table.entries.size, format.width(), a, b, c)

  require table.is_of(arithmetic, operation),
    is_value(format, a),
    is_value(format, b),
    is_value(format, c)

  claim index < table.entries.size
  claim is_result(table.entries[index] | ((a | b | c) & ~bits_mask), arithmetic, operation, a, b, c)

  index_holds_operands(format, operation.arity, a, b, c)
  flags_are_inherited(table.entries[index], arithmetic, operation, a, b, c)
}

proof fn line_holds_operands(format: Format, varying: Cell, fixed: Cell) {
  spec width = format.width()

  require width <= max_width, is_value(format, varying), is_value(format, fixed)

  claim {
    index = u64(index_along(width, varying, fixed))
    index < 1 << (2 * width)
      and index & format.all_bits() == unpack(varying).bits
      and (index >> width) & format.all_bits() == unpack(fixed).bits
      and index >> (2 * width) == 0
      and swap_halves(format, index) == index_along(width, fixed, varying)
  }
}

spec fn swap_halves(format: Format, index: Int) -> Int {
  (index >> format.width()) | ((index & Int(format.all_bits())) << format.width())
}

proof fn lines_are_right(
  table: Table,
  arithmetic: Arithmetic,
  operation: Operation,
  a: Cell,
  b: Cell,
) {
  spec format = arithmetic.format
  spec width = format.width()
  spec other = if table.swapped.is_empty() { table.entries } else { table.swapped }

  require table.is_of(arithmetic, operation),
    operation.arity == 2,
    is_value(format, a),
    is_value(format, b)

  claim index_along(width, a, b) < table.entries.size and index_along(width, b, a) < other.size
  claim is_result(
    table.entries[index_along(width, a, b)] | ((a | b) & ~bits_mask),
    arithmetic,
    operation,
    a,
    b,
    b,
  )
  claim is_result(
    other[index_along(width, b, a)] | ((b | a) & ~bits_mask),
    arithmetic,
    operation,
    a,
    b,
    b,
  )

  line_holds_operands(format, a, b)
  line_holds_operands(format, b, a)
  if operation is :add | :multiply {
    order_is_ignored(arithmetic, operation, unpack(a).bits, unpack(b).bits)
  }

  flags_are_inherited(table.entries[index_along(width, a, b)], arithmetic, operation, a, b, b)
  flags_are_inherited(other[index_along(width, b, a)], arithmetic, operation, a, b, b)
}

proof fn cells_compare_as_outcomes(format: Format, a: Cell, b: Cell) {
  spec outcomes = Outcomes { left: unpack(a), right: unpack(b) }
  spec magnitude_mask = Cell(format.sign_bit() - 1)
  spec is_unequal = (a ^ b) & bits_mask != 0
  spec are_zeros = (a | b) & magnitude_mask == 0
  spec are_nans = min(a & magnitude_mask, b & magnitude_mask) > format.infinity()

  require format.width() <= max_width

  claim Kind.value.separates(format, outcomes) == (is_unequal and not are_zeros and not are_nans)
  claim Kind.zero_sign.separates(format, outcomes) == (is_unequal and are_zeros)
  claim Kind.flags.separates(format, outcomes) == (a ^ b > bits_mask)
}
