// Holds the row arithmetic to the plain arithmetic, which is proved, on every operand:
//
//     stet build slow/every_operand.stet -o tmp/every_operand && tmp/every_operand
//
// It takes about 7 minutes. Operands count up or stay the same, as in a sweep, so the shortcuts
// that bounds allow are tried too.
import parallel
import /src/arithmetic { Arithmetic, Operation }
import /src/carrier
import /src/format { Bits, Format, bfloat16, binary16, binary32 }
import /src/narrow { Narrow }
import /src/rounding { Outcome, Rounding }
import /src/row { Calculator, Comparison, group_size, has_lane, max_lanes }
import /src/tables { Tables }
import /src/wide { Wide }

const part_count = 16

// Returns the number of wrong results, among the rows of one part.
fn count_wrong<C: Calculator>(
  calculator: C,
  arithmetic: Arithmetic,
  operation: Operation,
  part: Int,
) -> Int {
  format = arithmetic.format
  (width, mask) = (format.width(), format.all_bits())
  size = min(1 << width, max_lanes)
  groups = size / group_size
  var counting = calculator.new_row(false)
  var actual = calculator.new_row(false)
  var wanted = calculator.new_row(false)
  var first_fixed = calculator.new_row(true), second_fixed = calculator.new_row(true)
  var values = List.filled(groups, [Bits(0); group_size]), flags = List.filled(size, u8(0))
  var comparison = Comparison {}, wrong = 0
  for start in part * size..1 << (width * operation.arity) by part_count * size {
    (x, y, z) = (u64(start) & mask, (u64(start) >> width) & mask, u64(start) >> width >> width)
    calculator.count_up(x, groups, edit counting)
    calculator.fill(Outcome { bits: y }, edit first_fixed)
    calculator.fill(Outcome { bits: if operation.arity == 3 { z } else { y } }, edit second_fixed)

    // A quotient and a copied sign take other paths when it's the second operand that varies.
    for is_swapped in [false, true] {
      if is_swapped and operation is not :divide | :copysign { continue }
      if operation.arity == 1 {
        calculator.apply(operation, counting, counting, counting, groups, edit actual)
      } else if is_swapped {
        calculator.apply(operation, first_fixed, counting, counting, groups, edit actual)
      } else {
        calculator.apply(operation, counting, first_fixed, second_fixed, groups, edit actual)
      }

      for lane in 0..size {
        (a, b) = if is_swapped { (y, x + u64(lane)) } else { (x + u64(lane), y) }
        outcome = arithmetic.apply(operation, a, b, z)
        (values[lane / group_size][lane % group_size], flags[lane]) = (outcome.bits, outcome.flags)
      }

      calculator.load(values, groups, edit wanted)
      calculator.compare(actual, wanted, groups, edit comparison)
      for lane in 0..size {
        is_off = has_lane(comparison.differs[0], lane) or has_lane(comparison.differs[1], lane)
        wrong += Int(is_off or comparison.raised_in(lane) != flags[lane])
      }
    }
  }

  wrong
}

fn wrong_when_computed(arithmetic: Arithmetic, operation: Operation, part: Int) -> Int {
  Arithmetic { format, rounding } = arithmetic
  if rounding == :nearest and carrier.can_carry<F32>(format) {
    count_wrong(Narrow.new<F32>(format), arithmetic, operation, part)
  } else if rounding == :nearest and carrier.can_carry<F64>(format) {
    count_wrong(Narrow.new<F64>(format), arithmetic, operation, part)
  } else {
    count_wrong(Wide.new(arithmetic), arithmetic, operation, part)
  }
}

// Tables are proved, so this only tries the vector code that they're built into.
fn wrong_in_table(arithmetic: Arithmetic, operation: Operation) -> Int {
  width = arithmetic.format.width()
  if width > tables.max_width or operation.arity * width > tables.max_index_bits { return 0 }

  table = Tables.new(arithmetic, [operation])
  parallel.filled_by(part_count, part => count_wrong(table, arithmetic, operation, part)).sum()
}

// Tries each operation whose operands have at most this many bits together.
fn is_right(arithmetic: Arithmetic, max_bits: Int) -> Bool {
  operations =
    Operation.all.filter(operation => operation.arity * arithmetic.format.width() <= max_bits)
  operations.all(operation => {
    by_part =
      parallel.filled_by(part_count, part => wrong_when_computed(arithmetic, operation, part))
    wrong = by_part.sum() + wrong_in_table(arithmetic, operation)
    if wrong > 0 {
      Console.print(
        "{arithmetic.format.name()}, {arithmetic.rounding.name}: {operation.name} has {wrong} wrong results"
      )
    }

    wrong == 0
  })
}

fn main() -> u8 {
  var failures = 0
  for exponent_bits in 2..=11 {
    for fraction_bits in 1..=23 - exponent_bits {
      format = Format { exponent_bits, fraction_bits }
      failures += Rounding.all.count(rounding => not is_right(Arithmetic { format, rounding }, 24))
    }
  }

  failures += [binary16, bfloat16, binary32].count(
    format => not is_right(Arithmetic { format }, 32)
  )
  Console.print(if failures == 0 { "Every result is right." } else { "Some results are wrong." })
  u8(failures > 0)
}
