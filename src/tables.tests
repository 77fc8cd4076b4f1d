import ./rounding { Rounding }
import ./trials

test "every operation is right, whichever operands vary" (rounding: Rounding, seed: u32) {
  arithmetic = Arithmetic { format: Format { exponent_bits: 2, fraction_bits: 2 }, rounding }
  tables = Tables.new(arithmetic, Operation.all)
  trials.expect_awkward_results(tables, arithmetic, seed)
  trials.expect_counted_results(tables, arithmetic, seed)
}
