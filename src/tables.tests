import ./rounding { Rounding }
import ./tiny { e2m2 }
import ./trials

test "every operation is right, whichever operands vary" (rounding: Rounding, seed: u32) {
  arithmetic = Arithmetic { format: e2m2, rounding }
  tables = Tables.new(arithmetic, Operation.all)
  trials.expect_awkward_results(tables, arithmetic, seed)
  trials.expect_counted_results(tables, arithmetic, seed)
}
