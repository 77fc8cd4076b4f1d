import ./arithmetic { Arithmetic }
import ./carrier { Carrier }
import ./format { binary16, binary32 }
import ./trials

test "every operation is right on every input of the tiniest formats" {
  set_time_limit(120s)
  format = each(
    Format { exponent_bits: 2, fraction_bits: 1 },
    Format { exponent_bits: 2, fraction_bits: 2 },
    Format { exponent_bits: 3, fraction_bits: 2 },
  )
  operation = each(Operation.all)
  trials.expect_every_result(Narrow.new<F32>(format), Arithmetic { format }, operation)
  trials.expect_every_result(Narrow.new<F64>(format), Arithmetic { format }, operation)
}

fn expect_awkward_results<T: Carrier + Float + Ordered>(wanted: Format, seed: u32) {
  format = Format {
    exponent_bits: min(wanted.exponent_bits, T.widest.exponent_bits),
    fraction_bits: min(wanted.fraction_bits, T.widest.fraction_bits),
  }

  trials.expect_awkward_results(Narrow.new<T>(format), Arithmetic { format }, seed)
  trials.expect_counted_results(Narrow.new<T>(format), Arithmetic { format }, seed)
}

test "every operation is right in any format that can be carried" (format: Format, seed: u32) {
  expect_awkward_results<F32>(format, seed)
  expect_awkward_results<F64>(format, seed)
}

test "every operation is right in the standard formats, and the widest" (seed: u32) {
  expect_awkward_results<F32>(binary16, seed)
  expect_awkward_results<F32>(binary64, seed)
  expect_awkward_results<F64>(binary32, seed)
  expect_awkward_results<F64>(binary64, seed)
}
