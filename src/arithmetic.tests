import random
import ./awkward { awkward_value }
import ./format { binary32, binary64 }
import ./model
import ./tiny { e2m1, e2m2, e3m2 }

fn expect_as_model(arithmetic: Arithmetic, operation: Operation, operands: [Bits]) {
  actual = arithmetic.apply(operation, operands[0], operands[1], operands[2])
  expected = model.apply(arithmetic, operation, operands[..operation.arity])
  expect (operands, actual) == (operands, expected)
}

test "every operation matches the model on every input of the tiniest formats" {
  set_time_limit(120s)
  format = each(e2m1, e2m2, e3m2)
  arithmetic = Arithmetic { format, rounding: each(Rounding.all) }
  operation = each(Operation.all)
  width = format.width()
  for index in 0..1 << (width * operation.arity) {
    operands = List.filled_by(3, i => u64(index >> (i * width)) & format.all_bits())
    expect_as_model(arithmetic, operation, operands)
  }
}

fn expect_awkward_values_as_model(arithmetic: Arithmetic, seed: u32) {
  var rng = random.new(seed)
  format = arithmetic.format
  for _ in 0..40 {
    operands = List.filled_by(3, _ => awkward_value(format, edit rng))
    for operation in Operation.all { expect_as_model(arithmetic, operation, operands) }

    // An addend that's close to minus the product cancels most of its bits.
    (a, b) = (operands[0], operands[1])
    product = arithmetic.apply(:multiply, a, b, 0).bits
    expect_as_model(arithmetic, :fma, [a, b, product ^ format.sign_bit() ^ u64(rng.below(4))])

    // A square, or a value beside one, has a root that's exact or very nearly so.
    square = arithmetic.apply(:multiply, a, a, 0).bits
    expect_as_model(arithmetic, :sqrt, [square ^ u64(rng.below(2)), 0, 0])
  }
}

test "every operation matches the model in any format" (arithmetic: Arithmetic, seed: u32) {
  expect_awkward_values_as_model(arithmetic, seed)
}

test "every operation matches the model at full width" (rounding: Rounding, seed: u32) {
  expect_awkward_values_as_model(Arithmetic { format: binary32, rounding }, seed)
  expect_awkward_values_as_model(Arithmetic { format: binary64, rounding }, seed)
}

test "binary64 results match the processor's" (seed: u32) {
  var rng = random.new(seed)
  arithmetic = Arithmetic { format: binary64 }
  for _ in 0..2000 {
    x = F64.from_bits(awkward_value(binary64, edit rng))
    y = F64.from_bits(awkward_value(binary64, edit rng))
    z = F64.from_bits(awkward_value(binary64, edit rng))
    for operation in Operation.all {
      expected = match operation {
        :negate => -x
        :abs => x.abs()
        :sqrt => x.sqrt()
        :add => x + y
        :subtract => x - y
        :multiply => x * y
        :divide => x / y
        :copysign => x.copysign(y)
        :fma => x.mul_add(y, z)
      }

      // `bits` returns one number for every NaN.
      actual = F64.from_bits(arithmetic.apply(operation, x.bits(), y.bits(), z.bits()).bits)
      expect actual.bits() == expected.bits()
    }
  }
}
