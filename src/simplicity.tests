import ./format { binary64 }

test "values go from simple to complex in this order" {
  finite = [0.0, -0.0, 1.0, -1.0, 2.0, 0.5, 3.0, 1.5, 0.25, 7.0, 1024.0, 0.1, 1e300, 5e-324]
  special: List<Bits> = [
    binary64.infinity(),
    binary64.quiet_nan(),
    binary64.quiet_nan() + 1,
    binary64.infinity() + 1,
  ]
  costs = (finite.map(x => x.bits()) + special).map(x => cost(binary64, x))
  for i in 1..costs.size { expect costs[i - 1] < costs[i] }
}

test "any three finite inputs are simpler than one infinity" (values: [F64; 3]) {
  finite = values.filter(x => x.is_finite())
  expect finite.sum(x => cost(binary64, x.bits()))
    < total_cost(binary64, [binary64.infinity(), 0, 0])
}
