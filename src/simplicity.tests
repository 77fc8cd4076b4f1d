import random
import ./awkward { awkward_value }
import ./format { binary64 }

test "values go from simple to complex in this order" {
  finite = [0.0, -0.0, 1.0, -1.0, 2.0, 0.5, 3.0, 1.5, 0.25, 7.0, 1024.0, 0.1, 1e300, 5e-324]
  special: List<Bits> = [
    binary64.infinity(),
    binary64.quiet_nan(),
    binary64.quiet_nan() + 1,
    binary64.infinity() + 1,
  ]
  costs = (finite.map(x => x.bits()) + special).map(x => cost(binary64, x))
  for i in 1..costs.size { expect costs[i - 1] < costs[i] }
}

test "any three finite inputs are simpler than one infinity" (values: [F64; 3]) {
  finite = values.filter(x => x.is_finite())
  expect finite.sum(x => cost(binary64, x.bits()))
    < total_cost(binary64, [binary64.infinity(), 0, 0])
}

test "a row's costs are those of its values, and it knows the lowest" (format: Format, seed: u32) {
  var rng = random.new(seed)
  size = min(1 << min(format.width(), 8), 16 << rng.below(5))
  var costs = RowCosts.new(format, size / group_size)
  for _ in 0..10 {
    first = awkward_value(format, edit rng).round_down(u64(size))
    costs.move_to(first)
    expected = List.filled_by(size, i => cost(format, first + u64(i)))
    expect costs.lowest == expected.min()
    expect costs.each().flat_map(group => group.map(each => Int(each))) == expected
  }
}
