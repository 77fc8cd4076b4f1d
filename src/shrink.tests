import ./difference { Kind }
import ./format { binary64 }
import ./formula

fn shrunk(left: Str, right: Str, kind: Kind, values: [F64; 3]) -> List<F64> {
  rewrite = formula.parse(left, right)
  arithmetic = Arithmetic { format: binary64 }
  inputs = [values[0].bits(), values[1].bits(), values[2].bits()]
  expect difference.confirm(rewrite, arithmetic, kind, inputs) is not none

  result =
    shrink(rewrite, arithmetic, Candidate { kind, cost: total_cost(binary64, inputs), inputs })
  expect difference.confirm(rewrite, arithmetic, kind, result.inputs) is not none
  result.inputs.map(bits => F64.from_bits(bits))
}

test "a long counterexample becomes a short one" {
  expect shrunk("x / 10", "x * 0.1", :value, [-0.7e200, 0.0, 0.0]) == [3.0, 0.0, 0.0]
  expect shrunk("x - y", "-(y - x)", :zero_sign, [0.1, 0.1, 0.0]) == [0.0, 0.0, 0.0]
}

test "inputs are scaled together, as far as the difference allows" {
  huge = [2.0.powi(500), 2.0.powi(553), 0.0]
  expect shrunk("(x + y) - y", "x", :value, huge) == [1.0, 2.0.powi(53), 0.0]
}

test "every neighbor is in its format" (format: Format, noise: [u64; 3]) {
  inputs = changed(noise, group_count - 1, x => x & format.all_bits())
  each_neighbor(format, inputs, neighbor => { expect neighbor.all(x => x <= format.all_bits()) })
}
