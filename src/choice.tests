import ./format { binary32 }
import ./short

// The values and the flags differ at 5 and at 6, which are as simple as each other.
test "a short value doesn't replace an example that's as simple, even one found for another kind" {
  rewrite = formula.parse("abs(0 / ((x - 5) * (x - 6)))", "0")
  arithmetic = Arithmetic { format: binary32 }
  x = each(0x40a0_0000, 0x40c0_0000)
  inputs: Inputs = [u64(x), 0, 0]
  candidate = Candidate { kind: :flags, cost: total_cost(binary32, inputs), inputs }
  domain = Domain.new(binary32, 1)
  shorts = short.examples(rewrite, arithmetic, domain)
  chosen = examples(rewrite, arithmetic, domain, [candidate], shorts)
  expect chosen.map(example => (example.kind, example.inputs))
    == [(:value, inputs), (:flags, inputs)]
}
