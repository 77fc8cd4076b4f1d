import random
import ./awkward { awkward_value, sum_of_inputs }
import ./formula
import ./plain

// Returns each stream's draws.
fn all_draws(rewrite: Rewrite, format: Format, seeds: [Seed], count: Size) -> List<List<Inputs>> {
  streams = Streams.of(List.filled_by(lanes, i => Generator.stream(4 + i)))
  seedbed = Seedbed.new(seeds, format)
  var drawer = Drawer.new(rewrite, format, streams, count)
  var found = List.filled(lanes, List<Inputs>())
  while drawer.refill(seedbed) {
    for lane in 0..drawer.batch.size { found[lane % lanes].push(drawer.batch.inputs(lane)) }
  }

  found
}

test "a guess is always a value of its format" (format: Format) {
  for draws in all_draws(formula.parse("x + 1e30", "y * nan"), format, [], 400) {
    for [x, y, z] in draws {
      expect x <= format.all_bits() and y <= format.all_bits() and z == 0
    }
  }
}

test "the draws are the plain version's" (format: Format, start_word: u32) {
  var rng = random.new(start_word)
  input_count = 1 + rng.below(3)
  rewrite = formula.parse(sum_of_inputs(input_count), "0.1")
  seeds = List.filled_by(rng.below(3) * rng.below(10), _ => {
    from = Format {
      exponent_bits: rng.between(2, format.exponent_bits),
      fraction_bits: rng.between(1, format.fraction_bits),
    }

    var inputs: Inputs = [0, 0, 0]
    for i in 0..input_count { inputs[i] = awkward_value(from, edit rng) }
    Seed { format: from, kind: Kind.all[rng.below(3)], inputs }
  })

  count = rng.below(2500)
  for stream, draws in all_draws(rewrite, format, seeds, count) {
    expect draws == plain.draws(rewrite, format, seeds, 4 + stream, (count + 7 - stream) / 8)
  }
}
