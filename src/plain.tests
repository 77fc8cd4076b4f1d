// The searches, one input at a time. The fast ones have to find exactly what these do.
import random
import ./arithmetic { Arithmetic }
import ./difference { Kind }
import ./formula { Rewrite }
import ./hunt { Seed, guess, notable_values }
import ./simplicity { total_cost }
import ./stretch { stretch }
import ./tally { Candidate, Tally }

pub fn hunt(
  rewrite: Rewrite,
  arithmetic: Arithmetic,
  seeds: [Seed],
  draws: Size,
) -> List<Candidate> {
  format = arithmetic.format
  notable = notable_values(rewrite, format)
  groups = Kind.all
    .map(kind => seeds.filter(seed => seed.kind == kind))
    .filter(group => not group.is_empty())

  var candidates = List<Candidate>()
  for part in 0..16 {
    var tally = Tally.new(), rng = random.stream(0, part)
    for _ in part..draws by 16 {
      inputs = if groups.is_empty() or rng.below(2) == 0 {
        guess(format, rewrite.input_names.size, notable, edit rng)
      } else {
        group = groups[rng.below(groups.size)]
        seed = group[rng.below(group.size)]
        stretch(seed.inputs, seed.format, format, edit rng)
      }

      tally.record(format, inputs, rewrite.evaluate(arithmetic, inputs), total_cost(format, inputs))
    }

    candidates.append(tally.candidates())
  }

  candidates
}
