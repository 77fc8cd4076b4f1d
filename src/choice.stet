// Chooses the examples that are reported for a format: the simplest of each kind.
import ./arithmetic { Arithmetic }
import ./difference { Counterexample, Kind }
import ./domain { Domain }
import ./finding { hides_nothing }
import ./format { Format }
import ./formula { Inputs, Rewrite }
import ./simplicity { total_cost }
import ./tally { Candidate }

// The search's candidates are confirmed and chosen from first, so that one of the others has to be
// simpler to replace one.
pub fn examples(
  rewrite: Rewrite,
  arithmetic: Arithmetic,
  domain: Domain,
  candidates: [Candidate],
  others: [Counterexample],
) -> List<Counterexample> {
  spec format = arithmetic.format
  proved require domain.is_of(rewrite, format)
  proved require every other in others {
    other.is_of(rewrite, arithmetic) and domain.allows(other.inputs)
  }

  claim every example in result { example.is_of(rewrite, arithmetic) }
  claim every example in result { domain.allows(example.inputs) }
  claim hides_nothing(format, result)
  claim every candidate in candidates { result.any(example => example.kind == candidate.kind) }
  claim every other in others {
    any own in result {
      own.kind == other.kind and total_cost(format, own.inputs) <= total_cost(format, other.inputs)
    }
  }

  if not candidates.all(candidate => domain.has(candidate.inputs)) {
    panic("a search's candidate is out of range")
  }

  found =
    candidates.map(candidate => confirmed(rewrite, arithmetic, candidate.kind, candidate.inputs))
  searched = simplest_examples(rewrite, arithmetic, found)
  if others.is_empty() { return searched }

  simplest_examples(rewrite, arithmetic, searched + others)
}

// An example was found for one kind of difference, but it counts for each kind that it shows.
fn simplest_examples(
  rewrite: Rewrite,
  arithmetic: Arithmetic,
  found: [Counterexample],
) -> List<Counterexample> {
  spec format = arithmetic.format
  proved require every other in found { other.is_of(rewrite, arithmetic) }
  claim every example in result { example.is_of(rewrite, arithmetic) }
  claim every example in result {
    any other in found { other.inputs == example.inputs }
  }

  claim hides_nothing(format, result)
  claim every other in found {
    any own in result {
      own.kind == other.kind and total_cost(format, own.inputs) <= total_cost(format, other.inputs)
    }
  }

  var chosen = List<Counterexample>()
  for done, kind in Kind.all {
    invariant every example in chosen {
      example.is_of(rewrite, arithmetic) and any other in found {
        other.inputs == example.inputs and other.outcomes == example.outcomes
      }
    }

    invariant every other in found {
      every shown: Kind {
        if Int(shown) < done and shown.separates(format, other.outcomes) {
          any own in chosen {
            own.kind == shown and total_cost(format, own.inputs) <= total_cost(format, other.inputs)
          }
        }
      }
    }

    simplest = simplest_showing(kind, arithmetic.format, found) else continue
    chosen.push(confirmed(rewrite, arithmetic, kind, simplest.inputs))
  }

  chosen
}

// A tie goes to one that was proposed for this kind, and then to the first.
fn simplest_showing(kind: Kind, format: Format, found: [Counterexample]) -> Counterexample? {
  claim if result is some(simplest) { found.has(simplest) }
  claim every other in found {
    if kind.separates(format, other.outcomes) {
      result is some(simplest)
        and total_cost(format, simplest.inputs) <= total_cost(format, other.inputs)
    }
  }

  showing = found.filter(example => kind.separates(format, example.outcomes))
  showing.min_by(example => (total_cost(format, example.inputs), example.kind != kind))
}

fn confirmed(
  rewrite: Rewrite,
  arithmetic: Arithmetic,
  kind: Kind,
  inputs: Inputs,
) -> Counterexample {
  claim result.kind == kind and result.inputs == inputs and result.is_of(rewrite, arithmetic)

  difference.confirm(rewrite, arithmetic, kind, inputs)
    else panic("a search's candidate shows no difference")
}
