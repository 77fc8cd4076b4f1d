// Tries a list of inputs in the plain arithmetic, which is proved.
import ./arithmetic { Arithmetic }
import ./difference { Counterexample, Kind, differs }
import ./formula { Inputs, Rewrite, are_patterns }
import ./simplicity { total_cost }

// Says that if the inputs show this kind of difference, it has an example that's no less simple.
pub spec fn covers(
  rewrite: Rewrite,
  arithmetic: Arithmetic,
  examples: [Counterexample],
  kind: Kind,
  inputs: Inputs,
) -> Bool {
  format = arithmetic.format
  not differs(rewrite, arithmetic, kind, inputs[0], inputs[1], inputs[2]) or any own in examples {
    own.kind == kind and total_cost(format, own.inputs) <= total_cost(format, inputs)
  }
}

// Returns the first of the simplest examples of each kind.
pub fn examples(rewrite: Rewrite, arithmetic: Arithmetic, cases: [Inputs]) -> List<Counterexample> {
  proved require every inputs in cases { are_patterns(arithmetic.format, inputs) }
  claim every example in result {
    example.is_of(rewrite, arithmetic) and cases.has(example.inputs)
  }

  claim every inputs in cases {
    every kind: Kind { covers(rewrite, arithmetic, result, kind, inputs) }
  }

  format = arithmetic.format
  tried = cases.map(inputs => (inputs, rewrite.evaluate(arithmetic, inputs)))
  var found = List<Counterexample>()
  for done, kind in Kind.all {
    invariant every inputs in cases {
      every earlier: Kind {
        if Int(earlier) < done { covers(rewrite, arithmetic, found, earlier, inputs) }
      }
    }

    showing = tried.filter(((_, outcomes)) => kind.separates(format, outcomes))
    (simplest, _) = showing.min_by(((inputs, _)) => total_cost(format, inputs)) else continue
    example = difference.confirm(rewrite, arithmetic, kind, simplest)
      else panic("the same inputs differed a moment ago")
    found.push(example)
  }

  found
}
