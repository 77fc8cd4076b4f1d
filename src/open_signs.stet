// IEEE 754 leaves the sign of a computed NaN open, and copysign can bring that sign to light. These
// are two ways to tell when it does. The first is the check on the second, so they share no code.
part of formula

// Says whether, on these inputs, an open sign is copied to a number that's then computed with, or
// that's a formula's result.
pub fn Rewrite.uses_open_sign(self, arithmetic: Arithmetic, inputs: Inputs) -> Bool {
  var results = List<Outcome>(), is_open = List<Bool>(), is_open_number = List<Bool>()
  for position, step in @steps {
    results.push(step.outcome(arithmetic, inputs, results))
    is_nan = arithmetic.format.is_nan(results[position].bits)
    is_open.push(match step {
      :input(_) | :constant(_, _) | :apply(:abs, _) => false
      :apply(:negate, [a, _, _]) => is_open[a]
      :apply(:copysign, [_, b, _]) => is_open[b]
      :apply(_, operands) if operands.any(operand => is_open_number[operand]) => return true
      :apply(_, _) => is_nan
    })

    is_open_number.push(is_open[position] and not is_nan)
  }

  is_open_number[@left] or is_open_number[@right]
}

// Step `to` gets its sign from step `from`, by way of copysign. An input uses an open sign if
// `from` computes a NaN there, and `to` isn't one.
pub data SignCopy { from: Size, to: Size }

// Returns the copies that are then computed with, or that are a formula's result. These let a whole
// row answer `uses_open_sign` from its NaNs.
pub fn Rewrite.sign_copies(self) -> List<SignCopy> {
  // For each step, the computation that its sign comes from, and whether copysign brought it.
  var origins = List<(Size, Bool)?>(), used: List<Size> = [@left, @right]
  for position, step in @steps {
    origins.push(match step {
      :input(_) | :constant(_, _) | :apply(:abs, _) => none
      :apply(:negate, [a, _, _]) => origins[a]
      :apply(:copysign, [_, b, _]) => origins[b].map(((from, _)) => (from, true))
      :apply(_, operands) => {
        used.extend(operands)
        (position, false)
      }
    })
  }

  Set.of(used).filter_map(to => {
    if origins[to] is some((from, true)) { SignCopy { from, to } } else { none }
  })
}
