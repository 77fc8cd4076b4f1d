// A sweep, one case at a time. Both sweeps have to find exactly what this does.
import ./arithmetic { Arithmetic }
import ./census { Census }
import ./difference { Kind }
import ./formula { Inputs, Rewrite }
import ./simplicity { total_cost }
import ./tally { Candidate, Tally }

// Tries each case in order, and begins a new tally for each part of them.
pub fn expect_census(
  census: Census,
  rewrite: Rewrite,
  arithmetic: Arithmetic,
  cases: [Inputs],
  part_size: Size,
) {
  format = arithmetic.format
  var differing = [0; 3], candidates = List<Candidate>(), uses_open_sign = false
  for part in cases.chunks(part_size) {
    var tally = Tally.new()
    for inputs in part {
      outcomes = rewrite.evaluate(arithmetic, inputs)
      for i, kind in Kind.all { differing[i] += Int(kind.separates(format, outcomes)) }
      uses_open_sign |= rewrite.uses_open_sign(arithmetic, inputs)
      tally.record(format, inputs, outcomes, total_cost(format, inputs))
    }

    candidates.append(tally.candidates())
  }

  expect (census.tried, census.differing) == (cases.size, differing)
  expect census.candidates == candidates
  expect census.uses_open_sign == uses_open_sign
}
