// What a sweep found, with or without ranges.
import ./difference { kind_count }
import ./tally { Candidate }

pub const max_input_bits = 59

// The number of bits in all of a formula's inputs together. At the most, a sweep takes years.
pub type InputBits = Int where 0 <= it <= max_input_bits

// This is of all a sweep's cases, or of some. A "same" rests on it, so package.stet only lets the
// two sweeps make or change one.
pub type Census {
  pub readonly tried: Int,
  pub readonly differing: [Int; kind_count],
  // These come from all over the cases, and include the simplest of each kind.
  pub readonly candidates: List<Candidate>,
  // Whether `Rewrite.uses_open_sign` holds for any of the cases.
  pub readonly uses_open_sign: Bool,
  // Whether the row arithmetic was right in every row. That's only proved of tables.
  pub readonly rows_were_right: ProofOnly<Bool>,
}

pub fn Census.new(
  tried: Int,
  differing: [Int; kind_count],
  take candidates: List<Candidate>,
  uses_open_sign: Bool,
  rows_were_right: ProofOnly<Bool>,
) -> Census {
  Census { tried, differing, candidates, uses_open_sign, rows_were_right }
}

pub fn Census.empty() -> Census { Census(0, [0; kind_count], [], false, proof_only(true)) }

pub fn Census.add(edit self, part: Census) {
  claim @tried == old @tried + part.tried
  claim every kind in 0..kind_count {
    @differing[kind] == (old @differing)[kind] + part.differing[kind]
  }

  claim @rows_were_right == (old @rows_were_right and part.rows_were_right)

  @tried += part.tried
  for kind in 0..kind_count { @differing[kind] += part.differing[kind] }
  @add_candidates(part.candidates)
  @uses_open_sign |= part.uses_open_sign
  @rows_were_right = proof_only(@rows_were_right and part.rows_were_right)
}

pub fn Census.add_candidates(edit self, found: [Candidate]) { @candidates.extend(found) }
