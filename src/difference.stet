// The ways that two outcomes can differ, and counterexamples that show one of them.
import ./arithmetic { Arithmetic }
import ./format { Format }
import ./formula { Inputs, Outcomes, Rewrite, are_patterns }

pub table Kind | title: Str {
  value        | "value"
  zero_sign    | "sign of zero"
  flags        | "flags"
}

pub const kind_count = 3

// Says whether the outcomes differ in this way.
pub inline fn Kind.separates(self, format: Format, outcomes: Outcomes) -> Bool {
  Outcomes { left, right } = outcomes
  bits_differ = left.bits != right.bits
  are_zeros = format.is_zero(left.bits) & format.is_zero(right.bits)
  are_nans = format.is_nan(left.bits) & format.is_nan(right.bits)
  match self {
    :value => bits_differ & (not are_zeros) & (not are_nans)
    :zero_sign => bits_differ & are_zeros
    :flags => left.flags != right.flags
  }
}

// Whenever the bits differ, that's exactly one kind of difference, unless both are NaNs. The flags
// are judged by themselves.
pub proof fn nothing_is_hidden(format: Format, outcomes: Outcomes) {
  claim Int(Kind.value.separates(format, outcomes))
      + Int(Kind.zero_sign.separates(format, outcomes))
    == Int(
      outcomes.left.bits != outcomes.right.bits
        and not (format.is_nan(outcomes.left.bits) and format.is_nan(outcomes.right.bits))
    )
  claim Kind.flags.separates(format, outcomes) == (outcomes.left.flags != outcomes.right.flags)
}

// A difference in the sign of zero is +0 against -0, and nothing else.
pub proof fn zero_sign_is_only_that(format: Format, outcomes: Outcomes) {
  require outcomes.left.bits <= format.all_bits(), outcomes.right.bits <= format.all_bits()
  claim Kind.zero_sign.separates(format, outcomes)
    == (min(outcomes.left.bits, outcomes.right.bits) == 0
      and max(outcomes.left.bits, outcomes.right.bits) == format.sign_bit()) by bits
}

// Says whether the formulas differ in this way on these inputs, by IEEE 754.
pub spec fn differs(
  rewrite: Rewrite,
  arithmetic: Arithmetic,
  kind: Kind,
  x: Int,
  y: Int,
  z: Int,
) -> Bool {
  opaque

  if not (0 <= x < 1 << 64 and 0 <= y < 1 << 64 and 0 <= z < 1 << 64) { return false }
  kind.separates(arithmetic.format, rewrite.meanings(arithmetic, [u64(x), u64(y), u64(z)]))
}

// Only `confirm` makes one, so a search can propose whatever it likes.
pub type Counterexample {
  pub readonly kind: Kind,
  pub readonly format: Format,
  pub readonly inputs: Inputs,
  pub readonly outcomes: Outcomes,
}
  claim @kind.separates(@format, @outcomes)
  claim @outcomes.left != @outcomes.right

// Says that an example's outcomes are what IEEE 754 gives for these formulas and its inputs, in
// this format.
pub spec fn Counterexample.is_of(self, rewrite: Rewrite, arithmetic: Arithmetic) -> Bool {
  @format == arithmetic.format
    and are_patterns(@format, @inputs)
    and @outcomes == rewrite.meanings(arithmetic, @inputs)
}

// Runs both formulas afresh, with no tables, and returns a counterexample if they differ.
pub fn confirm(
  rewrite: Rewrite,
  arithmetic: Arithmetic,
  kind: Kind,
  inputs: Inputs,
) -> Counterexample? {
  require inputs.all(bits => bits <= arithmetic.format.all_bits())
  claim (result is not none)
    == kind.separates(arithmetic.format, rewrite.evaluate(arithmetic, inputs))
  claim if result is some(example) {
    example.kind == kind
      and example.inputs == inputs
      and example.outcomes == rewrite.evaluate(arithmetic, inputs)
      and example.is_of(rewrite, arithmetic)
  }

  outcomes = rewrite.evaluate(arithmetic, inputs)
  if not kind.separates(arithmetic.format, outcomes) { return none }
  Counterexample { kind, format: arithmetic.format, inputs, outcomes }
}
