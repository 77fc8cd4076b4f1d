import ./format { binary32 }
import ./rounding { Flags, Outcome, inexact, overflow }

fn Tally.record_value(edit self, x: u64, flags: Flags, cost: Int) {
  outcomes = Outcomes { left: Outcome { bits: 1, flags }, right: Outcome { bits: 2, flags } }
  @record(binary32, [x, 0, 0], outcomes, cost)
}

test "the first of the simplest candidates is kept for each set of flags" {
  var tally = Tally.new()
  tally.record_value(1, inexact, 9)
  tally.record_value(2, inexact, 5)
  tally.record_value(3, inexact, 5)
  tally.record_value(4, inexact | overflow, 70)
  expect tally.candidates().map(candidate => candidate.inputs[0]) == [2, 4]
  expect tally.differing == [4, 0, 0]
}

test "one input can count as two kinds of difference" {
  var tally = Tally.new()
  minus_zero = Outcome { bits: binary32.sign_bit(), flags: inexact }
  tally.record(binary32, [0, 0, 0], Outcomes { left: Outcome { bits: 0 }, right: minus_zero }, 0)
  expect tally.candidates().map(candidate => candidate.kind) == [:zero_sign, :flags]
  expect tally.differing == [0, 1, 1]
}
