// Counts the differences among the inputs that a search tries, and keeps the simplest.
import ./difference { Kind, kind_count }
import ./format { Format }
import ./formula { Inputs, Outcomes }
import ./rounding { flag_count }

// Inputs that a search believes to show a difference.
pub data Candidate { kind: Kind, cost: Int, inputs: Inputs }

// An overflow and a rounding error stretch differently, and the flags tell them apart. So each kind
// of difference keeps its simplest candidate for each set of flags that the formulas raise.
const slots_per_kind = 1 << flag_count

pub type Tally {
  pub readonly differing: [Int; kind_count],
  slots: [Candidate?; kind_count * slots_per_kind],
}

pub fn Tally.new() -> Tally {
  Tally { differing: [0; kind_count], slots: [none; kind_count * slots_per_kind] }
}

// Of two candidates with the same cost, the earlier stays.
pub inline fn Tally.record(
  edit self,
  format: Format,
  inputs: Inputs,
  outcomes: Outcomes,
  cost: Int,
) {
  raised = Int(outcomes.left.flags | outcomes.right.flags)
  for kind in Kind.all {
    if not kind.separates(format, outcomes) { continue }

    @differing[Int(kind)] += 1
    edit slot = @slots[Int(kind) * slots_per_kind + raised]
    if slot is some(kept) and kept.cost <= cost { continue }
    slot = Candidate { kind, cost, inputs }
  }
}

pub fn Tally.candidates(self) -> List<Candidate> { @slots.filter_map(slot => slot) }
