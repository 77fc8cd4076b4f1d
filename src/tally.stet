// A Keeper keeps the simplest differences among the inputs that a search tries. A Tally also
// counts them all.
import masks
import ./difference { Kind, kind_count }
import ./format { Format }
import ./formula { Inputs, Outcomes }
import ./rounding { Flags, flag_count }
import ./row {
  Comparison, Group, Lane, Mask, first_lane, group_size, lane_count, max_groups, marked, max_lanes,
  no_lanes,
}
import ./simplicity { RowCosts }

// Inputs that a search believes to show a difference.
pub data Candidate { kind: Kind, cost: Int, inputs: Inputs }

// An overflow and a rounding error stretch differently, and the flags tell them apart. So each kind
// of difference keeps its simplest candidate for each set of flags that the formulas raise.
const slots_per_kind = 1 << flag_count

pub type Keeper { slots: [Candidate?; kind_count * slots_per_kind] }

pub fn Keeper.new() -> Keeper { Keeper { slots: [none; kind_count * slots_per_kind] } }

// Of two candidates with the same cost, the earlier stays.
pub fn Keeper.offer(edit self, raised: Flags, candidate: Candidate) {
  edit slot = @slots[slot_for(candidate.kind, raised)]
  if slot is some(kept) and kept.cost <= candidate.cost { return }
  slot = candidate
}

// Returns what's kept from one search and then another.
pub fn Keeper.followed_by(self, later: Keeper) -> Keeper {
  var both = copy self
  for i, slot in later.slots {
    if slot is some(candidate) { both.offer(Flags(i % slots_per_kind), candidate) }
  }

  both
}

pub fn Keeper.candidates(self) -> List<Candidate> { @slots.filter_map(slot => slot) }

pub type Tally { pub readonly differing: [Int; kind_count], simplest: Keeper }

pub fn Tally.new() -> Tally { Tally { differing: [0; kind_count], simplest: Keeper.new() } }

pub fn Tally.record(edit self, format: Format, inputs: Inputs, outcomes: Outcomes, cost: Int) {
  claim every kind: Kind {
    @differing[Int(kind)] == (old @differing)[Int(kind)] + Int(kind.separates(format, outcomes))
  }

  for kind in Kind.all {
    if not kind.separates(format, outcomes) { continue }

    @differing[Int(kind)] += 1
    @simplest.offer(outcomes.left.flags | outcomes.right.flags, Candidate { kind, cost, inputs })
  }
}

// Records a row along which the first input counts up. Rows can come in any order, so of two
// candidates with the same cost, the one that stays is the first in order of z, then y, then x.
pub simd fn Tally.record_row(
  edit self,
  format: Format,
  comparison: Comparison,
  first: Inputs,
  edit costs: RowCosts,
) {
  claim every kind in 0..kind_count {
    @differing[kind] == (old @differing)[kind] + marked(comparison.differs[kind], max_lanes)
  }

  var remaining = comparison.differing_lanes()
  if first_lane(remaining) is none {
    prove every kind in 0..kind_count { marked(comparison.differs[kind], max_lanes) == 0 } by {
      row.empty_groups_add_nothing(comparison.differs[kind], 0)
    }

    return
  }

  for kind in 0..kind_count { @differing[kind] += lane_count(comparison.differs[kind]) }
  [x, y, z] = first
  shared_cost = simplicity.cost(format, y) + simplicity.cost(format, z)

  // A row seldom has more than a few sets of flags, so its lanes are taken a set at a time.
  while first_lane(remaining) is some(example) {
    raised = comparison.raised_in(example)
    alike = comparison.lanes_raising(raised)
    for g in 0..max_groups { remaining[g] &= ~alike[g] }
    for kind in Kind.all {
      edit slot = @simplest.slots[slot_for(kind, raised)]
      if slot is some(kept) and kept.cost < costs.lowest + shared_cost { continue }

      var lanes = no_lanes
      for g in 0..max_groups { lanes[g] = alike[g] & comparison.differs[Int(kind)][g] }
      if first_lane(lanes) is none { continue }

      each = costs.each()
      lowest = lowest_among(lanes, each)
      cost = Int(lowest) + shared_cost
      if slot is some(kept) and kept.cost < cost { continue }

      inputs = [x + u64(first_costing(lanes, each, lowest)), y, z]
      if slot is some(kept) and kept.cost == cost and is_before(kept.inputs, inputs) { continue }
      slot = Candidate { kind, cost, inputs }
    }
  }
}

inline fn slot_for(kind: Kind, raised: Flags) -> Int { Int(kind) * slots_per_kind + Int(raised) }

fn is_before(a: Inputs, b: Inputs) -> Bool { (a[2], a[1], a[0]) < (b[2], b[1], b[0]) }

inline fn lowest_among(lanes: Mask, costs: [Group<u32>]) -> u32 {
  require costs.size <= max_groups

  var lowest = [u32.max_value(); group_size]
  for g in 0..costs.size {
    mask = u32(lanes[g])
    for k in 0..group_size {
      lowest[k] = if mask & (u32(1) << k) != 0 { min(lowest[k], costs[g][k]) } else { lowest[k] }
    }
  }

  var result = u32.max_value()
  for k in 0..group_size { result = min(result, lowest[k]) }
  result
}

inline fn first_costing(lanes: Mask, costs: [Group<u32>], cost: u32) -> Lane {
  require costs.size <= max_groups

  var matching = no_lanes
  for g in 0..costs.size {
    matching[g] = lanes[g] & masks.bitmask_x16(k => costs[g][k] == cost)
  }

  first_lane(matching) else panic("one of the lanes has that cost")
}

pub fn Tally.candidates(self) -> List<Candidate> { @simplest.candidates() }
