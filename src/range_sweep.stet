// Tries every combination of inputs that's in range, on all cores. A range can have any number of
// values, so the combinations are listed in batches, which fill a row whatever the domain's shape.
import parallel
import ./arithmetic { Arithmetic }
import ./batch { Batch }
import ./difference { kind_count }
import ./domain { Domain }
import ./formula { Rewrite }
import ./row { Mask, has_lane, lane_count, max_lanes }
import ./rows { Plan, Rows }
import ./sieve { Sieve }
import ./sweep { max_input_bits, spot_check, spot_lane }
import ./tally { Candidate }
import ./walk { Walk }

// This is fixed, so that the answer doesn't depend on the number of cores.
const max_parts = 64

// What was found by trying every input in range. Only `exhaust` makes one.
pub type RangeCensus {
  pub readonly tried: Int = 0,
  pub readonly differing: [Int; kind_count] = [0; kind_count],
  // These come from all over the domain, and include the simplest of each kind.
  pub readonly candidates: List<Candidate> = [],
}

pub fn exhaust(rewrite: Rewrite, arithmetic: Arithmetic, domain: Domain) -> RangeCensus {
  size = domain.size_within(max_input_bits) else panic("there are too many inputs to try")
  plan = Plan.for_batches(rewrite, arithmetic)
  part_size = max(size.ceil_div(max_parts), max_lanes)
  parts = parallel.filled_by(size.ceil_div(part_size), i => {
    sweep_part(plan, domain, i * part_size, min((i + 1) * part_size, size))
  })

  var total = RangeCensus {}
  for part in parts {
    total.tried += part.tried
    for kind in 0..kind_count { total.differing[kind] += part.differing[kind] }
    total.candidates.extend(part.candidates)
  }

  total
}

// Tries the combinations whose numbers are from `start` up to `end`.
fn sweep_part(plan: Plan, domain: Domain, start: Size, end: Size) -> RangeCensus {
  var walk = Walk.from(domain, start), batch = Batch.new(), rows = Rows.new(plan)
  var sieve = Sieve<1>.new(), part = RangeCensus {}
  while start + part.tried < end {
    walk.fill(domain, min(end - start - part.tried, max_lanes), edit batch)
    rows.compare(plan, batch)
    if spot_lane(part.tried / max_lanes, batch.groups()) is some(spot) {
      lane = spot % batch.size
      spot_check(plan, rows.comparison, batch.inputs(lane), lane)
    }

    sieve.record(domain.format, domain.input_count, batch, rows.comparison)
    for kind in 0..kind_count {
      part.differing[kind] += count_first(rows.comparison.differs[kind], batch.size)
    }

    part.tried += batch.size
  }

  RangeCensus { ..part, candidates: sieve.tallies[0].candidates() }
}

// The lanes past a batch's end hold leftovers, which mustn't be counted.
simd fn count_first(mask: Mask, size: Size) -> Int {
  require size <= max_lanes

  if size == max_lanes { return lane_count(mask) }

  var count = 0
  for lane in 0..size { count += Int(has_lane(mask, lane)) }
  count
}
