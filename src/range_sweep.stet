// Tries every combination of inputs that's in range, on all cores. A range can have any number of
// values, so the combinations are listed in batches, which fill a row whatever the domain's shape.
part proofs/range_sweep

import parallel
import ./arithmetic { Arithmetic }
import ./batch { Batch }
import ./census { Census, max_input_bits }
import ./difference { Kind, kind_count }
import ./domain { Domain }
import ./formula { Inputs, Rewrite }
import ./question { Question }
import ./row { Comparison, Mask, has_lane, lane_count, marked, max_lanes }
import ./rows { Plan, Rows }
import ./sieve { Sieve }
import ./spot_checks { spot_check, spot_lane }
import ./walk { Walk, case, number_of }

// This is fixed, so that the answer doesn't depend on the number of cores.
const max_parts = 64

// If its rows were right, a census has the true counts. The numbers below the domain's count stand
// for each combination in range once, and for no others, as walk.stet proves.
pub spec fn is_census_of(
  census: Census,
  rewrite: Rewrite,
  arithmetic: Arithmetic,
  domain: Domain,
) -> Bool {
  covers(census, rewrite, arithmetic, domain, 0, domain.count())
}

spec fn covers(
  census: Census,
  rewrite: Rewrite,
  arithmetic: Arithmetic,
  domain: Domain,
  start: Int,
  end: Int,
) -> Bool {
  census.tried == end - start and every kind: Kind {
    question = Question { rewrite, arithmetic, kind }
    if census.rows_were_right {
      census.differing[Int(kind)]
        == count_below(question, domain, end) - count_below(question, domain, start)
    }
  }
}

// How many of the combinations that are numbered below `end` differ.
spec fn count_below(question: Question, domain: Domain, end: Int) -> Int {
  if end <= 0 { return 0 }
  count_below(question, domain, end - 1) + Int(question.holds_at(case(domain, end - 1)))
}

// A count of 0 means that no combination in range differs.
pub proof fn none_differs(census: Census, question: Question, domain: Domain, inputs: Inputs) {
  require is_census_of(census, question.rewrite, question.arithmetic, domain),
    census.rows_were_right
  require census.differing[Int(question.kind)] == 0, domain.allows(inputs)
  claim not question.holds_at(inputs)

  walk.each_in_range_is_a_case(domain, inputs)
  counts_each(question, domain, domain.count(), number_of(domain, inputs))
}

pub fn exhaust(rewrite: Rewrite, arithmetic: Arithmetic, domain: Domain) -> Census {
  claim is_census_of(result, rewrite, arithmetic, domain)

  size = domain.size_within(max_input_bits) else panic("there are too many inputs to try")
  plan = Plan.for_batches(rewrite, arithmetic)
  part_size = max(size.ceil_div(max_parts), max_lanes)
  parts = parallel.filled_by(size.ceil_div(part_size), i => {
    sweep_part(plan, domain, i * part_size, min((i + 1) * part_size, size))
  })

  var total = Census.empty()
  for i, part in parts {
    invariant covers(total, rewrite, arithmetic, domain, 0, min(i * part_size, size))

    total.add(part)
  }

  total
}

// Tries the combinations whose numbers are from `start` up to `end`.
fn sweep_part(plan: Plan, domain: Domain, start: Size, end: Size) -> Census {
  proved require start < end <= domain.count()
  claim covers(result, plan.rewrite, plan.arithmetic, domain, start, end)

  var walk = Walk.from(domain, start), batch = Batch.new(), rows = Rows.new(plan)
  var sieve = Sieve<1>.new(), part = Census.empty()
  while start + part.tried < end {
    invariant 0 <= part.tried <= end - start and walk.is_at(domain, start + part.tried)
    invariant covers(part, plan.rewrite, plan.arithmetic, domain, start, start + part.tried)

    walk.fill(domain, min(end - start - part.tried, max_lanes), edit batch)
    rows.compare(plan, batch)
    if spot_lane(part.tried / max_lanes, batch.groups()) is some(spot) {
      lane = spot % batch.size
      spot_check(plan, rows.comparison, batch.inputs(lane), lane)
    }

    sieve.record(domain.format, domain.input_count, batch, rows.comparison)
    proof if batch_is_right(plan, batch, rows.comparison) {
      batch_is_counted(plan, domain, start + part.tried, batch, rows.comparison)
    }

    part.add(counted(plan, batch, rows.comparison))
  }

  part.add_candidates(sieve.keepers[0].candidates())
  part
}

fn counted(plan: Plan, batch: Batch, comparison: Comparison) -> Census {
  claim result.tried == batch.size
  claim every kind in 0..kind_count {
    result.differing[kind] == marked(comparison.differs[kind], batch.size)
  }

  claim result.rows_were_right == batch_is_right(plan, batch, comparison)

  var differing = [0; kind_count]
  for kind in 0..kind_count {
    differing[kind] = count_first(comparison.differs[kind], batch.size)
  }

  Census(
    tried: batch.size,
    differing: differing,
    candidates: [],
    uses_open_sign: count_first(comparison.open_signs, batch.size) > 0,
    rows_were_right: proof_only(batch_is_right(plan, batch, comparison)),
  )
}

// Says that a comparison marks just those lanes of a batch in which the formulas differ.
spec fn batch_is_right(plan: Plan, batch: Batch, comparison: Comparison) -> Bool {
  every kind: Kind {
    question = Question { rewrite: plan.rewrite, arithmetic: plan.arithmetic, kind }
    every lane in 0..batch.size {
      has_lane(comparison.differs[Int(kind)], lane) == question.holds_at(batch.inputs(lane))
    }
  }
}

// The lanes past a batch's end hold leftovers, which mustn't be counted.
simd fn count_first(mask: Mask, size: Size) -> Int {
  require size <= max_lanes
  claim result == marked(mask, size)

  if size == max_lanes { return lane_count(mask) }

  var count = 0
  for lane in 0..size { count += Int(has_lane(mask, lane)) }
  count
}
