// Why a batch's marks add to the count, and why a count leaves no combination out.
part of range_sweep

proof fn batch_is_counted(
  plan: Plan,
  domain: Domain,
  start: Int,
  batch: Batch,
  comparison: Comparison,
) {
  require start >= 0, batch_is_right(plan, batch, comparison)
  require every lane in 0..batch.size { batch.inputs(lane) == case(domain, start + lane) }
  claim every kind: Kind {
    question = Question { rewrite: plan.rewrite, arithmetic: plan.arithmetic, kind }
    marked(comparison.differs[Int(kind)], batch.size)
      == count_below(question, domain, start + batch.size) - count_below(question, domain, start)
  } by {
    lanes_are_counted(
      Question { rewrite: plan.rewrite, arithmetic: plan.arithmetic, kind },
      domain,
      start,
      comparison.differs[Int(kind)],
      batch.size,
    )
  }
}

proof fn lanes_are_counted(question: Question, domain: Domain, start: Int, mask: Mask, end: Int) {
  require start >= 0, 0 <= end <= max_lanes
  require every lane in 0..end {
    has_lane(mask, lane) == question.holds_at(case(domain, start + lane))
  }

  decreases end
  claim marked(mask, end)
    == count_below(question, domain, start + end) - count_below(question, domain, start)

  if end > 0 { lanes_are_counted(question, domain, start, mask, end - 1) }
}

proof fn counts_each(question: Question, domain: Domain, end: Int, number: Int) {
  decreases end
  claim count_below(question, domain, end)
    >= Int(0 <= number < end and question.holds_at(case(domain, number)))

  if end > 0 { counts_each(question, domain, end - 1, number) }
}
