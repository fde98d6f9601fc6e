// Carries what's proved about a matching over to the caller's shown values.

part of ties

proof fn shown_answer_has_rows<Row: Copy + Owned, Value: Key + Copy + Owned>(
  projection: Projection<Row, Value>,
  plan: Layout,
  answer: [Value],
) {
  require projection.query.is_laid_out(plan)

  spec has_rows = any rows: List<Entry> {
    plan.shape.is_legal(rows) and matching.are_labeled(rows, projection.values, answer)
  }

  claim if projection.is_obtainable(answer) { has_rows }

  query = projection.query
  prove every positions: List<Size> {
    if query.is_obtainable(positions) and projection.shows(positions, answer) { has_rows }
  } by {
    number_an_answer(query, plan.shape, positions)
  }
}

proof fn shown_report_is_true<Row: Copy + Owned, Value: Key + Copy + Owned>(
  projection: Projection<Row, Value>,
  plan: Layout,
  repair: Repair,
  report: Report<Value>,
  returned: [Value],
  ids: [Size?],
) {
  require projection.query.is_laid_out(plan), returned.size <= verdict.max_list_size
  require matching.are_rows_for(ids, projection.values, returned), repair.is_nearest(plan, ids)
  require reports.is_built_from(report, repair, plan, projection.values, returned)
  require matching.is_unbeaten(
    plan,
    projection.values,
    returned,
    returned.size - repair.rejects.size,
  )
  claim projection.is_obtainable(report.nearest) and report.marks_difference(returned)
  claim if report.missing.size + report.surplus.size + report.misplaced.size == 0 {
    report.nearest == returned
  }

  claim every other: Report<Value> {
    if projection.is_obtainable(other.nearest) and other.marks_difference(returned) {
      report.missing.size <= other.missing.size and report.surplus.size <= other.surplus.size
    }
  }

  reports.built_report_marks_difference(report, repair, plan, projection.values, returned, ids)
  rows = nearest.entries_of(plan, repair.answer)
  name_an_answer(projection.query, plan.shape, rows)
  prove projection.shows(projection.query.named(rows), report.nearest)
  reports.nothing_marked(returned)
  reports.nothing_marked(report.nearest)
  reports.both_sides_add_up(report, returned)
  prove every other: Report<Value> {
    if projection.is_obtainable(other.nearest) and other.marks_difference(returned) {
      report.missing.size <= other.missing.size and report.surplus.size <= other.surplus.size
    }
  } by {
    reports.both_sides_add_up(other, returned)
    shown_answer_has_rows(projection, plan, other.nearest)
    prove other.nearest.size == report.nearest.size
    prove matching.can_hold(plan, projection.values, other.nearest)
    prove verdict.is_within(other.shared(returned), other.nearest)
    prove verdict.is_within(other.shared(returned), returned)
  }
}
