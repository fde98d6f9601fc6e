// Carries what's proved about a repair over to the report on the caller's rows.

part of ties

proof fn shown_answer_is_obtainable<Row: Key + Copy + Owned>(
  query: Query<Row>,
  plan: Layout,
  repair: Repair,
  report: Report<Row>,
  returned: [Row],
) {
  require query.is_laid_out(plan), reports.shows(report, repair, plan, query.distinct, returned)
  require plan.shape.is_legal(nearest.entries_of(plan, repair.answer))
  claim query.numbered(report.nearest) == nearest.entries_of(plan, repair.answer)
  claim query.is_obtainable(report.nearest)

  prove every at, pick in repair.answer {
    query.ids.has(report.nearest[at]) and query.entry_of(report.nearest[at]) == plan.entry(pick.id)
  }

  prove query.numbered(report.nearest) == nearest.entries_of(plan, repair.answer)

  number_an_answer(query, plan.shape, report.nearest)
}
