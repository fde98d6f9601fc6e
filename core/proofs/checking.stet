// Carries what's proved about a repair over to the report on the caller's rows.

part of ties

proof fn nearest_is_obtainable<Row: Key + Copy + Owned>(
  query: Query<Row>,
  plan: Layout,
  repair: Repair,
  report: Report<Row>,
  returned: [Row],
) {
  require query.is_laid_out(plan),
    reports.is_built_from(report, repair, plan, query.distinct, returned)
  require plan.shape.is_legal(nearest.entries_of(plan, repair.answer))
  claim query.numbered(report.nearest) == nearest.entries_of(plan, repair.answer)
  claim query.is_obtainable(report.nearest)

  prove every at, pick in repair.answer {
    query.ids.has(report.nearest[at]) and query.entry_of(report.nearest[at]) == plan.entry(pick.id)
  }

  number_an_answer(query, plan.shape, report.nearest)
}

spec fn Query.are_ids_of(self, ids: [Size?], returned: [Row]) -> Bool {
  returned.size <= verdict.max_list_size
    and ids.size == returned.size
    and every at, row in returned { ids[at] == @ids.get(row) }
}

proof fn report_is_true<Row: Key + Copy + Owned>(
  query: Query<Row>,
  plan: Layout,
  repair: Repair,
  report: Report<Row>,
  returned: [Row],
  ids: [Size?],
) {
  require query.is_laid_out(plan), query.are_ids_of(ids, returned)
  require repair.is_nearest(plan, ids),
    reports.is_built_from(report, repair, plan, query.distinct, returned)
  claim query.is_obtainable(report.nearest) and report.marks_difference(returned)
  claim query.is_unbeaten(report, returned)
  claim query.is_obtainable(returned)
    == (report.missing.size + report.surplus.size + report.misplaced.size == 0)
  claim every it in report.missing { query.is_rightly_called(it, returned, report.nearest) }
  claim every it in report.misplaced {
    every at: Size { it.places.has(at) == query.can_stand_at(it.row, at) }
  }

  reports.built_report_marks_difference(report, repair, plan, query.distinct, returned, ids)
  nearest_is_obtainable(query, plan, repair, report, returned)
  reports.both_sides_add_up(report, returned)
  prove every other: Report<Row> {
    if query.is_obtainable(other.nearest) and other.marks_difference(returned) {
      report.is_as_near_as(other)
    }
  } by {
    reports.both_sides_add_up(other, returned)
    number_an_answer(query, plan.shape, other.nearest)
    prove other.nearest.size == report.nearest.size
    shared_rows_fit(query, plan, other, returned, ids)
    unmarked_rows_can_be_kept(query, plan, other, returned, ids)
  }

  only_legal_rows_are_unmarked(query, report, returned)
  prove every it in report.missing { query.is_rightly_called(it, returned, report.nearest) } by {
    missing_is_rightly_called(
      query,
      plan,
      repair.answer[it.nearest_at],
      it,
      report.nearest,
      returned,
      ids,
    )
  }

  prove every it in report.misplaced {
    every at: Size { it.places.has(at) == query.can_stand_at(it.row, at) }
  } by {
    prove report.nearest.has(it.row) and plan.shape.are_places_of(query.entry_of(it.row), it.places)
    places_are_exact(query, plan.shape, report.nearest, it.row, it.places)
  }
}

spec fn Query.is_unbeaten(self, report: Report<Row>, returned: [Row]) -> Bool {
  every other: Report<Row> {
    if @is_obtainable(other.nearest) and other.marks_difference(returned) {
      report.is_as_near_as(other)
    }
  }
}

proof fn only_legal_rows_are_unmarked<Row: Key + Copy + Owned>(
  query: Query<Row>,
  report: Report<Row>,
  returned: [Row],
) {
  require returned.size <= verdict.max_list_size, query.is_unbeaten(report, returned)
  require query.is_obtainable(report.nearest), report.marks_difference(returned)
  claim query.is_obtainable(returned)
    == (report.missing.size + report.surplus.size + report.misplaced.size == 0)

  reports.nothing_marked(returned)
  reports.nothing_marked(report.nearest)
  unchanged = Report<Row> {
    is_legal: true,
    missing: [],
    surplus: [],
    misplaced: [],
    nearest: returned,
  }

  prove unchanged.marks_difference(returned)
}

proof fn offered_counts<Row: Key + Copy + Owned>(
  query: Query<Row>,
  plan: Layout,
  returned: [Row],
  ids: [Size?],
  row: Row,
) {
  require plan.entries == query.numbered(query.distinct),
    query.are_ids_of(ids, returned),
    query.ids.has(row)
  claim in_order.rows_of(plan, nearest.qualifying_rows(ids)).count_of(query.entry_of(row))
    == returned.count_of(row)

  if returned.size > 0 {
    last = returned.size - 1
    offered_counts(query, plan, returned[..last], ids[..last], row)
    if ids[last] is some(id) { prove plan.entry(id) == query.entry_of(returned[last]) }
  }
}

proof fn shared_rows_fit<Row: Key + Copy + Owned>(
  query: Query<Row>,
  plan: Layout,
  other: Report<Row>,
  returned: [Row],
  ids: [Size?],
) {
  require query.is_laid_out(plan), query.are_ids_of(ids, returned), other.marks_difference(returned)
  require query.all_qualify(other.nearest), plan.shape.fits(query.numbered(other.nearest))

  spec offered = in_order.rows_of(plan, nearest.qualifying_rows(ids))

  claim other.shared(returned).size <= plan.shape.capacity(offered)

  shared = other.shared(returned)
  reports.both_sides_add_up(other, returned)
  prove query.all_qualify(shared)
  prove every row in shared {
    query.numbered(shared).count_of(query.entry_of(row)) <= min(
      query.numbered(other.nearest).count_of(query.entry_of(row)),
      offered.count_of(query.entry_of(row)),
    )
  } by {
    numbering_keeps_counts(query, shared, row)
    offered_counts(query, plan, returned, ids, row)
  }

  shape.fewer_fit(plan.shape, query.numbered(shared), query.numbered(other.nearest))
  shape.capacity_is_most(plan.shape, query.numbered(shared), offered)
}

spec fn as_returned(positions: [Size], ids: [Size?]) -> [Returned] {
  positions.map(at => Returned { at, id: if ids.get(at) is some(some(id)) { id } else { 0 } })
}

proof fn unmarked_rows_can_be_kept<Row: Key + Copy + Owned>(
  query: Query<Row>,
  plan: Layout,
  other: Report<Row>,
  returned: [Row],
  ids: [Size?],
) {
  require query.is_laid_out(plan), query.are_ids_of(ids, returned), other.marks_difference(returned)
  require query.all_qualify(other.nearest), plan.shape.is_legal(query.numbered(other.nearest))

  spec rival = as_returned(reports.unmarked_positions(returned.size, other.taken_out()), ids)

  claim in_order.can_keep(plan, nearest.qualifying_rows(ids), rival)
  claim rival.size == reports.unmarked(returned, other.taken_out()).size

  rows = reports.unmarked(returned, other.taken_out())
  from = reports.unmarked_positions(returned.size, other.taken_out())
  to = reports.unmarked_positions(other.nearest.size, other.put_in())
  answer = query.numbered(other.nearest)
  reports.unmarked_are_at_their_positions(returned, other.taken_out())
  reports.unmarked_are_at_their_positions(other.nearest, other.put_in())
  prove from.size == to.size

  prove every index, row in rival {
    ids[row.at] == some(row.id) and plan.entry(row.id) == answer[to[index]]
  }

  shape.part_of_an_answer(plan.shape, answer, to, in_order.rows_of(plan, rival))
}

proof fn missing_is_rightly_called<Row: Key + Copy + Owned>(
  query: Query<Row>,
  plan: Layout,
  pick: nearest.Pick,
  missing: Missing<Row>,
  answer: [Row],
  returned: [Row],
  ids: [Size?],
) {
  require query.is_laid_out(plan),
    query.are_ids_of(ids, returned),
    query.is_obtainable(answer),
    answer.size <= verdict.max_list_size
  require pick.origin == :missing(missing.is_required), query.distinct.get(pick.id) == missing.row
  require nearest.is_rightly_called(
    plan,
    pick,
    in_order.rows_of(plan, nearest.qualifying_rows(ids)),
    query.numbered(answer),
  )
  claim query.is_rightly_called(missing, returned, answer)

  (row, entry) = (missing.row, plan.entry(pick.id))
  numbering_keeps_counts(query, answer, row)
  offered_counts(query, plan, returned, ids, row)
  shape.fewest_copies_is_least(plan.shape, entry)
  same_copies(query, plan.shape, row, plan.shape.fewest_copies(entry))
  prove every other: List<Row> {
    if query.is_obtainable(other) { other.count_of(row) >= plan.shape.fewest_copies(entry) }
  } by {
    number_an_answer(query, plan.shape, other)
  }
}

proof fn places_are_exact<Row: Key + Copy + Owned>(
  query: Query<Row>,
  common: Shape,
  answer: [Row],
  row: Row,
  places: Places,
) {
  require query.has_shape(common),
    query.is_obtainable(answer),
    answer.size <= verdict.max_list_size,
    answer.has(row)
  require common.are_places_of(query.entry_of(row), places)
  claim every at: Size { places.has(at) == query.can_stand_at(row, at) }

  number_an_answer(query, common, answer)
  numbering_keeps_counts(query, answer, row)
  shape.no_more_copies_fit(common, query.numbered(answer), query.entry_of(row))
  prove every at: Size { places.has(at) == query.can_stand_at(row, at) } by {
    same_places(query, common, row, at)
    shape.stands_at_its_places(common, query.entry_of(row), at)
  }
}
