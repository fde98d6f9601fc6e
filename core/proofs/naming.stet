// Carries what's proved about a Layout's entries over to the caller's rows.

part of ties

spec fn Query.is_laid_out(self, plan: Layout) -> Bool {
  plan.entries == @numbered(@distinct) and @has_shape(plan.shape)
}

spec fn Query.has_shape(self, common: Shape) -> Bool {
  common.is_valid() and common.describes(@numbered(@rows()), @cut)
}

proof fn number_an_answer<Row: Key + Copy + Owned>(
  query: Query<Row>,
  common: Shape,
  answer: [Row],
) {
  require query.has_shape(common), answer.size <= verdict.max_list_size
  claim query.is_obtainable(answer)
    == (query.all_qualify(answer) and common.is_legal(query.numbered(answer)))

  numbering_keeps_legality(query, answer)
}

proof fn name_an_answer<Row: Key + Copy + Owned>(
  query: Query<Row>,
  common: Shape,
  answer: [Entry],
) {
  require query.has_shape(common), common.is_legal(answer), answer.size <= verdict.max_list_size
  claim every entry in answer { entry.id < query.distinct.size }
  claim query.numbered(query.named(answer)) == answer and query.all_qualify(query.named(answer))
  claim query.is_obtainable(query.named(answer))

  prove every entry in answer {
    entry.id < query.distinct.size and query.entry_of(query.distinct[entry.id]) == entry
  } by {
    shape.used_counts(common.rows, entry)
    prove common.rows.has(entry)
  }

  number_an_answer(query, common, query.named(answer))
}

proof fn same_copies<Row: Key + Copy + Owned>(
  query: Query<Row>,
  common: Shape,
  row: Row,
  copies: Int,
) {
  require query.has_shape(common), query.ids.has(row)
  require common.some_answer_has(query.entry_of(row), copies)
  claim query.some_answer_has(row, copies)

  prove every answer: List<Entry> {
    if common.is_legal(answer) and answer.count_of(query.entry_of(row)) == copies {
      query.some_answer_has(row, copies)
    }
  } by {
    name_an_answer(query, common, answer)
  }
}

proof fn same_places<Row: Key + Copy + Owned>(query: Query<Row>, common: Shape, row: Row, at: Int) {
  require query.has_shape(common), query.ids.has(row)
  claim query.can_stand_at(row, at) == common.can_stand_at(query.entry_of(row), at)

  entry = query.entry_of(row)
  prove every answer: List<Entry> {
    if common.is_legal(answer) and answer.get(at) == entry { query.can_stand_at(row, at) }
  } by {
    name_an_answer(query, common, answer)
  }

  prove every answer: List<Row> {
    if query.is_obtainable(answer) and answer.get(at) == row { common.can_stand_at(entry, at) }
  } by {
    number_an_answer(query, common, answer)
  }
}

proof fn counted_standing_is_true<Row: Key + Copy + Owned>(
  query: Query<Row>,
  common: Shape,
  standing: Standing<Row>,
) {
  spec entry = query.entry_of(standing.row)

  require query.has_shape(common), query.ids.has(standing.row)
  require standing.copies == common.most(entry, :copies)
  require standing.at_least == common.fewest_copies(entry)
  require standing.at_most == common.most_copies(entry)
  require (standing.places is none) == (standing.at_most == 0)
  require if standing.places is some(places) { common.are_places_of(entry, places) }

  claim query.is_true(standing)

  row = standing.row
  shape.used_counts(common.rows, entry)
  numbering_keeps_counts(query, query.rows(), row)
  ids_are_of_qualifying_rows(query, row)
  shape.fewest_copies_is_least(common, entry)
  shape.most_copies_is_greatest(common, entry)
  same_copies(query, common, row, standing.at_least)
  prove every answer: List<Row> {
    if query.is_obtainable(answer) {
      standing.at_least <= answer.count_of(row) <= standing.at_most
    }
  } by {
    number_an_answer(query, common, answer)
  }

  prove every at: Size {
    query.can_stand_at(row, at) == (standing.places is some(places) and places.has(at))
  } by {
    same_places(query, common, row, at)
    shape.stands_at_its_places(common, entry, at)
  }
}
