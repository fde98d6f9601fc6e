// An answer is legal for the caller's rows just if its numbers are legal for their numbers.

part of ties

spec fn Query.entry_of(self, row: Row) -> Entry {
  Entry { id: @ids.get(row) else 0, cell: Cell { rank: @rank_of(row), group: @group_of(row) } }
}

spec fn Query.numbered(self, rows: [Row]) -> [Entry] { rows.map(row => @entry_of(row)) }

// The rows that these entries stand for.
spec fn Query.named(self, entries: [Entry]) -> [Row] {
  require every entry in entries { entry.id < @distinct.size }

  entries.map(entry => @distinct[entry.id])
}

spec fn Query.all_qualify(self, rows: [Row]) -> Bool {
  every row in rows { @ids.has(row) }
}

spec fn Query.is_legal_by_number(self, answer: [Row]) -> Bool {
  @all_qualify(answer) and verdict.is_obtainable(@numbered(@rows()), @cut, @numbered(answer))
}

proof fn numbering_keeps_legality<Row: Key + Copy + Owned>(query: Query<Row>, answer: [Row]) {
  claim query.is_obtainable(answer) == query.is_legal_by_number(answer)

  prove every ordering: List<Row> {
    if query.is_ordering(ordering) and answer == query.answer_for(ordering) {
      query.is_legal_by_number(answer)
    }
  } by {
    number_an_ordering(query, ordering)
  }

  prove every ordering: List<Entry> {
    if query.all_qualify(answer)
        and verdict.is_ordering(ordering, query.numbered(query.rows()))
        and query.numbered(answer)
          == verdict.windowed(verdict.capped(ordering, query.cut.cap), query.cut) {
      query.is_obtainable(answer)
    }
  } by {
    name_an_ordering(query, ordering, answer)
  }
}

proof fn number_an_ordering<Row: Key + Copy + Owned>(query: Query<Row>, ordering: [Row]) {
  require query.is_ordering(ordering)
  claim query.is_legal_by_number(query.answer_for(ordering))

  numbered = query.numbered(ordering)
  permutation_map(ordering, query.rows(), row => query.entry_of(row))
  numbering_keeps_the_answer(query, ordering)
  prove verdict.is_ordering(numbered, query.numbered(query.rows()))
}

proof fn name_an_ordering<Row: Key + Copy + Owned>(
  query: Query<Row>,
  ordering: [Entry],
  answer: [Row],
) {
  require query.all_qualify(answer), verdict.is_ordering(ordering, query.numbered(query.rows()))
  require query.numbered(answer)
    == verdict.windowed(verdict.capped(ordering, query.cut.cap), query.cut)
  claim query.is_obtainable(answer)

  entries = query.numbered(query.rows())
  prove every entry in entries {
    entry.id < query.distinct.size and query.entry_of(query.distinct[entry.id]) == entry
  }

  named = query.named(ordering)
  prove query.numbered(named) == ordering
  prove query.all_qualify(named)
  prove every row in named + query.rows() { named.count_of(row) == query.rows().count_of(row) } by {
    numbering_keeps_counts(query, query.rows(), row)
  }

  numbering_keeps_the_answer(query, named)
  prove query.numbered(answer) == query.numbered(query.answer_for(named))
  prove query.is_ordering(named) and answer == query.answer_for(named)
}

proof fn numbering_keeps_counts<Row: Key + Copy + Owned>(query: Query<Row>, rows: [Row], row: Row) {
  require query.all_qualify(rows), query.ids.has(row)
  claim query.numbered(rows).count_of(query.entry_of(row)) == rows.count_of(row)

  if rows.size > 0 { numbering_keeps_counts(query, rows[..rows.size - 1], row) }
}

proof fn numbering_keeps_the_answer<Row: Key + Copy + Owned>(query: Query<Row>, ordering: [Row]) {
  require query.all_qualify(ordering)
  claim query.all_qualify(query.answer_for(ordering))
  claim query.numbered(query.answer_for(ordering))
    == verdict.windowed(verdict.capped(query.numbered(ordering), query.cut.cap), query.cut)

  numbering_keeps_the_cap(query, ordering)
}

proof fn numbering_keeps_the_cap<Row: Key + Copy + Owned>(query: Query<Row>, ordering: [Row]) {
  require query.all_qualify(ordering)
  claim query.all_qualify(query.capped(ordering))
  claim query.numbered(query.capped(ordering))
    == verdict.capped(query.numbered(ordering), query.cut.cap)

  if ordering.last() is some(last) {
    front = ordering[..ordering.size - 1]
    numbering_keeps_the_cap(query, front)
    prove front.count(row => query.is_same_group(row, last))
      == verdict.in_group(query.numbered(front), query.group_of(last))
  }
}

proof fn ids_are_of_qualifying_rows<Row: Key + Copy + Owned>(query: Query<Row>, row: Row) {
  claim query.ids.has(row) == query.rows().has(row)

  if query.ids.get(row) is some(id) { prove query.qualifying.has(id) }
}
