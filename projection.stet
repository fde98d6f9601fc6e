// Queries that return only some columns.

part of ties

// A query that returns a value for each row, and not the row itself. Its sort keys and groups still
// use the whole row, which may hold floats. Rows that show the same value are never merged.
pub type Projection<Row: Copy + Owned, Value: Key + Copy + Owned> {
  qualifying: List<Row>,
  values: List<Value>,
  // The same query, on the rows' positions. Each position is its own id.
  query: Query<Size>,
}
  claim @values.size == @qualifying.size and @query.distinct.size == @qualifying.size
  claim @query.rows() == @query.distinct and every id, at in @query.distinct { at == id }

// Starts a query that returns what `show` gives for each of these rows.
pub fn Projection.of(rows: [Row], show: pure fn(Row) -> Value) -> Projection<Row, Value> {
  claim identical(result.rows(), rows) and result.shown() == rows.map(show)

  positions: List<Size> = List.filled_by(rows.size, at => at)
  Projection { qualifying: rows, values: rows.map(show), query: Query.of(positions) }
}

// Adds a sort key, which breaks the ties that the earlier ones left.
pub fn Projection.order_by<Row: Copy + Owned, Value: Key + Copy + Owned, K: Ordered>(
  take self,
  key: pure fn(Row) -> K,
  direction: Direction = :ascending,
) -> Projection<Row, Value> fails NotANumber {
  spec rows = (old self).rows()

  claim fails == any row in rows { key(row) != key(row) }
  claim if fails NotANumber { at } { rows.find_where(row => key(row) != key(row)) == at }

  @order_by_optional(row => some(key(row)), :last, direction)
}

// Adds a sort key that some rows lack. Those tie with each other.
pub fn Projection.order_by_optional<Row: Copy + Owned, Value: Key + Copy + Owned, K: Ordered>(
  take self,
  key: pure fn(Row) -> K?,
  nulls: Nulls,
  direction: Direction = :ascending,
) -> Projection<Row, Value> fails NotANumber {
  spec rows = (old self).rows()

  claim fails == any row in rows { key(row) != key(row) }
  claim if fails NotANumber { at } { rows.find_where(row => key(row) != key(row)) == at }

  prove every at, row in rows { identical(rows[@query.rows()[at]], row) }
  query = @query.order_by_optional(at => key(@qualifying[at]), nulls, direction)
  Projection { ..self, query }
}

// Keeps only the first `cap` rows of each group. A query can have only one cap.
pub fn Projection.cap_per_group<Row: Copy + Owned, Value: Key + Copy + Owned, Group: Key + Copy>(
  take self,
  cap: Count,
  group: pure fn(Row) -> Group,
) -> Projection<Row, Value> {
  query = @query.cap_per_group(cap, at => group(@qualifying[at]))
  Projection { ..self, query }
}

// Skips this many rows. It replaces any earlier offset.
pub fn Projection.offset(take self, offset: Count) -> Projection<Row, Value> {
  Projection { ..self, query: @query.offset(offset) }
}

// Returns at most this many rows. It replaces any earlier limit.
pub fn Projection.limit(take self, limit: Count) -> Projection<Row, Value> {
  Projection { ..self, query: @query.limit(limit) }
}

// Whether some ordering of the ties shows exactly these values, in this order.
pub fn Projection.accepts(self, returned: [Value]) -> Bool {
  claim result == @is_obtainable(returned)

  plan = @query.layout()
  proof shown_answer_has_rows(self, plan, returned)
  ranks = nearest.ranks_by_place(plan)
  if returned.size != ranks.size { return false }

  answer = matching.by_tie(plan, @values, returned, ranks).filter_map(id => id)
  if answer.size < returned.size { return false }

  // The search is intricate, so the verdict on whole rows has the last word on what it found.
  if not @query.accepts(answer) or answer.map(id => @values[id]) != returned {
    panic("the rows that account for every value are a legal answer")
  }

  prove @shows(answer, returned)
  true
}

// Fails with the report unless the returned values are legal. With thousands of misplaced values,
// that may be too much for a test to print, and it's then called inconclusive. For a large answer,
// expect "{query.check(returned)}" to be "legal".
pub fn Projection.verify(self, returned: [Value]) fails Report<Value, PlaceSet> {
  claim succeeds == @is_obtainable(returned)

  report = @check(returned)
  if not report.is_legal { fail report }
}

// Gives the verdict, the nearest legal answer, and how the returned values differ from it.
pub fn Projection.check(self, returned: [Value]) -> Report<Value, PlaceSet> {
  claim result.is_legal == @is_obtainable(returned)
  claim @is_obtainable(result.nearest) and result.marks_difference(returned)

  // No legal answer has fewer missing or surplus values, however its difference is marked.
  claim every other: Report<Value> {
    if @is_obtainable(other.nearest) and other.marks_difference(returned) {
      result.missing.size <= other.missing.size and result.surplus.size <= other.surplus.size
    }
  }

  // A legal answer gets no marks, and an illegal one gets some.
  claim result.is_legal == (result.missing.size + result.surplus.size + result.misplaced.size == 0)

  if @accepts(returned) {
    return Report { is_legal: true, missing: [], surplus: [], misplaced: [], nearest: returned }
  }

  plan = @query.layout()
  found = identify.rows(plan, @values, returned)
  repair = nearest.find(plan, found.ids)
  if returned.size - repair.rejects.size != found.most_that_fit {
    panic("the nearest answer has as many of the returned values as fit")
  }

  report = reports.build(false, repair, plan, @values, returned)
  proof shown_report_is_true(self, plan, repair, report, returned, found.ids)
  shown_notes.rewrite(report, repair.answer, plan, @values)
}

// The standing of each shown value, in the order of their best rows.
pub fn Projection.standings(self) -> List<Standing<Value, PlaceSet>> {
  plan = @query.layout()
  plan.ids_in_order().group_by(id => @values[id]).map((value, ids) => {
    shares = look_alikes.shares(plan, ids)
    at_most = shares.sum(share => share.at_most)
    Standing<Value, PlaceSet> {
      row: value,
      copies: ids.size,
      at_least: shares.sum(share => share.at_least),
      at_most,
      places: if at_most == 0 { none } else { look_alikes.places(shares) },
    }
  })
}

// What a projection says about the caller's values. These definitions are only for claims.

// Some ordering of the ties shows these values.
pub spec fn Projection.is_obtainable(self, answer: [Value]) -> Bool {
  any positions: List<Size> {
    @query.is_obtainable(positions) and @shows(positions, answer)
  }
}

// The rows at these positions show these values.
pub spec fn Projection.shows(self, positions: [Size], answer: [Value]) -> Bool {
  positions.size == answer.size
    and every index, at in positions { at < @values.size and @values[at] == answer[index] }
}

// The qualifying rows as they were given, what each one shows, and the query on their positions.
pub spec fn Projection.rows(self) -> [Row] { @qualifying }
pub spec fn Projection.shown(self) -> [Value] { @values }
pub spec fn Projection.by_position(self) -> Query<Size> { @query }
