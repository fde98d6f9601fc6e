// Carries what's proved about a matching over to the caller's shown values.

part of ties

proof fn shown_answer_has_rows<Row: Copy + Owned, Value: Key + Copy + Owned>(
  projection: Projection<Row, Value>,
  plan: Layout,
  answer: [Value],
) {
  require projection.query.is_laid_out(plan)

  spec has_rows = any rows: List<Entry> {
    plan.shape.is_legal(rows) and matching.are_labeled(rows, projection.values, answer)
  }

  claim if projection.is_obtainable(answer) { has_rows }

  query = projection.query
  prove every positions: List<Size> {
    if query.is_obtainable(positions) and projection.shows(positions, answer) { has_rows }
  } by {
    number_an_answer(query, plan.shape, positions)
    prove matching.are_labeled(query.numbered(positions), projection.values, answer)
  }
}
