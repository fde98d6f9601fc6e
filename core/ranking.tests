type Small = Int where -1 <= it <= 1

data Order { direction: Direction, nulls: Nulls }

// A number that sorts in ascending order as the key does in this order.
fn weight(key: Small?, order: Order) -> Int {
  value = key else return if order.nulls == :first { -2 } else { 2 }
  if order.direction == :ascending { value } else { -value }
}

test "two keys rank the rows as comparing them in turn does" (
  rows: List<(Small?, Small?)>,
  major: Order,
  minor: Order,
) {
  tied = List.filled(rows.size, Size(0))
  by_major = refine(tied, rows.map(row => row.0), major.direction, major.nulls)
  ranks = refine(by_major, rows.map(row => row.1), minor.direction, minor.nulls)

  weights = rows.map(row => (weight(row.0, major), weight(row.1, minor)))
  distinct = Set.of(weights).keys()
  for at, own in weights { expect ranks[at] == distinct.count(other => other < own) }
}
