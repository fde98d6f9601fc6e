// A slow model, written from the spec's words: try every ordering of the ties, and collect the
// answers. It shares no code with the package.
import random
import ties { Query }

// `label` tells apart rows that have the same score and team.
pub data Row { score: Int, team: Int, label: Int }

// The rows are sorted by score, highest first, and the cap is for each team.
pub data World { rows: List<Row>, cap: Size?, offset: Size, limit: Size? }

pub const stranger = Row { score: 1, team: 0, label: 99 }

pub fn World.query(self) -> Query<Row> {
  var query = Query.of(@rows).order_by(row => row.score, :descending).offset(@offset)
  if @cap is some(cap) { query = query.cap_per_group(cap, row => row.team) }
  if @limit is some(limit) { query = query.limit(limit) }
  query
}

pub fn World.legal_answers(self) -> List<List<Row>> {
  Set.of(sorted_orderings(@rows).map(ordering => @run(ordering))).keys()
}

fn World.run(self, ordering: [Row]) -> List<Row> {
  var kept = List<Row>()
  for row in ordering {
    if @cap is some(cap) and kept.count(other => other.team == row.team) == cap { continue }
    kept.push(row)
  }

  var answer = List<Row>()
  for at, row in kept {
    if @limit == answer.size { break }
    if at >= @offset { answer.push(row) }
  }

  answer
}

fn sorted_orderings(rows: [Row]) -> List<List<Row>> {
  if rows.is_empty() { return [[]] }

  var orderings = List<List<Row>>()
  for at, first in rows {
    if rows.any(row => row.score > first.score) or rows[..at].has(first) { continue }
    var rest = copy rows
    _ = rest.remove(at)
    for ordering in sorted_orderings(rest) { orderings.push([first].list() + ordering) }
  }

  orderings
}

// Every list of up to `max_size` of these rows, repeats included.
pub fn all_lists(choices: [Row], max_size: Size) -> List<List<Row>> {
  var lists: List<List<Row>> = [[]]
  if max_size == 0 { return lists }
  for rest in all_lists(choices, max_size - 1) {
    for first in choices { lists.push([first].list() + rest) }
  }

  lists
}

// Between them, these have a tie within a team, a tie across teams, and a team across scores.
pub const small_rows: List<Row> = [
  Row { score: 2, team: 0, label: 0 },
  Row { score: 1, team: 0, label: 0 },
  Row { score: 1, team: 0, label: 1 },
  Row { score: 1, team: 1, label: 0 },
  Row { score: 0, team: 1, label: 0 },
]

// Every bag of up to four small rows, with every small cap, offset and limit.
pub fn small_worlds() -> List<World> {
  caps: List<Size?> = [none, 0, 1, 2]
  limits: List<Size?> = [none, 0, 1, 2, 3]
  var worlds = List<World>()
  for rows in all_lists(small_rows, 4) {
    if not rows.map(row => (row.score, row.team, row.label)).is_sorted() { continue }
    for cap in caps {
      for limit in limits {
        for offset in 0..=2 { worlds.push(World { rows, cap, offset, limit }) }
      }
    }
  }

  worlds
}

// A world of up to nine rows, with few enough values that ties and duplicates are common.
pub fn random_world(edit rng: random.Rng) -> World {
  rows = List.filled_by(rng.below(10), _ => {
    Row { score: rng.below(4), team: rng.below(3), label: rng.below(2) }
  })

  cap = if rng.below(3) == 0 { none } else { some(Size(1 + rng.below(3))) }
  limit = if rng.below(3) == 0 { none } else { some(Size(rng.below(8))) }
  World { rows, cap, offset: rng.below(2) * rng.below(4), limit }
}

// What a faulty database might return: a legal answer, with up to five slips in it.
pub fn World.damage(self, answer: [Row], edit rng: random.Rng) -> List<Row> {
  var rows = copy answer
  for _ in 0..rng.below(6) {
    other = if rng.below(8) == 0 { stranger } else { copy rng.choice(@rows) else stranger }
    match if rows.is_empty() { 0 } else { rng.below(4) } {
      0 => rows.insert(rng.below(rows.size + 1), other)
      1 => _ = rows.remove(rng.below(rows.size))
      2 => rows[rng.below(rows.size)] = other
      else => rows.swap(rng.below(rows.size), rng.below(rows.size))
    }
  }

  rows
}
