// A slow model, written from the spec's words: try every ordering of the ties, and collect the
// answers. It also says how far rows are from an answer, and why one is surplus. It shares no code
// with the package.
import random
import ties { Direction, Nulls, Query, Reason }

// `label` tells apart rows that are otherwise the same.
pub data Row { score: Int, team: Int, label: Int, age: Int? = none }

pub type Column = score | team | label | age

pub fn Row.get(self, column: Column) -> Int? {
  match column {
    :score => @score
    :team => @team
    :label => @label
    :age => @age
  }
}

pub data SortKey { column: Column, direction: Direction, nulls: Nulls }

const highest_score = SortKey { column: :score, direction: :descending, nulls: :last }

// A query as a whole. The cap is for the rows that are the same in the column `group`.
pub data World {
  rows: List<Row>,
  keys: List<SortKey> = [highest_score],
  cap: Size?,
  group: Column = :team,
  offset: Size,
  limit: Size?,
}

pub const stranger = Row { score: 1, team: 0, label: 99 }

// The first key on which two rows differ decides between them.
pub fn World.is_before(self, a: Row, b: Row) -> Bool {
  key = @keys.first_where(key => a.get(key.column) != b.get(key.column)) else return false
  left = a.get(key.column) else return key.nulls == :first
  right = b.get(key.column) else return key.nulls == :last
  (left < right) == (key.direction == :ascending)
}

pub fn World.is_tied(self, a: Row, b: Row) -> Bool { not @is_before(a, b) and not @is_before(b, a) }

pub fn World.group_of(self, row: Row) -> Int? { row.get(@group) }

// The rows in sorted order. Those that tie stay in the order given.
pub fn World.sorted(self, rows: [Row]) -> List<Row> {
  var ordering = copy rows
  ordering.sort_with((a, b) => @is_before(a, b))
  ordering
}

type Call = order_by(SortKey) | cap(Size) | offset(Size) | limit(Size)

pub fn World.query(self) -> Query<Row> { @query_by(@calls().join([])) }

// The same query, from calls in any order, with some offsets and limits that later ones replace.
pub fn World.scrambled_query(self, edit rng: random.Rng) -> Query<Row> {
  var queues = @calls()
  for edit queue in queues {
    for _ in 0..rng.below(3) {
      if queue.first() is some(:offset(_)) { queue.insert(0, :offset(rng.below(8))) }
      if queue.first() is some(:limit(_)) { queue.insert(0, :limit(rng.below(8))) }
    }
  }

  var turns = List.filled_by(queues.size, at => List.filled(queues[at].size, at)).join([])
  rng.shuffle(edit turns)
  @query_by(turns.map(at => queues[at].remove(0)))
}

// The calls of each kind. Only their order within a kind should matter.
fn World.calls(self) -> List<List<Call>> {
  var queues: List<List<Call>> = [@keys.map(key => Call.order_by(key)), [:offset(@offset)]]
  if @cap is some(cap) { queues.push([:cap(cap)]) }
  if @limit is some(limit) { queues.push([:limit(limit)]) }
  queues
}

fn World.query_by(self, calls: [Call]) -> Query<Row> {
  var query = Query.of(@rows)
  for call in calls {
    query = match call {
      :order_by(key) => if key.column == :age {
        query.order_by_optional(row => row.age, key.nulls, key.direction)
      } else {
        query.order_by(row => row.get(key.column) else panic("only an age is none"), key.direction)
      }
      :cap(cap) => query.cap_per_group(cap, row => @group_of(row))
      :offset(offset) => query.offset(offset)
      :limit(limit) => query.limit(limit)
    }
  }

  query
}

pub fn World.legal_answers(self) -> List<List<Row>> {
  Set.of(@orderings(@rows).map(ordering => @run(ordering))).keys()
}

// The answer that one ordering gives.
pub fn World.run(self, ordering: [Row]) -> List<Row> {
  var kept = List<Row>()
  for row in ordering {
    if @cap == kept.count(other => @group_of(other) == @group_of(row)) { continue }
    kept.push(row)
  }

  var answer = List<Row>()
  for at, row in kept {
    if @limit == answer.size { break }
    if at >= @offset { answer.push(row) }
  }

  answer
}

fn World.orderings(self, rows: [Row]) -> List<List<Row>> {
  if rows.is_empty() { return [[]] }

  var orderings = List<List<Row>>()
  for at, first in rows {
    if rows.any(row => @is_before(row, first)) or rows[..at].has(first) { continue }
    var rest = copy rows
    _ = rest.remove(at)
    for ordering in @orderings(rest) { orderings.push([first].list() + ordering) }
  }

  orderings
}

// The number of missing and surplus rows, and then of misplaced ones.
pub fn distance<T: Key + Plain>(returned: [T], answer: [T]) -> (Int, Int) {
  shared = Set.of(answer).keys().sum(row => min(copies(answer, row), copies(returned, row)))
  (answer.size + returned.size - 2 * shared, shared - longest_common_subsequence(returned, answer))
}

fn longest_common_subsequence<T: Equal>(left: [T], right: [T]) -> Int {
  var above = List.filled(right.size + 1, 0)
  for row in left {
    var line: List<Int> = [0]
    for at, other in right {
      line.push(if row == other { above[at] + 1 } else { max(line[at], above[at + 1]) })
    }

    above = line
  }

  above[right.size]
}

// The first reason that's true of a surplus row.
pub fn World.reason_for(self, returned: [Row], nearest: [Row], row: Row) -> Reason? {
  better = @surviving(other => @is_before(other, row))
  no_worse = @surviving(other => not @is_before(row, other))
  group = @group_of(row)
  copy Reason.all.first_where(reason => match reason {
    :not_qualifying => not @rows.has(row)
    :extra_copy =>
      copies(nearest, row) == copies(@rows, row) and copies(@rows, row) < copies(returned, row)
    :over_cap => @cap is some(cap)
      and @rows.count(other => @group_of(other) == group and @is_before(other, row))
          + nearest.count(other => @group_of(other) == group and @is_tied(other, row))
        >= cap
    :before_offset => no_worse <= @offset
    :past_limit => @limit is some(limit) and (limit == 0 or better >= @offset + limit)
    :tie_is_full => nearest.any(other => @is_tied(other, row))
  })
}

// How many of the rows that pass a test survive the cap, if they all go first.
fn World.surviving(self, passes: fn(Row) -> Bool) -> Int {
  groups = @rows.filter(passes).group_by(row => @group_of(row))
  groups.values().sum(group => min(group.size, @cap else group.size))
}

pub fn copies<T: Equal>(rows: [T], row: T) -> Int { rows.count(other => other == row) }

// Every list of up to `max_size` of these rows, repeats included.
pub fn all_lists<T: Copy + Owned>(choices: [T], max_size: Size) -> List<List<T>> {
  var lists: List<List<T>> = [[]]
  if max_size == 0 { return lists }
  for rest in all_lists(choices, max_size - 1) {
    for first in choices { lists.push([first].list() + rest) }
  }

  lists
}

// Between them, these have a tie within a team, a tie across teams, and a team across scores.
pub const small_rows: List<Row> = [
  Row { score: 2, team: 0, label: 0 },
  Row { score: 1, team: 0, label: 0 },
  Row { score: 1, team: 0, label: 1 },
  Row { score: 1, team: 1, label: 0 },
  Row { score: 0, team: 1, label: 0 },
]

// Every bag of up to four small rows, with every small cap, offset and limit.
pub fn small_worlds() -> List<World> {
  caps: List<Size?> = [none, 0, 1, 2]
  limits: List<Size?> = [none, 0, 1, 2, 3]
  var worlds = List<World>()
  for rows in all_lists(small_rows, 4) {
    if not rows.map(row => (row.score, row.team, row.label)).is_sorted() { continue }
    for cap in caps {
      for limit in limits {
        for offset in 0..=2 { worlds.push(World { rows, cap, offset, limit }) }
      }
    }
  }

  worlds
}

// Worlds with few enough values that ties and duplicates are common. Half have up to nine rows and
// go by score. The others have any keys and any group, and up to six rows, since all may tie.
pub fn random_worlds(edit rng: random.Rng) -> List<World> {
  var worlds = List<World>()
  for _ in 0..20 {
    worlds.push(random_world(rng.below(10), edit rng))
    worlds.push(random_world(rng.below(7), edit rng).with_any_keys(edit rng))
  }

  worlds
}

fn random_world(size: Size, edit rng: random.Rng) -> World {
  rows = List.filled_by(size, _ => {
    Row { score: rng.below(4), team: rng.below(3), label: rng.below(2) }
  })

  cap = if rng.below(3) == 0 { none } else { some(Size(1 + rng.below(3))) }
  limit = if rng.below(3) == 0 { none } else { some(Size(rng.below(8))) }
  World { rows, cap, offset: rng.below(2) * rng.below(4), limit }
}

pub fn World.with_any_keys(self, edit rng: random.Rng) -> World {
  rows =
    @rows.map(row => Row { ..row, age: if rng.below(2) == 0 { none } else { rng.below(3) - 1 } })
  keys = List.filled_by(rng.below(4), _ => SortKey {
    column: Column.all[rng.below(4)],
    direction: Direction.all[rng.below(2)],
    nulls: Nulls.all[rng.below(2)],
  })

  World { ..self, rows, keys, group: Column.all[rng.below(4)] }
}

// What a faulty database might return: a legal answer, with up to five slips in it.
pub fn World.damage(self, answer: [Row], edit rng: random.Rng) -> List<Row> {
  var rows = copy answer
  for _ in 0..rng.below(6) {
    other = if rng.below(8) == 0 { stranger } else { copy rng.choice(@rows) else stranger }
    match if rows.is_empty() { 0 } else { rng.below(4) } {
      0 => rows.insert(rng.below(rows.size + 1), other)
      1 => _ = rows.remove(rng.below(rows.size))
      2 => rows[rng.below(rows.size)] = other
      else => rows.swap(rng.below(rows.size), rng.below(rows.size))
    }
  }

  rows
}
