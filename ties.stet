// Decides whether returned rows are a legal answer to a sorted, limited or grouped query, when ties
// allow several answers to be right.

pub module

part projection
part core/proofs/numbering, core/proofs/naming, core/proofs/checking, core/proofs/showing

import ./core/identify
import ./core/in_order { Returned }
import ./core/layout { Layout }
import ./core/look_alikes
import ./core/matching
import ./core/nearest { Repair }
import ./core/place_sets
import ./core/ranking
import ./core/reports
import ./core/shape { Shape }
import ./core/shown_notes
import ./core/verdict { Cell, Cut, Entry }

pub type Count = verdict.Count
pub type Direction = ranking.Direction
pub type Nulls = ranking.Nulls
pub type Places = layout.Places
pub type PlaceSet = place_sets.PlaceSet
pub type Reason = nearest.Reason
pub type Report<Row, Where = Places> = reports.Report<Row, Where>
pub type Missing<Row> = reports.Missing<Row>
pub type Surplus<Row> = reports.Surplus<Row>
pub type Misplaced<Row, Where = Places> = reports.Misplaced<Row, Where>

// What the legal answers do with one distinct row, which qualifies `copies` times. Each of them has
// it from `at_least` to `at_most` times. It can stand at any of `places`, which is none if no legal
// answer has it. For a Projection, `row` is a shown value, and its places are a PlaceSet.
pub data Standing<Row, Where = Places> {
  row: Row,
  copies: Size,
  at_least: Size,
  at_most: Size,
  places: Where?,
}

// Whether every legal answer has a row, only some do, or none does.
pub type Role = required | optional | excluded

pub fn Standing.role(self) -> Role {
  if @at_least > 0 { :required } else if @at_most > 0 { :optional } else { :excluded }
}

// A sort key is a NaN, or has one in it, so the rows have no order. `at` is the position of the
// first row with such a key.
pub data NotANumber { at: Size }

NotANumber is Shown {
  fn text(self) -> Text { "the sort key of qualifying row {@at} isn't a number" }
}

// A query, along with all the rows that qualify for it. Whichever order it's built in, it sorts the
// rows, caps each group, skips the offset and then takes the limit.
pub type Query<Row: Key + Copy + Owned> {
  // A row's id is its position in `distinct`, `ranks` and `groups`.
  distinct: List<Row>,
  ids: Map<Row, Size>,
  ranks: List<Size>,
  groups: List<Size>?,
  // The id of each qualifying row, duplicates included.
  qualifying: List<Size>,
  cut: Cut,
}
  claim is_numbering(@distinct, @ids)
  claim @ranks.size == @distinct.size
  claim if @groups is some(groups) { groups.size == @distinct.size }
  claim every id in @qualifying { id < @distinct.size }
  claim every id in 0..@distinct.size { @qualifying.has(id) }

// Starts a query that returns all of these rows. They all tie until it's given a sort key.
pub fn Query.of(rows: [Row]) -> Query<Row> {
  claim result.rows() == rows
  claim every a in rows {
    every b in rows { not result.is_before(a, b) }
  }

  claim result.groups is none and result.cut == Cut {}
  claim if all_differ(rows) { result.distinct == rows }

  (qualifying, ids) = number(rows)
  ranks = List.filled(ids.size, Size(0))
  Query { distinct: ids.keys(), ids, ranks, groups: none, qualifying, cut: Cut {} }
}

// Adds a sort key, which breaks the ties that the earlier ones left.
pub fn Query.order_by<Row: Key + Copy + Owned, K: Ordered>(
  take self,
  key: pure fn(Row) -> K,
  direction: Direction = :ascending,
) -> Query<Row> fails NotANumber {
  spec query = old self

  claim fails == any row in query.rows() { key(row) != key(row) }
  claim if fails NotANumber { at } { query.rows().find_where(row => key(row) != key(row)) == at }
  claim if succeeds { identical(result, Query { ..query, ranks: result.ranks }) }
  claim if succeeds {
    every a in query.rows() {
      every b in query.rows() {
        result.is_before(a, b)
          == if query.is_tied(a, b) {
            if direction == :ascending { key(a) < key(b) } else { key(a) > key(b) }
          } else {
            query.is_before(a, b)
          }
      }
    }
  }

  @order_by_optional(row => some(key(row)), :last, direction)
}

// Adds a sort key that some rows lack. Those tie with each other. Databases differ on where they
// go, so `nulls` has no default.
pub fn Query.order_by_optional<Row: Key + Copy + Owned, K: Ordered>(
  take self,
  key: pure fn(Row) -> K?,
  nulls: Nulls,
  direction: Direction = :ascending,
) -> Query<Row> fails NotANumber {
  spec query = old self

  claim fails == any row in query.rows() { key(row) != key(row) }
  claim if fails NotANumber { at } { query.rows().find_where(row => key(row) != key(row)) == at }
  claim if succeeds { identical(result, Query { ..query, ranks: result.ranks }) }
  claim if succeeds {
    every a in query.rows() {
      every b in query.rows() {
        result.is_before(a, b)
          == if query.is_tied(a, b) {
            ranking.comes_first(key(a), key(b), direction, nulls)
          } else {
            query.is_before(a, b)
          }
      }
    }
  }

  keys = @distinct.map(key)

  // Only a NaN differs from itself.
  if @qualifying.find_where(id => keys[id] != keys[id]) is some(at) { fail NotANumber { at } }
  ranks = ranking.refine(@ranks, keys, direction, nulls)
  Query { ..self, ranks }
}

// Keeps only the first `cap` rows of each group. A query can have only one cap.
pub fn Query.cap_per_group<Row: Key + Copy + Owned, Group: Key + Copy>(
  take self,
  cap: Count,
  group: pure fn(Row) -> Group,
) -> Query<Row> {
  spec query = old self

  claim identical(result, Query { ..query, groups: result.groups, cut: Cut { ..query.cut, cap } })
  claim every a in query.rows() {
    every b in query.rows() { result.is_same_group(a, b) == (group(a) == group(b)) }
  }

  if @groups is not none { panic("a query can have only one cap") }

  (groups, _) = number(@distinct.map(group))
  Query { ..self, groups, cut: Cut { ..@cut, cap } }
}

// Skips this many rows. It replaces any earlier offset.
pub fn Query.offset(take self, offset: Count) -> Query<Row> {
  claim identical(result, Query { ..old self, cut: Cut { ..old @cut, offset } })

  Query { ..self, cut: Cut { ..@cut, offset } }
}

// Returns at most this many rows. It replaces any earlier limit.
pub fn Query.limit(take self, limit: Count) -> Query<Row> {
  claim identical(result, Query { ..old self, cut: Cut { ..old @cut, limit } })

  Query { ..self, cut: Cut { ..@cut, limit } }
}

// Whether some ordering of the ties gives exactly these rows, in this order.
pub fn Query.accepts(self, returned: [Row]) -> Bool {
  claim result == @is_obtainable(returned)
  claim never panics

  proof numbering_keeps_legality(self, returned)
  var answer = List<Entry>()
  for at, row in returned {
    invariant answer == @numbered(returned[..at])
    invariant every earlier in returned[..at] { @ids.has(earlier) }

    id = @ids.get(row) else return false
    answer.push(@entry(id))
  }

  verdict.is_legal(@entries(), @cut, answer)
}

// Fails with the report unless the returned rows are legal. A test that calls it prints the
// report's raw fields, cut short. For the listing, expect "{query.check(returned)}" to be "legal".
pub fn Query.verify(self, returned: [Row]) fails Report<Row> {
  claim succeeds == @is_obtainable(returned)
  claim if fails report { identical(report, @check(returned)) }

  if not @accepts(returned) { fail @check(returned) }
}

// Gives the verdict, the nearest legal answer, and how the returned rows differ from it.
pub fn Query.check(self, returned: [Row]) -> Report<Row> {
  claim result.is_legal == @is_obtainable(returned)
  claim @is_obtainable(result.nearest) and result.marks_difference(returned)

  // No legal answer is nearer, however its difference is marked.
  claim every other: Report<Row> {
    if @is_obtainable(other.nearest) and other.marks_difference(returned) {
      result.is_as_near_as(other)
    }
  }

  // A legal answer gets no marks, and an illegal one gets some.
  claim result.is_legal == (result.missing.size + result.surplus.size + result.misplaced.size == 0)

  claim every it in result.missing { @is_rightly_called(it, returned, result.nearest) }
  claim every it in result.misplaced {
    every at: Size { it.places.has(at) == @can_stand_at(it.row, at) }
  }

  plan = @layout()
  ids = returned.map(row => copy @ids.get(row))
  repair = nearest.find(plan, ids)

  // The search is intricate, so the verdict has the last word on what it found.
  if not verdict.is_legal(@entries(), @cut, repair.answer.map(pick => @entry(pick.id))) {
    panic("the nearest answer is always legal")
  }

  report = reports.build(@accepts(returned), repair, plan, @distinct, returned)
  proof report_is_true(self, plan, repair, report, returned, ids)
  report
}

// The standing of each distinct row, in sorted order. Rows that tie are in the order given.
pub fn Query.standings(self) -> List<Standing<Row>> {
  claim every standing in result { @is_true(standing) }

  // Each qualifying row is listed once, and none after a worse one.
  claim every row in @rows() {
    any standing in result { standing.row == row }
  }

  claim every later in 0..result.size {
    every earlier in 0..later {
      result[earlier].row != result[later].row
        and not @is_before(result[later].row, result[earlier].row)
    }
  }

  plan = @layout()
  ids = plan.ids_in_order()
  standings = ids.map(id => @standing(plan, id))
  prove every at, id in ids {
    standings[at].row == @distinct[id] and @rank_of(standings[at].row) == plan.kinds[id].rank
  }

  prove every row in @rows() {
    any standing in standings { standing.row == row }
  } by {
    prove @ids.get(row) is some(id) and ids.has(id)
  }

  standings
}

fn Query.standing(self, plan: Layout, id: Size) -> Standing<Row> {
  claim result.row == @distinct[id]
  claim if @is_laid_out(plan) { @is_true(result) }

  standing = Standing {
    row: @distinct[id],
    copies: plan.kinds[id].copies,
    at_least: plan.at_least(id),
    at_most: plan.at_most(id),
    places: plan.places(id),
  }

  proof if @is_laid_out(plan) { counted_standing_is_true(self, plan.shape, standing) }

  standing
}

fn Query.layout(self) -> Layout {
  claim @is_laid_out(result)

  Layout(List.filled_by(@distinct.size, id => @entry(id)), @entries(), @cut)
}

fn Query.entries(self) -> List<Entry> {
  claim result == @numbered(@rows())

  @qualifying.map(id => @entry(id))
}

fn Query.entry(self, id: Size) -> Entry {
  group = if @groups is some(groups) { groups[id] } else { 0 }
  Entry { id, cell: Cell { rank: @ranks[id], group } }
}

// Numbers the distinct values from 0. Returns the number of each item, and a map to look them up.
fn number<T: Key + Copy>(values: [T]) -> (List<Size>, Map<T, Size>) {
  spec numbered = result.0
  spec lookup = result.1

  claim is_numbering(lookup.keys(), lookup)
  claim numbered.size == values.size
  claim every at, value in values { lookup.get(value) == numbered[at] }
  claim every n in 0..lookup.size { numbered.has(n) }
  claim if all_differ(values) { lookup.keys() == values }

  var numbers = List<Size>(), known = Map<T, Size>()
  for at, value in values {
    invariant numbers.size == at
    invariant every earlier in 0..at { known.get(values[earlier]) == numbers[earlier] }

    next = known.size
    numbers.push(known.get_or_insert(value, next))
  }

  (numbers, known)
}

// What a query says about the caller's own rows. These definitions are only for claims.

// Some ordering of the ties gives this answer.
pub spec fn Query.is_obtainable(self, answer: [Row]) -> Bool {
  any ordering: List<Row> { @is_ordering(ordering) and answer == @answer_for(ordering) }
}

// `ordering` has just the qualifying rows, duplicates included, and none comes before a better one.
pub spec fn Query.is_ordering(self, ordering: [Row]) -> Bool {
  is_permutation(ordering, @rows()) and every later in 0..ordering.size {
    every earlier in 0..later { not @is_before(ordering[later], ordering[earlier]) }
  }
}

pub spec fn Query.answer_for(self, ordering: [Row]) -> [Row] {
  kept = @capped(ordering)
  kept[min(@cut.offset, kept.size)..min(@cut.offset + @cut.limit, kept.size)]
}

// The rows that have fewer than the cap of their group before them.
pub spec fn Query.capped(self, ordering: [Row]) -> [Row] {
  last = ordering.last() else return []
  front = ordering[..ordering.size - 1]
  @capped(front)
    + if front.count(row => @is_same_group(row, last)) < @cut.cap { [last] } else { [] }
}

// All that a standing says is so, and its bounds are exact.
pub spec fn Query.is_true(self, standing: Standing<Row>) -> Bool {
  row = standing.row
  standing.copies == @rows().count_of(row)
    and standing.copies > 0
    and (every answer: List<Row> {
      if @is_obtainable(answer) {
        standing.at_least <= answer.count_of(row) <= standing.at_most
      }
    })
    and @some_answer_has(row, standing.at_least)
    and @some_answer_has(row, standing.at_most)
    and (standing.places is none) == (standing.at_most == 0)
    and every at: Size {
      @can_stand_at(row, at) == (standing.places is some(places) and places.has(at))
    }
}

// A missing row is required if every legal answer has more copies of it than were returned.
// Otherwise, some legal answer does with fewer copies than the nearest one.
pub spec fn Query.is_rightly_called(
  self,
  missing: Missing<Row>,
  returned: [Row],
  answer: [Row],
) -> Bool {
  row = missing.row
  if missing.is_required {
    every other: List<Row> {
      if @is_obtainable(other) { other.count_of(row) > returned.count_of(row) }
    }
  } else {
    any other: List<Row> {
      @is_obtainable(other) and other.count_of(row) < answer.count_of(row)
    }
  }
}

pub spec fn Query.some_answer_has(self, row: Row, copies: Int) -> Bool {
  any answer: List<Row> { @is_obtainable(answer) and answer.count_of(row) == copies }
}

pub spec fn Query.can_stand_at(self, row: Row, at: Int) -> Bool {
  any answer: List<Row> { @is_obtainable(answer) and answer.get(at) == row }
}

// The qualifying rows, as they were given.
pub spec fn Query.rows(self) -> [Row] { @qualifying.map(id => @distinct[id]) }

// The cap, the offset and the limit.
pub spec fn Query.counts(self) -> (Int, Int, Int) { (@cut.cap, @cut.offset, @cut.limit) }

pub spec fn Query.is_before(self, a: Row, b: Row) -> Bool { @rank_of(a) < @rank_of(b) }
pub spec fn Query.is_tied(self, a: Row, b: Row) -> Bool { @rank_of(a) == @rank_of(b) }
pub spec fn Query.is_same_group(self, a: Row, b: Row) -> Bool { @group_of(a) == @group_of(b) }

spec fn Query.rank_of(self, row: Row) -> Size {
  if @ids.get(row) is some(id) { @ranks[id] } else { 0 }
}

spec fn Query.group_of(self, row: Row) -> Size {
  if @ids.get(row) is some(id) and @groups is some(groups) { groups[id] } else { 0 }
}

// `numbers` has the position of each of these values, and nothing else.
spec fn is_numbering<T: Key + Copy>(values: [T], numbers: Map<T, Size>) -> Bool {
  (every at, value in values { numbers.get(value) == at })
    and every value, at in numbers { at < values.size and values[at] == value }
}

spec fn all_differ<T: Key + Copy>(values: [T]) -> Bool {
  every later in 0..values.size {
    every earlier in 0..later { values[earlier] != values[later] }
  }
}
