import random
import ties { Misplaced, Missing, Places, Query, Reason, Report, Surplus }
import ./counting_model { Limits }
import ./model { Row, World }

// Numbers tie if they have the same tens digit.
fn by_tens(rows: [Int]) -> Query<Int> { Query.of(rows).order_by(n => n / 10) }

test "a better row that a tie crowded out is missing, and the tie's last row is surplus" {
  report = by_tens([10, 20, 21, 22]).limit(3).check([22, 21, 20])
  expect not report.is_legal and report.nearest == [10, 22, 21]
  expect report.missing == [Missing { row: 10, nearest_at: 0, is_required: true }]
  expect report.surplus == [Surplus { row: 20, returned_at: 2, reason: :tie_is_full }]
  expect report.misplaced.is_empty()
}

test "only the row that jumped ahead is misplaced" {
  report = by_tens([10, 20, 30, 31]).check([30, 10, 20, 31])
  places = Places { start: 2, end: 4 }
  expect report.nearest == [10, 20, 30, 31]
  expect report.misplaced == [Misplaced { row: 30, returned_at: 0, nearest_at: 2, places }]
}

test "a row can be misplaced though it's in its own place" {
  expect "{Query.of([1, 2, 3]).order_by(n => n).check([3, 2, 1])}" == """
    illegal: 0 missing, 0 surplus, 2 misplaced. The nearest legal answer:
    ~  0  1  misplaced: returned out of order at 2
    ~  1  2  misplaced: returned out of order at 1
       2  3
    """
}

test "a replacement takes the place of the row that it replaces" {
  report = by_tens([10, 11, 12, 13]).limit(3).check([13, 99, 12])
  expect report.nearest == [13, 10, 12]
  expect report.missing == [Missing { row: 10, nearest_at: 1, is_required: false }]
}

test "each surplus row says why" {
  query = by_tens([10, 20, 21, 23, 30, 32, 40]).cap_per_group(1, n => (n / 10, n % 2))
  report = query.offset(1).limit(3).check([10, 20, 20, 21, 23, 30, 40, 99])
  expect report.surplus.map(it => (it.row, it.reason)) == [
    (10, :before_offset),
    (20, :extra_copy),
    (23, :over_cap),
    (40, :past_limit),
    (99, :not_qualifying),
  ]
}

test "an offset past the end skips even the last row" {
  expect "{Query.of([1, 2, 3]).order_by(n => n).offset(5).check([3])}" == """
    illegal: 0 missing, 1 surplus, 0 misplaced. The nearest legal answer:
    -    3  surplus: returned at 0, but the offset skips it
    """
}

test "no legal answer is nearer, in any small world" {
  set_time_limit(120s)
  candidates = model.all_lists(model.small_rows, 3)
  for world in model.small_worlds() {
    (query, legal) = (world.query(), world.legal_answers())
    for returned in candidates { check_report(world, legal, returned, query.check(returned)) }
  }
}

test "no legal answer is nearer, in larger worlds" (seed: u32) {
  var rng = random.new(seed)
  for world in model.random_worlds(edit rng) {
    (query, legal) = (world.scrambled_query(edit rng), world.legal_answers())
    var shuffled = world.rows + world.rows.first_items(2)
    rng.shuffle(edit shuffled)
    damaged = world.damage(legal[rng.below(legal.size)], edit rng)
    for returned in [shuffled, damaged] {
      report = query.check(returned)
      check_report(world, legal, returned, report)
      expect world.query().check(returned) == report
      if not report.is_legal { expect query.verify(returned) fails report }
      expect Limits(world).least_distance(returned) == count_marks(report)
    }
  }
}

test "no legal answer is nearer, among hundreds of rows" (seed: u32) {
  set_time_limit(120s)
  var rng = random.new(seed)
  world = counting_model.large_world(edit rng)
  (query, limits) = (world.scrambled_query(edit rng), Limits(world))
  var shuffled = world.rows + world.rows.first_items(rng.below(20))
  rng.shuffle(edit shuffled)

  var ordering = copy world.rows
  rng.shuffle(edit ordering)
  ordering = world.sorted(ordering)
  legal = world.run(ordering)
  expect query.accepts(legal)

  var damaged = copy legal
  for _ in 0..=rng.below(20) { damaged = world.damage(damaged, edit rng) }
  split = rng.below(ordering.size)
  for returned in [legal, damaged, shuffled, ordering[split..] + ordering[..split]] {
    report = query.check(returned)
    expect count_marks(report) == limits.least_distance(returned)
    expect limits.least_distance(report.nearest) == (0, 0)
    check_marks(world, returned, report)
  }
}

fn check_report(world: World, legal: [List<Row>], returned: [Row], report: Report<Row>) {
  expect report.is_legal == legal.has(copy returned)
  expect legal.has(report.nearest)
  expect legal.map(answer => distance(returned, answer)).min() == count_marks(report)
  check_marks(world, returned, report)

  for it in report.misplaced {
    for at in 0..=world.rows.size {
      expect (it.places.start <= at < it.places.end)
        == legal.any(answer => answer.get(at) == it.row)
    }
  }

  for it in report.missing {
    owed = (legal.map(answer => copies(answer, it.row)).min() else 0) - copies(returned, it.row)
    expect report.missing.count(other => other.row == it.row and other.is_required) == max(owed, 0)

    // A row that isn't required can be exchanged for one that ties with it, with nothing else
    // moved.
    expect it.is_required or world.rows.any(other => {
      var exchanged = copy report.nearest
      exchanged[it.nearest_at] = other
      other != it.row and world.is_tied(other, it.row) and legal.has(exchanged)
    })
  }
}

fn count_marks(report: Report<Row>) -> (Int, Int) {
  (report.missing.size + report.surplus.size, report.misplaced.size)
}

fn check_marks(world: World, returned: [Row], report: Report<Row>) {
  expect report.is_legal == (count_marks(report) == (0, 0))

  // The marks are on the rows that they name, and what's left is the same on both sides.
  expect report.missing.all(it => report.nearest[it.nearest_at] == it.row)
  expect report.surplus.all(it => returned[it.returned_at] == it.row)
  expect report.misplaced.all(it => report.nearest[it.nearest_at] == it.row)
  expect report.misplaced.all(it => returned[it.returned_at] == it.row)
  taken_out = report.surplus.map(it => it.returned_at) + report.misplaced.map(it => it.returned_at)
  put_in = report.missing.map(it => it.nearest_at) + report.misplaced.map(it => it.nearest_at)
  expect without(returned, taken_out) == without(report.nearest, put_in)

  for it in report.surplus {
    expect reason_for(world, returned, report.nearest, it.row) == it.reason
  }
}

// The number of missing and surplus rows, and then of misplaced ones.
pub fn distance<T: Key + Plain>(returned: [T], answer: [T]) -> (Int, Int) {
  shared = Set.of(answer).keys().sum(row => min(copies(answer, row), copies(returned, row)))
  (answer.size + returned.size - 2 * shared, shared - longest_common_subsequence(returned, answer))
}

fn longest_common_subsequence<T: Equal>(left: [T], right: [T]) -> Int {
  var above = List.filled(right.size + 1, 0)
  for row in left {
    var line: List<Int> = [0]
    for at, other in right {
      line.push(if row == other { above[at] + 1 } else { max(line[at], above[at + 1]) })
    }

    above = line
  }

  above[right.size]
}

// The first reason that's true of a surplus row.
pub fn reason_for(world: World, returned: [Row], nearest: [Row], row: Row) -> Reason? {
  better = surviving(world, other => world.is_before(other, row))
  no_worse = surviving(world, other => not world.is_before(row, other))
  group = world.group_of(row)
  copy Reason.all.first_where(reason => match reason {
    :not_qualifying => not world.rows.has(row)
    :extra_copy => copies(nearest, row) == copies(world.rows, row)
      and copies(world.rows, row) < copies(returned, row)
    :over_cap => world.cap is some(cap)
      and world.rows.count(other => world.group_of(other) == group and world.is_before(other, row))
          + nearest.count(other => world.group_of(other) == group and world.is_tied(other, row))
        >= cap
    :before_offset => no_worse <= world.offset
    :past_limit => world.limit is some(limit) and (limit == 0 or better >= world.offset + limit)
    :tie_is_full => nearest.any(other => world.is_tied(other, row))
  })
}

// How many of the rows that pass a test survive the cap, if they all go first.
fn surviving(world: World, passes: fn(Row) -> Bool) -> Int {
  groups = world.rows.filter(passes).group_by(row => world.group_of(row))
  groups.values().sum(group => min(group.size, world.cap else group.size))
}

pub fn copies<T: Equal>(rows: [T], row: T) -> Int { rows.count(other => other == row) }

pub fn without<T: Plain>(rows: [T], positions: [Size]) -> List<T> {
  expect Set.of(positions).size == positions.size
  List.filled_by(rows.size, at => at).filter(at => not positions.has(at)).map(at => rows[at])
}
