import random
import ties { Misplaced, Missing, Places, Query, Report, Surplus }
import ./counting_model { Limits }
import ./helpers { by_tens, check_marks, reported_distance }
import ./model { Row, World, copies, distance }

test "a better row that a tie crowded out is missing, and the tie's last row is surplus" {
  report = by_tens([10, 20, 21, 22]).limit(3).check([22, 21, 20])
  expect not report.is_legal and report.nearest == [10, 22, 21]
  expect report.missing == [Missing { row: 10, nearest_at: 0, is_required: true }]
  expect report.surplus == [Surplus { row: 20, returned_at: 2, reason: :tie_is_full }]
  expect report.misplaced.is_empty()
}

test "only the row that jumped ahead is misplaced" {
  report = by_tens([10, 20, 30, 31]).check([30, 10, 20, 31])
  places = Places { start: 2, end: 4 }
  expect report.nearest == [10, 20, 30, 31]
  expect report.misplaced == [Misplaced { row: 30, returned_at: 0, nearest_at: 2, places }]
}

test "a row can be misplaced though it's in its own place" {
  expect "{Query.of([1, 2, 3]).order_by(n => n).check([3, 2, 1])}" == """
    illegal: 0 missing, 0 surplus, 2 misplaced. The nearest legal answer:
    ~  0  1  misplaced: returned out of order at 2
    ~  1  2  misplaced: returned out of order at 1
       2  3
    """
}

test "a replacement takes the place of the row that it replaces" {
  report = by_tens([10, 11, 12, 13]).limit(3).check([13, 99, 12])
  expect report.nearest == [13, 10, 12]
  expect report.missing == [Missing { row: 10, nearest_at: 1, is_required: false }]
}

test "each surplus row says why" {
  query = by_tens([10, 20, 21, 23, 30, 32, 40]).cap_per_group(1, n => (n / 10, n % 2))
  report = query.offset(1).limit(3).check([10, 20, 20, 21, 23, 30, 40, 99])
  expect report.surplus.map(it => (it.row, it.reason)) == [
    (10, :before_offset),
    (20, :extra_copy),
    (23, :over_cap),
    (40, :past_limit),
    (99, :not_qualifying),
  ]
}

test "an offset past the end skips even the last row" {
  expect "{Query.of([1, 2, 3]).order_by(n => n).offset(5).check([3])}" == """
    illegal: 0 missing, 1 surplus, 0 misplaced. The nearest legal answer:
    -    3  surplus: returned at 0, but the offset skips it
    """
}

test "no legal answer is nearer, in any small world" {
  set_time_limit(120s)
  candidates = model.all_lists(model.small_rows, 3)
  for world in model.small_worlds() {
    (query, legal) = (world.query(), world.legal_answers())
    for returned in candidates { check_report(world, legal, returned, query.check(returned)) }
  }
}

test "no legal answer is nearer, in larger worlds" (seed: u32) {
  var rng = random.new(seed)
  for world in model.random_worlds(edit rng) {
    (query, legal) = (world.scrambled_query(edit rng), world.legal_answers())
    var shuffled = world.rows + world.rows.first_items(2)
    rng.shuffle(edit shuffled)
    damaged = world.damage(legal[rng.below(legal.size)], edit rng)
    for returned in [shuffled, damaged] {
      report = query.check(returned)
      check_report(world, legal, returned, report)
      expect world.query().check(returned) == report
      if not report.is_legal { expect query.verify(returned) fails report }
      expect Limits(world).least_distance(returned) == reported_distance(report)
    }
  }
}

test "no legal answer is nearer, among hundreds of rows" (seed: u32) {
  set_time_limit(120s)
  var rng = random.new(seed)
  world = counting_model.large_world(edit rng)
  (query, limits) = (world.scrambled_query(edit rng), Limits(world))
  var shuffled = world.rows + world.rows.first_items(rng.below(20))
  rng.shuffle(edit shuffled)

  var ordering = copy world.rows
  rng.shuffle(edit ordering)
  ordering = world.sorted(ordering)
  legal = world.run(ordering)
  expect query.accepts(legal)

  var damaged = copy legal
  for _ in 0..=rng.below(20) { damaged = world.damage(damaged, edit rng) }
  split = rng.below(ordering.size)
  for returned in [legal, damaged, shuffled, ordering[split..] + ordering[..split]] {
    report = query.check(returned)
    expect reported_distance(report) == limits.least_distance(returned)
    expect limits.least_distance(report.nearest) == (0, 0)
    check_marks(returned, report)
    check_reasons(world, returned, report)
  }
}

fn check_report(world: World, legal: [List<Row>], returned: [Row], report: Report<Row>) {
  expect report.is_legal == legal.has(copy returned)
  expect legal.has(report.nearest)
  expect legal.map(answer => distance(returned, answer)).min() == reported_distance(report)
  check_marks(returned, report)
  check_reasons(world, returned, report)

  for it in report.misplaced {
    for at in 0..=world.rows.size {
      expect (it.places.start <= at < it.places.end)
        == legal.any(answer => answer.get(at) == it.row)
    }
  }

  for it in report.missing {
    owed = (legal.map(answer => copies(answer, it.row)).min() else 0) - copies(returned, it.row)
    expect report.missing.count(other => other.row == it.row and other.is_required) == max(owed, 0)

    // A row that isn't required can be exchanged for one that ties with it, with nothing else
    // moved.
    expect it.is_required or world.rows.any(other => {
      var exchanged = copy report.nearest
      exchanged[it.nearest_at] = other
      other != it.row and world.is_tied(other, it.row) and legal.has(exchanged)
    })
  }
}

fn check_reasons(world: World, returned: [Row], report: Report<Row>) {
  for it in report.surplus {
    expect world.reason_for(returned, report.nearest, it.row) == it.reason
  }
}
