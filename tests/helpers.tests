// What the tests share, apart from the models: small inputs, ways to count marks, and the checks
// that are the same for whole rows and for shown values.
import ties { Query, Report, Standing }
import ./model { copies }

// Numbers tie if they have the same tens digit.
pub fn by_tens(rows: [Int]) -> Query<Int> { Query.of(rows).order_by(n => n / 10) }

pub fn numbers_below(end: Size) -> List<Int> { List.filled_by(end, n => n) }

pub fn without<T: Plain>(rows: [T], positions: [Size]) -> List<T> {
  expect Set.of(positions).size == positions.size
  numbers_below(rows.size).filter(at => not positions.has(at)).map(at => rows[at])
}

// How many rows are missing, surplus and misplaced.
pub fn count_marks<Row, Where>(report: Report<Row, Where>) -> (Int, Int, Int) {
  (report.missing.size, report.surplus.size, report.misplaced.size)
}

// How far a report says that the rows are from its nearest answer, as `model.distance` counts it.
pub fn reported_distance<Row, Where>(report: Report<Row, Where>) -> (Int, Int) {
  (report.missing.size + report.surplus.size, report.misplaced.size)
}

// The marks are the whole difference between the returned rows and the nearest answer.
pub fn check_marks<Row: Equal + Plain, Where>(returned: [Row], report: Report<Row, Where>) {
  expect report.is_legal == (count_marks(report) == (0, 0, 0))

  // They're on the rows that they name, and what's left is the same on both sides.
  expect report.missing.all(it => report.nearest[it.nearest_at] == it.row)
  expect report.surplus.all(it => returned[it.returned_at] == it.row)
  expect report.misplaced.all(it => report.nearest[it.nearest_at] == it.row)
  expect report.misplaced.all(it => returned[it.returned_at] == it.row)
  taken_out = report.surplus.map(it => it.returned_at) + report.misplaced.map(it => it.returned_at)
  put_in = report.missing.map(it => it.nearest_at) + report.misplaced.map(it => it.nearest_at)
  expect without(returned, taken_out) == without(report.nearest, put_in)

  // A misplaced row really is out of order: it has moved past some unmarked one.
  for it in report.misplaced {
    expect it.returned_at - taken_out.count(at => at < it.returned_at)
      != it.nearest_at - put_in.count(at => at < it.nearest_at)
  }
}

// The standings sum up the legal answers. `sorted` has all the qualifying rows, in sorted order.
pub fn check_standings<Row: Key + Plain, Where>(
  standings: [Standing<Row, Where>],
  sorted: [Row],
  legal: [List<Row>],
  has_place: fn(Where, Int) -> Bool,
) {
  expect standings.map(it => it.row) == Set.of(sorted).keys()

  for standing in standings {
    row = standing.row
    counts = legal.map(answer => copies(answer, row))
    expect standing.copies == copies(sorted, row)
    expect counts.min() == standing.at_least and counts.max() == standing.at_most
    expect (standing.role() == :required) == legal.all(answer => answer.has(row))
    expect (standing.role() == :excluded) == not legal.any(answer => answer.has(row))
    expect (standing.role() == :excluded) == (standing.places is none)

    for at in 0..=sorted.size {
      may_stand = standing.places is some(places) and has_place(places, at)
      expect may_stand == legal.any(answer => answer.get(at) == row)
    }
  }
}
