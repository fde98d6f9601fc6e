// Shown values that came back in order, but far from their places.
import ties { PlaceSet, Projection, Report }

fn up_to(size: Size) -> List<Int> { List.filled_by(size, n => n) }

fn marks<Value>(report: Report<Value, PlaceSet>) -> (Int, Int, Int) {
  (report.missing.size, report.surplus.size, report.misplaced.size)
}

fn status(n: Int, closed: Int) -> Text {
  if n < closed { "closed" } else { "open" }
}

test "an ignored offset only gives surplus values" {
  set_time_limit(120s)
  (size, closed) = each((1000, 400), (100_000, 5))
  rows = up_to(size)
  query = Projection.of(rows, n => status(n, closed)).order_by(n => n).offset(closed)
  report = query.check(rows.map(n => status(n, closed)))
  expect marks(report) == (0, closed, 0)
  expect report.surplus.all(it => it.row == "closed" and it.reason == :before_offset)
}

test "dropped values are only missing" {
  rows = up_to(10_000)
  report = Projection.of(rows, n => n / 1000).order_by(n => n).check(rows[100..].map(n => n / 1000))
  expect marks(report) == (100, 0, 0)
  expect report.missing.all(it => it.row == 0 and it.is_required)
}

test "an ignored cap only gives surplus values" {
  rows = up_to(10_000)
  query = Projection.of(rows, n => n / 1000).order_by(n => n / 2).cap_per_group(1, n => n / 2)
  expect marks(query.check(rows.map(n => n / 1000))) == (0, 5000, 0)
}
