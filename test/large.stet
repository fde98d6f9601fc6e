// Checks a million rows in each of the shapes that could make a check slow.
import random
import ties { Query, Role }

const size = 1_000_000

fn main() {
  rows = List.filled_by(size, n => n)
  all_tied = Query.of(rows)
  no_ties = Query.of(rows).order_by(n => n)
  capped = Query.of(rows).order_by(n => n / 1000).cap_per_group(size / 20, n => n % 10).offset(500)
  copies = Query.of(rows.map(n => n % 2)).order_by(n => n)

  var shuffled = copy rows, rng = random.new(1)
  rng.shuffle(edit shuffled)

  check("one tie, shuffled", all_tied, shuffled, (0, 0, 0))
  check("one tie, twice the limit", all_tied.limit(size / 2), shuffled, (0, size / 2, 0))
  check("no ties, reversed", no_ties, rows.reversed(), (0, 0, size - 1))
  check("no ties, nothing returned", no_ties, [], (size, 0, 0))
  check("the cap and the offset ignored", capped, rows, (0, size / 2 + 500, 0))
  check("two rows, alternating", copies, rows.map(n => n % 2), (0, 0, size / 2 - 1))
  check("every other row surplus", no_ties, rows.flat_map(n => [n, -1]), (0, size, 0))

  // However many surplus rows share a gap, the rows around it are listed once.
  lines = "{no_ties.limit(size / 2).check(rows)}".lines().size
  if lines != size / 2 + 4 { panic("the listing has {lines} lines") }

  // One long row mustn't be paid for on every line.
  listing = all_tied.check([]).describe(n => if n == 0 { "x".repeat(size) } else { "{n}" })
  if listing.size > 100 * size { panic("the listing has {listing.size} bytes") }

  // The offset skips half of the first tie, and the cap leaves 500 ties.
  standings = capped.standings()
  roles = Role.all.map(role => standings.count(standing => standing.role() == role))
  if roles != [size / 2 - 1000, 1000, size / 2] { panic("the rows have the roles {roles}") }
}

// `expected` counts the missing, surplus and misplaced rows.
fn check(name: Str, query: Query<Int>, returned: [Int], expected: (Int, Int, Int)) {
  start = Clock.monotonic()
  report = query.check(returned)
  lines = "{report}".lines().size
  Console.print("{name}: a report of {lines} lines in {Clock.monotonic() - start}")

  marks = (report.missing.size, report.surplus.size, report.misplaced.size)
  if marks != expected { panic("expected the marks {expected}, but got {marks}") }
  if report.is_legal != (expected == (0, 0, 0)) { panic("the verdict disagrees with the marks") }
  query.verify(report.nearest)
}
