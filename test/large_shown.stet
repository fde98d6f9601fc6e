// Checks the shown values of 100,000 rows, in each of the shapes that could make that slow.
import random
import ties { Projection }

const size = 100_000

fn main() {
  var rng = random.new(1)
  check_few_values(edit rng)
  check_linked_groups(edit rng)
  for ties in [1, 10, 5000] { check_spread_values(ties, edit rng) }
  check_linked_tie_and_runs(edit rng)
}

fn check_few_values(edit rng: random.Rng) {
  rows = List.filled_by(size, n => n)
  page = Projection.of(rows, n => n % 3).order_by(n => n).offset(10).limit(50_000)
  check("the right page", page, rows[10..50_010].map(n => n % 3), (0, 0), 0)
  check("an offset that's out by one", page, rows[11..50_011].map(n => n % 3), (1, 1), 0)

  bits = rows.map(_ => rng.below(2))
  bit_page = Projection.of(rows, n => bits[n]).order_by(n => n).offset(20_000).limit(50_000)
  for slip in [-20_000, -10, 10, 20_000] {
    returned = bits[20_000 + slip..70_000 + slip]
    unmatched = (returned.sum() - bits[20_000..70_000].sum()).abs()
    report = bit_page.check(returned)
    if report.missing.size + report.surplus.size + report.misplaced.size > 2 * slip.abs() {
      panic("an offset that's out by {slip} gets too many marks")
    }

    check("an offset that's out by {slip}", bit_page, returned, (unmatched, unmatched), none)
  }

  one_tie = Projection.of(rows, n => bits[n])
  check("two values in one tie, twice the limit", one_tie.limit(size / 2), bits, (0, size / 2), 0)
  for tie in [1, 3, size / 4] {
    query = Projection.of(rows, n => bits[n]).order_by(n => n / tie)
    check_slips("two values in ties of {tie}", query, bits)
    check("two values in ties of {tie}, sorted", query, bits.sorted(), (0, 0), none)
  }

  distinct = Projection.of(rows, n => n).order_by(n => n)
  check("no look-alikes, reversed", distinct, rows.reversed(), (0, 0), size - 1)
  check("no look-alikes, nothing returned", distinct, [], (size, 0), 0)
}

// Group g shows g and g + 1, so one wrong choice has to be undone all along the line.
fn check_linked_groups(edit rng: random.Rng) {
  var rows = List.filled_by(size, n => n), values = List.filled_by(size / 2 + 1, n => n)
  for order in ["in order", "shuffled"] {
    query = Projection.of(rows, n => n / 2 + n % 2).cap_per_group(1, n => n / 2)
    legal = values.filter(n => n != size / 4)
    check("linked groups, {order}", query, legal, (0, 0), 0)
    check("linked groups, {order}, with every value", query, values, (0, 1), 0)
    check(
      "linked groups, {order}, with a stranger",
      query,
      legal.map(n => if n == 9 { -1 } else { n }),
      (1, 1),
      0,
    )
    rng.shuffle(edit rows)
    rng.shuffle(edit values)
  }
}

// One tie of linked groups, and then runs of look-alikes that don't tie. A slip in those takes them
// far from their places, so the end of the first tie has to be searched for.
fn check_linked_tie_and_runs(edit rng: random.Rng) {
  tied = size - 4000
  values = List.filled_by(size, n => if n < tied { n / 2 + n % 2 } else { (n - tied) / 1000 })
  var rows = List.filled_by(size, n => n), first = List.filled_by(tied / 2, n => n)
  rng.shuffle(edit rows)
  rng.shuffle(edit first)
  query = Projection
    .of(rows, n => values[n])
    .order_by(n => max(n, tied - 1))
    .cap_per_group(1, n => if n < tied { n / 2 } else { n })

  runs = values[tied..]
  check("a linked tie and runs, 500 dropped", query, first + runs[500..], (500, 0), 0)
  check("a linked tie and runs, 500 added", query, first + runs[..500] + runs, (0, 500), 0)
}

// Thousands of values, in thousands of capped groups.
fn check_spread_values(ties: Size, edit rng: random.Rng) {
  var rows = List.filled_by(size, n => n)
  values = rows.map(_ => rng.below(20_000))
  groups = rows.map(_ => rng.below(20_000))
  query =
    Projection.of(rows, n => values[n]).order_by(n => n % ties).cap_per_group(2, n => groups[n])

  rng.shuffle(edit rows)
  var legal = List<Int>(), seen = Map<Int, Int>()
  for n in rows.sorted_by(n => n % ties) {
    seen.increment(groups[n])
    if seen[groups[n]] <= 2 { legal.push(values[n]) }
  }

  check_slips("capped groups in {ties} ties", query, legal)
}

fn check_slips(name: Str, query: Projection<Int, Int>, legal: [Int]) {
  at = legal.size / 3
  check("{name}, one dropped", query, legal[..at] + legal[at + 1..], (1, 0), 0)
  check("{name}, one added", query, legal[..at] + legal[..1] + legal[at..], (0, 1), 0)
  check("{name}, a third dropped", query, legal[at..], (at, 0), 0)
  check("{name}, a third added", query, legal.last_items(at) + legal, (0, at), 0)
  check("{name}, reversed", query, legal.reversed(), (0, 0), none)

  start = Clock.monotonic()
  copies = query.standings().sum(standing => standing.copies)
  Console.print("{name}: the standings in {Clock.monotonic() - start}")
  if copies != size { panic("the standings have {copies} copies") }
}

// `unmatched` counts the missing and the surplus values. `misplaced` is none if any number will do.
fn check(
  name: Str,
  query: Projection<Int, Int>,
  returned: [Int],
  unmatched: (Int, Int),
  misplaced: Int?,
) {
  start = Clock.monotonic()
  report = query.check(returned)
  bytes = "{report}".size
  marks = (report.missing.size, report.surplus.size, report.misplaced.size)
  Console.print("{name}: the marks {marks} in {Clock.monotonic() - start}")

  if marks != (unmatched.0, unmatched.1, misplaced else marks.2) { panic("those marks are wrong") }
  if report.is_legal != (marks == (0, 0, 0)) { panic("the verdict disagrees with the marks") }
  if bytes > 200 * size { panic("the listing has {bytes} bytes") }
  query.verify(report.nearest)
}
