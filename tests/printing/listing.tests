// Which rows a report lists, their notes, how those line up, and how large the listing is.
import random
import ties { NotANumber, PlaceSet, Places, Projection, Query, Report }
import ../counting_model
import ../helpers { by_tens }
import ../model { Row }
import ../shown_model { names }

test "legal rows need no listing" { expect "{by_tens([10, 11]).check([11, 10])}" == "legal" }

test "the listing marks each difference, and says why" {
  report = by_tens([10, 20, 21, 30, 31, 40, 41, 50]).limit(6).check([31, 21, 20, 30, 50])
  expect "{report}" == """
    illegal: 2 missing, 1 surplus, 1 misplaced. The nearest legal answer:
    +  0  10  missing: every legal answer has it
       1  21
       2  20
       3  30
    ~  4  31  misplaced: returned out of order at 0, and may stand at 3 to 4
    +  5  40  missing: a row that ties with it would also do
    -     50  surplus: returned at 4, but it's past the limit
    """
}

test "every surplus row is listed, with its reason" {
  query = by_tens([10, 20, 21, 23, 40]).offset(1).limit(2)
  expect "{query.check([10, 20, 20, 21, 23, 40, 99])}" == """
    illegal: 0 missing, 5 surplus, 0 misplaced. The nearest legal answer:
       0  20
       1  21
    -     10  surplus: returned at 0, but the offset skips it
    -     20  surplus: returned at 2, but it was returned more times than it qualifies
    -     23  surplus: returned at 4, but other rows that tie with it fill its places
    -     40  surplus: returned at 5, but it's past the limit
    -     99  surplus: returned at 6, but it isn't a qualifying row
    """
}

test "a misplaced row with no ties has just one place" {
  expect "{by_tens([10, 20, 30]).check([30, 10, 20])}" == """
    illegal: 0 missing, 0 surplus, 1 misplaced. The nearest legal answer:
       0  10
       1  20
    ~  2  30  misplaced: returned out of order at 0
    """
}

test "a misplaced value's note names all its places, if it has a choice" {
  query = names("a9 b8 c7 a6 d6 a5")
  expect query.check(["b", "c", "a", "d", "a", "a"]).describe(name => name) == """
    illegal: 0 missing, 0 surplus, 1 misplaced. The nearest legal answer:
    ~  0  a    misplaced: returned out of order at 5, and may stand at 0, 3 to 5
       1  b
       2  c
          ...
    """
  expect "{query.check(["a", "c", "a", "d", "a", "b"])}".contains("out of order at 5\n")
}

// The remainders by 2 of some numbers in order, which came back sorted.
fn alternating(size: Size) -> Report<Int, PlaceSet> {
  rows = List.filled_by(size, n => n)
  Projection.of(rows, n => n % 2).order_by(n => n).check(rows.map(n => n % 2).sorted())
}

test "a note names ten runs of places at most, so a report stays in proportion to its rows" {
  ten = "may stand at 1, 3, 5, 7, 9, 11, 13, 15, 17, 19"
  expect "{alternating(20)}".contains("{ten}\n")

  report = alternating(400)
  expect "{report}".contains("{ten} and others up to 399\n")
  expect "{report}".size < 150 * report.nearest.size
  expect report.misplaced.all(it => it.places.runs().size == 200)
}

test "long runs of unmarked rows are left out" {
  rows = List.filled_by(1000, n => n)
  report = Query.of(rows).order_by(n => n).check(rows.filter(n => n != 500))
  expect report.describe(n => "#{n}") == """
    illegal: 1 missing, 0 surplus, 0 misplaced. The nearest legal answer:
            ...
       498  #498
       499  #499
    +  500  #500  missing: every legal answer has it
       501  #501
       502  #502
            ...
    """
}

fn one_to(last: Size) -> Query<Int> { Query.of(List.filled_by(last, n => n + 1)).order_by(n => n) }

test "a row past the limit lists where the answer should have ended" {
  expect "{one_to(10).limit(5).check([1, 2, 3, 4, 5, 6])}" == """
    illegal: 0 missing, 1 surplus, 0 misplaced. The nearest legal answer:
          ...
       3  4
       4  5
    -     6    surplus: returned at 5, but it's past the limit
    """
}

test "a surplus row in the middle lists two rows on each side" {
  expect "{one_to(10).check([1, 2, 3, 4, 5, 99, 6, 7, 8, 9, 10])}" == """
    illegal: 0 missing, 1 surplus, 0 misplaced. The nearest legal answer:
          ...
       3  4
       4  5
       5  6
       6  7
          ...
    -     99   surplus: returned at 5, but it isn't a qualifying row
    """
}

test "a row that the offset skips lists where the answer should have started" {
  expect "{one_to(10).offset(2).check([2, 3, 4, 5, 6, 7, 8, 9, 10])}" == """
    illegal: 0 missing, 1 surplus, 0 misplaced. The nearest legal answer:
       0  3
       1  4
          ...
    -     2    surplus: returned at 0, but the offset skips it
    """
}

test "a missing row doesn't shift a surplus row away from its neighbors" {
  expect "{one_to(10).check([2, 3, 4, 5, 6, 7, 8, 99, 9, 10])}" == """
    illegal: 1 missing, 1 surplus, 0 misplaced. The nearest legal answer:
    +  0  1    missing: every legal answer has it
       1  2
       2  3
          ...
       6  7
       7  8
       8  9
       9  10
    -     99   surplus: returned at 7, but it isn't a qualifying row
    """
}

test "an empty answer has no rows to list" {
  expect "{one_to(4).limit(0).check([1])}" == """
    illegal: 0 missing, 1 surplus, 0 misplaced. The nearest legal answer:
    -    1  surplus: returned at 0, but it's past the limit
    """
}

test "any listing has every mark, and the two rows on each side of it" (seed: u32) {
  var rng = random.new(seed)
  world = counting_model.large_world(edit rng)
  var returned = world.run(world.sorted(world.rows))
  for _ in 0..=rng.below(20) { returned = world.damage(returned, edit rng) }

  expect_listing(world.query().check(returned), returned)
}

test "a surplus row has the rows around it, wherever it and another slip are" {
  rows = List.filled_by(12, n => Row { score: -n, team: 0, label: 0 })
  query = Query.of(rows).order_by(row => row.score, :descending)
  for slipped in one_slip(rows) {
    for at in 0..=slipped.size {
      var returned = copy slipped
      returned.insert(at, model.stranger)
      expect_listing(query.check(returned), returned)
    }
  }
}

// Every way to drop, move or repeat one of these rows.
fn one_slip(rows: [Row]) -> List<List<Row>> {
  var answers = List<List<Row>>()
  for at, row in rows {
    rest = rows[..at] + rows[at + 1..]
    answers.push(rest)
    for others in [rest, copy rows] {
      for to in 0..=others.size { answers.push(others[..to] + [row] + others[to..]) }
    }
  }

  answers
}

fn expect_listing(report: Report<Row>, returned: [Row]) {
  lines = "{report}".lines().map(line => line.words().list().join(" "))
  expect lines == unaligned_lines(report, returned)
}

// What a report should say, with one space between words.
fn unaligned_lines(report: Report<Row>, returned: [Row]) -> List<Text> {
  if report.is_legal { return ["legal"] }

  counts = "{report.missing.size} missing, {report.surplus.size} surplus"
  var lines: List<Text> = [
    "illegal: {counts}, {report.misplaced.size} misplaced. The nearest legal answer:",
  ]
  marked = report.missing.map(it => it.nearest_at) + report.misplaced.map(it => it.nearest_at)
  around_gaps = gaps(report, returned, marked).flat_map(gap => [gap - 2, gap - 1, gap, gap + 1])
  for at, row in report.nearest {
    if report.missing.first_where(it => it.nearest_at == at) is some(it) {
      why = if it.is_required {
        "every legal answer has it"
      } else {
        "a row that ties with it would also do"
      }

      lines.push("+ {at} {row} missing: {why}")
    } else if report.misplaced.first_where(it => it.nearest_at == at) is some(it) {
      (first, last) = (it.places.start, it.places.end - 1)
      choice = if first == last { "" } else { ", and may stand at {first} to {last}" }
      lines.push("~ {at} {row} misplaced: returned out of order at {it.returned_at}{choice}")
    } else if marked.any(mark => (mark - at).abs() <= 2) or around_gaps.has(at) {
      lines.push("{at} {row}")
    } else if lines[lines.size - 1] != "..." {
      lines.push("...")
    }
  }

  lines + report.surplus.map(it => {
    "- {it.row} surplus: returned at {it.returned_at}, but {it.reason.explanation}"
  })
}

// Each surplus row's gap is just after the last unmarked row that was returned before it, or else
// at the start. `marked` has the marked positions of the nearest answer.
fn gaps(report: Report<Row>, returned: [Row], marked: [Size]) -> List<Int> {
  taken_out = report.surplus.map(it => it.returned_at) + report.misplaced.map(it => it.returned_at)

  // The unmarked rows are the same on both sides, so these pair up.
  in_returned = List.filled_by(returned.size, at => at).filter(at => not taken_out.has(at))
  in_nearest = List.filled_by(report.nearest.size, at => at).filter(at => not marked.has(at))
  report.surplus.map(it => {
    last = in_returned.find_last_where(at => at < it.returned_at)
    if last is some(pair) { in_nearest[pair] + 1 } else { 0 }
  })
}

test "a row's text can't break the listing" {
  report = Query<Text>.of(["a\nb"]).check([])
  expect "{report}".lines().size == 2
}

test "the notes line up on screen, except after a row of more than 120 columns" {
  size = each(120, 121)
  long = "x".repeat(size)
  listing = Query<Text>.of(["漢", "a\tb", long]).check([]).describe(row => row)
  lines = listing.lines().map(line => copy line)
  padded = if size == 120 { 120 } else { 3 }
  note = "missing: every legal answer has it"
  expect lines[1..] == [
    "+  0  漢{" ".repeat(padded - 2)}  {note}",
    "+  1  a\u{fffd}b{" ".repeat(padded - 3)}  {note}",
    "+  2  {long}  {note}",
  ]
}

test "a row's quotes and escapes count toward its 120 columns" {
  size = each(120, 121)
  long = "x".repeat(size - 6)

  // The long rows are printed whole, since only the whitespace at their ends tells them apart.
  report = Query<Text>.of(["漢", "a\u{202e}b", "{long}\t", "{long}\r"]).check([])
  lines = "{report}".lines().map(line => copy line)
  padded = if size == 120 { 120 } else { 5 }
  note = "missing: every legal answer has it"
  expect lines[1..] == [
    "+  0  \"漢\"{" ".repeat(padded - 4)}  {note}",
    "+  1  \"a\u{fffd}b\"{" ".repeat(padded - 5)}  {note}",
    "+  2  \"{long}\\x09\"  {note}",
    "+  3  \"{long}\\x0d\"  {note}",
  ]
}

test "one long row doesn't lengthen the other lines" {
  rows = List.filled_by(1000, n => "row {n}")
  report = Query.of(rows).check(["x".repeat(10_000)])
  expect report.describe(row => row).size < 100_000

  // Once it's shortened, it counts as any row of 60 columns does.
  expect "{report}".size == "{Query.of(rows).check(["x".repeat(58)])}".size
}

test "a report's size is in proportion to its rows, however they differ in length" (seed: u32) {
  var rng = random.new(seed)

  // These take one column, two columns and none, and the rest have to be escaped or replaced.
  pieces = ["x", "漢", "\u{301}", "\n", "\t", "\u{a0}", "\u{202e}"]
  rows = List.filled_by(1 + rng.below(100), _ => {
    size = if rng.below(20) == 0 { 1 << rng.below(14) } else { rng.below(10) }
    pieces[rng.below(pieces.size)].repeat(size)
  })

  var returned = rows.filter(_ => rng.below(2) == 0)
  rng.shuffle(edit returned)
  report = Query.of(rows[rng.below(rows.size)..]).order_by(row => row.size).check(returned)

  // A replaced byte takes three, and 250 leaves room for a line's position, padding and note.
  listed = report.nearest + report.surplus.map(it => it.row)
  most = 100 + listed.sum(row => 3 * row.size + 250)
  expect report.describe(row => row).size <= most

  // An escaped tab takes a fourth.
  expect "{report}".size <= most + listed.sum(row => row.count("\t"))
}

test "places and failures print in words" {
  expect "{Places { start: 2, end: 2 }}" == "no place"
  expect "{Places { start: 2, end: 3 }}" == "2"
  expect "{Places { start: 2, end: 5 }}" == "2 to 4"
  expect "{NotANumber { at: 3 }}" == "the sort key of qualifying row 3 isn't a number"
}
