// How a report that's printed by itself shortens its long rows.
import ties { Projection, Query }
import ./quoting { printed }

const required = "missing: every legal answer has it"

fn sorted(rows: [Text]) -> Query<Text> { Query.of(rows).order_by(row => row) }

// The lines after the counts.
fn listed(report: Str) -> List<Text> { report.lines()[1..].map(line => copy line) }

test "a row of 60 columns prints whole, and one of 61 is shortened" {
  (a, b) = ("a".repeat(58), "b".repeat(59))
  expect listed("{sorted([a, b]).check([a])}")
    == ["   0  \"{a}\"", "+  1  \"{"b".repeat(56)}...  {required}"]
}

test "long rows are shortened in print, but not in the fields or by describe" {
  (b, d) = ("b".repeat(2000), "d".repeat(300))
  report = sorted(["a", b, "c"]).check(["a", "c", d])
  expect "{report}" == """
    illegal: 1 missing, 1 surplus, 0 misplaced. The nearest legal answer:
       0  "a"
    +  1  "bbbbbbbbbbbbbbbbbbbbbbbbbbbbbbbbbbbbbbbbbbbbbbbbbbbbbbbb...  missing: every legal answer has it
       2  "c"
    -     "dddddddddddddddddddddddddddddddddddddddddddddddddddddddd...  surplus: returned at 2, but it isn't a qualifying row
    """
  expect report.missing[0].row == b and report.surplus[0].row == d
  expect listed(report.describe(row => row)) == [
    "   0  a",
    "+  1  {b}  {required}",
    "   2  c",
    "-     {d}  surplus: returned at 2, but it isn't a qualifying row",
  ]
}

test "a wide character takes two columns, and the notes line up after the shortened rows" {
  expect listed("{Query.of(["漢".repeat(40), "x{"漢".repeat(40)}"]).check([])}")
    == ["+  0  \"{"漢".repeat(28)}...  {required}", "+  1  \"x{"漢".repeat(27)}...   {required}"]
}

test "a cut doesn't split an escape, or take a letter's accent" {
  ending = "\n{"b".repeat(10)}"
  expect printed("a".repeat(54) + ending) == "\"{"a".repeat(54)}\\n..."
  expect printed("a".repeat(55) + ending) == "\"{"a".repeat(55)}..."
  expect printed("e\u{301}".repeat(70)) == "\"{"e\u{301}".repeat(56)}..."
  expect printed("\u{a0}".repeat(10)) == "\"{`\u{a0}`.repeat(9)}..."
}

test "a character that's replaced takes a column" {
  expect printed("\u{202e}".repeat(58)) == "\"{"\u{fffd}".repeat(58)}\""
  expect printed("\u{202e}".repeat(59)) == "\"{"\u{fffd}".repeat(56)}..."
}

data Doc { id: Int, title: Text, body: Text }

test "a record is shortened, with no closing quote or bracket" {
  doc = Doc { id: 7, title: "Ties", body: "x".repeat(100) }
  expect printed(doc) == `Doc { id: 7, title: "Ties", body: "` + "{"x".repeat(22)}..."
}

fn result_text(n: Int) -> Text { "Result {n}: {"lorem ipsum ".repeat(170)}" }

test "shown values are shortened, whether they're marked, unmarked or surplus" {
  query = Projection.of(List.filled_by(100, n => n), result_text).order_by(n => n).limit(10)
  expect "{query.check(List.filled_by(10, n => result_text(n + 1)))}" == """
    illegal: 1 missing, 1 surplus, 0 misplaced. The nearest legal answer:
    +  0  "Result 0: lorem ipsum lorem ipsum lorem ipsum lorem ipsu...  missing: every legal answer has it
       1  "Result 1: lorem ipsum lorem ipsum lorem ipsum lorem ipsu...
       2  "Result 2: lorem ipsum lorem ipsum lorem ipsum lorem ipsu...
          ...
       8  "Result 8: lorem ipsum lorem ipsum lorem ipsum lorem ipsu...
       9  "Result 9: lorem ipsum lorem ipsum lorem ipsum lorem ipsu...
    -     "Result 10: lorem ipsum lorem ipsum lorem ipsum lorem ips...  surplus: returned at 9, but it's past the limit
    """
}

test "text rows print whole if shortening would hide the whitespace that they differ in" {
  long = "a".repeat(200)
  expect listed("{sorted([long, " {long}", "{long}b"]).check([" {long}", "{long} ", "{long}b"])}")
    == [
      "   0  \" {"a".repeat(55)}...",
      "+  1  \"{long}\"  {required}",
      "   2  \"{"a".repeat(56)}...",
      "-     \"{long} \"  surplus: returned at 1, but it isn't a qualifying row",
    ]
}

test "rows that differ in something else, or not at all, are shortened to look alike" {
  long = "a".repeat(200)
  expect listed("{Query.of(["{long} b", "{long} b", "{long}\tc"]).check([])}")
    == List.filled_by(3, at => "+  {at}  \"{"a".repeat(56)}...  {required}")

  docs = ["{long} ", "{long}\n"].map(body => Doc { id: 7, title: "Ties", body })
  expect listed("{Query.of(docs).check([])}").all(line => line.ends_with("a...  {required}"))
}

test "a row that isn't listed doesn't keep another one whole" {
  long = "a".repeat(200)
  rows: List<Text> = [long, "b", "c", "{long} "]
  query = Query.of(rows).order_by(row => rows.find(row) else panic("it's one of the rows"))
  expect listed("{query.check(rows[1..])}")
    == ["+  0  \"{"a".repeat(56)}...  {required}", "   1  \"b\"", "   2  \"c\"", "      ..."]
}
