// Where a report that's printed by itself cuts a long row, and that nothing else changes.
import random
import ties { Projection, Query }
import ./printing_helpers { Doc, alphabetical, listed, printed, required }
import ./shortening_model { shortened, shortened_text }

test "a row of 60 columns prints whole, and one of 61 is shortened" {
  (a, b) = ("a".repeat(58), "b".repeat(59))
  expect listed("{alphabetical([a, b]).check([a])}")
    == ["   0  \"{a}\"", "+  1  \"{"b".repeat(56)}...  {required}"]
}

test "long rows are shortened in print, but not in the fields or by describe" {
  (b, d) = ("b".repeat(2000), "d".repeat(300))
  report = alphabetical(["a", b, "c"]).check(["a", "c", d])
  expect "{report}" == """
    illegal: 1 missing, 1 surplus, 0 misplaced. The nearest legal answer:
       0  "a"
    +  1  "bbbbbbbbbbbbbbbbbbbbbbbbbbbbbbbbbbbbbbbbbbbbbbbbbbbbbbbb...  missing: every legal answer has it
       2  "c"
    -     "dddddddddddddddddddddddddddddddddddddddddddddddddddddddd...  surplus: returned at 2, but it isn't a qualifying row
    """
  expect report.missing[0].row == b and report.surplus[0].row == d
  expect listed(report.describe(row => row)) == [
    "   0  a",
    "+  1  {b}  {required}",
    "   2  c",
    "-     {d}  surplus: returned at 2, but it isn't a qualifying row",
  ]
}

test "describe can show a long row whole, with or without its quotes" {
  long = "a".repeat(200)
  report = alphabetical(["{long}\n"]).check([])
  expect listed(report.describe(row => "{row}")) == ["+  0  {long}\u{fffd}  {required}"]
  expect listed(report.describe(row => "{[row]}")) == ["+  0  [\"{long}\\n\"]  {required}"]
}

test "a wide character takes two columns, and the notes line up after the shortened rows" {
  expect listed("{Query.of(["漢".repeat(40), "x{"漢".repeat(40)}"]).check([])}")
    == ["+  0  \"{"漢".repeat(28)}...  {required}", "+  1  \"x{"漢".repeat(27)}...   {required}"]
}

test "a cut doesn't split an escape, or take a letter's accent" {
  ending = "\n{"b".repeat(10)}"
  expect printed("a".repeat(54) + ending) == "\"{"a".repeat(54)}\\n..."
  expect printed("a".repeat(55) + ending) == "\"{"a".repeat(55)}..."
  expect printed("e\u{301}".repeat(70)) == "\"{"e\u{301}".repeat(56)}..."
  expect printed("\u{a0}".repeat(10)) == "\"{`\u{a0}`.repeat(9)}..."
}

test "a character that's replaced takes a column" {
  expect printed("\u{202e}".repeat(58)) == "\"{"\u{fffd}".repeat(58)}\""
  expect printed("\u{202e}".repeat(59)) == "\"{"\u{fffd}".repeat(56)}..."
}

test "a record is shortened, with no closing quote or bracket" {
  doc = Doc { id: 7, title: "Ties", body: "x".repeat(100) }
  expect printed(doc) == `Doc { id: 7, title: "Ties", body: "` + "{"x".repeat(22)}..."
}

fn result_text(n: Int) -> Text { "Result {n}: {"lorem ipsum ".repeat(170)}" }

test "shown values are shortened, whether they're marked, unmarked or surplus" {
  query = Projection.of(List.filled_by(100, n => n), result_text).order_by(n => n).limit(10)
  expect "{query.check(List.filled_by(10, n => result_text(n + 1)))}" == """
    illegal: 1 missing, 1 surplus, 0 misplaced. The nearest legal answer:
    +  0  "Result 0: lorem ipsum lorem ipsum lorem ipsum lorem ipsu...  missing: every legal answer has it
       1  "Result 1: lorem ipsum lorem ipsum lorem ipsum lorem ipsu...
       2  "Result 2: lorem ipsum lorem ipsum lorem ipsum lorem ipsu...
          ...
       8  "Result 8: lorem ipsum lorem ipsum lorem ipsum lorem ipsu...
       9  "Result 9: lorem ipsum lorem ipsum lorem ipsum lorem ipsu...
    -     "Result 10: lorem ipsum lorem ipsum lorem ipsum lorem ips...  surplus: returned at 9, but it's past the limit
    """
}

// These have to be escaped or replaced, join their neighbors, or look like part of an escape.
const pieces: List<Text> = [
  "a",
  "x",
  "u",
  " ",
  "...",
  "漢",
  "\n",
  "\t",
  "\"",
  "\\",
  "\u{202e}",
  "\u{200b}",
  "\u{301}",
  "\u{93f}",
  "\u{600}",
  "\u{200d}",
  "\u{fe0f}",
  "\u{2764}",
  "\u{1f468}",
  "\u{1f1f3}",
]

fn any_text(edit rng: random.Rng) -> Text {
  List.filled_by(rng.below(80), _ => pieces[rng.below(pieces.size)]).join("")
}

test "any text or record prints as the model does" (seed: u32) {
  var rng = random.new(seed)
  text = any_text(edit rng)
  expect printed(text) == shortened_text(text)
  doc = Doc { id: 7, title: "", body: text }
  expect printed(doc) == shortened("{doc}")
}

test "shortening changes nothing but the rows, and the notes line up after them" (seed: u32) {
  var rng = random.new(seed)

  // These are too varied for two to print alike when shortened. telling_apart.tests has those.
  rows = List.filled_by(2 + rng.below(15), n => "{any_text(edit rng)}{n}")
  var returned = rows.filter(_ => rng.below(8) > 0)
  if rng.below(2) == 0 { returned.insert(rng.below(returned.size + 1), rows[0]) }
  if rng.below(4) == 0 { rng.shuffle(edit returned) }

  report = Query.of(rows[rng.below(2)..]).order_by(row => row.size / 40).check(returned)
  expect "{report}" == report.describe(row => shortened_text(row))
}
