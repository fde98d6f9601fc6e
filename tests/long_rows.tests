// How a report that's printed by itself shortens its long rows.
import random
import ties { Projection, Query }
import ./helpers { alphabetical, listed, printed }
import ./shortening_model { on_screen, shortened, shortened_text }

const required = "missing: every legal answer has it"

test "a row of 60 columns prints whole, and one of 61 is shortened" {
  (a, b) = ("a".repeat(58), "b".repeat(59))
  expect listed("{alphabetical([a, b]).check([a])}")
    == ["   0  \"{a}\"", "+  1  \"{"b".repeat(56)}...  {required}"]
}

test "long rows are shortened in print, but not in the fields or by describe" {
  (b, d) = ("b".repeat(2000), "d".repeat(300))
  report = alphabetical(["a", b, "c"]).check(["a", "c", d])
  expect "{report}" == """
    illegal: 1 missing, 1 surplus, 0 misplaced. The nearest legal answer:
       0  "a"
    +  1  "bbbbbbbbbbbbbbbbbbbbbbbbbbbbbbbbbbbbbbbbbbbbbbbbbbbbbbbb...  missing: every legal answer has it
       2  "c"
    -     "dddddddddddddddddddddddddddddddddddddddddddddddddddddddd...  surplus: returned at 2, but it isn't a qualifying row
    """
  expect report.missing[0].row == b and report.surplus[0].row == d
  expect listed(report.describe(row => row)) == [
    "   0  a",
    "+  1  {b}  {required}",
    "   2  c",
    "-     {d}  surplus: returned at 2, but it isn't a qualifying row",
  ]
}

test "describe can show a long row whole, with or without its quotes" {
  long = "a".repeat(200)
  report = alphabetical(["{long}\n"]).check([])
  expect listed(report.describe(row => "{row}")) == ["+  0  {long}\u{fffd}  {required}"]
  expect listed(report.describe(row => "{[row]}")) == ["+  0  [\"{long}\\n\"]  {required}"]
}

test "a wide character takes two columns, and the notes line up after the shortened rows" {
  expect listed("{Query.of(["漢".repeat(40), "x{"漢".repeat(40)}"]).check([])}")
    == ["+  0  \"{"漢".repeat(28)}...  {required}", "+  1  \"x{"漢".repeat(27)}...   {required}"]
}

test "a cut doesn't split an escape, or take a letter's accent" {
  ending = "\n{"b".repeat(10)}"
  expect printed("a".repeat(54) + ending) == "\"{"a".repeat(54)}\\n..."
  expect printed("a".repeat(55) + ending) == "\"{"a".repeat(55)}..."
  expect printed("e\u{301}".repeat(70)) == "\"{"e\u{301}".repeat(56)}..."
  expect printed("\u{a0}".repeat(10)) == "\"{`\u{a0}`.repeat(9)}..."
}

test "a character that's replaced takes a column" {
  expect printed("\u{202e}".repeat(58)) == "\"{"\u{fffd}".repeat(58)}\""
  expect printed("\u{202e}".repeat(59)) == "\"{"\u{fffd}".repeat(56)}..."
}

data Doc { id: Int, title: Text, body: Text }

test "a record is shortened, with no closing quote or bracket" {
  doc = Doc { id: 7, title: "Ties", body: "x".repeat(100) }
  expect printed(doc) == `Doc { id: 7, title: "Ties", body: "` + "{"x".repeat(22)}..."
}

fn result_text(n: Int) -> Text { "Result {n}: {"lorem ipsum ".repeat(170)}" }

test "shown values are shortened, whether they're marked, unmarked or surplus" {
  query = Projection.of(List.filled_by(100, n => n), result_text).order_by(n => n).limit(10)
  expect "{query.check(List.filled_by(10, n => result_text(n + 1)))}" == """
    illegal: 1 missing, 1 surplus, 0 misplaced. The nearest legal answer:
    +  0  "Result 0: lorem ipsum lorem ipsum lorem ipsum lorem ipsu...  missing: every legal answer has it
       1  "Result 1: lorem ipsum lorem ipsum lorem ipsum lorem ipsu...
       2  "Result 2: lorem ipsum lorem ipsum lorem ipsum lorem ipsu...
          ...
       8  "Result 8: lorem ipsum lorem ipsum lorem ipsum lorem ipsu...
       9  "Result 9: lorem ipsum lorem ipsum lorem ipsum lorem ipsu...
    -     "Result 10: lorem ipsum lorem ipsum lorem ipsum lorem ips...  surplus: returned at 9, but it's past the limit
    """
}

test "text rows print whole if shortening would hide the whitespace that they differ in" {
  long = "a".repeat(200)
  expect listed(
    "{alphabetical([long, " {long}", "{long}b"]).check([" {long}", "{long} ", "{long}b"])}"
  )
    == [
      "   0  \" {"a".repeat(55)}...",
      "+  1  \"{long}\"  {required}",
      "   2  \"{long}b\"",
      "-     \"{long} \"  surplus: returned at 1, but it isn't a qualifying row",
    ]
}

data Hit { id: Int, title: Text, city: Text, score: Int }

test "records print whole if shortening would hide the column that they differ in" {
  hits = [7, 8].map(id => Hit { id, title: "Query results with ties", city: "Oslo", score: 9 })
  report = Query.of(hits).order_by(hit => hit.id).check([Hit { ..hits[0], score: 8 }, hits[1]])
  expect "{report}" == """
    illegal: 1 missing, 1 surplus, 0 misplaced. The nearest legal answer:
    +  0  Hit \{ id: 7, title: "Query results with ties", city: "Oslo", score: 9 }  missing: every legal answer has it
       1  Hit \{ id: 8, title: "Query results with ties", city: "Osl...
    -     Hit \{ id: 7, title: "Query results with ties", city: "Oslo", score: 8 }  surplus: returned at 0, but it isn't a qualifying row
    """
}

fn url(n: Int) -> Text {
  "https://docs.example.org/reference/queries/sorting-and-limits/section-{n}"
}

test "URLs under one long path print whole, marked or not, but copies of one don't" {
  expect listed("{alphabetical([url(1), url(2)]).check([url(2), url(1)])}")
    == ["~  0  \"{url(1)}\"  misplaced: returned out of order at 1", "   1  \"{url(2)}\""]

  short = "\"{url(1)[..56]}..."
  expect listed("{alphabetical([url(1)]).check([url(1), url(1)])}") == [
    "   0  {short}",
    "-     {short}  surplus: returned at 1, but it was returned more times than it qualifies",
  ]
}

test "a row's copies print whole too, if it would look like another row" {
  long = "a".repeat(200)
  expect listed("{Query.of(["{long} b", "{long} b", "{long}\tc"]).check([])}") == [
    "+  0  \"{long} b\"  {required}",
    "+  1  \"{long} b\"  {required}",
    "+  2  \"{long}\\x09c\"  {required}",
  ]

  docs = ["{long} ", "{long}\n"].map(body => Doc { id: 7, title: "Ties", body })
  expect listed("{Query.of(docs).check([])}")
    == List.filled_by(2, at => "+  {at}  {docs[at]}  {required}")
}

test "a row that isn't listed doesn't keep another one whole" {
  long = "a".repeat(200)
  rows: List<Text> = [long, "b", "c", "{long} "]
  query = Query.of(rows).order_by(row => rows.find(row) else panic("it's one of the rows"))
  expect listed("{query.check(rows[1..])}")
    == ["+  0  \"{"a".repeat(56)}...  {required}", "   1  \"b\"", "   2  \"c\"", "      ..."]
}

test "long text rows that differ in their spaces, tabs or line breaks never look alike" {
  blanks: List<Text> = ["", " ", "  ", "\t", "\n", "\r\n", "\u{85}", "\u{a0}", "\u{2028}"]

  // They differ before the cut, at it, after it or at the very end.
  at = each(0, 48, 49, 50, 51, 52, 53, 54, 55, 56, 57, 58, 69, 70)
  rows = blanks.map(blank => "{"a".repeat(at)}{blank}{"a".repeat(70 - at)}")
  lines = listed("{Query.of(rows).check([])}")
  seen = Set.of(lines.map(line => on_screen(line.trim_suffix(required)[6..])))
  expect seen.size == rows.size
}

test "an invisible character before the cut doesn't tell two rows apart" {
  start = "a".repeat(56)
  lines = listed("{Query.of(["{start}\u{200b}\tbcde", "{start} \u{200b}bcde"]).check([])}")
  expect lines.size == 2 and lines.all(line => line.contains("bcde\""))
}

// These have to be escaped or replaced, join their neighbors, or look like part of an escape.
const pieces: List<Text> = [
  "a",
  "x",
  "u",
  " ",
  "...",
  "漢",
  "\n",
  "\t",
  "\"",
  "\\",
  "\u{202e}",
  "\u{200b}",
  "\u{301}",
  "\u{93f}",
  "\u{600}",
  "\u{200d}",
  "\u{fe0f}",
  "\u{2764}",
  "\u{1f468}",
  "\u{1f1f3}",
]

fn any_text(edit rng: random.Rng) -> Text {
  List.filled_by(rng.below(80), _ => pieces[rng.below(pieces.size)]).join("")
}

test "any text or record prints as the model does" (seed: u32) {
  var rng = random.new(seed)
  text = any_text(edit rng)
  expect printed(text) == shortened_text(text)
  doc = Doc { id: 7, title: "", body: text }
  expect printed(doc) == shortened("{doc}")
}

test "shortening changes nothing but the rows, and the notes line up after them" (seed: u32) {
  var rng = random.new(seed)

  // These are too varied for two to look alike when shortened. alike_rows.tests has those.
  rows = List.filled_by(2 + rng.below(15), n => "{any_text(edit rng)}{n}")
  var returned = rows.filter(_ => rng.below(8) > 0)
  if rng.below(2) == 0 { returned.insert(rng.below(returned.size + 1), rows[0]) }
  if rng.below(4) == 0 { rng.shuffle(edit returned) }

  report = Query.of(rows[rng.below(2)..]).order_by(row => row.size / 40).check(returned)
  expect "{report}" == report.describe(row => shortened_text(row))
}
