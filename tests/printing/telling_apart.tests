// A reader can tell different rows apart: whitespace is escaped, and a long row prints whole if
// shortening would make it print like another.
import random
import ties { Projection, Query }
import ./printing_helpers { Doc, alphabetical, listed, printed, required }
import ./shortening_model { on_screen }

test "text rows that differ in their spaces, tabs or line breaks never print alike" {
  blanks = List
    .filled_by(0x11_0000, code => code)
    .filter_map(code => Char.of(u32(code)))
    .filter(c => c.is_space())

  // The others could be taken for an escape, a closing quote or rows left out.
  others: List<Text> = ["", "a", `\`, "n", "x09", `u{a0}`, `u{2028}`, `"`, "..."]
  pieces = blanks.map(c => "{c}") + others
  var seen = Map<Text, Text>()
  for row in pieces.flat_map(first => pieces.map(second => "{first}{second}")) {
    expect seen.get_or_insert(on_screen(printed(row)), row) == row
  }
}

test "long text rows that differ in their spaces, tabs or line breaks never print alike" {
  blanks: List<Text> = ["", " ", "  ", "\t", "\n", "\r\n", "\u{85}", "\u{a0}", "\u{2028}"]

  // They differ before the cut, at it, after it or at the very end.
  at = each(0, 48, 49, 50, 51, 52, 53, 54, 55, 56, 57, 58, 69, 70)
  rows = blanks.map(blank => "{"a".repeat(at)}{blank}{"a".repeat(70 - at)}")
  lines = listed("{Query.of(rows).check([])}")
  seen = Set.of(lines.map(line => on_screen(line.trim_suffix(required)[6..])))
  expect seen.size == rows.size
}

test "text rows print whole if shortening would hide the whitespace that they differ in" {
  long = "a".repeat(200)
  expect listed(
    "{alphabetical([long, " {long}", "{long}b"]).check([" {long}", "{long} ", "{long}b"])}"
  )
    == [
      "   0  \" {"a".repeat(55)}...",
      "+  1  \"{long}\"  {required}",
      "   2  \"{long}b\"",
      "-     \"{long} \"  surplus: returned at 1, but it isn't a qualifying row",
    ]
}

data Hit { id: Int, title: Text, city: Text, score: Int }

test "records print whole if shortening would hide the column that they differ in" {
  hits = [7, 8].map(id => Hit { id, title: "Query results with ties", city: "Oslo", score: 9 })
  report = Query.of(hits).order_by(hit => hit.id).check([Hit { ..hits[0], score: 8 }, hits[1]])
  expect "{report}" == """
    illegal: 1 missing, 1 surplus, 0 misplaced. The nearest legal answer:
    +  0  Hit \{ id: 7, title: "Query results with ties", city: "Oslo", score: 9 }  missing: every legal answer has it
       1  Hit \{ id: 8, title: "Query results with ties", city: "Osl...
    -     Hit \{ id: 7, title: "Query results with ties", city: "Oslo", score: 8 }  surplus: returned at 0, but it isn't a qualifying row
    """
}

test "optionals that would print alike when shortened print whole" {
  rows: List<Text?> = ["{"a".repeat(70)}1", "{"a".repeat(70)}2"]
  expect "{Query.of(rows).check([])}".lines()[1..].all(line => line.contains("\")  missing"))
}

fn url(n: Int) -> Text {
  "https://docs.example.org/reference/queries/sorting-and-limits/section-{n}"
}

test "URLs under one long path print whole, marked or not, but copies of one don't" {
  expect listed("{alphabetical([url(1), url(2)]).check([url(2), url(1)])}")
    == ["~  0  \"{url(1)}\"  misplaced: returned out of order at 1", "   1  \"{url(2)}\""]

  short = "\"{url(1)[..56]}..."
  expect listed("{alphabetical([url(1)]).check([url(1), url(1)])}") == [
    "   0  {short}",
    "-     {short}  surplus: returned at 1, but it was returned more times than it qualifies",
  ]
}

test "a row's copies print whole too, if it would print like another row" {
  long = "a".repeat(200)
  expect listed("{Query.of(["{long} b", "{long} b", "{long}\tc"]).check([])}") == [
    "+  0  \"{long} b\"  {required}",
    "+  1  \"{long} b\"  {required}",
    "+  2  \"{long}\\x09c\"  {required}",
  ]

  docs = ["{long} ", "{long}\n"].map(body => Doc { id: 7, title: "Ties", body })
  expect listed("{Query.of(docs).check([])}")
    == List.filled_by(2, at => "+  {at}  {docs[at]}  {required}")
}

test "copies of one long optional are shortened" {
  row: Text? = "a".repeat(70)
  short = "some(\"{"a".repeat(51)}..."
  expect "{Query.of([row]).check([row, row])}" == """
    illegal: 0 missing, 1 surplus, 0 misplaced. The nearest legal answer:
       0  {short}
    -     {short}  surplus: returned at 1, but it was returned more times than it qualifies
    """
}

test "a row that isn't listed doesn't keep another one whole" {
  long = "a".repeat(200)
  rows: List<Text> = [long, "b", "c", "{long} "]
  query = Query.of(rows).order_by(row => rows.find(row) else panic("it's one of the rows"))
  expect listed("{query.check(rows[1..])}")
    == ["+  0  \"{"a".repeat(56)}...  {required}", "   1  \"b\"", "   2  \"c\"", "      ..."]
}

test "an invisible character before the cut doesn't tell two rows apart" {
  start = "a".repeat(56)
  lines = listed("{Query.of(["{start}\u{200b}\tbcde", "{start} \u{200b}bcde"]).check([])}")
  expect lines.size == 2 and lines.all(line => line.contains("bcde\""))
}

// This prints as its text, with no quotes, and doesn't show its id.
data Label { text: Text, id: Int }

Label is Shown {
  fn text(self) -> Text { @text }
}

data Page { body: Text, id: Int }

test "a long row prints whole just if it would print like another that's listed" (seed: u32) {
  var rng = random.new(seed)
  texts = similar_texts(["", "\u{200b}", "\u{e9}", "e\u{301}", " ", "  ", "\t"], edit rng)
  expect_listings(texts, edit rng)

  // A text row would escape these spaces.
  spaced = similar_texts(["", "\u{feff}", " ", "\u{a0}", "  ", "\u{3000}"], edit rng)
  for bodies in [texts, spaced] {
    expect_listings(bodies.map(body => Page { body, id: rng.below(2) }), edit rng)
    expect_listings(bodies.map(text => Label { text, id: rng.below(2) }), edit rng)
    expect_listings(bodies.map(body => (rng.below(2), body)), edit rng)
  }
}

// They start in a few ways, some of which print alike. They end before the cut, near it or past it,
// and some end just as a shortened row does.
fn similar_texts(starts: [Str], edit rng: random.Rng) -> List<Text> {
  endings = ["", "...", "... ", "aaaa", "aaab", "aaaa ", "aaaaaaaaaaaa1", "aaaaaaaaaaaa2"]
  List.filled_by(1 + rng.below(10), _ => {
    size = [10, 56, 57, 57][rng.below(4)]
    "{starts[rng.below(starts.size)]}{"a".repeat(size)}{endings[rng.below(endings.size)]}"
  })
}

// Checks one report on these as whole rows, and one on them as shown values.
fn expect_listings<Row: Key + Copy + Owned + Shown>(rows: [Row], edit rng: random.Rng) {
  var returned = rows.filter(_ => rng.below(6) > 0)
  if rng.below(2) == 0 { returned.push(rows[0]) }
  if rng.below(4) == 0 { rng.shuffle(edit returned) }

  qualifying = rows[rng.below(2)..]
  report = Query<Row>.of(qualifying).check(returned)
  var listed = List<Row>()
  _ = report.describe(row => noted(edit listed, row))
  expect "{report}" == report.describe(row => among(listed, row))

  positions = List.filled_by(qualifying.size, at => at)
  shown = Projection.of(positions, at => qualifying[at]).order_by(at => at).check(returned)
  listed.clear()
  _ = shown.describe(row => noted(edit listed, row))
  expect "{shown}" == shown.describe(row => among(listed, row))
}

fn noted<Row: Copy + Owned>(edit listed: List<Row>, row: Row) -> Text {
  listed.push(row)
  ""
}

// How a row should print among those that are listed. This compares it with each of them.
fn among<Row: Key + Copy + Owned + Shown>(listed: [Row], row: Row) -> Text {
  if listed.any(other => other != row and look(printed(other)) == look(printed(row))) {
    list = "{[row]}"
    list[1..list.size - 1]
  } else {
    printed(row)
  }
}

fn look(text: Str) -> Text {
  on_screen(text.replace("\u{200b}", "").replace("\u{feff}", "").replace("e\u{301}", "\u{e9}"))
}
