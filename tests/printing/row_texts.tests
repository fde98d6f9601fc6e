// How a row of each type prints in a report.
import ties { Projection, Query }
import ./printing_helpers { alphabetical, printed }
import ./shortening_model { shortened, shortened_text }

test "a report quotes its text rows, so padding shows" {
  expect "{alphabetical(["a", "b"]).check(["a ", "b"])}" == """
    illegal: 1 missing, 1 surplus, 0 misplaced. The nearest legal answer:
    +  0  "a"   missing: every legal answer has it
       1  "b"
    -     "a "  surplus: returned at 0, but it isn't a qualifying row
    """
}

test "describe adds no quotes" {
  expect alphabetical(["a", "b"]).check(["a ", "b"]).describe(row => row) == """
    illegal: 1 missing, 1 surplus, 0 misplaced. The nearest legal answer:
    +  0  a   missing: every legal answer has it
       1  b
    -     a   surplus: returned at 0, but it isn't a qualifying row
    """
}

test "a tab and a line break print as their escapes" {
  expect "{alphabetical(["a\tb"]).check(["a\nb"])}" == """
    illegal: 1 missing, 1 surplus, 0 misplaced. The nearest legal answer:
    +  0  "a\\x09b"  missing: every legal answer has it
    -     "a\\nb"    surplus: returned at 0, but it isn't a qualifying row
    """
}

test "an empty row shows, and a row of dots doesn't look like rows left out" {
  expect "{alphabetical(["", "...", "b"]).check(["...", "b"])}" == """
    illegal: 1 missing, 0 surplus, 0 misplaced. The nearest legal answer:
    +  0  ""     missing: every legal answer has it
       1  "..."
       2  "b"
    """
}

test "the spaces and line breaks that a list leaves alone are told apart too" {
  expect printed(Text("é\u{a0}\u{3000} \u{2028}\u{2029}")) == `"é\u{a0}\u{3000} \u{2028}\u{2029}"`
  expect printed('\u{a0}') == `'\u{a0}'`

  // This line break is a control character.
  expect printed(Text("\u{85}")) == "\"\u{fffd}\""
}

test "text with only ASCII's blanks prints as it does inside a list" (text: Text) {
  row = text.char_list().filter(c => Int(c) < 128 or not c.is_space()).map(c => "{c}").join("")
  expect printed(row) == shortened_text(row)
}

data Pair { name: Text, score: Int? }
data Nickname { name: Text }

Nickname is Shown {
  fn text(self) -> Text { "\"{@name}\"" }
}

test "numbers, records and types that choose their text print as that text" (text: Text, n: Int) {
  name = "{text}{each("", "\t", "\u{a0}", "\u{2028}")}"
  expect printed(n) == "{n}"
  pair = Pair { name, score: n }
  expect printed(pair) == shortened("{pair}")
  expect printed(Nickname { name }) == shortened("\"{name}\"")
}

// Stet only prints optionals and bytes inside something else, but a report on them prints too.

data Person { city: Text?, score: Int }

test "a report on a nullable column prints" {
  people = [
    Person { city: "Oslo", score: 9 },
    Person { city: none, score: 8 },
    Person { city: "Lima", score: 7 },
  ]
  query = Projection.of(people, person => person.city).order_by(person => person.score, :descending)
  expect "{query.check(["Oslo", none, "Lima"])}" == "legal"
  expect "{query.check(["Oslo", "Lima"])}" == """
    illegal: 1 missing, 0 surplus, 0 misplaced. The nearest legal answer:
       0  some("Oslo")
    +  1  none          missing: every legal answer has it
       2  some("Lima")
    """
}

test "a report on a binary column prints" {
  rows: List<List<u8>> = [[1, 2], [3]]
  expect "{Query.of(rows).order_by(row => row).check(rows[1..])}" == """
    illegal: 1 missing, 0 surplus, 0 misplaced. The nearest legal answer:
    +  0  [1, 2]  missing: every legal answer has it
       1  [3]
    """
}

test "any optional or bytes print as inside a list, and are shortened like a record" (
  text: Text?,
  number: Int?,
  bytes: List<u8>,
  digest: [u8; 20],
  blob: List<u8>?,
  byte: u8,
) {
  long = text.map(it => "{it}\u{a0}\t".repeat(12))
  expect_as_listed("{Query.of([text]).check([])}", "{[text]}")
  expect_as_listed("{Query.of([long]).check([])}", "{[long]}")
  expect_as_listed("{Query.of([number]).check([])}", "{[number]}")
  expect_as_listed("{Query.of([some(number)]).check([])}", "{[some(number)]}")
  expect_as_listed("{Query<List<u8>>.of([bytes]).check([])}", "{[bytes]}")
  expect_as_listed("{Query.of([digest]).check([])}", "{[digest]}")
  expect_as_listed("{Projection.of([0], _ => blob).check([])}", "{[blob]}")

  // A byte is Shown, though a list of one isn't.
  expect_as_listed("{Query.of([byte]).check([])}", "[{byte}]")
}

// The report has one row, which is the only item of the list.
fn expect_as_listed(report: Str, list: Str) {
  row = shortened(list[1..list.size - 1])
  expect report.lines()[1] == "+  0  {row}  missing: every legal answer has it"
}
