// How a row prints in a report.
import ties { Query }
import ./helpers { alphabetical, printed }
import ./shortening_model { on_screen, shortened, shortened_text }

test "a report quotes its text rows, so padding shows" {
  expect "{alphabetical(["a", "b"]).check(["a ", "b"])}" == """
    illegal: 1 missing, 1 surplus, 0 misplaced. The nearest legal answer:
    +  0  "a"   missing: every legal answer has it
       1  "b"
    -     "a "  surplus: returned at 0, but it isn't a qualifying row
    """
}

test "describe adds no quotes" {
  expect alphabetical(["a", "b"]).check(["a ", "b"]).describe(row => row) == """
    illegal: 1 missing, 1 surplus, 0 misplaced. The nearest legal answer:
    +  0  a   missing: every legal answer has it
       1  b
    -     a   surplus: returned at 0, but it isn't a qualifying row
    """
}

test "a tab and a line break print as their escapes" {
  expect "{alphabetical(["a\tb"]).check(["a\nb"])}" == """
    illegal: 1 missing, 1 surplus, 0 misplaced. The nearest legal answer:
    +  0  "a\\x09b"  missing: every legal answer has it
    -     "a\\nb"    surplus: returned at 0, but it isn't a qualifying row
    """
}

test "an empty row shows, and a row of dots doesn't look like rows left out" {
  expect "{alphabetical(["", "...", "b"]).check(["...", "b"])}" == """
    illegal: 1 missing, 0 surplus, 0 misplaced. The nearest legal answer:
    +  0  ""     missing: every legal answer has it
       1  "..."
       2  "b"
    """
}

test "the spaces and line breaks that a list leaves alone are told apart too" {
  expect printed(Text("é\u{a0}\u{3000} \u{2028}\u{2029}")) == `"é\u{a0}\u{3000} \u{2028}\u{2029}"`
  expect printed('\u{a0}') == `'\u{a0}'`

  // This line break is a control character.
  expect printed(Text("\u{85}")) == "\"\u{fffd}\""
}

test "text rows that differ in their spaces, tabs or line breaks never look alike" {
  blanks = List
    .filled_by(0x11_0000, code => code)
    .filter_map(code => Char.of(u32(code)))
    .filter(c => c.is_space())

  // The others could be taken for an escape, a closing quote or rows left out.
  others: List<Text> = ["", "a", `\`, "n", "x09", `u{a0}`, `u{2028}`, `"`, "..."]
  pieces = blanks.map(c => "{c}") + others
  var seen = Map<Text, Text>()
  for row in pieces.flat_map(first => pieces.map(second => "{first}{second}")) {
    expect seen.get_or_insert(on_screen(printed(row)), row) == row
  }
}

test "text with only ASCII's blanks prints as it does inside a list" (text: Text) {
  row = text.char_list().filter(c => Int(c) < 128 or not c.is_space()).map(c => "{c}").join("")
  expect printed(row) == shortened_text(row)
}

data Pair { name: Text, score: Int? }
data Nickname { name: Text }

Nickname is Shown {
  fn text(self) -> Text { "\"{@name}\"" }
}

test "numbers, records and types that choose their text print as that text" (text: Text, n: Int) {
  name = "{text}{each("", "\t", "\u{a0}", "\u{2028}")}"
  expect printed(n) == "{n}"
  pair = Pair { name, score: n }
  expect printed(pair) == shortened("{pair}")
  expect printed(Nickname { name }) == shortened("\"{name}\"")
}
