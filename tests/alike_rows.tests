// Shortening never makes two different rows of a listing look alike.
import random
import ties { Projection, Query }
import ./helpers { printed }
import ./shortening_model { on_screen }

// This prints as its text, with no quotes, and doesn't show its id.
data Label { text: Text, id: Int }

Label is Shown {
  fn text(self) -> Text { @text }
}

data Page { body: Text, id: Int }

test "a long row prints whole just if it would look like another that's listed" (seed: u32) {
  var rng = random.new(seed)
  texts = similar_texts(["", "\u{200b}", "\u{e9}", "e\u{301}", " ", "  ", "\t"], edit rng)
  expect_listings(texts, edit rng)

  // A text row would escape these spaces.
  spaced = similar_texts(["", "\u{feff}", " ", "\u{a0}", "  ", "\u{3000}"], edit rng)
  for bodies in [texts, spaced] {
    expect_listings(bodies.map(body => Page { body, id: rng.below(2) }), edit rng)
    expect_listings(bodies.map(text => Label { text, id: rng.below(2) }), edit rng)
    expect_listings(bodies.map(body => (rng.below(2), body)), edit rng)
  }
}

// They start in a few ways, some of which look alike. They end before the cut, near it or past it,
// and some end just as a shortened row does.
fn similar_texts(starts: [Str], edit rng: random.Rng) -> List<Text> {
  endings = ["", "...", "... ", "aaaa", "aaab", "aaaa ", "aaaaaaaaaaaa1", "aaaaaaaaaaaa2"]
  List.filled_by(1 + rng.below(10), _ => {
    size = [10, 56, 57, 57][rng.below(4)]
    "{starts[rng.below(starts.size)]}{"a".repeat(size)}{endings[rng.below(endings.size)]}"
  })
}

// Checks one report on these as whole rows, and one on them as shown values.
fn expect_listings<Row: Key + Copy + Owned + Shown>(rows: [Row], edit rng: random.Rng) {
  var returned = rows.filter(_ => rng.below(6) > 0)
  if rng.below(2) == 0 { returned.push(rows[0]) }
  if rng.below(4) == 0 { rng.shuffle(edit returned) }

  qualifying = rows[rng.below(2)..]
  report = Query<Row>.of(qualifying).check(returned)
  var listed = List<Row>()
  _ = report.describe(row => noted(edit listed, row))
  expect "{report}" == report.describe(row => among(listed, row))

  positions = List.filled_by(qualifying.size, at => at)
  shown = Projection.of(positions, at => qualifying[at]).order_by(at => at).check(returned)
  listed.clear()
  _ = shown.describe(row => noted(edit listed, row))
  expect "{shown}" == shown.describe(row => among(listed, row))
}

fn noted<Row: Copy + Owned>(edit listed: List<Row>, row: Row) -> Text {
  listed.push(row)
  ""
}

// How a row should print among those that are listed. This compares it with each of them.
fn among<Row: Key + Copy + Owned + Shown>(listed: [Row], row: Row) -> Text {
  if listed.any(other => other != row and look(printed(other)) == look(printed(row))) {
    list = "{[row]}"
    list[1..list.size - 1]
  } else {
    printed(row)
  }
}

fn look(text: Str) -> Text {
  on_screen(text.replace("\u{200b}", "").replace("\u{feff}", "").replace("e\u{301}", "\u{e9}"))
}
