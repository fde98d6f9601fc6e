// Prints reports of 100,000 long text rows.
import ties { Query }

const size = 100_000
const note = "  missing: every legal answer has it"

fn main() {
  filler = "x".repeat(200)
  numbered = List.filled_by(size, n => "{n}:{filler}")
  check("different starts", numbered, row => "\"{row[..56]}...")
  check("copies of one row", List.filled(size, filler), row => "\"{row[..56]}...")

  // These would all print alike when shortened, so they mustn't be compared in pairs.
  check("the same start", List.filled_by(size, n => "{filler}{n}"), row => "\"{row}\"")

  // Only their spaces tell these apart, so they're printed whole.
  spaced =
    List.filled_by(size, n => filler + n.to_radix(2, 17).replace("0", "x ").replace("1", " x"))
  check("the same but for spaces", spaced, row => "\"{row}\"")
}

// Nothing is returned, so every row has to be listed as missing.
fn check(name: Str, rows: [Text], expected: fn(Str) -> Text) {
  start = Clock.monotonic()
  report = Query.of(rows).check([])
  listing = "{report}"
  Console.print("{name}: a report of {listing.size} bytes in {Clock.monotonic() - start}")

  lines = listing.lines()
  if lines.size != size + 1 { panic("the listing has {lines.size} lines") }
  for at, row in report.nearest {
    line = lines[at + 1]
    if line != "+  {"{at}".pad_start(5)}  {expected(row)}{note}" { panic("wrong line: {line}") }
  }
}
