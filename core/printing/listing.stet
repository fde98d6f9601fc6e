// How a report prints. A row becomes a line of the listing in these steps:
//
// 1. `lines` lists it if it's marked, or is near a mark or a surplus row's gap. A marked row gets a
//    sign and a note (notes.stet).
// 2. Its text is what a list would print for it (row_texts.stet), or what `describe` is told to
//    print. `lines` replaces any control characters in that.
// 3. Unless it's for `describe`, `shorten_rows` cuts that text if it's too wide (shortening.stet)
//    and wouldn't then print like a different row's.
// 4. `align` puts the sign, the position, the text and the note in columns.
//
// All of this is only tested, apart from the claims in shortening.stet.

part of reports

import printf
import unicode
import ./notes { Mark, Whereabouts }
import ./row_texts { Wraps }
import ./shortening

// `text` is what's printed for the row. A line with no row stands for those that are left out.
data Line<Row> { sign: Text = " ", at: Text = "", row: read Row?, text: Text, note: Text = "" }

// A report prints if its rows would inside a list.
pub Report<Row: Equal, Where: Whereabouts + Wraps<Row> of Shown> is Shown {
  fn text(self) -> Text {
    if @is_legal { return "legal" }

    var lines = @lines(row => row_texts.text(Where.wrap(row)))
    shorten_rows(edit lines, row => row_texts.is_text(Where.wrap(row)))
    @listing(lines)
  }
}

// The verdict, and for illegal rows, the nearest answer with its marks and then the surplus rows.
// Long runs of unmarked rows are left out, but all that `show` gives is printed, however long.
pub fn Report.describe<Row, Where: Whereabouts>(self, show: fn(Row) -> Text) -> Text {
  if @is_legal { "legal" } else { @listing(@lines(show)) }
}

fn Report.listing(self, lines: [Line<Row>]) -> Text {
  counts = "{@missing.size} missing, {@surplus.size} surplus, {@misplaced.size} misplaced"
  "illegal: {counts}. The nearest legal answer:\n{align(lines)}"
}

// How many rows are listed on each side of a marked one, or of a surplus row's gap.
const context = 2

// The lines that are listed, with what `show` gives as each row's text.
fn Report.lines<Row, Where: Whereabouts>(self, show: fn(Row) -> Text) -> List<Line<Row>> {
  var marks = Map<Size, Mark>()
  for it in @missing { marks[it.nearest_at] = notes.missing(it.is_required) }
  for it in @misplaced {
    marks[it.nearest_at] = notes.misplaced(it.returned_at, it.places.choice())
  }

  gaps = @surplus_gaps(marks)
  var lines = List<Line<Row>>(), is_skipping = false
  for at, row in @nearest {
    is_listed = (any near in max(at - context, 0)..=at + context { marks.has(near) })
      or (any near in max(at + 1 - context, 0)..=at + context { gaps.has(near) })
    if marks.get(at) is some(mark) {
      lines.push(Line { sign: mark.sign, at: "{at}", row, text: show(row), note: mark.note })
    } else if is_listed {
      lines.push(Line { at: "{at}", row, text: show(row) })
    } else if not is_skipping {
      lines.push(Line { row: none, text: "..." })
    }

    is_skipping = not is_listed
  }

  for it in @surplus {
    mark = notes.surplus(it.returned_at, it.reason)
    lines.push(Line { sign: mark.sign, row: it.row, text: show(it.row), note: mark.note })
  }

  for edit line in lines { line.text = printf.replace_control_chars(line.text) }
  lines
}

// The gaps in the nearest answer that have a surplus row, where gap n has n rows before it. A
// surplus row's gap is just after the last unmarked row that was returned before it, or at the
// start if there's none.
fn Report.surplus_gaps(self, marks: Map<Size, Mark>) -> Set<Size> {
  surplus = Set.of(@surplus.map(it => it.returned_at))
  misplaced = Set.of(@misplaced.map(it => it.returned_at))

  // The unmarked rows are the same on both sides, so this walks the two in step.
  var gaps = Set<Size>(), returned_at = 0
  for gap in 0..=@nearest.size {
    if gap > 0 and marks.has(gap - 1) { continue }
    while surplus.has(returned_at) or misplaced.has(returned_at) {
      if surplus.has(returned_at) { gaps.add(gap) }
      returned_at += 1
    }

    returned_at += 1
  }

  gaps
}

// Shortens each row that's too wide, unless it would then print like a different one. A tester
// would be told that a row is missing, and that what seems the same row is surplus.
fn shorten_rows<Row: Equal>(edit lines: List<Line<Row>>, is_text: fn(Row) -> Bool) {
  if not lines.any(line => shortening.is_too_wide(line.text)) { return }

  // A narrow row counts too, since its own text may end in "...".
  var alike = Map<Text, List<(Size, Text)>>()
  for at, line in lines {
    row = line.row else continue
    short = shortening.shorten(line.text, has_escapes: line.text.has('\\') and is_text(row))
    alike.get_or_insert(shortening.appearance(short), []).push((at, short))
  }

  for _, rows in alike {
    if rows.any(((at, _)) => lines[at].row != lines[rows[0].0].row) { continue }
    for (at, short) in rows { lines[at].text = short }
  }
}

// A wider row just pushes its own note to the right. If the notes all lined up after it, every line
// would be as long as the longest row.
const widest_aligned_row = 120

fn align<Row>(lines: [Line<Row>]) -> Text {
  var at_width = 0, row_width = 0
  for line in lines {
    at_width = max(at_width, line.at.size)
    width = unicode.display_width(line.text)
    if width <= widest_aligned_row { row_width = max(row_width, width) }
  }

  var listing = ""
  for line in lines {
    if not listing.is_empty() { listing.push('\n') }
    row = unicode.pad_end(line.text, row_width)
    listing.add("{line.sign}  {line.at.pad_start(at_width)}  {row}  {line.note}".trim_end())
  }

  listing
}
