// The result of a check, in terms of the caller's own rows. All positions count from 0.

part proofs/marks

import printf
import unicode
import ./layout { Layout, Places }
import ./nearest { Pick, Reason, Repair }
import ./place_sets { PlaceSet }
import ./row_texts { Wraps }
import ./shortening

// `nearest` is a legal answer with the fewest missing and surplus rows, and among those, the fewest
// misplaced ones. If the returned rows are legal, it's the same as them and nothing is marked.
//
// A Projection's report has shown values as its rows, and a PlaceSet for each misplaced one. It may
// have more of those than the fewest, if some look-alikes differ in rank or group.
pub data Report<Row, Where = Places> {
  is_legal: Bool,
  missing: List<Missing<Row>>,
  surplus: List<Surplus<Row>>,
  misplaced: List<Misplaced<Row, Where>>,
  // This comes last so that a failed test, which prints the fields in order, shows the marks first.
  nearest: List<Row>,
}

// A row of the nearest answer that wasn't returned. Unless it's required, a row that ties with it
// could have filled the gap instead.
pub data Missing<Row> { row: Row, nearest_at: Size, is_required: Bool }

// A returned row that the nearest answer has no place for.
pub data Surplus<Row> { row: Row, returned_at: Size, reason: Reason }

// A returned row that belongs in the answer, but is out of order with the unmarked rows. It may
// stand at any of `places`.
pub data Misplaced<Row, Where = Places> {
  row: Row,
  returned_at: Size,
  nearest_at: Size,
  places: Where,
}

// `distinct` has the row for each id.
pub fn build<Row: Copy + Owned>(
  is_legal: Bool,
  repair: Repair,
  layout: Layout,
  distinct: [Row],
  returned: [Row],
) -> Report<Row> {
  claim result.is_legal == is_legal and shows(result, repair, layout, distinct, returned)

  var missing = List<Missing<Row>>(), misplaced = List<Misplaced<Row>>()
  for nearest_at, pick in repair.answer {
    invariant are_marks_of(missing, misplaced, repair.answer[..nearest_at], layout, distinct)

    row = distinct[pick.id]
    match pick.origin {
      :kept(_) => {}
      :missing(is_required) => missing.push(Missing { row, nearest_at, is_required })
      :misplaced(returned_at) => {
        places = layout.tie_of(pick.id).places
        misplaced.push(Misplaced { row, returned_at, nearest_at, places })
      }
    }
  }

  surplus = repair.rejects.map(reject => {
    Surplus { row: returned[reject.at], returned_at: reject.at, reason: reject.reason }
  })

  nearest_rows = repair.answer.map(pick => distinct[pick.id])
  Report { is_legal, missing, surplus, misplaced, nearest: nearest_rows }
}

// The marks are the whole difference between the returned rows and `nearest`. Each is on the row
// that it names, no row has two, and the unmarked rows are the same on both sides.
pub spec fn Report.marks_difference(self, returned: [Row]) -> Bool {
  (every it in @missing { is_at(@nearest, it.nearest_at, it.row) })
    and (every it in @surplus { is_at(returned, it.returned_at, it.row) })
    and (every it in @misplaced {
      is_at(returned, it.returned_at, it.row) and is_at(@nearest, it.nearest_at, it.row)
    })
    and has_no_repeats(@taken_out())
    and has_no_repeats(@put_in())
    and identical(unmarked(returned, @taken_out()), unmarked(@nearest, @put_in()))
}

// It has no more missing or surplus rows, and if it has as many, no more misplaced ones.
pub spec fn Report.is_as_near_as(self, other: Report<Row>) -> Bool {
  @missing.size <= other.missing.size
    and @surplus.size <= other.surplus.size
    and @surplus.size + @misplaced.size <= other.surplus.size + other.misplaced.size
}

pub spec fn Report.taken_out(self) -> [Size] {
  @misplaced.map(it => it.returned_at) + @surplus.map(it => it.returned_at)
}

pub spec fn Report.put_in(self) -> [Size] {
  @misplaced.map(it => it.nearest_at) + @missing.map(it => it.nearest_at)
}

pub spec fn unmarked<T: Exact>(rows: [T], marks: [Size]) -> [T] {
  if rows.size == 0 { return [] }
  last = rows.size - 1
  unmarked(rows[..last], marks) + if any at in marks { at == last } { [] } else { [rows[last]] }
}

spec fn is_at<T: Exact>(rows: [T], at: Size, row: T) -> Bool {
  at < rows.size and identical(rows[at], row)
}

spec fn has_no_repeats(marks: [Size]) -> Bool {
  every at in marks { marks.count_of(at) == 1 }
}

// A report prints if its rows would inside a list.
pub Report<Row: Equal, Where: Whereabouts + Wraps<Row> of Shown> is Shown {
  fn text(self) -> Text {
    if @is_legal { return "legal" }

    var lines = @lines(row => row_texts.text(Where.wrap(row)))
    shorten_rows(edit lines, row => row_texts.is_text(Where.wrap(row)))
    @listing(lines)
  }
}

// Shortens each row that's too wide, unless it would then look like a different one. A tester would
// be told that a row is missing, and that what seems the same row is surplus.
fn shorten_rows<Row: Equal>(edit lines: List<Line<Row>>, is_text: fn(Row) -> Bool) {
  if not lines.any(line => shortening.is_too_wide(line.text)) { return }

  // A narrow row counts too, since its own text may end in "...".
  var alike = Map<Text, List<(Size, Text)>>()
  for at, line in lines {
    row = line.row else continue
    short = shortening.shorten(line.text, has_escapes: line.text.has('\\') and is_text(row))
    alike.get_or_insert(shortening.appearance(short), []).push((at, short))
  }

  for _, rows in alike {
    if rows.any(((at, _)) => lines[at].row != lines[rows[0].0].row) { continue }
    for (at, short) in rows { lines[at].text = short }
  }
}

// How many rows are shown on each side of a marked one, or of a surplus row's gap.
const context = 2

// The verdict, and for illegal rows, the nearest answer with its marks and then the surplus rows.
// Long runs of unmarked rows are left out, but all that `show` gives is printed, however long.
pub fn Report.describe<Row, Where: Whereabouts>(self, show: fn(Row) -> Text) -> Text {
  if @is_legal { "legal" } else { @listing(@lines(show)) }
}

fn Report.listing(self, lines: [Line<Row>]) -> Text {
  counts = "{@missing.size} missing, {@surplus.size} surplus, {@misplaced.size} misplaced"
  "illegal: {counts}. The nearest legal answer:\n{align(lines)}"
}

fn Report.lines<Row, Where: Whereabouts>(self, show: fn(Row) -> Text) -> List<Line<Row>> {
  var marks = Map<Size, Mark>()
  for it in @missing { marks[it.nearest_at] = missing_mark(it.is_required) }
  for it in @misplaced {
    marks[it.nearest_at] = misplaced_mark(it.returned_at, it.places.choice())
  }

  gaps = @surplus_gaps(marks)
  var lines = List<Line<Row>>(), is_skipping = false
  for at, row in @nearest {
    is_shown = (any near in max(at - context, 0)..=at + context { marks.has(near) })
      or (any near in max(at + 1 - context, 0)..=at + context { gaps.has(near) })
    if marks.get(at) is some(mark) {
      lines.push(Line { sign: mark.sign, at: "{at}", row, text: show(row), note: mark.note })
    } else if is_shown {
      lines.push(Line { at: "{at}", row, text: show(row) })
    } else if not is_skipping {
      lines.push(Line { row: none, text: "..." })
    }

    is_skipping = not is_shown
  }

  for it in @surplus {
    note = "surplus: returned at {it.returned_at}, but {it.reason.explanation}"
    lines.push(Line { sign: "-", row: it.row, text: show(it.row), note })
  }

  for edit line in lines { line.text = printf.replace_control_chars(line.text) }
  lines
}

// The gaps in the nearest answer that have a surplus row, where gap n has n rows before it. A
// surplus row's gap is just after the last unmarked row that was returned before it, or at the
// start if there's none.
fn Report.surplus_gaps(self, marks: Map<Size, Mark>) -> Set<Size> {
  surplus = Set.of(@surplus.map(it => it.returned_at))
  misplaced = Set.of(@misplaced.map(it => it.returned_at))

  // The unmarked rows are the same on both sides, so this walks the two in step.
  var gaps = Set<Size>(), returned_at = 0
  for gap in 0..=@nearest.size {
    if gap > 0 and marks.has(gap - 1) { continue }
    while surplus.has(returned_at) or misplaced.has(returned_at) {
      if surplus.has(returned_at) { gaps.add(gap) }
      returned_at += 1
    }

    returned_at += 1
  }

  gaps
}

// `text` is what's printed for the row. A line with no row stands for those that are left out.
data Line<Row> { sign: Text = " ", at: Text = "", row: read Row?, text: Text, note: Text = "" }

// A wider row just pushes its own note to the right. If the notes all lined up after it, every line
// would be as long as the longest row.
const widest_aligned_row = 120

fn align<Row>(lines: [Line<Row>]) -> Text {
  var at_width = 0, row_width = 0
  for line in lines {
    at_width = max(at_width, line.at.size)
    width = unicode.display_width(line.text)
    if width <= widest_aligned_row { row_width = max(row_width, width) }
  }

  var listing = ""
  for line in lines {
    if not listing.is_empty() { listing.push('\n') }
    row = unicode.pad_end(line.text, row_width)
    listing.add("{line.sign}  {line.at.pad_start(at_width)}  {row}  {line.note}".trim_end())
  }

  listing
}

data Mark { sign: Text, note: Text }

fn missing_mark(is_required: Bool) -> Mark {
  why = if is_required {
    "every legal answer has it"
  } else {
    "a row that ties with it would also do"
  }

  Mark { sign: "+", note: "missing: {why}" }
}

fn misplaced_mark(returned_at: Size, choice: Text?) -> Mark {
  ending = if choice is some(places) { ", and may stand at {places}" } else { "" }
  Mark { sign: "~", note: "misplaced: returned out of order at {returned_at}{ending}" }
}

// Where a misplaced row may stand.
pub trait Whereabouts {
  // How its note names those places, or none if there's no choice among them.
  choice(self) -> Text? uses nothing
}

Places is Whereabouts {
  fn choice(self) -> Text? {
    if @size() > 1 { "{self}" } else { none }
  }
}

// If each note named every run, a report could grow with the square of its rows.
const most_named_runs = 10

PlaceSet is Whereabouts {
  fn choice(self) -> Text? {
    runs = @runs()
    if runs is [only] { return only.choice() }
    if runs.size <= most_named_runs { return "{self}" }
    "{PlaceSet.of(runs[..most_named_runs])} and others up to {runs[runs.size - 1].end - 1}"
  }
}
