// How a row should print when it's the only one in a report. This tries every place to cut it.
import printf
import unicode

// For a row that isn't text, and whose own text is `whole`.
pub fn shortened(whole: Str) -> Text { longest_that_fits(whole, starts(whole)) }

// For a text row with only ASCII's blanks. Each start is escaped by itself, so none ends in part of
// an escape.
pub fn shortened_text(row: Str) -> Text {
  longest_that_fits(quoted(row), starts(row).map(start => copy quoted(start).trim_suffix("\"")))
}

fn quoted(row: Str) -> Text { "{[row]}".trim_prefix("[").trim_suffix("]") }

fn starts(text: Str) -> List<Text> {
  var all: List<Text> = [""]
  for c in text.chars { all.push("{all[all.size - 1]}{c}") }
  all
}

fn longest_that_fits(whole: Str, candidates: [Text]) -> Text {
  row = printf.replace_control_chars(whole)
  if unicode.display_width(row) <= 60 { return row }

  kept = candidates.map(start => printf.replace_control_chars(start)).filter(start => {
    unicode.display_width(start) <= 57 and unicode.grapheme_start(row, start.size) == start.size
  })

  "{kept.last() else ""}..."
}

// A reader can't tell one kind of blank from another, or see any at the end of a row.
pub fn on_screen(text: Str) -> Text {
  cells = text.char_list().map(c => {
    if c.is_space() { " ".repeat(unicode.char_width(c)) } else { "{c}" }
  })

  cells.join("").trim_end()
}
