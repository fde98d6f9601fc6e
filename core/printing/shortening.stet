// Shortens a printed row that's too wide to take in at a glance.

import unicode

const widest_whole_row = 60
const ellipsis = "..."

pub fn is_too_wide(row: Str) -> Bool { unicode.display_width(row) > widest_whole_row }

// The whole row, or if that's too wide, as much of its start as fits and then "...". If the row has
// escapes, every backslash in it is part of one.
pub fn shorten(row: Str, has_escapes: Bool) -> Text {
  claim if unicode.display_width(row) <= 60 { result == row }
  claim if unicode.display_width(row) > 60 { result.ends_with("...") }

  if not is_too_wide(row) { return row }

  fits = unicode.truncate(row, widest_whole_row - ellipsis.size, "").size
  end = if has_escapes { outside_escapes(row, fits) } else { fits }
  "{row[..end]}{ellipsis}"
}

// What a reader sees of a printed row. Invisible characters and blanks at the end are left out, a
// blank is as many spaces as it's wide, and an accent is joined to its letter.
pub fn appearance(row: Str) -> Text {
  var seen = ""
  for c in row.chars {
    if c.is_space() {
      for _ in 0..unicode.char_width(c) { seen.push(' ') }
    } else if not unicode.is_default_ignorable(c) {
      seen.push_char(c)
    }
  }

  unicode.nfc(seen.trim_end())
}

// Moves a cut back, if it's in the middle of an escape. This reads from the start, since a
// backslash may be the end of an escape too.
fn outside_escapes(row: Str, cut: Size) -> Size {
  var at: Size = 0
  while row.bytes[at..cut].find('\\') is some(skipped) {
    start = at + skipped
    at = start + escape_size(row[start..])

    // A few signs, such as U+0600, make one character with whatever comes after them.
    if at > cut { return unicode.grapheme_start(row, start) }
  }

  cut
}

// `rest` starts with an escape, such as \n, \x09 or \u{a0}.
fn escape_size(rest: Str) -> Size {
  match rest[1] {
    'x' => 4
    'u' => rest.find_or_end('}') + 1
    else => 2
  }
}
