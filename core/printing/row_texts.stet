// How a row prints, when the caller gives no function for it.

import ../layout { Places }
import ../place_sets { PlaceSet }

// Optionals and bytes aren't Shown, but a tuple that holds one is, and prints it as a list would.
// So what has to be Shown is a row's tuple, and a bound can only name that as a trait's member.
//
// If rows met this trait, a caller that's generic in its rows would have to ask for it. So it's met
// by a report's other type parameter, for rows of every type.
pub trait Wraps<Row> {
  type Wrapped
  wrap(row: Row) -> Self.Wrapped uses nothing
}

Places is Wraps {
  fn wrap(row: Row) -> (read Row, ()) { (row, ()) }
}

PlaceSet is Wraps {
  fn wrap(row: Row) -> (read Row, ()) { (row, ()) }
}

// A row prints as it does inside a list, where text is quoted and escaped.
pub fn text<Wrapped: Shown>(row: Wrapped) -> Text {
  printed = as_in_list(row)

  // A row that the list doesn't quote, such as a record, keeps its own text.
  if not printed.chars.any(c => is_unescaped_space(c)) or not is_text(row) { return printed }
  printed.chars
    .map(c => if is_unescaped_space(c) { "\\u\{{Int(c).hex(1)}}" } else { "{c}" })
    .join("")
}

// Whether this row is text or a character, which a list quotes and escapes.
//
// Generic code can't ask for a row's type, and the quotes don't settle it, since a type's own text
// may be in quotes too. But a log escapes whatever text it's given. So this logs the row, and then
// logs what the row printed as:
//
//   The row                        Prints as   The row's log   Its print's log
//   the text a                     "a"         "a"             "\x22a\x22"
//   a type whose own text is "a"   "a"         "\x22a\x22"     "\x22a\x22"
//
// The two differ just if the quotes came from the printing. A log doesn't escape a type whose own
// text is a LogLine, so one of those that's in quotes counts as text.
pub fn is_text<Wrapped: Shown>(row: Wrapped) -> Bool {
  printed = as_in_list(row)
  if not ["\"", "'"].any(quote => printed.starts_with(quote) and printed.ends_with(quote)) {
    return false
  }

  logged: LogLine = "{row}"
  logged_text: LogLine = "{(printed, ())}"
  logged != logged_text
}

// `wrap` put the row in a tuple beside (), so it prints as in `("a", ())`. This takes the tuple's
// own punctuation off again.
fn as_in_list<Wrapped: Shown>(row: Wrapped) -> Text {
  "{row}".trim_prefix("(").trim_suffix(", ())")
}

// A space or a line break that a list doesn't escape, and that could be taken for another one.
// Those before U+00A0 are the plain space and control characters.
fn is_unescaped_space(c: Char) -> Bool { c >= '\u{a0}' and c.is_space() }
