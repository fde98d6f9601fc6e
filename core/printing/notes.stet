// The sign before each marked row of a listing, and the note after it.

import ../layout { Places }
import ../nearest { Reason }
import ../place_sets { PlaceSet }

pub data Mark { sign: Text, note: Text }

pub fn missing(is_required: Bool) -> Mark {
  why = if is_required {
    "every legal answer has it"
  } else {
    "a row that ties with it would also do"
  }

  Mark { sign: "+", note: "missing: {why}" }
}

pub fn misplaced(returned_at: Size, choice: Text?) -> Mark {
  ending = if choice is some(places) { ", and may stand at {places}" } else { "" }
  Mark { sign: "~", note: "misplaced: returned out of order at {returned_at}{ending}" }
}

pub fn surplus(returned_at: Size, reason: Reason) -> Mark {
  Mark { sign: "-", note: "surplus: returned at {returned_at}, but {reason.explanation}" }
}

// Where a misplaced row may stand.
pub trait Whereabouts {
  // How its note names those places, or none if there's no choice among them.
  choice(self) -> Text? uses nothing
}

Places is Whereabouts {
  fn choice(self) -> Text? {
    if @size() > 1 { "{self}" } else { none }
  }
}

// If each note named every run, a report could grow with the square of its rows.
const most_named_runs = 10

PlaceSet is Whereabouts {
  fn choice(self) -> Text? {
    runs = @runs()
    if runs is [only] { return only.choice() }
    if runs.size <= most_named_runs { return "{self}" }
    "{PlaceSet.of(runs[..most_named_runs])} and others up to {runs[runs.size - 1].end - 1}"
  }
}
