// The places where a shown value can stand. Its rows may be in several ties, so they can have gaps.

import ./layout { Places }

// The runs are shared, since a report may have thousands of copies of a set with thousands of them.
pub type PlaceSet { shared_runs: Frozen<List<Places>> }

pub PlaceSet is Equal

// All of these places. They have to be in order, and mustn't overlap.
pub fn PlaceSet.of(pieces: [Places]) -> PlaceSet {
  require every at in 1..pieces.size { pieces[at - 1].end <= pieces[at].start }

  var runs = List<Places>()
  for piece in pieces {
    if runs.last() is some(last) and last.end == piece.start {
      runs[runs.size - 1] = Places { start: last.start, end: piece.end }
    } else if piece.size() > 0 {
      runs.push(piece)
    }
  }

  PlaceSet { shared_runs: Frozen.of(runs) }
}

// The unbroken runs of places, in order. No two of them touch.
pub fn PlaceSet.runs(self) -> [Places] { @shared_runs.value }

pub fn PlaceSet.has(self, at: Int) -> Bool { @runs().any(run => run.start <= at < run.end) }

// Names each run, as in "0, 3 to 5".
pub PlaceSet is Shown {
  fn text(self) -> Text {
    if @runs().is_empty() { "no place" } else { @runs().map(run => "{run}").join(", ") }
  }
}
