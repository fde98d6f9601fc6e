// Chooses the rows of one answer that account for the most returned values, in whatever order.

import ../layout { Layout }
import ../matching
import ../nearest

// Many choices may be as large. Starting from the rows in place favors one that's in order.
pub fn rows<Value: Key + Copy + Owned>(
  layout: Layout,
  values: [Value],
  returned: [Value],
) -> List<Size> {
  require values.size == layout.kinds.size
  claim matching.is_unbeaten(layout, values, returned, result.size)

  matching.largest(layout, values, returned, rows_in_place(layout, values, returned))
    .filter_map(id => id)
}

// The rows that account for returned values in the ties where they stand. Places are counted from
// the start up to the first value that has no row, and from the end after that. So if a legal
// answer has one value dropped or added, all of the others get a row.
fn rows_in_place<Value: Key + Copy + Owned>(
  layout: Layout,
  values: [Value],
  returned: [Value],
) -> List<Size> {
  ranks = nearest.ranks_by_place(layout)
  size = min(ranks.size, returned.size)
  var found = matching.by_tie(layout, values, returned[..size], ranks[..size])
  shift = ranks.size - returned.size
  if shift != 0 and found.find(none) is some(slip) {
    guesses =
      List.filled_by(returned.size, at => ranks[if at < slip { at } else { max(at + shift, slip) }])
    found = matching.by_tie(layout, values, returned, guesses)
  }

  found.filter_map(id => id)
}
