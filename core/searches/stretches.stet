// Finds the rows of a legal answer that only had values dropped, or only had them added, however
// far that moved the others. Each tie in turn takes a stretch of the returned values.

import ../layout { Layout }
import ../matching

// A row for each returned value, or for each of the answer's places if there are fewer of those.
// They're all in order. It's none if dropping values or adding them isn't enough.
pub fn keep_all<Value: Key + Copy + Owned>(
  layout: Layout,
  values: [Value],
  returned: [Value],
  answer_size: Size,
) -> List<Size?>? {
  claim if result is some(ids) { matching.are_rows_for(ids, values, returned) }

  ranks = ranks_in_turn(layout, values, returned, has_surplus: returned.size > answer_size)
  ids = matching.by_tie(layout, values, returned, ranks)
  if ids.count(id => id is not none) == min(returned.size, answer_size) { ids } else { none }
}

// The rank for each returned value, if each tie in turn takes a stretch of them. With surplus
// values, it takes the shortest that fills its places, and otherwise the longest that fits in them.
// Either way, no other stretch would serve the later ties better. So if only dropping values, or
// only adding them, gives a legal answer, these ranks lead to one.
fn ranks_in_turn<Value: Key + Copy + Owned>(
  layout: Layout,
  values: [Value],
  returned: [Value],
  has_surplus: Bool,
) -> List<Size> {
  var ranks = List<Size>()
  for tied in layout.ids_in_order().chunks_by(id => layout.kinds[id].rank) {
    (places, rest) = (layout.tie_of(tied[0]).places.size(), returned[ranks.size..])
    if places == 0 or rest.is_empty() { continue }

    size = if has_surplus {
      // It ends with the value that fills the last place, or else takes all that's left.
      front = rest[..rest.size - 1]
      matching.longest_start(layout, tied, values, front, (_, matched) => matched < places) + 1
    } else {
      front = rest.first_items(places)
      matching.longest_start(layout, tied, values, front, (size, matched) => matched == size)
    }

    ranks.grow_by(size, layout.kinds[tied[0]].rank)
  }

  // No tie has this rank, so the values that are left over get no row.
  ranks.grow_to(returned.size, layout.ties.size)
  ranks
}
