// Decides which row each returned value came from, so that they can be checked as whole rows.
//
// Where look-alikes differ in rank, keeping the very most values in order is as hard as a longest
// common subsequence. So no one search does the job. Each of those in searches/ keeps one promise,
// and this module says which of them to believe:
//
//   most_values  No legal answer has fewer missing or surplus values.
//   nearby       None has fewer misplaced ones, if look-alikes share their rank and group.
//   stretches    None is misplaced, if values were only dropped or only added.
//   overlaps     Where nothing ties, an offset that's out by n gets 2n marks at most.

import ./layout { Layout }
import ./matching
import ./nearest
import ./searches/most_values
import ./searches/nearby
import ./searches/overlaps
import ./searches/stretches

// `ids` has each returned value's row, or none if there isn't one left for it. `most_that_fit` is
// how many of those values one answer can have.
pub data Identified { ids: List<Size?>, most_that_fit: Size }

// `values` has what each row shows, by id.
pub fn rows<Value: Key + Copy + Owned>(
  layout: Layout,
  values: [Value],
  returned: [Value],
) -> Identified {
  require values.size == layout.kinds.size
  claim matching.are_rows_for(result.ids, values, returned)
  claim matching.is_unbeaten(layout, values, returned, result.most_that_fit)

  chosen = most_values.rows(layout, values, returned)
  ids = if are_interchangeable(layout, values) {
    // It can't matter which look-alike is used, so the order is free to decide among all the rows.
    give_out_nearby(layout, values, returned, layout.ids_in_order())
  } else {
    give_out_by_best_search(layout, values, returned, chosen)
  }

  Identified { ids, most_that_fit: chosen.size }
}

// Whether all look-alikes have the same rank and group.
fn are_interchangeable<Value: Key + Copy + Owned>(layout: Layout, values: [Value]) -> Bool {
  var cells = Map<Value, Size>()
  for id, kind in layout.kinds {
    if cells.get_or_insert(values[id], kind.cell) != kind.cell { return false }
  }

  true
}

// Gives rows to as many values as `chosen` accounts for, so that few of them are misplaced.
fn give_out_by_best_search<Value: Key + Copy + Owned>(
  layout: Layout,
  values: [Value],
  returned: [Value],
  chosen: [Size],
) -> List<Size?> {
  claim matching.are_rows_for(result, values, returned)

  // `nearby` comes first, since it suits any fault. If it misplaces nothing, no search can beat it.
  answer = nearest.find(layout, chosen.map(id => some(id))).answer.map(pick => pick.id)
  first_try = give_out_nearby(layout, values, returned, answer)
  kept = count_in_order(layout, first_try)
  if kept == chosen.size { return first_try }

  // `stretches` comes next, since it misplaces nothing if it succeeds. It can be slow, and can
  // only succeed if one side is shorter and is all accounted for.
  could_be_stretches =
    returned.size != answer.size and chosen.size == min(returned.size, answer.size)
  if could_be_stretches and stretches.keep_all(layout, values, returned, answer.size) is some(ids) {
    return ids
  }

  // `overlaps` comes last, since it may misplace some too. It has to do better than the first try.
  overlap = overlaps.keep_longest(values, returned, answer)
  if overlap.count(id => id is not none) <= kept { return first_try }
  with_the_rest(overlap, values, returned, answer)
}

// Gives out the usable rows, which are sorted by rank. The values that can stay in order go first.
fn give_out_nearby<Value: Key + Copy + Owned>(
  layout: Layout,
  values: [Value],
  returned: [Value],
  usable: [Size],
) -> List<Size?> {
  claim matching.are_rows_for(result, values, returned)

  with_the_rest(nearby.keep_in_order(layout, values, returned, usable), values, returned, usable)
}

// Gives the usable rows that haven't been kept to the values that have none.
fn with_the_rest<Value: Key + Copy + Owned>(
  kept: [Size?],
  values: [Value],
  returned: [Value],
  usable: [Size],
) -> List<Size?> {
  claim if matching.are_rows_for(kept, values, returned) {
    matching.are_rows_for(result, values, returned)
  }

  var ids = copy kept
  taken = Set.of(ids.filter_map(id => id))
  others = List.filled_by(ids.size, at => at).filter(at => ids[at] is none)
  spare = usable.filter(id => not taken.has(id))
  for index, id in matching.hand_out(spare, values, others.map(at => returned[at])) {
    ids[others[index]] = id
  }

  ids
}

fn count_in_order(layout: Layout, ids: [Size?]) -> Size {
  nearest.find(layout, ids).answer.count(pick => pick.origin is :kept(_))
}
