// Decides which row each returned value came from, so that they can be checked as whole rows.
//
// It first chooses rows that account for the most values, and then gives them out so that many stay
// in order. Where look-alikes differ in rank, keeping the very most in order is as hard as a
// longest common subsequence, so both steps expect a value to belong near where it was returned.
// If that leaves some out of order, it also tries exact searches for two common faults: values that
// were only dropped or only added, and a page with the wrong offset.

import ./in_order { Returned }
import ./layout { Layout }
import ./matching
import ./nearest
import ./overlaps

// The rows of one answer that account for the most returned values. `values` is by id.
pub fn most_rows<Value: Key + Copy + Owned>(
  layout: Layout,
  values: [Value],
  returned: [Value],
) -> List<Size> {
  require values.size == layout.kinds.size
  claim matching.is_unbeaten(layout, values, returned, result.size)

  matching.largest(layout, values, returned, rows_in_place(layout, values, returned))
    .filter_map(id => id)
}

// The rows that account for returned values in the ties where they stand. Places are counted from
// the start up to the first value that has no row, and from the end after that. So if a legal
// answer has one value dropped or added, all of the others get a row.
fn rows_in_place<Value: Key + Copy + Owned>(
  layout: Layout,
  values: [Value],
  returned: [Value],
) -> List<Size> {
  ranks = nearest.ranks_by_place(layout)
  size = min(ranks.size, returned.size)
  var found = matching.by_tie(layout, values, returned[..size], ranks[..size])
  shift = ranks.size - returned.size
  if shift != 0 and found.find(none) is some(slip) {
    guesses =
      List.filled_by(returned.size, at => ranks[if at < slip { at } else { max(at + shift, slip) }])
    found = matching.by_tie(layout, values, returned, guesses)
  }

  found.filter_map(id => id)
}

// The id of each returned value's row, or none if there isn't one left for it. `chosen` is from
// `most_rows`.
pub fn rows<Value: Key + Copy + Owned>(
  layout: Layout,
  values: [Value],
  returned: [Value],
  chosen: [Size],
) -> List<Size?> {
  require values.size == layout.kinds.size
  claim matching.are_rows_for(result, values, returned)

  // If it can't matter which look-alike is used, the order is free to decide among all the rows.
  // That gives the fewest misplaced values.
  if are_interchangeable(layout, values) {
    all = layout.ids_in_order()
    return with_the_rest(keep_in_order(layout, values, returned, all), values, returned, all)
  }

  answer = nearest.find(layout, chosen.map(id => some(id))).answer.map(pick => pick.id)
  nearby = with_the_rest(keep_in_order(layout, values, returned, answer), values, returned, answer)
  kept = count_in_order(layout, nearby)
  if kept == chosen.size { return nearby }

  // Values can only have been dropped, or only added, if the shorter side is all accounted for.
  if returned.size != answer.size and chosen.size == min(returned.size, answer.size) {
    ranks = ranks_in_turn(layout, values, returned, has_surplus: returned.size > answer.size)
    in_turn = matching.by_tie(layout, values, returned, ranks)
    if in_turn.count(id => id is not none) == chosen.size { return in_turn }
  }

  overlap = keep_overlap(values, returned, answer)
  if overlap.count(id => id is not none) <= kept { return nearby }
  with_the_rest(overlap, values, returned, answer)
}

fn count_in_order(layout: Layout, ids: [Size?]) -> Size {
  nearest.find(layout, ids).answer.count(pick => pick.origin is :kept(_))
}

// The rank for each returned value, if each tie in turn takes a stretch of them. With surplus
// values, it takes the shortest that fills its places, and otherwise the longest that fits in them.
// Either way, no other stretch would serve the later ties better. So if only dropping values, or
// only adding them, gives a legal answer, these ranks lead to one.
fn ranks_in_turn<Value: Key + Copy + Owned>(
  layout: Layout,
  values: [Value],
  returned: [Value],
  has_surplus: Bool,
) -> List<Size> {
  var ranks = List<Size>()
  for tied in layout.ids_in_order().chunks_by(id => layout.kinds[id].rank) {
    (places, rest) = (layout.tie_of(tied[0]).places.size(), returned[ranks.size..])
    if places == 0 or rest.is_empty() { continue }

    size = if has_surplus {
      // It ends with the value that fills the last place, or else takes all that's left.
      front = rest[..rest.size - 1]
      matching.longest_start(layout, tied, values, front, (_, matched) => matched < places) + 1
    } else {
      front = rest.first_items(places)
      matching.longest_start(layout, tied, values, front, (size, matched) => matched == size)
    }

    ranks.grow_by(size, layout.kinds[tied[0]].rank)
  }

  // No tie has this rank, so the values that are left over get no row.
  ranks.grow_to(returned.size, layout.ties.size)
  ranks
}

// Gives a row to each returned value in the longest overlap with an answer, at either end. Where
// nothing ties, an offset that's out by n leaves at most n values on each side outside it.
fn keep_overlap<Value: Key + Copy + Owned>(
  values: [Value],
  returned: [Value],
  answer: [Size],
) -> List<Size?> {
  claim matching.are_rows_for(result, values, returned)

  shown = answer.map(id => values[id])
  (too_late, too_early) = (overlaps.longest(shown, returned), overlaps.longest(returned, shown))
  if too_late >= too_early {
    return matching.hand_out(answer.last_items(too_late), values, returned)
  }

  before = returned.size - too_early
  List<Size?>.filled(before, none)
    + matching.hand_out(answer[..too_early], values, returned[before..])
}

// Gives the usable rows that haven't been kept to the values that have none.
fn with_the_rest<Value: Key + Copy + Owned>(
  kept: [Size?],
  values: [Value],
  returned: [Value],
  usable: [Size],
) -> List<Size?> {
  claim if matching.are_rows_for(kept, values, returned) {
    matching.are_rows_for(result, values, returned)
  }

  var ids = copy kept
  taken = Set.of(ids.filter_map(id => id))
  others = List.filled_by(ids.size, at => at).filter(at => ids[at] is none)
  spare = usable.filter(id => not taken.has(id))
  for index, id in matching.hand_out(spare, values, others.map(at => returned[at])) {
    ids[others[index]] = id
  }

  ids
}

// Whether all look-alikes have the same rank and group.
fn are_interchangeable<Value: Key + Copy + Owned>(layout: Layout, values: [Value]) -> Bool {
  var cells = Map<Value, Size>()
  for id, kind in layout.kinds {
    if cells.get_or_insert(values[id], kind.cell) != kind.cell { return false }
  }

  true
}

// A returned value is tried in this many of the nearest ties that show it, or in more if the answer
// is short enough to stay within `total_tries`.
const fewest_tries = 8
const total_tries = 500_000

// The usable look-alikes in one tie. They're offered in turn, so that any stretch of the returned
// values is offered as many different ones as it could use.
data Rota { ids: List<Size>, turns: Size = 0 }

// Gives a row to each returned value that can stay in order. `usable` is sorted by rank.
fn keep_in_order<Value: Key + Copy + Owned>(
  layout: Layout,
  values: [Value],
  returned: [Value],
  usable: [Size],
) -> List<Size?> {
  require every id in usable { id < values.size }
  claim matching.are_rows_for(result, values, returned)

  var rotas = Map<Value, List<Rota>>()
  for value, ids in usable.group_by(id => values[id]) {
    invariant are_rotas_of(rotas, values)

    prove matching.all_have(ids, values, value)
    ties = ids.chunks_by(id => layout.kinds[id].rank)
    prove every tied in ties { matching.all_have(tied, values, value) }
    rotas[value] = ties.map(tied => Rota { ids: tied })
  }

  // Each value is offered a row from each of several ties. The worst comes first, so that no two of
  // them are in order, and only one can be kept.
  var offers = List<Returned>(), offered_to = List<Size>()
  for at, value in returned {
    invariant are_rotas_of(rotas, values) and are_offers_for(offers, offered_to, values, returned)

    edit ties = rotas.get(value) else continue
    tries = min(max(fewest_tries, total_tries / returned.size), ties.size)
    earlier = ties.partition_point(tie => layout.tie_of(tie.ids[0]).places.end <= at)
    first = (earlier - tries / 2).clamp(0, ties.size - tries)
    for index in reverse first..first + tries {
      invariant every tie in ties { matching.all_have(tie.ids, values, value) }
      invariant are_offers_for(offers, offered_to, values, returned)

      edit tie = ties[index]
      offers.push(Returned { at: offers.size, id: tie.ids[tie.turns % tie.ids.size] })
      offered_to.push(at)
      tie.turns += 1
    }
  }

  var kept = List<Size?>.filled(returned.size, none)
  for offer in in_order.longest(layout, offers) { kept[offered_to[offer.at]] = offer.id }
  kept
}

// What's offered. These definitions are only for claims.

spec fn are_rotas_of<Value: Key + Copy + Owned>(
  rotas: Map<Value, List<Rota>>,
  values: [Value],
) -> Bool {
  every value, ties in rotas {
    every tie in ties { matching.all_have(tie.ids, values, value) }
  }
}

spec fn are_offers_for<Value: Key + Copy + Owned>(
  offers: [Returned],
  offered_to: [Size],
  values: [Value],
  returned: [Value],
) -> Bool {
  offers.size == offered_to.size and every at, offer in offers {
    offer.at == at
      and offer.id < values.size
      and offered_to[at] < returned.size
      and values[offer.id] == returned[offered_to[at]]
  }
}
