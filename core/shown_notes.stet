// A report's notes are first written for single rows. This makes them true of the shown values.

import ./layout { Layout }
import ./look_alikes { Share }
import ./matching
import ./nearest { Pick, Reason }
import ./place_sets { PlaceSet }
import ./reports { Misplaced, Missing, Report, Surplus }
import ./room { Room }

// The same marks, with notes that allow for look-alikes. `answer` has the rows of the nearest
// answer, and `values` is by id.
pub fn rewrite<Value: Key + Copy + Owned>(
  report: Report<Value>,
  answer: [Pick],
  layout: Layout,
  values: [Value],
) -> Report<Value, PlaceSet> {
  claim result.is_legal == report.is_legal and result.nearest == report.nearest
  claim result.missing.size == report.missing.size and result.surplus.size == report.surplus.size
  claim result.taken_out() == report.taken_out() and result.put_in() == report.put_in()
  claim every returned: List<Value> {
    if report.marks_difference(returned) { result.marks_difference(returned) }
  }

  is_required = required_places(layout, values, answer)
  reasons = reasons_left_out(layout, values, answer)
  places = places_of(layout, values, Set.of(report.misplaced.map(it => it.row)))
  Report {
    is_legal: report.is_legal,
    missing: report.missing.map(it => Missing { ..it, is_required: is_required[it.nearest_at] }),
    surplus: report.surplus.map(it => Surplus {
      ..it,
      reason: reasons.get(it.row) else :not_qualifying,
    }),
    misplaced: report.misplaced.map(it => Misplaced<Value, PlaceSet> {
      row: it.row,
      returned_at: it.returned_at,
      nearest_at: it.nearest_at,
      places: places[it.row],
    }),
    nearest: report.nearest,
  }
}

// Whether each place has a missing value that its tie can't do without. If a tie has more copies of
// a value than it must, another value can take the place of any one of them.
fn required_places<Value: Key + Copy + Owned>(
  layout: Layout,
  values: [Value],
  answer: [Pick],
) -> List<Bool> {
  labels = matching.labels_by_tie(layout, values)
  var owed = Map<(Size, Value), Int>()
  for label, ids in layout.ids_in_order().group_by(id => labels[id]) {
    owed[label] = Share.of(layout, ids).at_least
  }

  for pick in answer {
    if pick.origin is not :missing(_) { owed[labels[pick.id]] -= 1 }
  }

  var is_required = List.filled(answer.size, false)
  for at, pick in answer {
    if pick.origin is :missing(_) and owed[labels[pick.id]] > 0 {
      is_required[at] = true
      owed[labels[pick.id]] -= 1
    }
  }

  is_required
}

// Why the answer has no more copies of each value that a row shows. It's the first reason that's
// true of a look-alike that's left out, if any is.
fn reasons_left_out<Value: Key + Copy + Owned>(
  layout: Layout,
  values: [Value],
  answer: [Pick],
) -> Map<Value, Reason> {
  var space = Room(layout), reasons = Map<Value, Reason>()
  for pick in answer { space.add(pick.id) }
  for id, value in values {
    if space.spare_copies(id) == 0 { continue }
    bound = space.obstacle(id) else panic("a legal answer has no room left")
    reason = nearest.explain(layout, id, bound)
    edit first = reasons.get_or_insert(value, reason)
    if Int(reason) < Int(first) { first = reason }
  }

  for value in values { _ = reasons.get_or_insert(value, :extra_copy) }
  reasons
}

fn places_of<Value: Key + Copy + Owned>(
  layout: Layout,
  values: [Value],
  wanted: Set<Value>,
) -> Map<Value, PlaceSet> {
  var places = Map<Value, PlaceSet>()
  for value, ids in layout.ids_in_order()
      .filter(id => wanted.has(values[id]))
      .group_by(id => values[id]) {
    places[value] = look_alikes.places(look_alikes.shares(layout, ids))
  }

  places
}
