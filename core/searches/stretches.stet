// Finds the rows of a legal answer that only had values dropped, or only had them added, however
// far that moved the others. Each tie in turn takes a stretch of the returned values.

import ../flows { Inlet, Network, Pool }
import ../layout { Layout }
import ../matching

// A row for each returned value, or for each of the answer's places if there are fewer of those.
// They're all in order. It's none if dropping values or adding them isn't enough.
pub fn keep_all<Value: Key + Copy + Owned>(
  layout: Layout,
  values: [Value],
  returned: [Value],
  answer_size: Size,
) -> List<Size?>? {
  claim if result is some(ids) { matching.are_rows_for(ids, values, returned) }

  ranks = ranks_in_turn(layout, values, returned, has_surplus: returned.size > answer_size)
  ids = matching.by_tie(layout, values, returned, ranks)
  if ids.count(id => id is not none) == min(returned.size, answer_size) { ids } else { none }
}

// The rank for each returned value, if each tie in turn takes a stretch of them. With surplus
// values, it takes the shortest that fills its places, and otherwise the longest that fits in them.
// Either way, no other stretch would serve the later ties better. So if only dropping values, or
// only adding them, gives a legal answer, these ranks lead to one.
fn ranks_in_turn<Value: Key + Copy + Owned>(
  layout: Layout,
  values: [Value],
  returned: [Value],
  has_surplus: Bool,
) -> List<Size> {
  var ranks = List<Size>()
  for tied in layout.ids_in_order().chunks_by(id => layout.kinds[id].rank) {
    (places, rest) = (layout.tie_of(tied[0]).places.size(), returned[ranks.size..])
    if places == 0 or rest.is_empty() { continue }

    size = if has_surplus {
      // It ends with the value that fills the last place, or else takes all that's left.
      front = rest[..rest.size - 1]
      longest_start(layout, tied, values, front, (_, matched) => matched < places) + 1
    } else {
      front = rest.first_items(places)
      longest_start(layout, tied, values, front, (size, matched) => matched == size)
    }

    ranks.grow_by(size, layout.kinds[tied[0]].rank)
  }

  // No tie has this rank, so the values that are left over get no row.
  ranks.grow_to(returned.size, layout.ties.size)
  ranks
}

// The size of the longest start of `wanted` that `is_allowed`, given its size and how many of its
// values these rows of one tie can account for within their cells' quotas. Whatever is shorter than
// an allowed start has to be allowed too.
fn longest_start<Value: Key + Copy + Owned>(
  layout: Layout,
  tied: [Size],
  values: [Value],
  wanted: [Value],
  is_allowed: fn(size: Int, matched: Int) -> Bool,
) -> Size {
  claim result <= wanted.size

  // This runs for every tie, so the network only has this tie's cells and values.
  var network = Network(), cells = Map<Size, Pool>(), inlets = Map<Value, Inlet>()
  rows = tied.map(id => {
    number = layout.kinds[id].cell
    cell = cells.get_or_insert_by(number, () => network.add_pool(layout.cells[number].quota))
    inlet = inlets.get_or_insert_by(values[id], () => network.add_inlet())
    network.add_row(inlet, cell)
  })

  // The size doubles until it's too large, so that a short start costs little however much is
  // wanted, and then the gap is halved. Each trial goes on from the flow of the last allowed one.
  var allowed: Size = 0, refused = wanted.size + 1
  while refused - allowed > 1 {
    size = min(2 * allowed + 1, (allowed + refused) / 2)
    var trial = copy network
    for value in wanted[allowed..size] {
      if inlets.get(value) is some(inlet) { trial.want(inlet) }
    }

    _ = trial.fill()
    if is_allowed(size, rows.count(row => trial.is_chosen(row))) {
      network = trial
      allowed = size
    } else {
      refused = size
    }
  }

  allowed
}
