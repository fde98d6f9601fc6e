// What the legal answers do with look-alikes, which are rows that show the same value. Here every
// row has an id of its own, even a duplicate.

import ./layout { Layout, Places }
import ./place_sets { PlaceSet }

// How many of one tie's `places` some of its rows fill between them.
pub data Share { at_least: Size, at_most: Size, places: Places }

// The share of some rows that tie. The worst case for them is that their cells' other rows are
// chosen first, and that they bear all of the tie's losses.
pub fn Share.of(layout: Layout, ids: [Size]) -> Share {
  tie = layout.tie_of(ids[0])
  var must_survive = 0, may_survive = 0
  for number, members in ids.group_by(id => layout.kinds[id].cell) {
    cell = layout.cells[number]
    rivals = cell.size - members.size
    must_survive += max(cell.quota - rivals, 0)
    may_survive += min(cell.quota, members.size)
  }

  lost = tie.survivors - tie.places.size()
  Share {
    at_least: max(must_survive - lost, 0),
    at_most: min(may_survive, tie.places.size()),
    places: tie.places,
  }
}

// The share that some sorted rows have of each of their ties. What fills one tie has no bearing on
// the others, so the shares add up.
pub fn shares(layout: Layout, ids: [Size]) -> List<Share> {
  ids.chunks_by(id => layout.kinds[id].rank).map(tied => Share.of(layout, tied))
}

// Where the rows that have these shares can stand.
pub fn places(of: [Share]) -> PlaceSet {
  PlaceSet.of(of.filter(share => share.at_most > 0).map(share => share.places))
}
