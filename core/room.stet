// Counts how much room an answer has left for each row, as rows are put in and taken out.
//
// A row uses up room in three nested pools: its own, its cell's and its tie's. Limits that nest
// form a matroid, so any rows that fit can be completed to a legal answer, and adding rows greedily
// always fits as many as can be.

import ./layout { Layout }

// What limits each of a row's pools, from the innermost out.
pub type Bound = copies | quota | places

// `pools` says where each id's pools are in `left`.
pub type Room { pools: List<[Size; 3]>, left: List<Size> }

// The room in an empty answer.
pub fn Room.new(layout: Layout) -> Room {
  first_cell = layout.kinds.size
  first_tie = first_cell + layout.cells.size
  pools = List.filled_by(first_cell, id => {
    kind = layout.kinds[id]
    [Size(id), Size(first_cell + kind.cell), Size(first_tie + kind.rank)]
  })

  left = layout.kinds.map(kind => kind.copies)
    + layout.cells.map(cell => cell.quota)
    + layout.ties.map(tie => tie.places.size())
  Room { pools, left }
}

// The pools are numbered from 0 up to this.
pub fn Room.pool_count(self) -> Size { @left.size }

pub fn Room.pool(self, id: Size, bound: Bound) -> Size { @pools[id][Int(bound)] }

// The innermost bound that leaves no room for this row, or none if it fits.
pub fn Room.obstacle(self, id: Size) -> Bound? {
  for bound in Bound.all {
    if @left[@pool(id, bound)] == 0 { return bound }
  }

  none
}

pub fn Room.fits(self, id: Size) -> Bool { @obstacle(id) is none }

// How many copies of a row aren't in the answer.
pub fn Room.spare_copies(self, id: Size) -> Size { @left[@pool(id, :copies)] }

// The row has to fit.
pub fn Room.add(edit self, id: Size) {
  for bound in Bound.all { @left[@pool(id, bound)] -= 1 }
}

// The row has to have been added.
pub fn Room.remove(edit self, id: Size) {
  for bound in Bound.all { @left[@pool(id, bound)] += 1 }
}
