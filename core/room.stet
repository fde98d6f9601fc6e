// Counts how much room an answer has left for each row, as rows are put in and taken out.
//
// A row uses up room in three nested pools: its own, its cell's and its tie's. Limits that nest
// form a matroid, so any rows that fit can be completed to a legal answer, and adding rows greedily
// always fits as many as can be.

import ./layout { Layout }
import ./shape { Shape, shares, used }
import ./verdict { Entry }

// What limits each of a row's pools, from the innermost out.
pub type Bound = copies | quota | places

// `pools` says where each id's pools are in `left`.
pub type Room {
  pools: List<[Size; 3]>,
  left: List<Size>,
  pub readonly entries: ProofOnly<List<Entry>>,  // by id
  pub readonly shape: ProofOnly<Shape>,
  // The rows that are in the answer.
  pub readonly held: ProofOnly<List<Entry>>,
}
  claim @shape.fits(@held)
  claim @pools.size == @entries.size and are_pools_of(@pools, @entries)
  claim every id, row in @entries {
    every bound: Bound {
      @left.get(@pools[id][Int(bound)]) == @shape.most(row, bound) - used(@held, row, bound)
    }
  }

// The room in an empty answer.
pub fn Room.new(layout: Layout) -> Room {
  claim result.is_for(layout) and result.held == []

  first_cell = layout.kinds.size
  first_tie = first_cell + layout.cells.size
  pools = List.filled_by(first_cell, id => {
    kind = layout.kinds[id]
    [Size(id), Size(first_cell + kind.cell), Size(first_tie + kind.rank)]
  })

  left = layout.kinds.map(kind => kind.copies)
    + layout.cells.map(cell => cell.quota)
    + layout.ties.map(tie => tie.places.size())
  Room { pools, left, entries: layout.entries, shape: layout.shape, held: proof_only([]) }
}

// The pools are numbered from 0 up to this.
pub fn Room.pool_count(self) -> Size { @left.size }

pub fn Room.pool(self, id: Size, bound: Bound) -> Size { @pools[id][Int(bound)] }

// The innermost bound that leaves no room for this row, or none if it fits.
pub fn Room.obstacle(self, id: Size) -> Bound? {
  claim id < @entries.size and (result is none) == @shape.admits(@held, @entries[id])
  claim if result is some(bound) {
    used(@held, @entries[id], bound) == @shape.most(@entries[id], bound)
  }

  for bound in Bound.all {
    if @left[@pool(id, bound)] == 0 { return bound }
  }

  none
}

pub fn Room.fits(self, id: Size) -> Bool { @obstacle(id) is none }

// How many copies of a row aren't in the answer.
pub fn Room.spare_copies(self, id: Size) -> Size {
  claim result == @shape.most(@entries[id], :copies) - used(@held, @entries[id], :copies)

  @left[@pool(id, :copies)]
}

// The row has to fit.
pub fn Room.add(edit self, id: Size) {
  claim @has_the_pools_of(old self) and id < @entries.size
  claim @held == old @held + [@entries[id]]

  for bound in Bound.all { @left[@pools[id][Int(bound)]] -= 1 }
  @held = proof_only(@held + [@entries[id]])
}

// The row has to have been added.
internal fn Room.remove(edit self, id: Size) {
  proved require id < @entries.size and @held.has(@entries[id])
  claim @has_the_pools_of(old self)
  claim is_permutation(@held + [@entries[id]], old @held)

  for bound in Bound.all { @left[@pools[id][Int(bound)]] += 1 }
  spec at = @held.find(@entries[id]) else 0
  spec rest = @held.without(at)
  proof shape.fewer_fit(@shape, rest, @held)
  @held = proof_only(rest)
}

pub spec fn Room.is_for(self, layout: Layout) -> Bool {
  @entries == layout.entries and @shape == layout.shape
}

pub spec fn Room.is_in_pool(self, id: Size, pool: Int) -> Bool {
  @pools.get(id) is some(own) and (own[0] == pool or own[1] == pool or own[2] == pool)
}

pub spec fn Room.has_the_pools_of(self, other: Room) -> Bool {
  @pools == other.pools
    and @left.size == other.left.size
    and @entries == other.entries
    and @shape == other.shape
}

// Two rows have the same number for a pool just if they share it.
spec fn are_pools_of(pools: [[Size; 3]], entries: [Entry]) -> Bool {
  require pools.size == entries.size

  every a in 0..entries.size {
    every b in 0..entries.size {
      every first: Bound {
        every second: Bound {
          (pools[a][Int(first)] == pools[b][Int(second)])
            == (first == second and shares(entries[a], entries[b], first))
        }
      }
    }
  }
}
