// The rows of the longest chain can be kept, and no more can.

part of in_order

// No two of these candidates were returned out of order, or are the same one.
spec fn Search.are_compatible(self, kept: [Returned]) -> Bool {
  (every row in kept { @candidates.has(row) }) and every later in 0..kept.size {
    every earlier in 0..later { @is_compatible(kept[earlier], kept[later]) }
  }
}

spec fn Search.is_compatible(self, a: Returned, b: Returned) -> Bool {
  (a.at < b.at and @rank_of(a) <= @rank_of(b)) or (a.at > b.at and @rank_of(a) >= @rank_of(b))
}

spec fn Search.follows(self, row: Returned, last: Int) -> Bool {
  @rank_of(row) > @rank(last) and row.at > @at(last)
}

spec fn Search.all_follow(self, kept: [Returned], end: Size?) -> Bool {
  if end is some(last) {
    every row in kept { @follows(row, last) }
  } else {
    true
  }
}

// Each row is of a later stretch, or is in this one and before the candidate `next`.
spec fn Search.are_kept_before(self, kept: [Returned], first: Int, last: Int, next: Int) -> Bool {
  every row in kept {
    @follows(row, last)
      or (@rank_of(row) == @rank(last)
        and row.at >= @at(first)
        and (next > last or row.at < @at(next)))
  }
}

proof fn other_ties_leave_room(search: Search, later: [Returned], first: Int, next: Int) {
  require 0 <= first <= next < search.candidates.size
  require every row in later { search.rank_of(row) > search.rank(next) }

  spec entry = search.layout.entry(search.candidate(next).id)
  spec before = search.packed(first, next)

  claim search.packed(first, next + 1)
    == if search.layout.shape.admits(rows_of(search.layout, later) + before, entry) {
      before + [entry]
    } else {
      before
    }

  one_row_adds_at_most_one(search, first, next)
  prove used(rows_of(search.layout, later), entry, :places) == 0
  shape.pools_nest(rows_of(search.layout, later), entry)
}

proof fn sorted_can_be_kept(
  search: Search,
  returned: [Returned],
  found: [Returned],
  kept: [Returned],
) {
  require search.has_candidates_of(returned), search.are_compatible(found)
  require search.layout.shape.fits(rows_of(search.layout, found))
  require is_permutation(kept, found), kept.sorted((a, b) => a.at < b.at)
  claim can_keep(search.layout, returned, kept)

  prove every later in 0..kept.size {
    every earlier in 0..later { search.is_compatible(kept[earlier], kept[later]) }
  }

  permutation_map(kept, found, row => search.layout.entry(row.id))
  shape.fewer_fit(search.layout.shape, rows_of(search.layout, kept), rows_of(search.layout, found))
}

proof fn no_rival_is_longer(
  search: Search,
  returned: [Returned],
  chains: [Chain],
  ends: [Size],
  rival: [Returned],
) {
  require search.is_sorted(),
    search.has_candidates_of(returned),
    chains.size == search.candidates.size
  require search.are_longest(chains), search.are_ends(ends, chains, chains.size)
  require can_keep(search.layout, returned, rival)
  claim rival.size <= ends.size

  rows = rows_of(search.layout, rival)
  prove every row in rival { search.candidates.has(row) } by {
    shape.no_more_copies_fit(search.layout.shape, rows, search.layout.entry(row.id))
  }

  if rival.last() is some(row) and search.candidates.find(row) is some(last) {
    rival_is_no_longer_than_its_chain(search, chains, rival, last)
  }
}

proof fn rival_is_no_longer_than_its_chain(
  search: Search,
  chains: [Chain],
  rival: [Returned],
  last: Int,
) {
  require search.is_sorted(), chains.size == search.candidates.size, search.are_longest(chains)
  require can_keep(search.layout, search.candidates, rival)
  require 0 <= last < chains.size, rival.last() == search.candidates[last]
  decreases rival.size
  claim rival.size <= chains[last].length

  rows = rows_of(search.layout, rival)
  split = shape.better_than(rows, search.rank(last))
  shape.better_are_first(rows, search.rank(last))
  (front, back) = (rival[..split], rival[split..])
  part_can_be_kept(search.layout, search.candidates, rival, split)
  if search.candidates.find(rival[split]) is some(first) {
    stretch_counts_for_enough(search, back, first, last)
    prove search.is_unbeaten(chains, last)
    if split > 0 and search.candidates.find(rival[split - 1]) is some(previous) {
      rival_is_no_longer_than_its_chain(search, chains, front, previous)
    }
  }
}

proof fn part_can_be_kept(layout: Layout, returned: [Returned], kept: [Returned], split: Int) {
  require can_keep(layout, returned, kept), 0 <= split <= kept.size
  claim can_keep(layout, returned, kept[..split]) and can_keep(layout, returned, kept[split..])

  prove rows_of(layout, kept) == rows_of(layout, kept[..split]) + rows_of(layout, kept[split..])

  shape.fewer_fit(layout.shape, rows_of(layout, kept[split..]), rows_of(layout, kept))
}

proof fn stretch_counts_for_enough(search: Search, rival: [Returned], first: Int, last: Int) {
  require search.is_sorted(), can_keep(search.layout, search.candidates, rival)
  require 0 <= first < search.candidates.size, rival.first() == search.candidates[first]
  require 0 <= last < search.candidates.size, rival.last() == search.candidates[last]
  require every row in rival { search.rank_of(row) == search.rank(last) }
  claim first <= last and rival.size <= search.stretch(first, last + 1)

  prove every row in rival { search.at(first) <= row.at <= search.at(last) }
  prove first <= last
  prove every row in rival { search.candidates[first..=last].has(row) } by {
    if search.candidates.find(row) is some(index) {
      prove search.rank(index) == search.rank(last) and first <= index <= last
      prove search.candidates[first..=last][index - first] == row
    }
  }

  rows_are_within(search.layout, rival, search.candidates[first..=last])
  shape.capacity_is_most(
    search.layout.shape,
    rows_of(search.layout, rival),
    search.rows(first, last + 1),
  )
}

proof fn rows_are_within(layout: Layout, kept: [Returned], returned: [Returned]) {
  require is_increasing(kept), every row in kept { returned.has(row) }
  claim verdict.is_within(rows_of(layout, kept), rows_of(layout, returned))

  verdict.minus_completes(returned, kept)
}

pub proof fn each_is_there_once(rows: [Returned], row: Returned) {
  require is_increasing(rows)
  claim rows.count_of(row) <= 1

  if rows.size > 0 { each_is_there_once(rows[..rows.size - 1], row) }
}
