// Each chain is the longest that ends at its candidate, so the longest of all has the most rows.

part of in_order

spec data Search { layout: Layout, candidates: List<Returned> }

spec fn Search.candidate(self, index: Int) -> Returned {
  @candidates.get(index) else Returned { at: 0, id: 0 }
}

spec fn Search.rank_of(self, row: Returned) -> Size { @layout.entry(row.id).cell.rank }
spec fn Search.rank(self, index: Int) -> Size { @rank_of(@candidate(index)) }
spec fn Search.at(self, index: Int) -> Size { @candidate(index).at }

spec fn Search.rows(self, start: Int, end: Int) -> [Entry] {
  if 0 <= start <= end <= @candidates.size { rows_of(@layout, @candidates[start..end]) } else { [] }
}

spec fn Search.packed(self, start: Int, end: Int) -> [Entry] {
  @layout.shape.packed(@rows(start, end))
}

// How many rows a stretch counts for.
spec fn Search.stretch(self, start: Int, end: Int) -> Int {
  @layout.shape.capacity(@rows(start, end))
}

spec fn Search.has_candidates_of(self, returned: [Returned]) -> Bool {
  (every row in @candidates { returned.has(row) and row.id < @layout.kinds.size })
    and every row in returned {
      @layout.shape.most_copies(@layout.entry(row.id)) <= 0 or @candidates.has(row)
    }
}

// By rank, and within a tie as they were returned.
spec fn Search.is_sorted(self) -> Bool {
  every later in 0..@candidates.size {
    every earlier in 0..later {
      @rank(earlier) < @rank(later)
        or (@rank(earlier) == @rank(later) and @at(earlier) < @at(later))
    }
  }
}

spec fn Search.has_admitted(self, latest: Latest, count: Int) -> Bool {
  count <= @candidates.size
    and latest.is_valid()
    and latest.space.is_for(@layout)
    and latest.seen == @rows(0, count)
}

// Going through the ties.

spec fn Search.ties_from(self, start: Int) -> [List<Returned>] {
  if 0 <= start <= @candidates.size {
    @candidates[start..].chunks_by(row => @layout.entry(row.id).cell.rank)
  } else {
    []
  }
}

spec fn Search.starts_a_tie(self, start: Int) -> Bool {
  start == 0 or start == @candidates.size or @rank(start - 1) != @rank(start)
}

proof fn first_tie(search: Search, start: Int) {
  require 0 <= start <= search.candidates.size, search.ties_from(start).size > 0

  spec end = start + search.ties_from(start)[0].size

  claim start < end <= search.candidates.size and search.starts_a_tie(end)
  claim every index in start..end { search.rank(index) == search.rank(start) }
  claim search.ties_from(start)[1..] == search.ties_from(end)
}

// The chains.

// A stretch that begins at `first` may come after a chain that ends at `previous`.
spec fn Search.may_follow(self, previous: Int, first: Int) -> Bool {
  0 <= previous < first and @rank(previous) < @rank(first) and @at(previous) < @at(first)
}

spec fn Search.is_a_chain(self, chains: [Chain], last: Int) -> Bool {
  require 0 <= last < chains.size

  chain = chains[last]
  chain.first <= last and @rank(chain.first) == @rank(last) and match chain.previous {
    none => chain.length == @stretch(chain.first, last + 1)
    some(previous) => @may_follow(previous, chain.first)
      and chain.length == chains[previous].length + @stretch(chain.first, last + 1)
  }
}

spec fn Search.is_unbeaten(self, chains: [Chain], last: Int) -> Bool {
  require 0 <= last < chains.size

  every first in 0..=last {
    if @rank(first) == @rank(last) {
      chains[last].length >= @stretch(first, last + 1) and every previous in 0..first {
        if @may_follow(previous, first) {
          chains[last].length >= chains[previous].length + @stretch(first, last + 1)
        }
      }
    }
  }
}

spec fn Search.are_longest(self, chains: [Chain]) -> Bool {
  every last in 0..chains.size { @is_a_chain(chains, last) and @is_unbeaten(chains, last) }
}

spec fn Search.end_in_order(self, ends: [Size]) -> Bool {
  (every end in ends { end < @candidates.size }) and every later in 0..ends.size {
    every earlier in 0..later { @at(ends[earlier]) < @at(ends[later]) }
  }
}

// Of the first `count` chains, ends[n] is the one of length n + 1 that ends earliest.
spec fn Search.are_ends(self, ends: [Size], chains: [Chain], count: Int) -> Bool {
  count <= chains.size
    and @end_in_order(ends)
    and (every slot, end in ends { end < count and chains[end].length == slot + 1 })
    and every last in 0..count {
      1 <= chains[last].length <= ends.size and @at(ends[chains[last].length - 1]) <= @at(last)
    }
}

// The length of the longest of those that ends before a candidate.
spec fn Search.length_before(self, ends: [Size], index: Int) -> Int {
  ends.count(end => @at(end) < @at(index))
}

proof fn ends_before(search: Search, ends: [Size], index: Int) {
  require search.end_in_order(ends)
  claim every slot, end in ends {
    (search.at(end) < search.at(index)) == (slot < search.length_before(ends, index))
  }

  if ends.size > 0 { ends_before(search, ends[..ends.size - 1], index) }
}

// After `count` rows of a tie. The items for the rows still to come equal the latest one.
spec fn Search.has_lengths(self, lengths: Peaks, ends: [Size], start: Int, count: Int) -> Bool {
  (every index in 0..count {
    lengths.item(index)
      == @length_before(ends, start + index) + @stretch(start + index, start + count)
  })
    and every index in count..lengths.size() {
      lengths.item(index) == lengths.item(max(count - 1, 0))
    }
}

// This is the longest chain whose last stretch is in the tie that begins at `start`.
spec fn Search.extends(self, ends: [Size], start: Int, last: Int, chain: Chain) -> Bool {
  before = @length_before(ends, chain.first)
  start <= chain.first <= last
    and chain.length == before + @stretch(chain.first, last + 1)
    and chain.previous == ends.get(before - 1)
    and every first in start..=last {
      chain.length >= @length_before(ends, first) + @stretch(first, last + 1)
    }
}

proof fn extended_chains_are_longest(
  search: Search,
  earlier: [Chain],
  ends: [Size],
  chains: [Chain],
) {
  spec start = earlier.size

  require search.is_sorted(),
    search.starts_a_tie(start),
    start < chains.size <= search.candidates.size
  require chains[..start] == earlier,
    search.are_longest(earlier),
    search.are_ends(ends, earlier, start)
  require every last in start..chains.size {
    search.rank(last) == search.rank(start) and search.extends(ends, start, last, chains[last])
  }

  claim search.are_longest(chains) and search.are_ends(ends, chains, start)

  prove every last in start..chains.size {
    search.is_a_chain(chains, last) and search.is_unbeaten(chains, last)
  } by {
    extended_chain_is_longest(search, ends, chains, start, last)
  }
}

proof fn extended_chain_is_longest(
  search: Search,
  ends: [Size],
  chains: [Chain],
  start: Int,
  last: Int,
) {
  require search.is_sorted(),
    search.starts_a_tie(start),
    0 <= start <= last < chains.size <= search.candidates.size
  require search.are_ends(ends, chains, start), search.extends(ends, start, last, chains[last])
  require every index in start..=last { search.rank(index) == search.rank(start) }
  claim search.is_a_chain(chains, last)
  claim search.is_unbeaten(chains, last)

  ends_before(search, ends, chains[last].first)
  prove every first in start..=last {
    every previous in 0..start {
      if search.at(previous) < search.at(first) {
        chains[previous].length <= search.length_before(ends, first)
      }
    }
  } by {
    ends_before(search, ends, first)
  }
}

proof fn a_shorter_chain_ends_earlier(search: Search, chains: [Chain], ends: [Size], last: Int) {
  require search.is_sorted(), 0 <= last < chains.size <= search.candidates.size
  require search.are_longest(chains), search.are_ends(ends, chains, last)
  claim chains[last].length <= ends.size + 1
  claim every slot in 0..chains[last].length - 1 { search.at(ends[slot]) < search.at(last) }

  chain = chains[last]
  prove search.is_a_chain(chains, last)
  one_row_adds_at_most_one(search, chain.first, last)
  if chain.first < last {
    prove chains[last - 1].length >= chain.length - 1 and search.at(last - 1) < search.at(last)
  }
}

proof fn one_row_adds_at_most_one(search: Search, first: Int, last: Int) {
  require 0 <= first <= last < search.candidates.size

  spec row = search.layout.entry(search.candidate(last).id)
  spec before = search.packed(first, last)

  claim search.packed(first, last + 1)
    == if search.layout.shape.admits(before, row) { before + [row] } else { before }

  prove search.rows(first, last + 1) == search.rows(first, last) + [row]
}
