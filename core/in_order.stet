// Finds the most returned rows that some legal answer has in the same order.
//
// Such rows form a chain: a stretch of the best tie's rows, then a stretch of a later tie's, and so
// on. A stretch counts for as many of its rows as fit in an answer. The ties are taken in order,
// and each extends the chains of those before it, as in the search for a longest increasing
// subsequence. It takes O(n log n) time, however large a tie is.

part proofs/latest, proofs/chains, proofs/kept

import ./layout { Layout }
import ./peaks { Peaks }
import ./room { Bound, Room }
import ./shape { Shape, shares, used }
import ./verdict { Entry }

// A returned row that qualifies. `at` is its position among all that were returned.
pub data Returned { at: Size, id: Size }

// The longest chain that ends at some row. Its last stretch begins at `first`, and the stretch
// before that ends at `previous`. Both are positions among the candidates.
data Chain { length: Size, first: Size, previous: Size? }

// Returns the rows to keep, in the order that they were returned.
internal fn longest(layout: Layout, returned: [Returned]) -> List<Returned> {
  proved require is_increasing(returned)

  // They fit and are in order, and no more of the returned rows do.
  claim can_keep(layout, returned, result)
  claim every rival: List<Returned> {
    if can_keep(layout, returned, rival) { rival.size <= result.size }
  }

  var candidates = returned.filter(row => layout.at_most(row.id) > 0)
  spec unsorted = candidates
  prove is_increasing(unsorted)
  candidates.sort_by_int(row => layout.kinds[row.id].rank)
  spec search = Search { layout, candidates }
  prove search.has_candidates_of(returned)
  prove search.is_sorted()

  // chains[i] ends at candidates[i]. Of the chains of length n + 1, ends[n] is the one that ends
  // earliest in what was returned.
  var chains = List<Chain>(), ends = List<Size>(), latest = Latest(layout)
  ties = candidates.chunks_by(row => layout.kinds[row.id].rank)
  prove candidates.map(row => layout.kinds[row.id].rank)
    == candidates.map(row => layout.entry(row.id).cell.rank)
  for number, tie in ties {
    // The earlier ties are done, and each of their candidates has been admitted.
    invariant search.has_admitted(latest, chains.size) and search.starts_a_tie(chains.size)
    invariant ties[number..] == search.ties_from(chains.size)
    invariant search.are_longest(chains) and search.are_ends(ends, chains, chains.size)

    start = chains.size
    proof first_tie(search, start)
    spec earlier = chains
    chains.append(extend_chains(candidates, start, tie.size, ends, edit latest, proof_only(search)))
    proof extended_chains_are_longest(search, earlier, ends, chains)
    for index in start..chains.size {
      invariant search.are_ends(ends, chains, index)

      proof a_shorter_chain_ends_earlier(search, chains, ends, index)
      slot = chains[index].length - 1
      if slot == ends.size {
        ends.push(index)
      } else if candidates[index].at < candidates[ends[slot]].at {
        ends[slot] = index
      }
    }
  }

  prove chains.size == candidates.size
  prove every rival: List<Returned> {
    if can_keep(layout, returned, rival) { rival.size <= ends.size }
  } by {
    no_rival_is_longer(search, returned, chains, ends, rival)
  }

  var kept = List<Returned>(), space = Room(layout), end = copy ends.last()
  while end is some(last) {
    invariant space.is_for(layout) and space.held == rows_of(layout, kept)
    invariant search.are_compatible(kept) and search.all_follow(kept, end)
    invariant if end is some(next) {
      next < chains.size and kept.size + chains[next].length == ends.size
    } else {
      kept.size == ends.size
    }

    spec later = kept
    spec first = chains[last].first
    prove search.is_a_chain(chains, last)
    for index, row in candidates[chains[last].first..=last] {
      // The room holds the later stretches' rows, and as many of this one's as have fitted.
      invariant space.is_for(layout) and space.held == rows_of(layout, kept)
      invariant space.held == rows_of(layout, later) + search.packed(first, first + index)
      invariant search.are_compatible(kept)
        and search.are_kept_before(kept, first, last, first + index)

      proof other_ties_leave_room(search, later, first, first + index)
      if not space.fits(row.id) { continue }
      space.add(row.id)
      kept.push(row)
    }

    end = chains[last].previous
  }

  spec found = kept
  kept.sort_by_int(row => row.at)
  proof sorted_can_be_kept(search, returned, found, kept)
  kept
}

// Returns the longest chain that ends at each row of one tie, which is `size` candidates from
// `start`. `ends` has the chains of the earlier ties.
fn extend_chains(
  candidates: [Returned],
  start: Size,
  size: Size,
  ends: [Size],
  edit latest: Latest,
  search: ProofOnly<Search>,
) -> List<Chain> {
  proved require search.candidates == candidates and search.has_admitted(latest, start)
  proved require search.end_in_order(ends)
  claim result.size == size and search.has_admitted(latest, start + size)
  claim every index, chain in result { search.extends(ends, start, start + index, chain) }

  tie = candidates[start..start + size]
  lengths_before = tie.map(row => ends.partition_point(end => candidates[end].at < row.at))
  prove every index, length in lengths_before {
    length == search.length_before(ends, start + index)
  } by {
    ends_before(search, ends, start + index)
  }

  // Item i is the length of the chain whose last stretch runs from tie[i] to the current row.
  var lengths = Peaks(size), chains = List<Chain>()
  for index, row in tie {
    invariant search.has_admitted(latest, start + index)
    invariant lengths.size() >= size and search.has_lengths(lengths, ends, start, index)
    invariant chains.size == index
    invariant every done, chain in chains { search.extends(ends, start, start + done, chain) }

    spec earlier = latest.seen
    lengths.raise_from(index, lengths_before[index] - lengths.last())

    // The row lengthens every stretch that doesn't include the one that it pushes out.
    pushed_out = latest.admit(row.id)
    prove latest.seen == search.rows(0, start + index + 1)
    prove every first in start..=start + index {
      search.stretch(first, start + index + 1)
        == search.stretch(first, start + index)
          + if pushed_out is some(other) and other >= first { 0 } else { 1 }
    } by {
      prove latest.seen[first..] == search.rows(first, start + index + 1)
      prove earlier[first..] == search.rows(first, start + index)
    }

    lengths.raise_from(if pushed_out is some(other) { other - start + 1 } else { 0 }, 1)
    prove search.stretch(start + index, start + index) == 0
    prove search.has_lengths(lengths, ends, start, index + 1)

    (length, first) = lengths.peak()
    previous = if lengths_before[first] == 0 { none } else { some(ends[lengths_before[first] - 1]) }
    chains.push(Chain { length, first: start + first, previous })
    prove search.extends(ends, start, start + index, chains[index])
  }

  chains
}

// Holds as many candidates as fit, and prefers the latest. So of any stretch that ends at the
// newest candidate, it holds as many as could fit.
type Latest {
  space: Room,
  // The id of each candidate so far, or none once it has been pushed out.
  held: List<Size?>,
  // The candidates that each pool has admitted, oldest first. Some may have been pushed out since.
  queues: List<Deque<Size>>,
  // The row of each candidate so far.
  seen: ProofOnly<List<Entry>>,
}

fn Latest.new(layout: Layout) -> Latest {
  claim result.is_valid() and result.space.is_for(layout) and result.seen == []

  space = Room(layout)
  queues = List.filled_by(space.pool_count(), _ => Deque<Size>())
  Latest { space, held: [], queues, seen: proof_only([]) }
}

// Adds the next candidate. Returns the one that had to make room for it, if any did.
fn Latest.admit(edit self, id: Size) -> Size? {
  spec before = old self

  proved require @is_valid()
  claim @is_valid() and @space.has_the_pools_of(before.space)
  claim id < @space.entries.size and @seen == before.seen + [@space.entries[id]]
  claim if result is some(other) { other < before.seen.size }

  // One more row fits from each stretch, unless it has the one that was pushed out.
  claim every start in 0..=before.seen.size {
    @space.shape.capacity(@seen[start..])
      == @space.shape.capacity(before.seen[start..])
        + if result is some(other) and other >= start { 0 } else { 1 }
  }

  spec var full: Bound = :copies
  pushed_out = if @space.obstacle(id) is some(bound) {
    spec full = bound
    some(@push_out_oldest(id, bound))
  } else {
    none
  }

  spec ready = self
  @space.add(id)
  for bound in Bound.all { @queues[@space.pool(id, bound)].push_back(@held.size) }
  @held.push(id)
  @seen = proof_only(@seen + [@space.entries[id]])
  prove every pool, queue in @queues {
    queue.items()
      == ready.queues[pool].items()
        + if @space.is_in_pool(id, pool) { [Size(ready.held.size)] } else { [] }
  }

  proof queued_row_is_tracked(ready, self, id)
  proof pushed_out_rows_stay_out(before, self, id, pushed_out, full)
  prove every start in 0..=before.seen.size {
    @space.shape.capacity(@seen[start..])
      == @space.shape.capacity(before.seen[start..])
        + if pushed_out is some(other) and other >= start { 0 } else { 1 }
  } by {
    holds_the_most(before, start)
    holds_the_most(self, start)
    held_after_admitting(before, self, id, pushed_out, start)
  }

  pushed_out
}

// Pushes out the oldest candidate in one of a row's pools.
fn Latest.push_out_oldest(edit self, id: Size, bound: Bound) -> Size {
  spec before = old self

  proved require @is_tracked() and id < @space.entries.size
  claim @is_tracked() and @space.has_the_pools_of(before.space) and @seen == before.seen
  claim before.is_oldest(result, @space.entries[id], bound)
  claim @held == before.held.with_item_at(result, none)

  pool = @space.pool(id, bound)
  loop {
    invariant @is_tracked()
      and @held == before.held
      and @seen == before.seen
      and identical(@space, before.space)

    spec waiting = self
    candidate =
      @queues[pool].pop_front() else panic("a candidate's pool is full, so it holds some row")
    proof first_in_queue_is_oldest(waiting, id, bound)
    found = @held[candidate].take()
    proof dequeued_row_is_tracked(waiting, self, pool)
    if found is some(other) {
      proof one_less_is_held(waiting, self, candidate, 0)
      @space.remove(other)
      return candidate
    }
  }
}

// What may be kept. These definitions are only for claims.

// `kept` has some of the returned rows in the same order, and they're sorted and fit in an answer.
pub spec fn can_keep(layout: Layout, returned: [Returned], kept: [Returned]) -> Bool {
  is_increasing(kept)
    and (every row in kept { returned.has(row) })
    and verdict.is_by_rank(rows_of(layout, kept))
    and layout.shape.fits(rows_of(layout, kept))
}

pub spec fn is_increasing(rows: [Returned]) -> Bool {
  every later in 0..rows.size {
    every earlier in 0..later { rows[earlier].at < rows[later].at }
  }
}

pub spec fn rows_of(layout: Layout, rows: [Returned]) -> [Entry] {
  rows.map(row => layout.entry(row.id))
}
