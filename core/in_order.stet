// Finds the most returned rows that some legal answer has in the same order.
//
// Such rows form a chain: a stretch of the best tie's rows, then a stretch of a later tie's, and so
// on. A stretch counts for as many of its rows as fit in an answer. The ties are taken in order,
// and each extends the chains of those before it, as in the search for a longest increasing
// subsequence. It takes O(n log n) time, however large a tie is.

part proofs/latest

import ./layout { Layout }
import ./peaks { Peaks }
import ./room { Bound, Room }
import ./shape { Shape, shares, used }
import ./verdict { Entry }

// A returned row that qualifies. `at` is its position among all that were returned.
pub data Returned { at: Size, id: Size }

// The longest chain that ends at some row. Its last stretch begins at `first`, and the stretch
// before that ends at `previous`. Both are positions among the candidates.
data Chain { length: Size, first: Size, previous: Size? }

// Returns the rows to keep, in the order that they were returned.
pub fn longest(layout: Layout, returned: [Returned]) -> List<Returned> {
  var candidates = returned.filter(row => layout.at_most(row.id) > 0)
  candidates.sort_by_int(row => layout.kinds[row.id].rank)

  // chains[i] ends at candidates[i]. Of the chains of length n + 1, ends[n] is the one that ends
  // earliest in what was returned.
  var chains = List<Chain>(), ends = List<Size>(), latest = Latest(layout)
  for tie in candidates.chunks_by(row => layout.kinds[row.id].rank) {
    invariant latest.is_valid()

    start = chains.size
    chains.append(extend_chains(candidates, start, tie.size, ends, edit latest))
    for index in start..chains.size {
      slot = chains[index].length - 1
      if slot == ends.size {
        ends.push(index)
      } else if candidates[index].at < candidates[ends[slot]].at {
        ends[slot] = index
      }
    }
  }

  var kept = List<Returned>(), space = Room(layout), end = copy ends.last()
  while end is some(last) {
    for row in candidates[chains[last].first..=last] {
      if not space.fits(row.id) { continue }
      space.add(row.id)
      kept.push(row)
    }

    end = chains[last].previous
  }

  kept.sort_by_int(row => row.at)
  kept
}

// Returns the longest chain that ends at each row of one tie, which is `size` candidates from
// `start`. `ends` has the chains of the earlier ties.
fn extend_chains(
  candidates: [Returned],
  start: Size,
  size: Size,
  ends: [Size],
  edit latest: Latest,
) -> List<Chain> {
  proved require latest.is_valid()
  claim latest.is_valid()

  tie = candidates[start..start + size]
  lengths_before = tie.map(row => ends.partition_point(end => candidates[end].at < row.at))

  // Item i is the length of the chain whose last stretch runs from tie[i] to the current row.
  var lengths = Peaks(size), chains = List<Chain>()
  for index, row in tie {
    invariant latest.is_valid()

    lengths.raise_from(index, lengths_before[index] - lengths.last())

    // The row lengthens every stretch that doesn't include the one that it pushes out.
    pushed_out = latest.admit(row.id)
    lengths.raise_from(if pushed_out is some(other) { other - start + 1 } else { 0 }, 1)

    (length, first) = lengths.peak()
    previous = if lengths_before[first] == 0 { none } else { some(ends[lengths_before[first] - 1]) }
    chains.push(Chain { length, first: start + first, previous })
  }

  chains
}

// Holds as many candidates as fit, and prefers the latest. So of any stretch that ends at the
// newest candidate, it holds as many as could fit.
type Latest {
  space: Room,
  // The id of each candidate so far, or none once it has been pushed out.
  held: List<Size?>,
  // The candidates that each pool has admitted, oldest first. Some may have been pushed out since.
  queues: List<Deque<Size>>,
  // The row of each candidate so far.
  seen: ProofOnly<List<Entry>>,
}

fn Latest.new(layout: Layout) -> Latest {
  claim result.is_valid() and result.space.is_for(layout) and result.seen == []

  space = Room(layout)
  queues = List.filled_by(space.pool_count(), _ => Deque<Size>())
  Latest { space, held: [], queues, seen: proof_only([]) }
}

// Adds the next candidate. Returns the one that had to make room for it, if any did.
fn Latest.admit(edit self, id: Size) -> Size? {
  spec before = old self

  proved require @is_valid()
  claim @is_valid() and @space.has_the_pools_of(before.space)
  claim id < @space.entries.size and @seen == before.seen + [@space.entries[id]]
  claim if result is some(other) { other < before.seen.size }

  // One more row fits from each stretch, unless it has the one that was pushed out.
  claim every start in 0..=before.seen.size {
    @space.shape.capacity(@seen[start..])
      == @space.shape.capacity(before.seen[start..])
        + if result is some(other) and other >= start { 0 } else { 1 }
  }

  spec var full: Bound = :copies
  pushed_out = if @space.obstacle(id) is some(bound) {
    spec full = bound
    some(@push_out_oldest(id, bound))
  } else {
    none
  }

  spec ready = self
  @space.add(id)
  for bound in Bound.all { @queues[@space.pool(id, bound)].push_back(@held.size) }
  @held.push(id)
  @seen = proof_only(@seen + [@space.entries[id]])
  prove @queues.size == ready.queues.size
  prove every pool, queue in @queues {
    queue.items()
      == ready.queues[pool].items()
        + if @space.is_in_pool(id, pool) { [Size(ready.held.size)] } else { [] }
  }

  proof queued_row_is_tracked(ready, self, id)
  proof pushed_out_rows_stay_out(before, self, id, pushed_out, full)
  prove every start in 0..=before.seen.size {
    @space.shape.capacity(@seen[start..])
      == @space.shape.capacity(before.seen[start..])
        + if pushed_out is some(other) and other >= start { 0 } else { 1 }
  } by {
    holds_the_most(before, start)
    holds_the_most(self, start)
    held_after_admitting(before, self, id, pushed_out, start)
  }

  pushed_out
}

// Pushes out the oldest candidate in one of a row's pools.
fn Latest.push_out_oldest(edit self, id: Size, bound: Bound) -> Size {
  spec before = old self

  proved require @is_tracked() and id < @space.entries.size
  claim @is_tracked() and @space.has_the_pools_of(before.space) and @seen == before.seen
  claim before.is_oldest(result, @space.entries[id], bound)
  claim @held == before.held.with_item_at(result, none)

  pool = @space.pool(id, bound)
  loop {
    invariant @is_tracked()
      and @held == before.held
      and @seen == before.seen
      and identical(@space, before.space)

    spec waiting = self
    candidate =
      @queues[pool].pop_front() else panic("a candidate's pool is full, so it holds some row")
    proof first_in_queue_is_oldest(waiting, id, bound)
    found = @held[candidate].take()
    proof dequeued_row_is_tracked(waiting, self, pool)
    if found is some(other) {
      proof one_less_is_held(waiting, self, candidate, 0)
      @space.remove(other)
      return candidate
    }
  }
}
