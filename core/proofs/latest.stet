// Of each stretch that ends at the newest candidate, Latest holds as many rows as could fit.

part of in_order

// The rows of the candidates that are still held.
spec fn present(held: [Size?], seen: [Entry]) -> [Entry] {
  if held.size == 0 or held.size != seen.size { return [] }
  last = held.size - 1
  present(held[..last], seen[..last]) + if held[last] is none { [] } else { [seen[last]] }
}

spec fn Latest.held_from(self, start: Int) -> [Entry] {
  if 0 <= start <= @held.size and @held.size == @seen.size {
    present(@held[start..], @seen[start..])
  } else {
    []
  }
}

// The room and the queues agree with what's held, and each candidate that's been pushed out is
// kept out by later ones alone.
spec fn Latest.is_valid(self) -> Bool {
  @is_tracked() and every at, slot in @held {
    if slot is none { not @space.shape.admits(@held_from(at + 1), @seen[at]) }
  }
}

spec fn Latest.is_tracked(self) -> Bool {
  @is_queued() and is_permutation(@space.held, @held_from(0))
}

spec fn Latest.is_queued(self) -> Bool {
  @held.size == @seen.size
    and (every at, slot in @held {
      if slot is some(id) { @space.entries.get(id) == @seen[at] }
    })
    and every pool, queue in @queues { @is_queue_of(queue.items(), pool) }
}

spec fn Latest.is_queue_of(self, queue: [Size], pool: Int) -> Bool {
  (every later in 0..queue.size {
    every earlier in 0..later { queue[earlier] < queue[later] }
  })
    and (every at in queue { at < @held.size })
    and every at, slot in @held {
      if slot is some(id) { queue.has(at) == @space.is_in_pool(id, pool) }
    }
}

// This is the first candidate that's held in one of a row's pools.
spec fn Latest.is_oldest(self, at: Int, row: Entry, bound: Bound) -> Bool {
  0 <= at < @held.size
    and @held.size == @seen.size
    and @held[at] is not none
    and shares(@seen[at], row, bound)
    and every earlier in 0..at {
      @held[earlier] is none or not shares(@seen[earlier], row, bound)
    }
}

proof fn present_splits(held: [Size?], seen: [Entry], at: Int) {
  require held.size == seen.size, 0 <= at <= held.size
  claim present(held, seen) == present(held[..at], seen[..at]) + present(held[at..], seen[at..])

  if at < held.size {
    present_splits(held[..held.size - 1], seen[..held.size - 1], at)
  }
}

// The rows from `start` on are those before the candidate `at`, its own, and those after it.
proof fn held_around(latest: Latest, start: Int, at: Int) {
  require latest.held.size == latest.seen.size, 0 <= start <= at < latest.held.size
  claim latest.held_from(start)
    == present(latest.held[start..at], latest.seen[start..at])
      + (if latest.held[at] is none { [] } else { [latest.seen[at]] })
      + latest.held_from(at + 1)

  present_splits(latest.held[start..], latest.seen[start..], at + 1 - start)
}

proof fn one_less_is_held(before: Latest, after: Latest, at: Int, start: Int) {
  require before.held.size == before.seen.size, after.seen == before.seen
  require 0 <= start <= at < before.held.size, before.held[at] is not none
  require after.held == before.held.with_item_at(at, none)
  claim is_permutation(after.held_from(start) + [before.seen[at]], before.held_from(start))

  held_around(before, start, at)
  held_around(after, start, at)
  prove after.held[start..at] == before.held[start..at]
}

proof fn first_in_queue_is_oldest(latest: Latest, id: Size, bound: Bound) {
  spec pool = latest.space.pool(id, bound)

  require latest.is_queued(), id < latest.space.entries.size

  claim if latest.queues.get(pool) is some(queue)
      and queue.items().first() is some(first)
      and latest.held.get(first) is some(some(_)) {
    latest.is_oldest(first, latest.space.entries[id], bound)
  }
}

proof fn dequeued_row_is_tracked(before: Latest, after: Latest, pool: Int) {
  require before.is_queued(),
    0 <= pool < before.queues.size,
    after.queues.size == before.queues.size
  require identical(after.space, before.space), after.seen == before.seen
  require before.queues[pool].items().size > 0
  require before.queues[pool].items()
    == [before.queues[pool].items()[0]] + after.queues[pool].items()
  require every other, queue in after.queues {
    other == pool or queue.items() == before.queues[other].items()
  }

  require after.held == before.held.with_item_at(before.queues[pool].items()[0], none)
  claim after.is_queued()
}

proof fn queued_row_is_tracked(before: Latest, after: Latest, id: Size) {
  require before.is_tracked(),
    after.space.has_the_pools_of(before.space),
    id < before.space.entries.size
  require after.space.held == before.space.held + [before.space.entries[id]]
  require after.held == before.held + [some(id)],
    after.seen == before.seen + [before.space.entries[id]]
  require after.queues.size == before.queues.size
  require every pool, queue in after.queues {
    queue.items()
      == before.queues[pool].items()
        + if after.space.is_in_pool(id, pool) { [Size(before.held.size)] } else { [] }
  }

  claim after.is_tracked()

  prove every pool, queue in after.queues { after.is_queue_of(queue.items(), pool) } by {
    prove before.is_queue_of(before.queues[pool].items(), pool)
  }
}

// `after` has admitted this row, and may have pushed out a candidate.
spec fn has_admitted(before: Latest, after: Latest, id: Size, pushed_out: Size?) -> Bool {
  before.held.size == before.seen.size
    and id < before.space.entries.size
    and after.space.shape == before.space.shape
    and after.seen == before.seen + [before.space.entries[id]]
    and match pushed_out {
      none => after.held == before.held + [some(id)]
      some(at) => at < before.held.size
        and before.held[at] is not none
        and after.held == before.held.with_item_at(at, none) + [some(id)]
    }
}

proof fn held_after_admitting(
  before: Latest,
  after: Latest,
  id: Size,
  pushed_out: Size?,
  start: Int,
) {
  require has_admitted(before, after, id, pushed_out), 0 <= start <= before.held.size

  spec lost = if pushed_out is some(at) and at >= start { [before.seen[at]] } else { [] }

  claim is_permutation(
    after.held_from(start) + lost,
    before.held_from(start) + [before.space.entries[id]],
  )
  claim after.held_from(start).size + lost.size == before.held_from(start).size + 1

  if pushed_out is some(at) and at >= start {
    between = Latest { ..before, held: before.held.with_item_at(at, none) }
    one_less_is_held(before, between, at, start)
  }
}

proof fn pushed_out_rows_stay_out(
  before: Latest,
  after: Latest,
  id: Size,
  pushed_out: Size?,
  full: Bound,
) {
  require before.is_valid(), after.is_tracked(), has_admitted(before, after, id, pushed_out)
  require if pushed_out is some(at) { is_crowded_out(before, at, before.space.entries[id], full) }
  claim after.is_valid()

  prove every at, slot in after.held {
    if slot is none {
      not after.space.shape.admits(after.held_from(at + 1), after.seen[at])
    }
  } by {
    row_stays_out(before, after, id, pushed_out, full, at)
  }
}

spec fn is_crowded_out(latest: Latest, at: Int, row: Entry, full: Bound) -> Bool {
  latest.is_oldest(at, row, full)
    and used(latest.space.held, row, full) == latest.space.shape.most(row, full)
}

proof fn row_stays_out(
  before: Latest,
  after: Latest,
  id: Size,
  pushed_out: Size?,
  full: Bound,
  at: Int,
) {
  require before.is_valid(), has_admitted(before, after, id, pushed_out)
  require if pushed_out is some(oldest) {
    is_crowded_out(before, oldest, before.space.entries[id], full)
  }

  require 0 <= at < before.held.size, after.held[at] is none
  claim not before.space.shape.admits(after.held_from(at + 1), before.seen[at])

  (common, newest, row) = (before.space.shape, before.space.entries[id], before.seen[at])
  (was, now) = (before.held_from(at + 1), after.held_from(at + 1))
  held_after_admitting(before, after, id, pushed_out, at + 1)
  if pushed_out is some(oldest) and oldest >= at {
    held_around(before, 0, at)
    none_present_shares(before.held[0..at], before.seen[0..at], newest, full)
    shape.order_is_ignored(before.space.held, before.held_from(0), newest, full)
    prove used(before.held_from(0), newest, full) == common.most(newest, full)
    if oldest == at {
      prove used(now, newest, full) == common.most(newest, full)
      shape.same_pool(now, row, newest, full)
      shape.same_limit(common, row, newest, full)
    } else {
      swap_keeps_out(common, was, now, before.seen[oldest], newest, full, row)
    }
  } else {
    prove not common.admits(was, row)
  }
}

proof fn none_present_shares(held: [Size?], seen: [Entry], row: Entry, bound: Bound) {
  require held.size == seen.size,
    every at, slot in held { slot is none or not shares(seen[at], row, bound) }
  claim used(present(held, seen), row, bound) == 0

  if held.size > 0 {
    none_present_shares(held[..held.size - 1], seen[..held.size - 1], row, bound)
  }
}

// Swapping two rows of a full pool makes no room. Each other pool is around it, inside it or apart.
proof fn swap_keeps_out(
  common: Shape,
  was: [Entry],
  now: [Entry],
  lost: Entry,
  gained: Entry,
  full: Bound,
  row: Entry,
) {
  require is_permutation(now + [lost], was + [gained]), shares(lost, gained, full)
  require used(was, gained, full) == common.most(gained, full), not common.admits(was, row)
  claim not common.admits(now, row)

  prove used(now + [lost], row, :quota) == used(was + [gained], row, :quota)
  prove used(now + [lost], row, :places) == used(was + [gained], row, :places)

  shape.same_pool(was, row, gained, full)
}

proof fn present_counts(held: [Size?], seen: [Entry], row: Entry) {
  require held.size == seen.size
  claim present(held, seen).count_of(row) <= seen.count_of(row)
  claim if every at, slot in held { slot is not none or seen[at] != row } {
    present(held, seen).count_of(row) == seen.count_of(row)
  }

  if held.size > 0 {
    present_counts(held[..held.size - 1], seen[..held.size - 1], row)
  }
}

proof fn holds_the_most(latest: Latest, start: Int) {
  require latest.is_valid(), 0 <= start <= latest.seen.size
  claim latest.space.shape.capacity(latest.seen[start..]) == latest.held_from(start).size

  (common, chosen, rows) = (latest.space.shape, latest.held_from(start), latest.seen[start..])
  present_splits(latest.held, latest.seen, start)
  shape.fewer_fit(common, chosen, latest.space.held)
  prove every row in chosen { chosen.count_of(row) <= rows.count_of(row) } by {
    present_counts(latest.held[start..], rows, row)
  }

  prove every at in start..latest.held.size {
    if latest.held[at] is none { not common.admits(chosen, latest.seen[at]) }
  } by {
    held_around(latest, start, at)
  }

  prove every row in rows {
    not common.admits(chosen, row) or chosen.count_of(row) == rows.count_of(row)
  } by {
    present_counts(latest.held[start..], rows, row)
  }

  shape.capacity_is_most(common, chosen, rows)
}
