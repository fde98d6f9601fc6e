// Finds the legal answer that's nearest to the returned rows.
//
// It keeps the most rows that are in order, moves in as many of the other returned rows as fit, and
// fills the places that are left. Keeping a row never costs a place that two others could have had
// (room.stet), so the same answer has both the fewest missing rows and the fewest misplaced ones.

part proofs/repair

import ./in_order { Returned, rows_of }
import ./layout { Layout }
import ./room { Bound, Room }
import ./shape
import ./verdict { Entry }

// Why the nearest answer has no place for a returned row.
pub table Reason | explanation: Str {
  not_qualifying | "it isn't a qualifying row"
  extra_copy     | "it was returned more times than it qualifies"
  over_cap       | "its group is full"
  before_offset  | "the offset skips it"
  past_limit     | "it's past the limit"
  tie_is_full    | "other rows that tie with it fill its places"
}

// A returned row that the nearest answer doesn't have. `at` is its position in what was returned.
pub data Reject { at: Size, reason: Reason }

// Where a row of the nearest answer comes from: a position in what was returned, or nowhere.
pub type Origin = kept(Size) | misplaced(Size) | missing(is_required: Bool)

pub data Pick { id: Size, origin: Origin }

pub data Repair { answer: List<Pick>, rejects: List<Reject> }

// `returned` has the id of each returned row, or none for one that doesn't qualify.
pub fn find(layout: Layout, returned: [Size?]) -> Repair {
  claim result.is_nearest(layout, returned)

  spec offered = qualifying_rows(returned)
  var qualifying = List<Returned>()
  for at, found in returned {
    invariant qualifying == qualifying_rows(returned[..at])

    if found is some(id) { qualifying.push(Returned { at, id }) }
  }

  kept = in_order.longest(layout, qualifying)
  var space = Room(layout), is_kept = List.filled(returned.size, false)
  for index, row in kept {
    invariant space.is_for(layout) and space.held == rows_of(layout, kept[..index])
    invariant marks_positions(is_kept, kept[..index]) and is_kept.size == returned.size
    invariant every done in kept[..index] { done.id < layout.kinds.size }

    space.add(row.id)
    is_kept[row.at] = true
  }

  var added = List<Pick>(), rejects = List<Reject>()
  spec var tried = kept
  proof nothing_else_is_tried(returned, kept, is_kept)
  for at, found in returned {
    invariant space.is_for(layout)
      and space.held == rows_of(layout, kept) + entries_of(layout, added)

    // Each row that's kept or comes earlier has been tried once, and no more of them would fit.
    invariant has_tried(tried, returned, is_kept, at)
    invariant layout.shape.is_maximal(space.held, rows_of(layout, tried))
    invariant is_sorted_out(added, rejects, is_kept, at)
    invariant every pick in added {
      pick.id < layout.kinds.size
        and pick.origin is :misplaced(from)
        and returned.get(from) == some(some(pick.id))
    }

    if is_kept[at] { continue }
    match found {
      none => rejects.push(Reject { at, reason: :not_qualifying })
      some(id) => {
        proof shape.offer(layout.shape, space.held, rows_of(layout, tried), layout.entry(id))
        prove rows_of(layout, tried + [Returned { at, id }])
          == rows_of(layout, tried) + [layout.entry(id)]
        spec tried = tried + [Returned { at, id }]
        if space.obstacle(id) is some(bound) {
          rejects.push(Reject { at, reason: explain(layout, id, bound) })
        } else {
          space.add(id)
          added.push(Pick { id, origin: :misplaced(at) })
        }
      }
    }
  }

  spec moved = added
  spec matched = space.held
  proof all_were_tried(layout, returned, is_kept, tried, matched)
  fillers = fill(layout, edit space)
  spec missing = fillers
  added.append(fillers)
  prove rows_of(layout, kept) + entries_of(layout, added) == matched + entries_of(layout, missing)
  answer = arrange(layout, kept, added)
  proof arranged_is_legal(layout, kept, added, answer)
  proof arranged_accounts_for(returned, is_kept, kept, moved, missing, Repair { answer, rejects })
  proof arranged_is_rightly_called(layout, rows_of(layout, offered), kept, moved, missing, answer)
  Repair { answer, rejects }
}

// The rank at each place, which is the same in every legal answer. So any one of them will do, and
// repairing an empty answer gives one that's already proved legal. Reading the ranks from the
// layout's ties would need a proof of its own.
pub fn ranks_by_place(layout: Layout) -> List<Size> {
  claim result == verdict.ranks(layout.shape.sample)

  find(layout, []).answer.map(pick => layout.kinds[pick.id].rank)
}

// Fills the places that are left with rows that weren't returned.
fn fill(layout: Layout, edit space: Room) -> List<Pick> {
  proved require space.is_for(layout)
  claim space.is_for(layout) and space.held == old space.held + entries_of(layout, result)
  claim space.held.size == layout.shape.sample.size
  claim every pick in result { is_filler(layout, pick, old space.held, space.held) }

  var added = List<Pick>()
  for id in 0..layout.kinds.size {
    invariant is_filled_up_to(layout, id, old space.held, added, space)

    while space.fits(id) {
      invariant is_filled_up_to(layout, id, old space.held, added, space)

      spec before = space.held
      space.add(id)
      proof shape.used_counts(space.held, layout.entry(id))
      copies = layout.kinds[id].copies - space.spare_copies(id)
      prove copies == before.count_of(layout.entry(id)) + 1
      added.push(Pick { id, origin: :missing(copies <= layout.at_least(id)) })
      prove every pick in added { is_filler(layout, pick, old space.held, space.held) }
    }
  }

  proof no_room_means_full(layout, space.held)
  added
}

// Why a row is left out, if this is the innermost bound that leaves no room for it.
pub fn explain(layout: Layout, id: Size, bound: Bound) -> Reason {
  tie = layout.tie_of(id)
  match bound {
    :copies => :extra_copy
    :quota => :over_cap
    :places if tie.places.size() > 0 => :tie_is_full
    :places => if tie.is_before_offset { :before_offset } else { :past_limit }
  }
}

// Merges the added rows into the kept ones, by rank. Within a tie, they fill the gaps that leave
// the kept rows where they were returned.
fn arrange(layout: Layout, kept: [Returned], added: [Pick]) -> List<Pick> {
  proved require verdict.is_by_rank(rows_of(layout, kept))
  proved require every pick in added { pick.id < layout.kinds.size and pick.origin is not :kept(_) }
  proved require every row in kept { row.id < layout.kinds.size }
  claim is_permutation(result, picks_of(kept) + added)
  claim verdict.is_by_rank(entries_of(layout, result))
  claim kept_at(result) == kept.map(row => row.at)

  waiting = added.sorted_by(pick => layout.kinds[pick.id].rank)
  prove is_permutation(waiting, added)
  prove every pick in waiting { pick.id < layout.kinds.size and pick.origin is not :kept(_) }
  prove are_by_rank(layout, waiting)
  prove are_by_rank(layout, picks_of(kept))
  var answer = List<Pick>(), next: Size = 0
  for index, row in kept {
    invariant is_merge_of(layout, answer, picks_of(kept), index, waiting, next)

    while waiting.get(next) is some(pick)
        and (layout.kinds[pick.id].rank, answer.size) < (layout.kinds[row.id].rank, row.at) {
      invariant is_merge_of(layout, answer, picks_of(kept), index, waiting, next)

      proof merge_added(layout, answer, picks_of(kept), index, waiting, next)
      answer.push(pick)
      next += 1
    }

    proof merge_kept(layout, answer, picks_of(kept), index, waiting, next)
    answer.push(Pick { id: row.id, origin: :kept(row.at) })
  }

  proof merge_the_rest(layout, answer, kept, waiting, next)
  answer.extend(waiting[next..])
  answer
}

// What a repair says. These definitions are only for claims.

// The answer is legal. No more of the returned rows fit in one, and no more can stay in their
// order.
pub spec fn Repair.is_nearest(self, layout: Layout, returned: [Size?]) -> Bool {
  require returned.size <= verdict.max_list_size

  offered = qualifying_rows(returned)
  answer = entries_of(layout, @answer)
  layout.shape.is_legal(answer)
    and @accounts_for(returned)
    and (every pick in @answer {
      is_rightly_called(layout, pick, rows_of(layout, offered), answer)
    })
    and returned.size - @rejects.size == layout.shape.capacity(rows_of(layout, offered))
    and every rival: List<Returned> {
      if in_order.can_keep(layout, offered, rival) { rival.size <= kept_at(@answer).size }
    }
}

pub spec fn qualifying_rows(returned: [Size?]) -> [Returned] {
  require returned.size <= verdict.max_list_size
  claim in_order.is_increasing(result)
  claim every row in result { returned.get(row.at) == some(some(row.id)) }
  claim every at, found in returned {
    if found is some(id) { result.has(Returned { at, id }) }
  }

  if returned.size == 0 { return [] }
  at = returned.size - 1
  qualifying_rows(returned[..at])
    + if returned[at] is some(id) { [Returned { at, id }] } else { [] }
}

pub spec fn entries_of(layout: Layout, picks: [Pick]) -> [Entry] {
  picks.map(pick => layout.entry(pick.id))
}

// Where the kept rows were returned, and where the misplaced ones were.
pub spec fn kept_at(picks: [Pick]) -> [Size] {
  picks.flat_map(pick => if pick.origin is :kept(at) { [at] } else { [] })
}

pub spec fn misplaced_at(picks: [Pick]) -> [Size] {
  picks.flat_map(pick => if pick.origin is :misplaced(at) { [at] } else { [] })
}

// Each returned row is kept, misplaced or rejected, and just one of those. The kept ones are in the
// order that they were returned.
pub spec fn Repair.accounts_for(self, returned: [Size?]) -> Bool {
  kept = kept_at(@answer)
  is_each_position(kept + misplaced_at(@answer) + @rejects.map(reject => reject.at), returned.size)
    and kept.strictly_sorted((a, b) => a < b)
    and every pick in @answer {
      match pick.origin {
        :kept(at) | :misplaced(at) => returned.get(at) == some(some(pick.id))
        :missing(_) => true
      }
    }
}

pub spec fn is_each_position(positions: [Size], size: Int) -> Bool {
  every at: Size { positions.count_of(at) == Int(at < size) }
}

// A missing row is required if every legal answer has more copies of it than were returned.
// Otherwise, some legal answer has fewer copies than this one.
pub spec fn is_rightly_called(
  layout: Layout,
  pick: Pick,
  returned: [Entry],
  answer: [Entry],
) -> Bool {
  row = layout.entry(pick.id)
  pick.id < layout.kinds.size and match pick.origin {
    :missing(true) => layout.shape.fewest_copies(row) > returned.count_of(row)
    :missing(false) => layout.shape.fewest_copies(row) < answer.count_of(row)
    :kept(_) | :misplaced(_) => true
  }
}
