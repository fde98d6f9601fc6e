// Finds the legal answer that's nearest to the returned rows.
//
// It keeps the most rows that are in order, moves in as many of the other returned rows as fit, and
// fills the places that are left. Keeping a row never costs a place that two others could have had
// (room.stet), so the same answer has both the fewest missing rows and the fewest misplaced ones.

import ./in_order { Returned }
import ./layout { Layout }
import ./room { Bound, Room }

// Why the nearest answer has no place for a returned row.
pub table Reason | explanation: Str {
  not_qualifying | "it isn't a qualifying row"
  extra_copy     | "it was returned more times than it qualifies"
  over_cap       | "its group is full"
  before_offset  | "the offset skips it"
  past_limit     | "it's past the limit"
  tie_is_full    | "other rows that tie with it fill its places"
}

// A returned row that the nearest answer doesn't have. `at` is its position in what was returned.
pub data Reject { at: Size, reason: Reason }

// Where a row of the nearest answer comes from: a position in what was returned, or nowhere.
pub type Origin = kept(Size) | misplaced(Size) | missing(is_required: Bool)

pub data Pick { id: Size, origin: Origin }

pub data Repair { answer: List<Pick>, rejects: List<Reject> }

// `returned` has the id of each returned row, or none for one that doesn't qualify.
pub fn find(layout: Layout, returned: [Size?]) -> Repair {
  var qualifying = List<Returned>()
  for at, found in returned {
    invariant in_order.is_increasing(qualifying)
    invariant every row in qualifying { row.at < at and returned[row.at] == row.id }

    if found is some(id) { qualifying.push(Returned { at, id }) }
  }

  kept = in_order.longest(layout, qualifying)
  var space = Room(layout), is_kept = List.filled(returned.size, false)
  for row in kept {
    space.add(row.id)
    is_kept[row.at] = true
  }

  var added = List<Pick>(), rejects = List<Reject>()
  for at, found in returned {
    if is_kept[at] { continue }
    match found {
      none => rejects.push(Reject { at, reason: :not_qualifying })
      some(id) => if space.obstacle(id) is some(bound) {
        rejects.push(Reject { at, reason: explain(layout, id, bound) })
      } else {
        space.add(id)
        added.push(Pick { id, origin: :misplaced(at) })
      }
    }
  }

  for id in 0..layout.kinds.size {
    while space.fits(id) {
      space.add(id)
      copies = layout.kinds[id].copies - space.spare_copies(id)
      added.push(Pick { id, origin: :missing(copies <= layout.at_least(id)) })
    }
  }

  Repair { answer: arrange(layout, kept, added), rejects }
}

fn explain(layout: Layout, id: Size, bound: Bound) -> Reason {
  tie = layout.tie_of(id)
  match bound {
    :copies => :extra_copy
    :quota => :over_cap
    :places if tie.places.size() > 0 => :tie_is_full
    :places => if tie.is_before_offset { :before_offset } else { :past_limit }
  }
}

// Merges the added rows into the kept ones, by rank. Within a tie, they fill the gaps that leave
// the kept rows where they were returned.
fn arrange(layout: Layout, kept: [Returned], added: [Pick]) -> List<Pick> {
  waiting = added.sorted_by(pick => layout.kinds[pick.id].rank)
  var answer = List<Pick>(), next: Size = 0
  for row in kept {
    while waiting.get(next) is some(pick)
        and (layout.kinds[pick.id].rank, answer.size) < (layout.kinds[row.id].rank, row.at) {
      answer.push(pick)
      next += 1
    }

    answer.push(Pick { id: row.id, origin: :kept(row.at) })
  }

  answer.extend(waiting[next..])
  answer
}
