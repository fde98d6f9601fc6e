// This file is only here for its proofs, and the package's users can't import it. It uses the
// package as a tester would, and says what's legal from the tester's rows and calls alone.

part proved_shown

import ./ties { Count, Direction, Nulls, Projection, Query, Role }

pub data Player { name: Text, team: Text?, score: Int, age: Int? }

pub type Call =
  | by_name(Direction)
  | by_score(Direction)
  | by_age(Nulls, Direction)
  | cap_per_team(Count)
  | offset(Count)
  | limit(Count)

// Whatever calls describe a query, in whatever order, it accepts just the answers that some
// ordering of the ties gives.
pub fn accepts(players: [Player], calls: [Call], returned: [Player]) -> Bool {
  claim succeeds
  claim if succeeds {
    result == any ordering: List<Player> {
      is_permutation(ordering, players)
        and is_sorted(ordering, calls)
        and returned == answer_for(ordering, calls)
    }
  }

  query = build(players, calls)
  prove every ordering: List<Player> {
    if is_permutation(ordering, players) {
      query.is_ordering(ordering) == is_sorted(ordering, calls)
        and query.answer_for(ordering) == answer_for(ordering, calls)
    }
  } by {
    same_answer(query, calls, ordering)
  }

  query.accepts(returned)
}

fn build(players: [Player], calls: [Call]) -> Query<Player> {
  claim succeeds and result.rows() == players and follows(result, calls)

  var query = Query.of(players)
  for at, call in calls {
    invariant query.rows() == players and follows(query, calls[..at])

    query = match call {
      :by_name(direction) => query.order_by(player => player.name, direction)
      :by_score(direction) => query.order_by(player => player.score, direction)
      :by_age(nulls, direction) => query.order_by_optional(player => player.age, nulls, direction)
      :cap_per_team(cap) => query.cap_per_group(cap, player => player.team)
      :offset(count) => query.offset(count)
      :limit(count) => query.limit(count)
    }
  }

  query
}

// The harms that a tester fears, with no mention of orderings. If a page of the top scores is
// accepted, it has no player too often, and no tie has excused leaving out a better one.
pub fn accepts_top(players: [Player], limit: Count, returned: [Player]) -> Bool {
  claim succeeds and (not result or is_harmless(players, limit, returned))

  calls: List<Call> = [:limit(limit), :by_score(:descending)]
  accepts(players, calls, returned)
}

spec fn is_harmless(players: [Player], limit: Count, returned: [Player]) -> Bool {
  returned.size == min(limit, players.size) and every player in players + returned {
    returned.count_of(player) <= players.count_of(player)
      and (returned.all(other => other.score >= player.score)
        or returned.count_of(player) == players.count_of(player))
  }
}

// A float key sorts as its numbers do, and is refused just if one of them is a NaN.
pub fn by_relevance(ids: [u8], scores: [F64; 256]) -> Query<u8> {
  claim fails == any id in ids { scores[id].is_nan() }
  claim if succeeds {
    every a in ids {
      every b in ids { result.is_before(a, b) == (scores[a] > scores[b]) }
    }
  }

  Query.of(ids).order_by(id => scores[id], :descending)
}

// A row is called required just if every legal answer has it, and excluded just if none does.
pub fn role(query: Query<Player>, at: Size) -> (Player, Role) {
  claim (result.1 == :required) == every answer: List<Player> {
    if query.is_obtainable(answer) { answer.has(result.0) }
  }

  claim (result.1 == :excluded) == every answer: List<Player> {
    if query.is_obtainable(answer) { not answer.has(result.0) }
  }

  standing = query.standings()[at]
  (standing.row, standing.role())
}

// What the calls ask for.

spec fn is_sorted(ordering: [Player], calls: [Call]) -> Bool {
  every later in 0..ordering.size {
    every earlier in 0..later { not is_before(ordering[later], ordering[earlier], calls) }
  }
}

// A key only decides between two players if the earlier ones don't.
spec fn is_before(a: Player, b: Player, calls: [Call]) -> Bool {
  last = calls.last() else return false
  earlier = calls[..calls.size - 1]
  is_before(a, b, earlier) or (not is_before(b, a, earlier) and puts_first(last, a, b))
}

spec fn puts_first(call: Call, a: Player, b: Player) -> Bool {
  match call {
    :by_name(:ascending) => a.name < b.name
    :by_name(:descending) => a.name > b.name
    :by_score(:ascending) => a.score < b.score
    :by_score(:descending) => a.score > b.score
    :by_age(nulls, direction) => match (a.age, b.age) {
      (none, none) => false
      (none, some(_)) => nulls == :first
      (some(_), none) => nulls == :last
      (some(x), some(y)) => if direction == :ascending { x < y } else { x > y }
    }
    :cap_per_team(_) | :offset(_) | :limit(_) => false
  }
}

spec data Counts { cap: Int?, offset: Int, limit: Int? }

// A later offset or limit replaces an earlier one.
spec fn counts(calls: [Call]) -> Counts {
  claim result.offset >= 0 and (result.limit else 0) >= 0

  last = calls.last() else return Counts { cap: none, offset: 0, limit: none }
  earlier = counts(calls[..calls.size - 1])
  match last {
    :cap_per_team(cap) => Counts { ..earlier, cap }
    :offset(offset) => Counts { ..earlier, offset }
    :limit(limit) => Counts { ..earlier, limit }
    :by_name(_) | :by_score(_) | :by_age(_, _) => earlier
  }
}

// The cap comes first, then the offset, and then the limit.
spec fn answer_for(ordering: [Player], calls: [Call]) -> [Player] {
  asked = counts(calls)
  kept = if asked.cap is some(cap) { capped(ordering, cap) } else { ordering }
  rest = kept[min(asked.offset, kept.size)..]
  if asked.limit is some(limit) and limit < rest.size { rest[..limit] } else { rest }
}

spec fn capped(ordering: [Player], cap: Int) -> [Player] {
  claim result.size <= ordering.size

  last = ordering.last() else return []
  front = ordering[..ordering.size - 1]
  capped(front, cap) + if front.count(other => other.team == last.team) < cap { [last] } else { [] }
}

// The steps of the proof.

spec fn follows(query: Query<Player>, calls: [Call]) -> Bool {
  asked = counts(calls)
  query.counts() == (asked.cap else Int.max_value(), asked.offset, asked.limit else Int.max_value())
    and every a in query.rows() {
      every b in query.rows() {
        query.is_before(a, b) == is_before(a, b, calls)
          and (asked.cap is none or query.is_same_group(a, b) == (a.team == b.team))
      }
    }
}

proof fn same_answer(query: Query<Player>, calls: [Call], ordering: [Player]) {
  require follows(query, calls), is_permutation(ordering, query.rows())
  claim query.is_ordering(ordering) == is_sorted(ordering, calls)
  claim query.answer_for(ordering) == answer_for(ordering, calls)

  same_cap(query, calls, ordering)
}

proof fn same_cap(query: Query<Player>, calls: [Call], ordering: [Player]) {
  require follows(query, calls), ordering.size <= query.rows().size
  require every player in ordering { query.rows().has(player) }
  claim query.capped(ordering)
    == if counts(calls).cap is some(cap) { capped(ordering, cap) } else { ordering }

  if ordering.last() is some(last) {
    front = ordering[..ordering.size - 1]
    same_cap(query, calls, front)
    if counts(calls).cap is not none {
      count_same(front, other => query.is_same_group(other, last), other => other.team == last.team)
    }
  }
}
