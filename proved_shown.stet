// The same, for a query that only returns the players' names.

part of proved

// Whatever calls describe a query, it accepts just the names that some ordering of the ties shows.
pub fn accepts_names(players: [Player], calls: [Call], returned: [Text]) -> Bool {
  claim succeeds and result == can_show(players, calls, returned)

  query = build_names(players, calls)
  proof same_names(query, players, calls, returned)
  query.accepts(returned)
}

// Some ordering of the ties shows a report's nearest names, and `verify` passes them.
pub fn nearest_names(players: [Player], calls: [Call], returned: [Text]) -> List<Text> {
  claim succeeds and can_show(players, calls, result)

  query = build_names(players, calls)
  nearest = query.check(returned).nearest
  proof same_names(query, players, calls, nearest)
  query.verify(nearest)
  nearest
}

spec fn can_show(players: [Player], calls: [Call], returned: [Text]) -> Bool {
  any ordering: List<Player> {
    is_permutation(ordering, players)
      and is_sorted(ordering, calls)
      and returned == names(answer_for(ordering, calls))
  }
}

spec fn names(players: [Player]) -> [Text] { players.map(player => player.name) }

fn build_names(players: [Player], calls: [Call]) -> Projection<Player, Text> {
  claim succeeds and shows_names(result, players, calls)

  var query = Projection.of(players, player => player.name)
  for at, call in calls {
    invariant shows_names(query, players, calls[..at])

    query = match call {
      :by_name(direction) => query.order_by(player => player.name, direction)
      :by_score(direction) => query.order_by(player => player.score, direction)
      :by_age(nulls, direction) => query.order_by_optional(player => player.age, nulls, direction)
      :cap_per_team(cap) => query.cap_per_group(cap, player => player.team)
      :offset(count) => query.offset(count)
      :limit(count) => query.limit(count)
    }
  }

  query
}

// Hiding the other columns never makes a legal answer illegal.
pub fn stays_legal(players: [Player], calls: [Call], returned: [Player]) -> Bool {
  claim succeeds and result

  not accepts(players, calls, returned)
    or accepts_names(players, calls, returned.map(player => player.name))
}

// Nor does it excuse leaving out a better player: accepted names are those of a harmless page.
pub fn accepts_top_names(players: [Player], limit: Count, returned: [Text]) -> Bool {
  claim succeeds
    and (not result or any page: List<Player> {
      names(page) == returned and is_harmless(players, limit, page)
    })

  calls: List<Call> = [:limit(limit), :by_score(:descending)]

  accepts_names(players, calls, returned)
}

// Nor does it excuse passing a cap: each accepted name can be given to a player of its own, with no
// more than `cap` from one team.
pub fn accepts_capped_names(players: [Player], cap: Count, returned: [Text]) -> Bool {
  claim succeeds
    and (not result
      or any page: List<Player> { names(page) == returned and keeps_cap(players, cap, page) })

  calls: List<Call> = [:cap_per_team(cap), :by_score(:descending)]
  prove every ordering: List<Player> {
    if is_permutation(ordering, players) { keeps_cap(players, cap, answer_for(ordering, calls)) }
  } by {
    page = answer_for(ordering, calls)
    prove every player in page {
      page.count_of(player) <= players.count_of(player)
        and page.count(other => other.team == player.team) <= cap
    } by {
      capped_keeps_cap(ordering, cap, player)
    }
  }

  accepts_names(players, calls, returned)
}

spec fn keeps_cap(players: [Player], cap: Int, page: [Player]) -> Bool {
  every player in page {
    page.count_of(player) <= players.count_of(player)
      and page.count(other => other.team == player.team) <= cap
  }
}

pub data Hit { title: Text, score: F64, boost: F64 }

// Rows may hold floats, and a NaN is refused only if it's in a sort key.
pub fn titles_by_score(hits: [Hit]) -> Projection<Hit, Text> {
  claim fails == any hit in hits { hit.score.is_nan() }
  claim if fails ties.NotANumber { at } { hits.find_where(hit => hit.score.is_nan()) == at }

  Projection.of(hits, hit => hit.title).order_by(hit => hit.score, :descending)
}

// The steps of the proof.

spec fn shows_names(query: Projection<Player, Text>, players: [Player], calls: [Call]) -> Bool {
  query.rows() == players
    and query.shown() == names(players)
    and positions_follow(query.by_position(), players, calls)
}

spec fn positions_follow(query: Query<Size>, players: [Player], calls: [Call]) -> Bool {
  asked = counts(calls)
  query.counts() == (asked.cap else Int.max_value(), asked.offset, asked.limit else Int.max_value())
    and query.rows().size == players.size
    and (every index, at in query.rows() { at == index })
    and every a in query.rows() {
      every b in query.rows() {
        query.is_before(a, b) == is_before(players[a], players[b], calls)
          and (asked.cap is none
            or query.is_same_group(a, b) == (players[a].team == players[b].team))
      }
    }
}

spec fn are_in(positions: [Size], players: [Player]) -> Bool {
  every at in positions { at < players.size }
}

spec fn picked(players: [Player], positions: [Size]) -> [Player] {
  require are_in(positions, players)

  positions.map(at => players[at])
}

proof fn same_names(
  projection: Projection<Player, Text>,
  players: [Player],
  calls: [Call],
  returned: [Text],
) {
  require shows_names(projection, players, calls)
  claim projection.is_obtainable(returned) == can_show(players, calls, returned)

  query = projection.by_position()
  prove picked(players, query.rows()) == players
  prove every positions: List<Size> {
    if query.is_ordering(positions) and projection.shows(query.answer_for(positions), returned) {
      can_show(players, calls, returned)
    }
  } by {
    same_picked_answer(query, players, calls, positions)
    permutation_map(positions, query.rows(), at => players[at])
    prove returned == names(answer_for(picked(players, positions), calls))
  }

  prove every ordering: List<Player> {
    if is_permutation(ordering, players)
        and is_sorted(ordering, calls)
        and returned == names(answer_for(ordering, calls)) {
      projection.is_obtainable(returned)
    }
  } by {
    positions = positions_of(ordering, players, query.rows())
    every_player_has_a_position(ordering, players, query.rows())
    same_picked_answer(query, players, calls, positions)
    prove query.is_obtainable(query.answer_for(positions))
  }
}

// Gives each player in an ordering one of the free positions that has that player.
spec fn positions_of(ordering: [Player], players: [Player], free: [Size]) -> [Size] {
  decreases ordering.size

  last = ordering.last() else return []
  index = free.find_where(at => players.get(at) == last) else return []
  positions_of(ordering[..ordering.size - 1], players, free.without(index)) + [free[index]]
}

proof fn every_player_has_a_position(ordering: [Player], players: [Player], free: [Size]) {
  require are_in(free, players), is_permutation(ordering, picked(players, free))
  decreases ordering.size

  spec positions = positions_of(ordering, players, free)

  claim is_permutation(positions, free) and are_in(positions, players)
  claim picked(players, positions) == ordering

  if ordering.last() is some(last) {
    if free.find_where(at => players.get(at) == last) is some(index) {
      prove picked(players, free.without(index)) == picked(players, free).without(index)
      every_player_has_a_position(ordering[..ordering.size - 1], players, free.without(index))
    }
  }
}

proof fn same_picked_answer(
  query: Query<Size>,
  players: [Player],
  calls: [Call],
  positions: [Size],
) {
  require positions_follow(query, players, calls), is_permutation(positions, query.rows())
  claim are_in(positions, players) and are_in(query.answer_for(positions), players)
  claim query.is_ordering(positions) == is_sorted(picked(players, positions), calls)
  claim picked(players, query.answer_for(positions))
    == answer_for(picked(players, positions), calls)

  same_picked_cap(query, players, calls, positions)
}

proof fn same_picked_cap(query: Query<Size>, players: [Player], calls: [Call], positions: [Size]) {
  require positions_follow(query, players, calls), positions.size <= players.size
  require are_in(positions, players), every at in positions { query.rows().has(at) }

  spec ordering = picked(players, positions)

  claim are_in(query.capped(positions), players)
  claim picked(players, query.capped(positions))
    == if counts(calls).cap is some(cap) { capped(ordering, cap) } else { ordering }

  if positions.last() is some(last) {
    front = positions[..positions.size - 1]
    same_picked_cap(query, players, calls, front)
    prove picked(players, front) == ordering[..ordering.size - 1]
    if counts(calls).cap is not none {
      prove front.count(at => query.is_same_group(at, last))
        == picked(players, front).count(other => other.team == players[last].team)
    }
  }
}

proof fn capped_keeps_cap(ordering: [Player], cap: Count, player: Player) {
  claim capped(ordering, cap).count_of(player) <= ordering.count_of(player)
  claim capped(ordering, cap).count(other => other.team == player.team)
    == min(cap, ordering.count(other => other.team == player.team))

  if ordering.size > 0 { capped_keeps_cap(ordering[..ordering.size - 1], cap, player) }
}
