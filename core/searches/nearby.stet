// Keeps many returned values in order, by trying each in the ties near where it was returned. It
// suits any fault, but may miss a value that has moved far from its place.

import ../in_order { Returned }
import ../layout { Layout }
import ../matching

// A returned value is tried in this many of the nearest ties that show it, or in more if the answer
// is short enough to stay within `total_tries`.
const fewest_tries = 8
const total_tries = 500_000

// The usable look-alikes in one tie. They're offered in turn, so that any stretch of the returned
// values is offered as many different ones as it could use.
data Rota { ids: List<Size>, turns: Size = 0 }

// Gives a row to each returned value that can stay in order. `usable` is sorted by rank. If
// look-alikes share their rank and group, it keeps as many as can be kept.
pub fn keep_in_order<Value: Key + Copy + Owned>(
  layout: Layout,
  values: [Value],
  returned: [Value],
  usable: [Size],
) -> List<Size?> {
  require every id in usable { id < values.size }
  claim matching.are_rows_for(result, values, returned)

  var rotas = Map<Value, List<Rota>>()
  for value, ids in usable.group_by(id => values[id]) {
    invariant are_rotas_of(rotas, values)

    prove matching.all_have(ids, values, value)
    ties = ids.chunks_by(id => layout.kinds[id].rank)
    prove every tied in ties { matching.all_have(tied, values, value) }
    rotas[value] = ties.map(tied => Rota { ids: tied })
  }

  // Each value is offered a row from each of several ties. The worst comes first, so that no two of
  // them are in order, and only one can be kept.
  var offers = List<Returned>(), offered_to = List<Size>()
  for at, value in returned {
    invariant are_rotas_of(rotas, values) and are_offers_for(offers, offered_to, values, returned)

    edit ties = rotas.get(value) else continue
    tries = min(max(fewest_tries, total_tries / returned.size), ties.size)
    earlier = ties.partition_point(tie => layout.tie_of(tie.ids[0]).places.end <= at)
    first = (earlier - tries / 2).clamp(0, ties.size - tries)
    for index in reverse first..first + tries {
      invariant every tie in ties { matching.all_have(tie.ids, values, value) }
      invariant are_offers_for(offers, offered_to, values, returned)

      edit tie = ties[index]
      offers.push(Returned { at: offers.size, id: tie.ids[tie.turns % tie.ids.size] })
      offered_to.push(at)
      tie.turns += 1
    }
  }

  var kept = List<Size?>.filled(returned.size, none)
  for offer in in_order.longest(layout, offers) { kept[offered_to[offer.at]] = offer.id }
  kept
}

// What's offered. These definitions are only for claims.

spec fn are_rotas_of<Value: Key + Copy + Owned>(
  rotas: Map<Value, List<Rota>>,
  values: [Value],
) -> Bool {
  every value, ties in rotas {
    every tie in ties { matching.all_have(tie.ids, values, value) }
  }
}

spec fn are_offers_for<Value: Key + Copy + Owned>(
  offers: [Returned],
  offered_to: [Size],
  values: [Value],
  returned: [Value],
) -> Bool {
  offers.size == offered_to.size and every at, offer in offers {
    offer.at == at
      and offer.id < values.size
      and offered_to[at] < returned.size
      and values[offer.id] == returned[offered_to[at]]
  }
}
