// Turns sort keys into ranks, one key at a time.

pub type Direction = ascending | descending

// Where the rows that have no key go. It doesn't depend on the direction.
pub type Nulls = first | last

// Returns new ranks, in which `keys` breaks the ties that `ranks` left. Both have an item for each
// row. The new ranks start at 0 and have no gaps.
pub fn refine<K: Ordered>(
  ranks: [Size],
  keys: [K?],
  direction: Direction,
  nulls: Nulls,
) -> List<Size> {
  require ranks.size == keys.size

  var order = List.filled_by(ranks.size, row => row)
  order.sort_with((a, b) => {
    if ranks[a] != ranks[b] { return ranks[a] < ranks[b] }
    sorts_before(keys[a], keys[b], direction, nulls)
  })

  var refined = List.filled(ranks.size, Size(0))
  for at in 1..order.size {
    (previous, row) = (order[at - 1], order[at])
    is_tied = ranks[previous] == ranks[row] and keys[previous] == keys[row]
    refined[row] = if is_tied { refined[previous] } else { refined[previous] + 1 }
  }

  refined
}

fn sorts_before<K: Ordered>(a: K?, b: K?, direction: Direction, nulls: Nulls) -> Bool {
  match (a, b) {
    (none, none) => false
    (none, some(_)) => nulls == :first
    (some(_), none) => nulls == :last
    (some(x), some(y)) => if direction == :ascending { x < y } else { y < x }
  }
}
