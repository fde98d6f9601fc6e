// Turns sort keys into ranks, one key at a time.

pub type Direction = ascending | descending

// Where the rows that have no key go. It doesn't depend on the direction.
pub type Nulls = first | last

// Returns new ranks, in which `keys` breaks the ties that `ranks` left. Both have an item for each
// row. The new ranks start at 0 and have no gaps.
pub fn refine<K: Ordered>(
  ranks: [Size],
  keys: [K?],
  direction: Direction,
  nulls: Nulls,
) -> List<Size> {
  require ranks.size == keys.size
  claim result.size == ranks.size

  // One row is ranked before another just if it already was, or if they tied and its key comes
  // first. A NaN has no order, so it's left out.
  claim if every key in keys { key == key } {
    every a in 0..ranks.size {
      every b in 0..ranks.size {
        (result[a] < result[b]) == is_ahead(ranks, keys, direction, nulls, a, b)
      }
    }
  }

  spec is_ordered = every key in keys { key == key }
  var order = List.filled_by(ranks.size, row => row)
  order.sort_with((a, b) => {
    if ranks[a] != ranks[b] { return ranks[a] < ranks[b] }
    sorts_before(keys[a], keys[b], direction, nulls)
  })

  var refined = List.filled(ranks.size, Size(0))
  for at in 1..order.size {
    invariant if is_ordered and order.size > 0 {
      every j in 0..at {
        every i in 0..j {
          refined[order[i]] <= refined[order[j]]
            and (refined[order[i]] < refined[order[j]])
              == is_ahead(ranks, keys, direction, nulls, order[i], order[j])
        }
      }
    }

    (previous, row) = (order[at - 1], order[at])
    is_tied = ranks[previous] == ranks[row] and keys[previous] == keys[row]
    refined[row] = if is_tied { refined[previous] } else { refined[previous] + 1 }
  }

  refined
}

fn sorts_before<K: Ordered>(a: K?, b: K?, direction: Direction, nulls: Nulls) -> Bool {
  match (a, b) {
    (none, none) => false
    (none, some(_)) => nulls == :first
    (some(_), none) => nulls == :last
    (some(x), some(y)) => if direction == :ascending { x < y } else { y < x }
  }
}

// The order that a sort key asks for. These definitions are only for claims.

pub spec fn comes_first<K: Ordered>(a: K?, b: K?, direction: Direction, nulls: Nulls) -> Bool {
  left = a else return b is not none and nulls == :first
  right = b else return nulls == :last
  (direction == :ascending and left < right) or (direction == :descending and left > right)
}

spec fn is_ahead<K: Ordered>(
  ranks: [Size],
  keys: [K?],
  direction: Direction,
  nulls: Nulls,
  a: Int,
  b: Int,
) -> Bool {
  require 0 <= a < ranks.size, 0 <= b < ranks.size, ranks.size == keys.size

  ranks[a] < ranks[b] or (ranks[a] == ranks[b] and comes_first(keys[a], keys[b], direction, nulls))
}
