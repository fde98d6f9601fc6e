import random
import ./verdict { Cell, Cut, Entry }

// Each row is a letter that it shows, a rank and a group.
fn identified(given: [(u8, Size, Size)], cut: Cut, returned: Str) -> List<Size?> {
  entries = List.filled_by(given.size, id => {
    Entry { id, cell: Cell { rank: given[id].1, group: given[id].2 } }
  })

  (plan, values) = (Layout(entries, entries, cut), given.map(row => row.0))
  rows(plan, values, returned.bytes, most_rows(plan, values, returned.bytes))
}

test "a value gets the look-alike that keeps it in order" {
  given: List<(u8, Size, Size)> = [('a', 0, 0), ('b', 1, 0), ('a', 2, 0)]
  expect identified(given, Cut {}, "ab") == [0, 1]
  expect identified(given, Cut {}, "ba") == [1, 2]
  expect identified(given, Cut {}, "xbaa") == [none, 1, 2, 0]
}

test "a value gives up the row at its own place if another needs that group" {
  given: List<(u8, Size, Size)> = [('a', 0, 0), ('b', 0, 0), ('a', 1, 1)]
  expect identified(given, Cut { cap: 1 }, "ab") == [2, 1]
}

test "tied look-alikes account for one value each" {
  expect identified([('a', 0, 0), ('a', 0, 0)], Cut {}, "aaa") == [0, 1, none]
}

// `rows` seldom gets this far on a short answer, where groups are easiest to crowd.
test "ties that take stretches in turn find the answer, whatever was dropped or added" (seed: u32) {
  var rng = random.new(seed)
  size = 1 + rng.below(40)
  (ranks, groups, letters) = (1 + rng.below(5), 1 + rng.below(size), 1 + rng.below(6))
  values = List.filled_by(size, _ => rng.below(letters))
  entries = List.filled_by(size, id => {
    Entry { id, cell: Cell { rank: rng.below(ranks), group: rng.below(groups) } }
  })

  cut = Cut { cap: 1 + rng.below(2), offset: rng.below(4), limit: rng.below(size + 1) }
  var ordering = copy entries
  rng.shuffle(edit ordering)
  survivors = verdict.apply_cap(verdict.sort_by_rank(ordering), cut.cap)
  (start, end) = cut.window(survivors.size)
  legal = survivors[start..end].map(row => values[row.id])

  fewer = legal.filter(_ => rng.below(4) > 0)
  var more = copy legal
  for _ in 0..=rng.below(10) {
    more.insert(rng.below(more.size + 1), rng.below(letters + 1))
  }

  plan = Layout(entries, entries, cut)
  for returned in [fewer, more] {
    in_turn = ranks_in_turn(plan, values, returned, has_surplus: returned.size > legal.size)
    ids = matching.by_tie(plan, values, returned, in_turn)
    expect count_in_order(plan, ids) == min(returned.size, legal.size)
  }
}
