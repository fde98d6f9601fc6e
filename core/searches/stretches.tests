import random
import ../nearest
import ../verdict { Cell, Cut, Entry }

// `identify.rows` seldom needs this search on a short answer, where groups are easiest to crowd.
test "ties that take stretches in turn find the answer, whatever was dropped or added" (seed: u32) {
  var rng = random.new(seed)
  size = 1 + rng.below(40)
  (ranks, groups, letters) = (1 + rng.below(5), 1 + rng.below(size), 1 + rng.below(6))
  values = List.filled_by(size, _ => rng.below(letters))
  entries = List.filled_by(size, id => {
    Entry { id, cell: Cell { rank: rng.below(ranks), group: rng.below(groups) } }
  })

  cut = Cut { cap: 1 + rng.below(2), offset: rng.below(4), limit: rng.below(size + 1) }
  var ordering = copy entries
  rng.shuffle(edit ordering)
  survivors = verdict.apply_cap(verdict.sort_by_rank(ordering), cut.cap)
  (start, end) = cut.window(survivors.size)
  legal = survivors[start..end].map(row => values[row.id])

  fewer = legal.filter(_ => rng.below(4) > 0)
  var more = copy legal
  for _ in 0..=rng.below(10) {
    more.insert(rng.below(more.size + 1), rng.below(letters + 1))
  }

  plan = Layout(entries, entries, cut)
  for returned in [fewer, more] {
    ids = keep_all(plan, values, returned, legal.size) else panic("no rows were found")
    kept = nearest.find(plan, ids).answer.count(pick => pick.origin is :kept(_))
    expect kept == min(returned.size, legal.size)
  }
}
