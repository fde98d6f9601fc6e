// The other half of the proof of `is_legal`: if an answer passes its three tests, some ordering
// gives it.
//
// The proof builds that ordering. It picks other rows until it has as many of each cell as survive
// the cap, and puts the answer among them at the offset. Then it inserts each remaining row at the
// end of its tie, where the cap drops it.

part of verdict

pub proof fn agreeing_is_obtainable(rows: [Entry], cut: Cut, answer: [Entry], sample: [Entry]) {
  require rows.size <= max_list_size
  require is_ordering(sample, rows), agrees(rows, cut, answer, capped(sample, cut.cap))
  claim is_obtainable(rows, cut, answer)

  survivors = capped(sample, cut.cap)
  others = inserted_all([], companions(rows, answer, survivors))
  survivors_are_within(rows, sample, cut.cap)
  companions_fill_cells(rows, answer, survivors)
  inserted_all_is_ordering([], companions(rows, answer, survivors))

  chosen = spliced(others, answer, min(cut.offset, survivors.size))
  capped_is_by_rank(sample, cut.cap)
  swap_companions(rows, answer, survivors, companions(rows, answer, survivors), others)
  splice_has_the_ranks(survivors, cut, answer, others)

  the_rest_are_dropped(rows, sample, cut.cap, chosen)

  // This is the ordering that gives the answer.
  ordering = inserted_all(chosen, minus(rows, chosen))

  // It's all of the rows in order, and the cap and the window leave just the answer.
  prove is_ordering(ordering, rows) and answer == windowed(capped(ordering, cut.cap), cut)
}

// `chosen` could be the survivors, in some order: it has some of the rows, with the same cells.
spec fn is_selection(chosen: [Entry], rows: [Entry], survivors: [Entry]) -> Bool {
  is_within(chosen, rows) and is_permutation(cells(chosen), cells(survivors))
}

proof fn reorder_selection(rows: [Entry], survivors: [Entry], a: [Entry], b: [Entry]) {
  require is_selection(a, rows, survivors), is_permutation(b, a)
  claim is_selection(b, rows, survivors)
}

proof fn swap_companions(
  rows: [Entry],
  answer: [Entry],
  survivors: [Entry],
  a: [Entry],
  b: [Entry],
) {
  require is_selection(answer + a, rows, survivors), is_permutation(b, a)
  claim is_selection(answer + b, rows, survivors)

  reorder_selection(rows, survivors, answer + a, answer + b)
}

// Picking the other survivors.

// Rows that aren't in the answer, one for each surviving cell that the answer leaves.
spec fn companions(rows: [Entry], answer: [Entry], survivors: [Entry]) -> [Entry] {
  opaque
  picked(minus(cells(survivors), cells(answer)), minus(rows, answer))
}

proof fn survivors_are_within(rows: [Entry], sample: [Entry], cap: Int) {
  require is_ordering(sample, rows), cap >= 0
  claim is_within(cells(capped(sample, cap)), cells(rows))

  prove every cell in cells(capped(sample, cap)) {
    cells(capped(sample, cap)).count_of(cell) <= cells(rows).count_of(cell)
  } by {
    capped_cells_are_within(sample, cap, cell)
  }
}

proof fn capped_cells_are_within(ordering: [Entry], cap: Int, cell: Cell) {
  claim cells(capped(ordering, cap)).count_of(cell) <= cells(ordering).count_of(cell)
}

proof fn companions_fill_cells(rows: [Entry], answer: [Entry], survivors: [Entry]) {
  require is_within(answer, rows), is_within(cells(answer), cells(survivors))
  require is_within(cells(survivors), cells(rows))
  claim is_selection(answer + companions(rows, answer, survivors), rows, survivors)

  wanted = minus(cells(survivors), cells(answer))
  pool = minus(rows, answer)
  prove every cell in wanted { wanted.count_of(cell) <= cells(pool).count_of(cell) } by {
    minus_counts(cells(survivors), cells(answer), cell)
    minus_cell_counts(rows, answer, cell)
  }

  picked_has_the_cells(wanted, pool)
  chosen = answer + picked(wanted, pool)
  prove every row in chosen { chosen.count_of(row) <= rows.count_of(row) } by {
    picked_is_within(wanted, pool, row)
    minus_counts(rows, answer, row)
  }

  prove cells(chosen) == cells(answer) + wanted
}

// A row from the pool for each of these cells.
spec fn picked(wanted: [Cell], pool: [Entry]) -> [Entry] {
  last = wanted.last() else return []
  at = pool.find_where(row => row.cell == last) else return []
  picked(wanted[..wanted.size - 1], pool.without(at)) + [pool[at]]
}

proof fn picked_is_within(wanted: [Cell], pool: [Entry], row: Entry) {
  claim picked(wanted, pool).count_of(row) <= pool.count_of(row)

  if wanted.last() is some(last) and pool.find_where(other => other.cell == last) is some(at) {
    picked_is_within(wanted[..wanted.size - 1], pool.without(at), row)
  }
}

proof fn picked_has_the_cells(wanted: [Cell], pool: [Entry]) {
  require is_within(wanted, cells(pool))
  claim cells(picked(wanted, pool)) == wanted

  if wanted.last() is some(last) {
    front = wanted[..wanted.size - 1]
    if pool.find_where(row => row.cell == last) is some(at) {
      picked_has_the_cells(front, pool.without(at))
    }
  }
}

// Putting the answer at the offset.

spec fn spliced(others: [Entry], answer: [Entry], at: Int) -> [Entry] {
  if 0 <= at <= others.size { others[..at] + answer + others[at..] } else { others + answer }
}

proof fn splice_has_the_ranks(survivors: [Entry], cut: Cut, answer: [Entry], others: [Entry]) {
  require is_by_rank(survivors), is_by_rank(others)
  require is_permutation(cells(answer + others), cells(survivors))
  require ranks(answer) == ranks(windowed(survivors, cut))

  spec chosen = spliced(others, answer, min(cut.offset, survivors.size))

  claim is_by_rank(chosen)
  claim is_permutation(chosen, answer + others)
  claim windowed(chosen, cut) == answer

  start = min(cut.offset, survivors.size)
  end = min(cut.offset + cut.limit, survivors.size)
  outside = survivors[..start] + survivors[end..]
  same_cells_same_ranks(answer + others, survivors)
  prove ranks(answer + others) == ranks(answer) + ranks(others)
  prove ranks(survivors) == ranks(survivors[..start]) + ranks(answer) + ranks(survivors[end..])
  prove ranks(outside) == ranks(survivors[..start]) + ranks(survivors[end..])
  cancel_middle(ranks(survivors[..start]), ranks(answer), ranks(survivors[end..]), ranks(others))
  sorted_ranks_are_equal(others, outside)
}

// Inserting the rows that the cap drops.

proof fn the_rest_are_dropped(rows: [Entry], sample: [Entry], cap: Int, chosen: [Entry]) {
  require is_ordering(sample, rows), cap >= 0
  require is_by_rank(chosen), is_selection(chosen, rows, capped(sample, cap))
  claim is_ordering(inserted_all(chosen, minus(rows, chosen)), rows)
  claim capped(inserted_all(chosen, minus(rows, chosen)), cap) == chosen

  rest = minus(rows, chosen)
  inserted_all_is_ordering(chosen, rest)
  minus_completes(rows, chosen)

  prove every row in rest { up_to(chosen, row.cell.group, row.cell.rank) >= cap } by {
    count_of_positive(cells(rest), row.cell)
    minus_cell_counts(rows, chosen, row.cell)
    cell_count(rows, row.cell)
    selection_up_to(rows, sample, cap, chosen, row.cell.group, row.cell.rank)
    selection_up_to(rows, sample, cap, chosen, row.cell.group, row.cell.rank - 1)
  }

  prove every row in chosen { up_to(chosen, row.cell.group, row.cell.rank) <= cap } by {
    selection_up_to(rows, sample, cap, chosen, row.cell.group, row.cell.rank)
  }

  inserted_all_are_dropped(chosen, rest, cap)
  all_survive(chosen, cap)
}

proof fn selection_up_to(
  rows: [Entry],
  sample: [Entry],
  cap: Int,
  chosen: [Entry],
  group: Int,
  rank: Int,
) {
  require is_ordering(sample, rows), cap >= 0
  require is_permutation(cells(chosen), cells(capped(sample, cap)))
  claim up_to(chosen, group, rank) == min(cap, up_to(rows, group, rank))

  capped_up_to(sample, cap, group, rank)
  up_to_by_cells(chosen, group, rank)
}

proof fn all_survive(rows: [Entry], cap: Int) {
  require is_by_rank(rows), every row in rows { up_to(rows, row.cell.group, row.cell.rank) <= cap }
  claim capped(rows, cap) == rows

  if rows.last() is some(last) {
    front = rows[..rows.size - 1]
    all_survive(front, cap)
  }
}

// Puts a row after all those that are no worse.
spec fn inserted(rows: [Entry], row: Entry) -> [Entry] {
  last = rows.last() else return [row]
  if last.cell.rank <= row.cell.rank {
    rows + [row]
  } else {
    inserted(rows[..rows.size - 1], row) + [last]
  }
}

pub spec fn inserted_all(rows: [Entry], more: [Entry]) -> [Entry] {
  last = more.last() else return rows
  inserted(inserted_all(rows, more[..more.size - 1]), last)
}

proof fn inserted_is_ordering(rows: [Entry], row: Entry) {
  require is_by_rank(rows)
  claim is_ordering(inserted(rows, row), rows + [row])

  if rows.size > 0 { inserted_is_ordering(rows[..rows.size - 1], row) }
}

pub proof fn inserted_all_is_ordering(rows: [Entry], more: [Entry]) {
  require is_by_rank(rows)
  claim is_ordering(inserted_all(rows, more), rows + more)

  if more.last() is some(last) {
    inserted_all_is_ordering(rows, more[..more.size - 1])
    inserted_is_ordering(inserted_all(rows, more[..more.size - 1]), last)
  }
}

proof fn inserted_in_group(rows: [Entry], row: Entry, group: Int) {
  claim in_group(inserted(rows, row), group) == in_group(rows, group) + Int(row.cell.group == group)
}

proof fn inserted_is_dropped(rows: [Entry], row: Entry, cap: Int) {
  require up_to(rows, row.cell.group, row.cell.rank) >= cap
  claim capped(inserted(rows, row), cap) == capped(rows, cap)

  if rows.last() is some(last) and last.cell.rank > row.cell.rank {
    front = rows[..rows.size - 1]
    inserted_is_dropped(front, row, cap)
    inserted_in_group(front, row, last.cell.group)
  }
}

proof fn inserted_all_are_dropped(rows: [Entry], more: [Entry], cap: Int) {
  require is_by_rank(rows), every row in more { up_to(rows, row.cell.group, row.cell.rank) >= cap }
  claim capped(inserted_all(rows, more), cap) == capped(rows, cap)

  if more.last() is some(last) {
    front = more[..more.size - 1]
    inserted_all_are_dropped(rows, front, cap)
    inserted_all_is_ordering(rows, front)
    inserted_is_dropped(inserted_all(rows, front), last, cap)
  }
}
