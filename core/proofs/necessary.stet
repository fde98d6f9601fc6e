// Half of the proof of `is_legal`: every ordering's answer passes its three tests.

part of verdict

// The three tests.
pub spec fn agrees(rows: [Entry], cut: Cut, answer: [Entry], survivors: [Entry]) -> Bool {
  ranks(answer) == ranks(windowed(survivors, cut))
    and is_within(answer, rows)
    and is_within(cells(answer), cells(survivors))
}

pub proof fn obtainable_agrees(rows: [Entry], cut: Cut, answer: [Entry], sample: [Entry]) {
  require is_ordering(sample, rows)
  claim if is_obtainable(rows, cut, answer) { agrees(rows, cut, answer, capped(sample, cut.cap)) }

  prove every ordering: List<Entry> {
    if is_ordering(ordering, rows) and answer == windowed(capped(ordering, cut.cap), cut) {
      agrees(rows, cut, answer, capped(sample, cut.cap))
    }
  } by {
    ordering_agrees(rows, cut, ordering, sample)
  }
}

proof fn ordering_agrees(rows: [Entry], cut: Cut, ordering: [Entry], sample: [Entry]) {
  require is_ordering(ordering, rows), is_ordering(sample, rows)
  claim agrees(rows, cut, windowed(capped(ordering, cut.cap), cut), capped(sample, cut.cap))

  survivors = capped(ordering, cut.cap)
  others = capped(sample, cut.cap)
  answer = windowed(survivors, cut)
  survivors_are_alike(ordering, sample, cut.cap)
  prove survivors.size == others.size
  prove ranks(answer) == ranks(windowed(others, cut))
  prove every row in answer { answer.count_of(row) <= rows.count_of(row) } by {
    capped_is_within(ordering, cut.cap, row)
  }

  prove every cell in cells(answer) {
    cells(answer).count_of(cell) <= cells(others).count_of(cell)
  } by {
    window_cells_are_within(survivors, cut, cell)
  }
}

// Whichever way the ties fall, the survivors have the same cells, and the same rank at each place.
proof fn survivors_are_alike(a: [Entry], b: [Entry], cap: Int) {
  require is_by_rank(a), is_by_rank(b), is_permutation(a, b), cap >= 0
  claim is_permutation(cells(capped(a, cap)), cells(capped(b, cap)))
  claim ranks(capped(a, cap)) == ranks(capped(b, cap))

  prove every cell in cells(capped(a, cap)) + cells(capped(b, cap)) {
    cells(capped(a, cap)).count_of(cell) == cells(capped(b, cap)).count_of(cell)
  } by {
    surviving_cell_count(a, cap, cell)
    surviving_cell_count(b, cap, cell)
  }

  capped_is_by_rank(a, cap)
  capped_is_by_rank(b, cap)
  same_cells_same_ranks(capped(a, cap), capped(b, cap))
  sorted_ranks_are_equal(capped(a, cap), capped(b, cap))
}

proof fn surviving_cell_count(ordering: [Entry], cap: Int, cell: Cell) {
  require is_by_rank(ordering), cap >= 0
  claim cells(capped(ordering, cap)).count_of(cell)
    == min(cap, up_to(ordering, cell.group, cell.rank))
      - min(cap, up_to(ordering, cell.group, cell.rank - 1))

  cell_count(capped(ordering, cap), cell)
  capped_up_to(ordering, cap, cell.group, cell.rank)
  capped_up_to(ordering, cap, cell.group, cell.rank - 1)
}

proof fn window_cells_are_within(rows: [Entry], cut: Cut, cell: Cell) {
  claim cells(windowed(rows, cut)).count_of(cell) <= cells(rows).count_of(cell)
}
