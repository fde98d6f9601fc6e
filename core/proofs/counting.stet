// Lemmas that count rows, for both halves of the proof.

part of verdict

spec fn ranks(rows: [Entry]) -> [Size] { rows.map(row => row.cell.rank) }
spec fn cells(rows: [Entry]) -> [Cell] { rows.map(row => row.cell) }

// How many rows of a group have this rank or a better one.
spec fn up_to(rows: [Entry], group: Int, rank: Int) -> Int {
  rows.count(row => row.cell.group == group and row.cell.rank <= rank)
}

proof fn cell_count(rows: [Entry], cell: Cell) {
  claim cells(rows).count_of(cell)
    == up_to(rows, cell.group, cell.rank) - up_to(rows, cell.group, cell.rank - 1)

  if rows.size > 0 { cell_count(rows[..rows.size - 1], cell) }
}

// The cap keeps a group's best rows, until it has enough.
proof fn capped_up_to(ordering: [Entry], cap: Int, group: Int, rank: Int) {
  require is_by_rank(ordering), cap >= 0
  claim up_to(capped(ordering, cap), group, rank) == min(cap, up_to(ordering, group, rank))

  if ordering.last() is some(last) {
    front = ordering[..ordering.size - 1]
    capped_up_to(front, cap, group, rank)
    prove if last.cell.rank <= rank { up_to(front, group, rank) == in_group(front, group) }
  }
}

proof fn capped_is_within(ordering: [Entry], cap: Int, row: Entry) {
  claim capped(ordering, cap).count_of(row) <= ordering.count_of(row)
}

proof fn capped_is_by_rank(ordering: [Entry], cap: Int) {
  require is_by_rank(ordering)
  claim is_by_rank(capped(ordering, cap))
  claim every row in capped(ordering, cap) { ordering.has(row) }

  if ordering.size > 0 { capped_is_by_rank(ordering[..ordering.size - 1], cap) }
}

proof fn same_cells_same_ranks(a: [Entry], b: [Entry]) {
  require is_permutation(cells(a), cells(b))
  claim is_permutation(ranks(a), ranks(b))

  permutation_map(cells(a), cells(b), cell => cell.rank)
  prove cells(a).map(cell => cell.rank) == ranks(a)
  prove cells(b).map(cell => cell.rank) == ranks(b)
}

proof fn sorted_ranks_are_equal(a: [Entry], b: [Entry]) {
  require is_by_rank(a), is_by_rank(b), is_permutation(ranks(a), ranks(b))
  claim ranks(a) == ranks(b)

  permutation_sorted(ranks(a), ranks(b), (x, y) => x < y)
}
