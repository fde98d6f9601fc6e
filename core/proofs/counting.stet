// Lemmas that count rows, for both halves of the proof.

part of verdict

pub spec fn ranks(rows: [Entry]) -> [Size] { rows.map(row => row.cell.rank) }
pub spec fn cells(rows: [Entry]) -> [Cell] { rows.map(row => row.cell) }

// How many rows of a group have this rank or a better one.
spec fn up_to(rows: [Entry], group: Int, rank: Int) -> Int {
  rows.count(row => row.cell.group == group and row.cell.rank <= rank)
}

proof fn cell_count(rows: [Entry], cell: Cell) {
  claim cells(rows).count_of(cell)
    == up_to(rows, cell.group, cell.rank) - up_to(rows, cell.group, cell.rank - 1)

  if rows.size > 0 { cell_count(rows[..rows.size - 1], cell) }
}

// The cap keeps a group's best rows, until it has enough.
proof fn capped_up_to(ordering: [Entry], cap: Int, group: Int, rank: Int) {
  require is_by_rank(ordering), cap >= 0
  claim up_to(capped(ordering, cap), group, rank) == min(cap, up_to(ordering, group, rank))

  if ordering.last() is some(last) {
    front = ordering[..ordering.size - 1]
    capped_up_to(front, cap, group, rank)
  }
}

pub proof fn capped_is_within(ordering: [Entry], cap: Int, row: Entry) {
  claim capped(ordering, cap).count_of(row) <= ordering.count_of(row)
}

pub proof fn capped_is_by_rank(ordering: [Entry], cap: Int) {
  require is_by_rank(ordering)
  claim is_by_rank(capped(ordering, cap))
  claim every row in capped(ordering, cap) { ordering.has(row) }

  if ordering.size > 0 { capped_is_by_rank(ordering[..ordering.size - 1], cap) }
}

proof fn same_cells_same_ranks(a: [Entry], b: [Entry]) {
  require is_permutation(cells(a), cells(b))
  claim is_permutation(ranks(a), ranks(b))

  permutation_map(cells(a), cells(b), cell => cell.rank)
  prove cells(a).map(cell => cell.rank) == ranks(a)
  prove cells(b).map(cell => cell.rank) == ranks(b)
}

pub proof fn sorted_ranks_are_equal(a: [Entry], b: [Entry]) {
  require is_by_rank(a), is_by_rank(b), is_permutation(ranks(a), ranks(b))
  claim ranks(a) == ranks(b)

  permutation_sorted(ranks(a), ranks(b), (x, y) => x < y)
}

proof fn up_to_by_cells(rows: [Entry], group: Int, rank: Int) {
  claim up_to(rows, group, rank)
    == cells(rows).count(cell => cell.group == group and cell.rank <= rank)
}

proof fn cancel_middle<T: Exact>(front: [T], middle: [T], back: [T], rest: [T]) {
  require is_permutation(middle + rest, front + middle + back)
  claim is_permutation(rest, front + back)
}

// What's left of `whole` after each item of `part` is taken out once.
pub spec fn minus<T: Exact>(whole: [T], part: [T]) -> [T] {
  decreases part.size

  if part.size == 0 { return whole }
  at = whole.find_where(item => identical(item, part[part.size - 1])) else return whole
  minus(whole.without(at), part[..part.size - 1])
}

proof fn minus_counts<T: Exact>(whole: [T], part: [T], item: T) {
  require is_within(part, whole)
  decreases part.size
  claim minus(whole, part).count_of(item) == whole.count_of(item) - part.count_of(item)

  if part.size > 0 {
    last = part[part.size - 1]
    if whole.find_where(other => identical(other, last)) is some(at) {
      minus_counts(whole.without(at), part[..part.size - 1], item)
    }
  }
}

pub proof fn minus_completes<T: Exact>(whole: [T], part: [T]) {
  require is_within(part, whole)
  claim is_permutation(part + minus(whole, part), whole)

  joined = part + minus(whole, part)
  prove every item in joined + whole { joined.count_of(item) == whole.count_of(item) } by {
    minus_counts(whole, part, item)
  }
}

proof fn minus_cell_counts(whole: [Entry], part: [Entry], cell: Cell) {
  require is_within(part, whole)
  claim cells(minus(whole, part)).count_of(cell)
    == cells(whole).count_of(cell) - cells(part).count_of(cell)

  minus_completes(whole, part)
}
