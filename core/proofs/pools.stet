// Lemmas that count the rows in a pool.

part of shape

pub proof fn used_counts(rows: [Entry], row: Entry) {
  claim used(rows, row, :copies) == rows.count_of(row)
  claim used(rows, row, :quota) == verdict.cells(rows).count_of(row.cell)
  claim used(rows, row, :places) == verdict.ranks(rows).count_of(row.cell.rank)
}

pub proof fn pools_nest(rows: [Entry], row: Entry) {
  claim used(rows, row, :copies) <= used(rows, row, :quota) <= used(rows, row, :places)
}

pub proof fn same_pool(rows: [Entry], a: Entry, b: Entry, bound: Bound) {
  claim if shares(a, b, bound) { used(rows, a, bound) == used(rows, b, bound) }
}

proof fn legal_is_agreeing(shape: Shape, answer: [Entry]) {
  claim shape.is_legal(answer)
    == (verdict.ranks(answer) == verdict.ranks(shape.sample)
      and verdict.is_within(answer, shape.rows)
      and verdict.is_within(verdict.cells(answer), verdict.cells(shape.survivors)))

  prove every row in answer {
    used(answer, row, :copies) == answer.count_of(row)
      and shape.most(row, :copies) == shape.rows.count_of(row)
      and used(answer, row, :quota) == verdict.cells(answer).count_of(row.cell)
      and shape.most(row, :quota) == verdict.cells(shape.survivors).count_of(row.cell)
      and used(answer, row, :places) == verdict.ranks(answer).count_of(row.cell.rank)
      and shape.most(row, :places) == verdict.ranks(shape.sample).count_of(row.cell.rank)
  } by {
    used_counts(answer, row)
    used_counts(shape.rows, row)
    used_counts(shape.survivors, row)
  }
}

pub proof fn next_rank(rows: [Entry], rank: Int) {
  claim better_than(rows, rank + 1) == better_than(rows, rank) + of_rank(rows, rank)
}

// In a sorted list, the better rows are just the first ones.
pub proof fn better_are_first(rows: [Entry], rank: Int) {
  require verdict.is_by_rank(rows)
  claim every at, row in rows { (row.cell.rank < rank) == (at < better_than(rows, rank)) }

  if rows.size > 0 { better_are_first(rows[..rows.size - 1], rank) }
}

pub proof fn better_in_window(rows: [Entry], first: Int, last: Int, rank: Int) {
  require verdict.is_by_rank(rows), 0 <= first <= last <= rows.size
  decreases last
  claim better_than(rows[first..last], rank)
    == min(max(better_than(rows, rank), first), last) - first

  better_are_first(rows, rank)
  if first < last { better_in_window(rows, first, last - 1, rank) }
}

pub proof fn order_is_ignored(a: [Entry], b: [Entry], row: Entry, bound: Bound) {
  require is_permutation(a, b)
  claim used(a, row, bound) == used(b, row, bound)
}
