// What must never be accepted, in a tester's words and with no mention of orderings. These would
// catch a mistake in the definition of "legal" itself.

part of verdict

// A tie never excuses leaving out a strictly better row. If a worse row was returned, so was every
// copy of this one, unless its group has too many rows that are at least as good. With an offset,
// this only covers a row that's worse than one that was returned.
pub proof fn better_rows_are_returned(rows: [Entry], cut: Cut, answer: [Entry], row: Entry) {
  require any worse in answer { worse.cell.rank > row.cell.rank }
  require cut.offset == 0 or any better in answer { better.cell.rank < row.cell.rank }
  require up_to(rows, row.cell.group, row.cell.rank) <= cut.cap
  claim if is_legal(rows, cut, answer) { answer.count_of(row) == rows.count_of(row) }

  prove every ordering: List<Entry> {
    if is_ordering(ordering, rows) and answer == windowed(capped(ordering, cut.cap), cut) {
      answer.count_of(row) == rows.count_of(row)
    }
  } by {
    every_copy_survives(ordering, cut.cap, row)
    capped_is_by_rank(ordering, cut.cap)
    every_copy_is_in_the_window(capped(ordering, cut.cap), cut, row)
  }
}

// No row is returned more times than it qualifies, and a query that cuts nothing loses no copy.
pub proof fn duplicates_count(rows: [Entry], cut: Cut, answer: [Entry], row: Entry) {
  claim if is_legal(rows, cut, answer) { answer.count_of(row) <= rows.count_of(row) }
  claim if is_legal(rows, cut, answer)
      and cut.offset == 0
      and min(cut.cap, cut.limit) >= rows.size {
    answer.count_of(row) == rows.count_of(row)
  }

  prove every ordering: List<Entry> {
    if is_ordering(ordering, rows) and answer == windowed(capped(ordering, cut.cap), cut) {
      answer.count_of(row) <= rows.count_of(row)
        and (cut.offset > 0
          or min(cut.cap, cut.limit) < rows.size
          or answer.count_of(row) == rows.count_of(row))
    }
  } by {
    capped_is_within(ordering, cut.cap, row)
    if cut.cap >= rows.size { all_survive(ordering, cut.cap) }
  }
}

// An accepted answer is sorted, and is within the limit and each group's cap.
pub proof fn bounds_are_kept(rows: [Entry], cut: Cut, answer: [Entry], group: Size) {
  claim if is_legal(rows, cut, answer) {
    is_by_rank(answer) and answer.size <= cut.limit and in_group(answer, group) <= cut.cap
  }

  prove every ordering: List<Entry> {
    if is_ordering(ordering, rows) and answer == windowed(capped(ordering, cut.cap), cut) {
      is_by_rank(answer) and answer.size <= cut.limit and in_group(answer, group) <= cut.cap
    }
  } by {
    capped_is_by_rank(ordering, cut.cap)
    capped_in_group(ordering, cut.cap, group)
    prove in_group(windowed(capped(ordering, cut.cap), cut), group)
      <= in_group(capped(ordering, cut.cap), group)
  }
}

proof fn capped_in_group(ordering: [Entry], cap: Int, group: Int) {
  require cap >= 0
  claim in_group(capped(ordering, cap), group) == min(cap, in_group(ordering, group))
}

proof fn every_copy_survives(ordering: [Entry], cap: Int, row: Entry) {
  require is_by_rank(ordering), up_to(ordering, row.cell.group, row.cell.rank) <= cap
  claim capped(ordering, cap).count_of(row) == ordering.count_of(row)

  if ordering.last() is some(last) {
    front = ordering[..ordering.size - 1]
    every_copy_survives(front, cap, row)
  }
}

proof fn every_copy_is_in_the_window(rows: [Entry], cut: Cut, row: Entry) {
  require is_by_rank(rows)
  require any worse in windowed(rows, cut) { worse.cell.rank > row.cell.rank }
  require cut.offset == 0 or any better in windowed(rows, cut) { better.cell.rank < row.cell.rank }
  claim windowed(rows, cut).count_of(row) == rows.count_of(row)
}
