// What all the legal answers have in common, as limits on three nested pools of rows. This module
// is only for claims, and none of it is compiled.

part proofs/pools, proofs/exchange, proofs/packing, proofs/standings

import ./layout { Places }
import ./room { Bound }
import ./verdict { Cut, Entry }

// The qualifying rows, and from any one ordering, those that survive the cap and the answer.
pub spec data Shape { rows: List<Entry>, survivors: List<Entry>, sample: List<Entry> }

pub spec fn Shape.is_valid(self) -> Bool {
  @rows.size <= verdict.max_list_size
    and verdict.is_within(@survivors, @rows)
    and verdict.is_within(@sample, @survivors)
    and verdict.is_by_rank(@sample)
}

// Whether two rows are in the same pool: they're copies, or in one cell, or in one tie.
pub spec fn shares(a: Entry, b: Entry, bound: Bound) -> Bool {
  match bound {
    :copies => a == b
    :quota => a.cell == b.cell
    :places => a.cell.rank == b.cell.rank
  }
}

// How many of these rows are in one of a row's pools.
pub spec fn used(rows: [Entry], row: Entry, bound: Bound) -> Int {
  rows.count(other => shares(other, row, bound))
}

pub spec fn of_rank(rows: [Entry], rank: Int) -> Int { rows.count(row => row.cell.rank == rank) }
pub spec fn better_than(rows: [Entry], rank: Int) -> Int { rows.count(row => row.cell.rank < rank) }

// How many rows of that pool an answer may have.
pub spec fn Shape.most(self, row: Entry, bound: Bound) -> Int {
  match bound {
    :copies => used(@rows, row, :copies)
    :quota => used(@survivors, row, :quota)
    :places => used(@sample, row, :places)
  }
}

// These rows are within every limit.
pub spec fn Shape.fits(self, some_rows: [Entry]) -> Bool {
  every row in some_rows {
    used(some_rows, row, :copies) <= @most(row, :copies)
      and used(some_rows, row, :quota) <= @most(row, :quota)
      and used(some_rows, row, :places) <= @most(row, :places)
  }
}

// These rows leave room for that one.
pub spec fn Shape.admits(self, some_rows: [Entry], row: Entry) -> Bool {
  used(some_rows, row, :copies) < @most(row, :copies)
    and used(some_rows, row, :quota) < @most(row, :quota)
    and used(some_rows, row, :places) < @most(row, :places)
}

pub spec fn Shape.is_legal(self, answer: [Entry]) -> Bool {
  @fits(answer) and verdict.ranks(answer) == verdict.ranks(@sample)
}

// No legal answer has fewer copies of the row than this, and one has just as many.
pub spec fn Shape.is_least(self, row: Entry, copies: Int) -> Bool {
  @some_answer_has(row, copies) and every answer: List<Entry> {
    if @is_legal(answer) { answer.count_of(row) >= copies }
  }
}

pub spec fn Shape.is_greatest(self, row: Entry, copies: Int) -> Bool {
  @some_answer_has(row, copies) and every answer: List<Entry> {
    if @is_legal(answer) { answer.count_of(row) <= copies }
  }
}

pub spec fn Shape.some_answer_has(self, row: Entry, copies: Int) -> Bool {
  any answer: List<Entry> { @is_legal(answer) and answer.count_of(row) == copies }
}

pub spec fn Shape.can_stand_at(self, row: Entry, at: Int) -> Bool {
  any answer: List<Entry> { @is_legal(answer) and answer.get(at) == row }
}

// The legal answers are just those of a query.
pub spec fn Shape.describes(self, rows: [Entry], cut: Cut) -> Bool {
  @rows == rows and every answer: List<Entry> {
    @is_legal(answer) == verdict.is_obtainable(rows, cut, answer)
  }
}

pub spec fn of(rows: [Entry], cut: Cut, ordering: [Entry]) -> Shape {
  survivors = verdict.capped(ordering, cut.cap)
  Shape { rows, survivors, sample: verdict.windowed(survivors, cut) }
}

pub proof fn any_ordering_gives_the_shape(rows: [Entry], cut: Cut, ordering: [Entry]) {
  require rows.size <= verdict.max_list_size, verdict.is_ordering(ordering, rows)
  claim of(rows, cut, ordering).is_valid() and of(rows, cut, ordering).describes(rows, cut)

  shape = of(rows, cut, ordering)
  verdict.capped_is_by_rank(ordering, cut.cap)
  prove every row in shape.survivors { shape.survivors.count_of(row) <= rows.count_of(row) } by {
    verdict.capped_is_within(ordering, cut.cap, row)
  }

  prove every answer: List<Entry> {
    shape.is_legal(answer) == verdict.is_obtainable(rows, cut, answer)
  } by {
    legal_is_agreeing(shape, answer)
    verdict.obtainable_agrees(rows, cut, answer, ordering)
    if verdict.agrees(rows, cut, answer, shape.survivors) {
      verdict.agreeing_is_obtainable(rows, cut, answer, ordering)
    }
  }
}
