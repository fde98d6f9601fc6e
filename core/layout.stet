// Works out what all the legal answers have in common.
//
// Each tie fills the same places in all of them. It may fill those in any order, with any of its
// rows, so long as no row is used more often than it appears and no cell goes over its quota.

part proofs/layout

import ./shape { Shape, better_than, of_rank, used }
import ./verdict { Cell, Cut, Entry }

// The places in the answer from `start` up to, but not including, `end`. The first place is 0.
pub data Places { start: Size, end: Size } where start <= end

pub fn Places.size(self) -> Size { @end - @start }

pub spec fn Places.has(self, at: Int) -> Bool { @start <= at < @end }

// Names the first and the last place, as in "3 to 5", or the only one.
pub Places is Shown {
  fn text(self) -> Text {
    match @size() {
      0 => "no place"
      1 => "{@start}"
      else => "{@start} to {@end - 1}"
    }
  }
}

// A distinct row. `cell` is a position in the Layout's `cells`.
pub data Kind { copies: Size, cell: Size, rank: Size }

// `quota` of a cell's `size` rows survive the cap.
pub data CellCount { size: Size, quota: Size }

// The rows of one rank. Those that survive the cap but get no place are lost to the offset or the
// limit.
pub data Tie { survivors: Size, places: Places, is_before_offset: Bool }

pub type Layout {
  pub readonly kinds: List<Kind>,  // by id
  pub readonly cells: List<CellCount>,
  pub readonly ties: List<Tie>,                  // by rank
  pub readonly entries: ProofOnly<List<Entry>>,  // by id
  pub readonly shape: ProofOnly<Shape>,
}
  claim @shape.is_valid() and lists_each_row(@entries, @shape.rows)
  claim are_kinds_of(@kinds, @entries, @cells.size)
  claim counts_rows(@kinds, @cells, @entries, @shape.rows, @shape.survivors)
  claim every row in @entries { row.cell.rank < @ties.size }
  claim every rank, tie in @ties { is_tie_of(tie, rank, @shape) }

// `distinct` has each row once, at the position of its id. `rows` has the duplicates too.
pub fn Layout.new(distinct: [Entry], rows: [Entry], cut: Cut) -> Layout {
  require every id, row in distinct { row.id == id }
  require every row in rows { distinct.get(row.id) == row }
  claim result.entries == distinct and result.shape.describes(rows, cut)

  var cell_numbers = Map<Cell, Size>(), kinds = List<Kind>(), tie_count: Size = 0
  for at, row in distinct {
    invariant kinds.size == at
    invariant every _, number in cell_numbers { number < cell_numbers.size }
    invariant every a, m in cell_numbers {
      every b, n in cell_numbers { (a == b) == (m == n) }
    }

    invariant every id, kind in kinds {
      kind.copies == 0
        and kind.rank == distinct[id].cell.rank
        and kind.rank < tie_count
        and cell_numbers.get(distinct[id].cell) == kind.cell
    }

    next = cell_numbers.size
    cell = cell_numbers.get_or_insert(row.cell, next)
    kinds.push(Kind { copies: 0, cell, rank: row.cell.rank })
    tie_count = max(tie_count, row.cell.rank + 1)
  }

  var cells = List.filled(cell_numbers.size, CellCount { size: 0, quota: 0 })
  for at, row in rows {
    invariant are_kinds_of(kinds, distinct, cells.size)
    invariant counts_rows(kinds, cells, distinct, rows[..at], [])

    kinds[row.id].copies += 1
    cells[kinds[row.id].cell].size += 1
  }

  ordering = verdict.sort_by_rank(rows)
  survivors = verdict.apply_cap(ordering, cut.cap)
  spec common = shape.of(rows, cut, ordering)
  proof shape.any_ordering_gives_the_shape(rows, cut, ordering)
  proof verdict.capped_is_by_rank(ordering, cut.cap)
  prove lists_each_row(distinct, survivors)

  var tie_sizes = List.filled(tie_count, Size(0))
  for at, row in survivors {
    invariant are_kinds_of(kinds, distinct, cells.size)
    invariant counts_rows(kinds, cells, distinct, rows, survivors[..at])
    invariant tie_sizes.size == tie_count and tie_sizes.sum() == at
    invariant every rank, size in tie_sizes { size == of_rank(survivors[..at], rank) }

    cells[kinds[row.id].cell].quota += 1
    tie_sizes[row.cell.rank] += 1
  }

  ties = place_ties(tie_sizes, cut, proof_only(common))
  Layout { kinds, cells, ties, entries: proof_only(distinct), shape: proof_only(common) }
}

// Lays the ties' survivors end to end, and finds the part of each that's inside the answer.
fn place_ties(tie_sizes: [Size], cut: Cut, common: ProofOnly<Shape>) -> List<Tie> {
  proved require verdict.is_by_rank(common.survivors)
  proved require common.sample == verdict.windowed(common.survivors, cut)
  proved require tie_sizes.sum() == common.survivors.size
  proved require every rank, size in tie_sizes { size == of_rank(common.survivors, rank) }
  claim result.size == tie_sizes.size
  claim every rank, tie in result { is_tie_of(tie, rank, common) }

  (first, last) = cut.window(tie_sizes.sum())
  var ties = List<Tie>(), start: Size = 0
  for at, survivors in tie_sizes {
    invariant ties.size == at and start == better_than(common.survivors, at)

    proof shape.next_rank(common.survivors, at)
    proof shape.better_in_window(common.survivors, first, last, at)
    proof shape.better_in_window(common.survivors, first, last, at + 1)
    end = start + survivors
    places = Places { start: start.clamp(first, last) - first, end: end.clamp(first, last) - first }
    ties.push(Tie { survivors, places, is_before_offset: end <= first })
    start = end
  }

  ties
}

pub fn Layout.tie_of(self, id: Size) -> Tie { @ties[@kinds[id].rank] }

// The fewest copies of a row that a legal answer has. The worst case for it is that its own cell
// bears all of the tie's losses, and that the cell's other rows are chosen first.
pub fn Layout.at_least(self, id: Size) -> Size {
  claim result == @shape.fewest_copies(@entries[id])

  kind = @kinds[id]
  (cell, tie) = (@cells[kind.cell], @tie_of(id))
  lost = tie.survivors - tie.places.size()
  rivals = cell.size - kind.copies
  max(cell.quota - lost - rivals, 0)
}

// The most copies of a row that a legal answer has.
pub fn Layout.at_most(self, id: Size) -> Size {
  claim result == @shape.most_copies(@entries[id])

  kind = @kinds[id]
  min(kind.copies, min(@cells[kind.cell].quota, @tie_of(id).places.size()))
}

// Where a row can stand, or none if no legal answer has it.
pub fn Layout.places(self, id: Size) -> Places? {
  if @at_most(id) == 0 { none } else { @tie_of(id).places }
}

// The row that has this id, for claims.
pub spec fn Layout.entry(self, id: Size) -> Entry {
  @entries.get(id) else Entry { id, cell: Cell { rank: 0, group: 0 } }
}

// Every id, best rank first.
pub fn Layout.ids_in_order(self) -> List<Size> {
  claim result.size == @kinds.size and every id in 0..@kinds.size { result.has(id) }
  claim every id in result { id < @kinds.size }
  claim every later in 0..result.size {
    every earlier in 0..later {
      result[earlier] != result[later]
        and @kinds[result[earlier]].rank <= @kinds[result[later]].rank
    }
  }

  var ids: List<Size> = List.filled_by(@kinds.size, id => id)
  ids.sort_by_int(id => @kinds[id].rank)
  ids
}
