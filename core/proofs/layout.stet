// What a Layout's numbers count.

part of layout

// `distinct` has each of these rows, at the position of its id.
pub spec fn lists_each_row(distinct: [Entry], rows: [Entry]) -> Bool {
  (every id, row in distinct { row.id == id })
    and every row in rows { row.id < distinct.size and distinct[row.id] == row }
}

spec fn are_kinds_of(kinds: [Kind], distinct: [Entry], cell_count: Int) -> Bool {
  kinds.size == distinct.size
    and (every id, kind in kinds {
      kind.rank == distinct[id].cell.rank and kind.cell < cell_count
    })
    and every a in 0..kinds.size {
      every b in 0..kinds.size {
        (kinds[a].cell == kinds[b].cell) == (distinct[a].cell == distinct[b].cell)
      }
    }
}

spec fn counts_rows(
  kinds: [Kind],
  cells: [CellCount],
  distinct: [Entry],
  rows: [Entry],
  survivors: [Entry],
) -> Bool {
  kinds.size == distinct.size and every id, kind in kinds {
    kind.cell < cells.size
      and kind.copies == used(rows, distinct[id], :copies)
      and cells[kind.cell].size == used(rows, distinct[id], :quota)
      and cells[kind.cell].quota == used(survivors, distinct[id], :quota)
  }
}

spec fn is_tie_of(tie: Tie, rank: Int, common: Shape) -> Bool {
  tie.survivors == of_rank(common.survivors, rank)
    and tie.places.start == better_than(common.sample, rank)
    and tie.places.end == tie.places.start + of_rank(common.sample, rank)
}
