// The result of a check, in terms of the caller's own rows. All positions count from 0.

import ./layout { Layout, Places }
import ./nearest { Reason, Repair }

// `nearest` is a legal answer with the fewest missing and surplus rows, and among those, the fewest
// misplaced ones. If the returned rows are legal, it's the same as them and nothing is marked.
pub data Report<Row> {
  is_legal: Bool,
  nearest: List<Row>,
  missing: List<Missing<Row>>,
  surplus: List<Surplus<Row>>,
  misplaced: List<Misplaced<Row>>,
}

// A row of the nearest answer that wasn't returned. Unless it's required, a row that ties with it
// could have filled the gap instead.
pub data Missing<Row> { row: Row, nearest_at: Size, is_required: Bool }

// A returned row that the nearest answer has no place for.
pub data Surplus<Row> { row: Row, returned_at: Size, reason: Reason }

// A returned row that belongs in the answer, but is out of order with the unmarked rows. It may
// stand at any of `places`.
pub data Misplaced<Row> { row: Row, returned_at: Size, nearest_at: Size, places: Places }

// `distinct` has the row for each id.
pub fn build<Row: Copy + Owned>(
  is_legal: Bool,
  repair: Repair,
  layout: Layout,
  distinct: [Row],
  returned: [Row],
) -> Report<Row> {
  var missing = List<Missing<Row>>(), misplaced = List<Misplaced<Row>>()
  for nearest_at, pick in repair.answer {
    row = distinct[pick.id]
    match pick.origin {
      :kept(_) => {}
      :missing(is_required) => missing.push(Missing { row, nearest_at, is_required })
      :misplaced(returned_at) => {
        places = layout.tie_of(pick.id).places
        misplaced.push(Misplaced { row, returned_at, nearest_at, places })
      }
    }
  }

  surplus = repair.rejects.map(reject => {
    Surplus { row: returned[reject.at], returned_at: reject.at, reason: reject.reason }
  })

  Report {
    is_legal,
    nearest: repair.answer.map(pick => distinct[pick.id]),
    missing,
    surplus,
    misplaced,
  }
}
