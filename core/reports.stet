// The result of a check, in terms of the caller's own rows. All positions count from 0.
// printing/listing.stet says how it prints.

part proofs/marks, printing/listing

import ./layout { Layout, Places }
import ./nearest { Pick, Reason, Repair }
import ./verdict

// `nearest` is a legal answer with the fewest missing and surplus rows, and among those, the fewest
// misplaced ones. If the returned rows are legal, it's the same as them and nothing is marked.
//
// A Projection's report has shown values as its rows, and a PlaceSet for each misplaced one. It may
// have more of those than the fewest, if some look-alikes differ in rank or group.
pub data Report<Row, Where = Places> {
  is_legal: Bool,
  missing: List<Missing<Row>>,
  surplus: List<Surplus<Row>>,
  misplaced: List<Misplaced<Row, Where>>,
  // This comes last so that a failed test, which prints the fields in order, shows the marks first.
  nearest: List<Row>,
}

// A row of the nearest answer that wasn't returned. Unless it's required, a row that ties with it
// could have filled the gap instead.
pub data Missing<Row> { row: Row, nearest_at: Size, is_required: Bool }

// A returned row that the nearest answer has no place for.
pub data Surplus<Row> { row: Row, returned_at: Size, reason: Reason }

// A returned row that belongs in the answer, but is out of order with the unmarked rows. It may
// stand at any of `places`.
pub data Misplaced<Row, Where = Places> {
  row: Row,
  returned_at: Size,
  nearest_at: Size,
  places: Where,
}

// For a Projection, `rows_by_id` has what each row shows, so its items may repeat.
pub fn build<Row: Copy + Owned>(
  is_legal: Bool,
  repair: Repair,
  layout: Layout,
  rows_by_id: [Row],
  returned: [Row],
) -> Report<Row> {
  claim result.is_legal == is_legal and is_built_from(result, repair, layout, rows_by_id, returned)

  var missing = List<Missing<Row>>(), misplaced = List<Misplaced<Row>>()
  for nearest_at, pick in repair.answer {
    invariant are_marks_of(missing, misplaced, repair.answer[..nearest_at], layout, rows_by_id)

    row = rows_by_id[pick.id]
    match pick.origin {
      :kept(_) => {}
      :missing(is_required) => missing.push(Missing { row, nearest_at, is_required })
      :misplaced(returned_at) => {
        places = layout.tie_of(pick.id).places
        misplaced.push(Misplaced { row, returned_at, nearest_at, places })
      }
    }
  }

  surplus = repair.rejects.map(reject => {
    Surplus { row: returned[reject.at], returned_at: reject.at, reason: reject.reason }
  })

  nearest_rows = repair.answer.map(pick => rows_by_id[pick.id])
  Report { is_legal, missing, surplus, misplaced, nearest: nearest_rows }
}

// The marks are the whole difference between the returned rows and `nearest`. Each is on the row
// that it names, no row has two, and the unmarked rows are the same on both sides.
pub spec fn Report.marks_difference(self, returned: [Row]) -> Bool {
  (every it in @missing { is_at(@nearest, it.nearest_at, it.row) })
    and (every it in @surplus { is_at(returned, it.returned_at, it.row) })
    and (every it in @misplaced {
      is_at(returned, it.returned_at, it.row) and is_at(@nearest, it.nearest_at, it.row)
    })
    and has_no_repeats(@taken_out())
    and has_no_repeats(@put_in())
    and identical(unmarked(returned, @taken_out()), unmarked(@nearest, @put_in()))
}

// It has no more missing or surplus rows, and if it has as many, no more misplaced ones.
pub spec fn Report.is_as_near_as(self, other: Report<Row>) -> Bool {
  @missing.size <= other.missing.size
    and @surplus.size <= other.surplus.size
    and @surplus.size + @misplaced.size <= other.surplus.size + other.misplaced.size
}

pub spec fn Report.taken_out(self) -> [Size] {
  @misplaced.map(it => it.returned_at) + @surplus.map(it => it.returned_at)
}

pub spec fn Report.put_in(self) -> [Size] {
  @misplaced.map(it => it.nearest_at) + @missing.map(it => it.nearest_at)
}

pub spec fn unmarked<T: Exact>(rows: [T], marks: [Size]) -> [T] {
  if rows.size == 0 { return [] }
  last = rows.size - 1
  unmarked(rows[..last], marks) + if any at in marks { at == last } { [] } else { [rows[last]] }
}

spec fn is_at<T: Exact>(rows: [T], at: Size, row: T) -> Bool {
  at < rows.size and identical(rows[at], row)
}

spec fn has_no_repeats(marks: [Size]) -> Bool {
  every at in marks { marks.count_of(at) == 1 }
}
