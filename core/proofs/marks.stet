// A report's marks are the whole difference, if its repair accounts for each returned row.

part of reports

// The report has the repair's answer and marks, with each id replaced by its row.
pub spec fn is_built_from<Row: Copy + Owned>(
  report: Report<Row>,
  repair: Repair,
  layout: Layout,
  rows_by_id: [Row],
  returned: [Row],
) -> Bool {
  report.nearest.size == repair.answer.size
    and (every at, pick in repair.answer { is_at(rows_by_id, pick.id, report.nearest[at]) })
    and are_marks_of(report.missing, report.misplaced, repair.answer, layout, rows_by_id)
    and report.surplus.map(it => it.returned_at) == repair.rejects.map(reject => reject.at)
    and every it in report.surplus { is_at(returned, it.returned_at, it.row) }
}

spec fn are_marks_of<Row: Copy + Owned>(
  missing: [Missing<Row>],
  misplaced: [Misplaced<Row>],
  picks: [Pick],
  layout: Layout,
  rows_by_id: [Row],
) -> Bool {
  (every it in missing {
    picks.get(it.nearest_at) is some(pick)
      and pick.origin == :missing(it.is_required)
      and is_at(rows_by_id, pick.id, it.row)
  })
    and (every it in misplaced {
      picks.get(it.nearest_at) is some(pick)
        and pick.origin == :misplaced(it.returned_at)
        and is_at(rows_by_id, pick.id, it.row)
        and layout.shape.are_places_of(layout.entry(pick.id), it.places)
    })
    and misplaced.map(it => it.returned_at) == nearest.misplaced_at(picks)
    and every at: Size {
      misplaced.map(it => it.nearest_at).count_of(at)
          + missing.map(it => it.nearest_at).count_of(at)
        == Int(picks.get(at) is some(pick) and pick.origin is not :kept(_))
    }
}

// The positions below `size` that have no mark, in order.
pub spec fn unmarked_positions(size: Int, marks: [Size]) -> [Size] {
  require size <= verdict.max_list_size
  claim result.strictly_sorted((a, b) => a < b) and every at in result { at < size }
  claim every at: Size { result.has(at) == (at < size and not marks.has(at)) }

  if size <= 0 { return [] }
  unmarked_positions(size - 1, marks) + if marks.has(size - 1) { [] } else { [Size(size - 1)] }
}

pub spec fn are_at<T: Exact>(rows: [T], positions: [Size], picked: [T]) -> Bool {
  picked.size == positions.size and every index, at in positions { is_at(rows, at, picked[index]) }
}

pub proof fn unmarked_are_at_their_positions<T: Exact>(rows: [T], marks: [Size]) {
  require rows.size <= verdict.max_list_size
  claim are_at(rows, unmarked_positions(rows.size, marks), unmarked(rows, marks))

  if rows.size > 0 {
    unmarked_are_at_their_positions(rows[..rows.size - 1], marks)
  }
}

// Taking out the marked rows and putting them back loses none.
proof fn marks_split_the_rows<T: Exact>(rows: [T], marks: [Size], marked: [T]) {
  require rows.size <= verdict.max_list_size, has_no_repeats(marks), are_at(rows, marks, marked)
  claim is_permutation(unmarked(rows, marks) + marked, rows)
  claim unmarked(rows, marks).size + marks.size == rows.size

  unmarked_are_at_their_positions(rows, marks)
  all = unmarked_positions(rows.size, marks) + marks
  prove every at: Size { all.count_of(at) == Int(at < rows.size) }

  nearest.each_position_is_a_range(all, rows.size)
  permutation_map(all, nearest.positions_below(rows.size), at => rows[at])
  prove identical(nearest.positions_below(rows.size).map(at => rows[at]), rows)
  prove identical(all.map(at => rows[at]), unmarked(rows, marks) + marked)
}

// The rows that are on both sides.
pub spec fn Report.shared(self, returned: [Row]) -> [Row] {
  unmarked(returned, @taken_out()) + @misplaced.map(it => it.row)
}

pub proof fn both_sides_add_up<Row: Copy + Owned>(report: Report<Row>, returned: [Row]) {
  require returned.size <= verdict.max_list_size, report.marks_difference(returned)

  spec shared = report.shared(returned)

  claim is_permutation(shared + report.surplus.map(it => it.row), returned)
  claim is_permutation(shared + report.missing.map(it => it.row), report.nearest)
  claim shared.size + report.surplus.size == returned.size
  claim shared.size + report.missing.size == report.nearest.size

  moved = report.misplaced.map(it => it.row)
  marks_split_the_rows(returned, report.taken_out(), moved + report.surplus.map(it => it.row))
  marks_split_the_rows(report.nearest, report.put_in(), moved + report.missing.map(it => it.row))
}

pub proof fn nothing_marked<T: Exact>(rows: [T]) {
  claim identical(unmarked(rows, []), rows)

  if rows.size > 0 { nothing_marked(rows[..rows.size - 1]) }
}

pub proof fn built_report_marks_difference<Row: Copy + Owned>(
  report: Report<Row>,
  repair: Repair,
  layout: Layout,
  rows_by_id: [Row],
  returned: [Row],
  ids: [Size?],
) {
  require is_built_from(report, repair, layout, rows_by_id, returned), repair.accounts_for(ids)
  require returned.size <= verdict.max_list_size, ids.size == returned.size
  require every at, found in ids {
    if found is some(id) { is_at(rows_by_id, id, returned[at]) }
  }

  claim report.marks_difference(returned)
  claim unmarked(returned, report.taken_out()).size == nearest.kept_at(repair.answer).size

  kept = nearest.kept_at(repair.answer)
  prove every at: Size {
    kept.count_of(at) + report.taken_out().count_of(at) == Int(at < returned.size)
  }

  prove every at: Size {
    kept.has(at) == (at < returned.size and not report.taken_out().has(at))
  } by {
    count_of_positive(report.taken_out(), at)
  }

  same_members_sorted(kept, unmarked_positions(returned.size, report.taken_out()), (a, b) => a < b)
  unmarked_are_at_their_positions(returned, report.taken_out())

  unmarked_are_kept(repair.answer, report.nearest, report.put_in(), returned)
  prove identical(unmarked(returned, report.taken_out()), unmarked(report.nearest, report.put_in()))
}

proof fn unmarked_are_kept<T: Exact>(picks: [Pick], rows: [T], marks: [Size], returned: [T]) {
  require rows.size == picks.size, picks.size <= verdict.max_list_size
  require every at, pick in picks {
    if pick.origin is :kept(from) {
      not marks.has(at) and is_at(returned, from, rows[at])
    } else {
      marks.has(at)
    }
  }

  claim are_at(returned, nearest.kept_at(picks), unmarked(rows, marks))

  if picks.size > 0 {
    unmarked_are_kept(picks[..picks.size - 1], rows[..rows.size - 1], marks, returned)
  }
}
