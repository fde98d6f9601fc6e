// Any cut is a limit on how many of the wanted labels an answer holds.

part of matching

// These rows leave no room for one that has a scarce label.
spec fn shuts_out<Label: Key + Copy + Owned>(
  layout: Layout,
  labels: [Label],
  scarce: Set<Label>,
  rows: [Entry],
) -> Bool {
  require labels.size <= verdict.max_list_size

  every id, label in labels {
    not (scarce.has(label) and layout.shape.admits(rows, layout.entry(id)))
  }
}

proof fn fitting_rows_are_listed(layout: Layout, rows: [Entry]) {
  require layout.shape.fits(rows)
  claim every row in rows { row.id < layout.kinds.size and layout.entry(row.id) == row }
}

proof fn cut_is_unbeaten<Label: Key + Copy + Owned>(
  layout: Layout,
  labels: [Label],
  wanted: [Label],
  scarce: Set<Label>,
  full: [Entry],
) {
  require labels.size <= verdict.max_list_size, shuts_out(layout, labels, scarce, full)

  spec limit = full.size + wanted.count(label => not scarce.has(label))

  claim is_unbeaten(layout, labels, wanted, limit)

  prove every held: List<Label> {
    every common: List<Label> {
      if can_hold(layout, labels, held)
          and verdict.is_within(common, held)
          and verdict.is_within(common, wanted) {
        common.size <= limit
      }
    }
  } by {
    prove every rows: List<Entry> {
      if layout.shape.fits(rows) and are_labeled(rows, labels, held) {
        held.count(label => scarce.has(label)) <= full.size
      }
    } by {
      no_more_scarce_rows_fit(layout, labels, scarce, full, rows, held)
    }

    part_has_fewer(common, held, scarce)
    part_has_fewer(common, wanted, scarce)
  }
}

proof fn part_has_fewer<Label: Key + Copy + Owned>(
  part: [Label],
  whole: [Label],
  scarce: Set<Label>,
) {
  require verdict.is_within(part, whole)
  claim part.count(label => scarce.has(label)) <= whole.count(label => scarce.has(label))
  claim part.size - part.count(label => scarce.has(label))
    <= whole.count(label => not scarce.has(label))

  verdict.minus_completes(whole, part)
}

proof fn no_more_scarce_rows_fit<Label: Key + Copy + Owned>(
  layout: Layout,
  labels: [Label],
  scarce: Set<Label>,
  full: [Entry],
  rows: [Entry],
  held: [Label],
) {
  require labels.size <= verdict.max_list_size, shuts_out(layout, labels, scarce, full)
  require layout.shape.fits(rows), are_labeled(rows, labels, held)
  claim held.count(label => scarce.has(label)) <= full.size

  picked = rows.filter(row => row.id < labels.size and scarce.has(labels[row.id]))
  shape.fewer_fit(layout.shape, picked, rows)
  fitting_rows_are_listed(layout, picked)
  if picked.size > full.size { shape.exchange(layout.shape, picked, full) }
}
