// However rows are chosen from a list, if they fit and no other one would, no choice has more.

part of shape

// `chosen` has some of these rows and fits, and leaves no room for any of the others.
pub spec fn Shape.is_maximal(self, chosen: [Entry], rows: [Entry]) -> Bool {
  @fits(chosen) and verdict.is_within(chosen, rows) and every row in rows {
    not @admits(chosen, row) or chosen.count_of(row) == rows.count_of(row)
  }
}

// Takes each row in turn, if there's room for it.
pub spec fn Shape.packed(self, rows: [Entry]) -> [Entry] {
  last = rows.last() else return []
  front = @packed(rows[..rows.size - 1])
  if @admits(front, last) { front + [last] } else { front }
}

// The most of these rows that fit in an answer.
pub spec fn Shape.capacity(self, rows: [Entry]) -> Int { @packed(rows).size }

pub proof fn maximal_is_most(shape: Shape, chosen: [Entry], rows: [Entry], others: [Entry]) {
  require shape.is_maximal(chosen, rows), shape.fits(others), verdict.is_within(others, rows)
  claim others.size <= chosen.size

  if others.size > chosen.size {
    exchange(shape, others, chosen)
    if others.first_where(row => {
      shape.admits(chosen, row) and used(others, row, :copies) > used(chosen, row, :copies)
    }) is some(found) {
      used_counts(others, found)
      used_counts(chosen, found)
      prove rows.has(found)
    }
  }
}

// Offering one more row keeps a choice maximal.
pub proof fn offer(shape: Shape, chosen: [Entry], rows: [Entry], row: Entry) {
  require shape.is_maximal(chosen, rows)
  claim shape.is_maximal(
    if shape.admits(chosen, row) { chosen + [row] } else { chosen },
    rows + [row],
  )

  if shape.admits(chosen, row) { admitted_row_fits(shape, chosen, row) }
}

pub proof fn packed_is_maximal(shape: Shape, rows: [Entry]) {
  claim shape.is_maximal(shape.packed(rows), rows)

  if rows.last() is some(last) {
    front = rows[..rows.size - 1]
    packed_is_maximal(shape, front)
    offer(shape, shape.packed(front), front, last)
  }
}

pub proof fn capacity_is_most(shape: Shape, chosen: [Entry], rows: [Entry]) {
  require shape.fits(chosen), verdict.is_within(chosen, rows)
  claim chosen.size <= shape.capacity(rows)
  claim if shape.is_maximal(chosen, rows) { chosen.size == shape.capacity(rows) }

  packed_is_maximal(shape, rows)
  maximal_is_most(shape, shape.packed(rows), rows, chosen)
  if shape.is_maximal(chosen, rows) { maximal_is_most(shape, chosen, rows, shape.packed(rows)) }
}

// The rows at some of a legal answer's positions fit, and are sorted.
pub proof fn part_of_an_answer(shape: Shape, answer: [Entry], positions: [Size], rows: [Entry]) {
  require shape.is_valid(), shape.is_legal(answer), positions.strictly_sorted((a, b) => a < b)
  require rows.size == positions.size,
    every index, at in positions { answer.get(at) == rows[index] }
  claim shape.fits(rows) and verdict.is_by_rank(rows)

  prove every row in rows { rows.count_of(row) <= answer.count_of(row) } by {
    picked_are_within(answer, positions, rows, row)
  }

  fewer_fit(shape, rows, answer)
}

proof fn picked_are_within(answer: [Entry], positions: [Size], rows: [Entry], row: Entry) {
  require positions.strictly_sorted((a, b) => a < b)
  require rows.size == positions.size,
    every index, at in positions { answer.get(at) == rows[index] }
  decreases positions.size
  claim rows.count_of(row) <= answer.count_of(row)

  if positions.last() is some(at) {
    picked_are_within(answer[..at], positions[..positions.size - 1], rows[..rows.size - 1], row)
  }
}
