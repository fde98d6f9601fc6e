// Nested limits form a matroid: if more rows fit than these, one of them can be added to these. So
// any rows that fit can be completed to a legal answer.

part of shape

// The rows that aren't in one of a row's pools.
spec fn outside(rows: [Entry], row: Entry, bound: Bound) -> [Entry] {
  rows.filter(other => not shares(other, row, bound))
}

proof fn outside_size(rows: [Entry], row: Entry, bound: Bound) {
  claim outside(rows, row, bound).size == rows.size - used(rows, row, bound)
}

proof fn outside_used(rows: [Entry], row: Entry, bound: Bound, other: Entry, counted: Bound) {
  claim used(outside(rows, row, bound), other, counted)
    == if Int(counted) <= Int(bound) {
      if shares(other, row, bound) { 0 } else { used(rows, other, counted) }
    } else {
      used(rows, other, counted)
        - if shares(other, row, counted) { used(rows, row, bound) } else { 0 }
    }

  if rows.size > 0 {
    outside_used(rows[..rows.size - 1], row, bound, other, counted)
  }
}

// If `a` has more rows than `b` in some pool, it has more in one of the pools inside that.
proof fn more_in_an_inner_pool(a: [Entry], b: [Entry], row: Entry, outer: Bound, inner: Bound) {
  require Int(inner) < Int(outer), used(a, row, outer) > used(b, row, outer)
  decreases a.size
  claim any other in a {
    shares(other, row, outer) and used(a, other, inner) > used(b, other, inner)
  }

  if a.first_where(other => shares(other, row, outer)) is some(first)
      and used(a, first, inner) <= used(b, first, inner) {
    (rest_a, rest_b) = (outside(a, first, inner), outside(b, first, inner))
    outside_used(a, first, inner, row, outer)
    more_in_an_inner_pool(rest_a, rest_b, row, outer, inner)
    prove every other in rest_a {
      a.has(other)
        and used(rest_a, other, inner) == used(a, other, inner)
        and used(rest_b, other, inner) == used(b, other, inner)
    } by {
      outside_used(a, first, inner, other, inner)
      outside_used(b, first, inner, other, inner)
    }
  }
}

proof fn more_in_a_tie(a: [Entry], b: [Entry]) {
  require a.size > b.size
  decreases a.size
  claim any row in a { used(a, row, :places) > used(b, row, :places) }

  first = a[0]
  if used(a, first, :places) <= used(b, first, :places) {
    (rest_a, rest_b) = (outside(a, first, :places), outside(b, first, :places))
    more_in_a_tie(rest_a, rest_b)
    prove every other in rest_a {
      a.has(other)
        and used(rest_a, other, :places) == used(a, other, :places)
        and used(rest_b, other, :places) == used(b, other, :places)
    } by {
      outside_used(a, first, :places, other, :places)
    }
  }
}

// `a` has more rows than `b` in a row's own pool and in its cell's.
spec fn has_more(a: [Entry], b: [Entry], row: Entry) -> Bool {
  used(a, row, :copies) > used(b, row, :copies) and used(a, row, :quota) > used(b, row, :quota)
}

proof fn more_of_a_tied_row(a: [Entry], b: [Entry], row: Entry) {
  require used(a, row, :places) > used(b, row, :places)
  claim any other in a { shares(other, row, :places) and has_more(a, b, other) }

  more_in_an_inner_pool(a, b, row, :places, :quota)
  if a.first_where(x => shares(x, row, :places) and used(a, x, :quota) > used(b, x, :quota))
      is some(tied) {
    more_in_an_inner_pool(a, b, tied, :quota, :copies)
    if a.first_where(x => shares(x, tied, :quota) and used(a, x, :copies) > used(b, x, :copies))
        is some(found) {
      same_pool(a, found, tied, :quota)
    }
  }
}

pub proof fn exchange(shape: Shape, more: [Entry], fewer: [Entry]) {
  require shape.fits(more), more.size > fewer.size
  claim any row in more {
    shape.admits(fewer, row) and used(more, row, :copies) > used(fewer, row, :copies)
  }

  more_in_a_tie(more, fewer)
  if more.first_where(x => used(more, x, :places) > used(fewer, x, :places)) is some(tied) {
    more_of_a_tied_row(more, fewer, tied)
    if more.first_where(x => shares(x, tied, :places) and has_more(more, fewer, x)) is some(found) {
      same_pool(more, found, tied, :places)
    }
  }
}

// Rows that fit are within the limits of rows that they don't have, too.
pub proof fn fits_in_every_pool(shape: Shape, rows: [Entry], row: Entry, bound: Bound) {
  require shape.fits(rows)
  claim used(rows, row, bound) <= shape.most(row, bound)

  if rows.first_where(other => shares(other, row, bound)) is some(other) {
    same_pool(rows, other, row, bound)
  }
}

pub proof fn same_limit(shape: Shape, a: Entry, b: Entry, bound: Bound) {
  claim if shares(a, b, bound) { shape.most(a, bound) == shape.most(b, bound) }
}

pub proof fn admitted_row_fits(shape: Shape, rows: [Entry], row: Entry) {
  require shape.fits(rows), shape.admits(rows, row)
  claim shape.fits(rows + [row])
}

pub proof fn fewer_use_less(fewer: [Entry], rows: [Entry], row: Entry) {
  require verdict.is_within(fewer, rows)
  claim used(fewer, row, :copies) <= used(rows, row, :copies)
  claim used(fewer, row, :quota) <= used(rows, row, :quota)
  claim used(fewer, row, :places) <= used(rows, row, :places)
  claim fewer.size <= rows.size

  verdict.minus_completes(rows, fewer)
}

pub proof fn fewer_fit(shape: Shape, fewer: [Entry], rows: [Entry]) {
  require verdict.is_within(fewer, rows), shape.fits(rows)
  claim shape.fits(fewer)

  prove every row in fewer {
    rows.has(row)
      and used(fewer, row, :copies) <= used(rows, row, :copies)
      and used(fewer, row, :quota) <= used(rows, row, :quota)
      and used(fewer, row, :places) <= used(rows, row, :places)
  } by {
    fewer_use_less(fewer, rows, row)
  }
}

pub proof fn sample_is_legal(shape: Shape) {
  require shape.is_valid()
  claim shape.is_legal(shape.sample) and shape.sample.size <= shape.rows.size

  prove every row in shape.sample {
    used(shape.sample, row, :copies) <= shape.most(row, :copies)
      and used(shape.sample, row, :quota) <= shape.most(row, :quota)
      and shape.sample.size <= shape.rows.size
  } by {
    fewer_use_less(shape.sample, shape.survivors, row)
    fewer_use_less(shape.survivors, shape.rows, row)
  }
}

pub proof fn no_more_fit(shape: Shape, rows: [Entry]) {
  require shape.fits(rows)
  claim rows.size <= shape.sample.size

  if rows.size > shape.sample.size { more_in_a_tie(rows, shape.sample) }
}

pub proof fn full_and_sorted_is_legal(shape: Shape, answer: [Entry]) {
  require shape.is_valid(), shape.fits(answer)
  require answer.size == shape.sample.size, verdict.is_by_rank(answer)
  claim shape.is_legal(answer)

  prove every row in answer + shape.sample {
    verdict.ranks(answer).count_of(row.cell.rank)
      == verdict.ranks(shape.sample).count_of(row.cell.rank)
  } by {
    every_tie_is_full(shape, answer, row)
    used_counts(answer, row)
    used_counts(shape.sample, row)
  }

  verdict.sorted_ranks_are_equal(answer, shape.sample)
}

proof fn every_tie_is_full(shape: Shape, answer: [Entry], row: Entry) {
  require shape.fits(answer), answer.size == shape.sample.size
  claim used(answer, row, :places) == shape.most(row, :places)

  fits_in_every_pool(shape, answer, row, :places)
  if used(answer, row, :places) < shape.most(row, :places) {
    (rest, others) = (outside(answer, row, :places), outside(shape.sample, row, :places))
    outside_size(answer, row, :places)
    more_in_a_tie(rest, others)
    prove every other in rest { used(rest, other, :places) <= used(others, other, :places) } by {
      outside_used(answer, row, :places, other, :places)
      outside_used(shape.sample, row, :places, other, :places)
    }
  }
}

// A legal answer that has these rows, if they fit.
pub spec fn Shape.completed(self, rows: [Entry]) -> [Entry] {
  opaque

  decreases @sample.size - rows.size

  if rows.size < @sample.size and @sample.first_where(row => @admits(rows, row)) is some(row) {
    @completed(rows + [row])
  } else {
    verdict.inserted_all([], rows)
  }
}

pub proof fn completed_is_legal(shape: Shape, rows: [Entry], row: Entry) {
  require shape.is_valid(), shape.fits(rows)
  decreases shape.sample.size - rows.size
  claim shape.is_legal(shape.completed(rows))
    and shape.completed(rows).size <= verdict.max_list_size
  claim shape.completed(rows).count_of(row) >= rows.count_of(row)
  claim if rows.size == shape.sample.size {
    shape.completed(rows).count_of(row) == rows.count_of(row)
  }

  sample_is_legal(shape)
  no_more_fit(shape, rows)
  if rows.size < shape.sample.size {
    exchange(shape, shape.sample, rows)
    if shape.sample.first_where(other => shape.admits(rows, other)) is some(next) {
      admitted_row_fits(shape, rows, next)
      completed_is_legal(shape, rows + [next], row)
    }
  } else {
    sorted = verdict.inserted_all([], rows)
    verdict.inserted_all_is_ordering([], rows)
    fewer_fit(shape, sorted, rows)
    full_and_sorted_is_legal(shape, sorted)
  }
}
