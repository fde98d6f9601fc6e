// How many copies of a row the legal answers have, and where it can stand.

part of shape

pub spec fn Shape.fewest_copies(self, row: Entry) -> Int {
  lost = used(@survivors, row, :places) - @most(row, :places)
  rivals = used(@rows, row, :quota) - @most(row, :copies)
  max(@most(row, :quota) - lost - rivals, 0)
}

pub spec fn Shape.most_copies(self, row: Entry) -> Int {
  min(@most(row, :copies), min(@most(row, :quota), @most(row, :places)))
}

pub spec fn Shape.is_place_of(self, row: Entry, at: Int) -> Bool {
  start = better_than(@sample, row.cell.rank)
  start <= at < start + of_rank(@sample, row.cell.rank)
}

pub spec fn Shape.are_places_of(self, row: Entry, places: Places) -> Bool {
  places.start == better_than(@sample, row.cell.rank)
    and places.end == places.start + of_rank(@sample, row.cell.rank)
}

pub proof fn fewest_copies_is_least(shape: Shape, row: Entry) {
  require shape.is_valid()
  claim shape.is_least(row, shape.fewest_copies(row))

  prove every answer: List<Entry> {
    if shape.is_legal(answer) { answer.count_of(row) >= shape.fewest_copies(row) }
  } by {
    full_answer_has_enough(shape, answer, row)
  }

  sample_is_legal(shape)
  copies_can_be_swapped_out(shape, shape.sample, row)
}

// If `a` has more rivals of a row than `b` does, it has more in some rival's own pool.
proof fn more_of_a_rival(a: [Entry], b: [Entry], row: Entry, outer: Bound, inner: Bound) {
  require Int(inner) < Int(outer)
  require used(a, row, outer) - used(a, row, inner) > used(b, row, outer) - used(b, row, inner)
  claim any other in a {
    shares(other, row, outer)
      and not shares(other, row, inner)
      and used(a, other, inner) > used(b, other, inner)
  }

  (rest_a, rest_b) = (outside(a, row, inner), outside(b, row, inner))
  outside_used(b, row, inner, row, outer)
  more_in_an_inner_pool(rest_a, rest_b, row, outer, inner)
  prove every other in rest_a {
    a.has(other)
      and not shares(other, row, inner)
      and used(rest_a, other, inner) == used(a, other, inner)
      and used(rest_b, other, inner) == used(b, other, inner)
  } by {
    outside_used(a, row, inner, other, inner)
    outside_used(b, row, inner, other, inner)
  }
}

proof fn full_answer_has_enough(shape: Shape, answer: [Entry], row: Entry) {
  require shape.fits(answer), answer.size == shape.sample.size
  claim answer.count_of(row) >= shape.fewest_copies(row)

  every_tie_is_full(shape, answer, row)
  if used(answer, row, :quota) - used(answer, row, :copies)
      > used(shape.rows, row, :quota) - used(shape.rows, row, :copies) {
    more_of_a_rival(answer, shape.rows, row, :quota, :copies)
  }

  if used(answer, row, :places) - used(answer, row, :quota)
      > used(shape.survivors, row, :places) - used(shape.survivors, row, :quota) {
    more_of_a_rival(answer, shape.survivors, row, :places, :quota)
  }
}

proof fn copies_can_be_swapped_out(shape: Shape, answer: [Entry], row: Entry) {
  require shape.is_valid(), shape.fits(answer), answer.size == shape.sample.size
  decreases answer.count_of(row)
  claim shape.some_answer_has(row, shape.fewest_copies(row))

  full_answer_has_enough(shape, answer, row)
  if answer.count_of(row) == shape.fewest_copies(row) {
    completed_is_legal(shape, answer, row)
  } else if answer.find(row) is some(at) {
    rest = answer.without(at)
    fewer_fit(shape, rest, answer)
    fewer_fit(shape, rest + [row], answer)
    a_rival_is_admitted(shape, rest, row)
    if shape.rows.first_where(other => other != row and shape.admits(rest, other)) is some(rival) {
      admitted_row_fits(shape, rest, rival)
      copies_can_be_swapped_out(shape, rest + [rival], row)
    }
  }
}

proof fn a_rival_is_admitted(shape: Shape, rest: [Entry], row: Entry) {
  require shape.is_valid(), shape.fits(rest + [row]), rest.size + 1 == shape.sample.size
  require rest.count_of(row) >= shape.fewest_copies(row)
  claim any other in shape.rows { other != row and shape.admits(rest, other) }

  used_counts(rest, row)
  every_tie_is_full(shape, rest + [row], row)
  prove shape.admits(rest, row)
  if used(shape.rows, row, :quota) - used(shape.rows, row, :copies)
      > used(rest, row, :quota) - used(rest, row, :copies) {
    more_of_a_rival(shape.rows, rest, row, :quota, :copies)
    prove every other in shape.rows {
      if shares(other, row, :quota)
          and used(shape.rows, other, :copies) > used(rest, other, :copies) {
        shape.admits(rest, other)
      }
    } by {
      same_room(shape, rest, other, row)
    }
  } else {
    more_of_a_rival(shape.survivors, rest, row, :places, :quota)
    if shape.survivors.first_where(other => {
      shares(other, row, :places)
        and not shares(other, row, :quota)
        and used(shape.survivors, other, :quota) > used(rest, other, :quota)
    }) is some(tied) {
      more_in_an_inner_pool(shape.survivors, rest, tied, :quota, :copies)
      if shape.survivors.first_where(other => {
        shares(other, tied, :quota)
          and used(shape.survivors, other, :copies) > used(rest, other, :copies)
      }) is some(found) {
        same_room(shape, rest, found, tied)
        same_room(shape, rest, found, row)
        fewer_use_less(shape.survivors, shape.rows, found)
        prove shape.rows.has(found) and found != row and shape.admits(rest, found)
      }
    }
  }
}

pub proof fn same_room(shape: Shape, rows: [Entry], a: Entry, b: Entry) {
  claim if shares(a, b, :quota) {
    used(rows, a, :quota) == used(rows, b, :quota)
      and shape.most(a, :quota) == shape.most(b, :quota)
  }

  claim if shares(a, b, :places) {
    used(rows, a, :places) == used(rows, b, :places)
      and shape.most(a, :places) == shape.most(b, :places)
  }
}

pub proof fn most_copies_is_greatest(shape: Shape, row: Entry) {
  require shape.is_valid()
  claim shape.is_greatest(row, shape.most_copies(row))

  prove every answer: List<Entry> {
    if shape.is_legal(answer) { answer.count_of(row) <= shape.most_copies(row) }
  } by {
    no_more_copies_fit(shape, answer, row)
  }

  copies_can_be_added(shape, [], row)
}

pub proof fn no_more_copies_fit(shape: Shape, rows: [Entry], row: Entry) {
  require shape.fits(rows)
  claim rows.count_of(row) <= shape.most_copies(row)

  pools_nest(rows, row)
}

proof fn copies_can_be_added(shape: Shape, copies: [Entry], row: Entry) {
  require shape.is_valid(), shape.fits(copies)
  require used(copies, row, :copies) == copies.size
  decreases shape.most_copies(row) - copies.size
  claim shape.some_answer_has(row, shape.most_copies(row))

  used_counts(copies, row)
  if shape.admits(copies, row) {
    admitted_row_fits(shape, copies, row)
    copies_can_be_added(shape, copies + [row], row)
  } else {
    completed_is_legal(shape, copies, row)
    no_more_copies_fit(shape, shape.completed(copies), row)
  }
}

pub proof fn stands_at_its_places(shape: Shape, row: Entry, at: Int) {
  require shape.is_valid()
  claim shape.can_stand_at(row, at) == (shape.most_copies(row) > 0 and shape.is_place_of(row, at))

  better_are_first(shape.sample, row.cell.rank)
  better_are_first(shape.sample, row.cell.rank + 1)
  next_rank(shape.sample, row.cell.rank)
  prove shape.is_place_of(row, at)
    == (0 <= at < shape.sample.size and shape.sample[at].cell.rank == row.cell.rank)
  prove every answer: List<Entry> {
    if shape.is_legal(answer) and answer.get(at) == row {
      shape.most_copies(row) > 0 and shape.is_place_of(row, at)
    }
  } by {
    no_more_copies_fit(shape, answer, row)
  }

  if shape.most_copies(row) > 0 and shape.is_place_of(row, at) {
    completed_is_legal(shape, [row], row)
    answer = shape.completed([row])
    if answer.find(row) is some(from) {
      swapped = answer.with_item_at(from, answer[at]).with_item_at(at, row)
      fewer_fit(shape, swapped, answer)
      prove verdict.ranks(swapped) == verdict.ranks(answer)
    }
  }
}
