// The steps from the kept rows to a whole legal answer.

part of nearest

// Trying each of the other returned rows.

spec fn marks_positions(is_kept: [Bool], kept: [Returned]) -> Bool {
  every at: Size {
    (is_kept.get(at) else false) == kept.map(row => row.at).has(at)
  }
}

// `tried` has each qualifying row that's kept or comes before `end`, once.
spec fn has_tried(tried: [Returned], returned: [Size?], is_kept: [Bool], end: Int) -> Bool {
  every row: Returned {
    tried.count_of(row) == Int(
      returned.get(row.at) == some(some(row.id))
        and (row.at < end or (is_kept.get(row.at) else false))
    )
  }
}

// Each row before `end` that isn't kept has been moved or rejected, once.
spec fn is_sorted_out(moved: [Pick], rejects: [Reject], is_kept: [Bool], end: Int) -> Bool {
  every at: Size {
    misplaced_at(moved).count_of(at) + rejects.map(reject => reject.at).count_of(at)
      == Int(at < end and not (is_kept.get(at) else false))
  }
}

proof fn nothing_else_is_tried(returned: [Size?], kept: [Returned], is_kept: [Bool]) {
  require in_order.is_increasing(kept), marks_positions(is_kept, kept)
  require every row in kept { returned.get(row.at) == some(some(row.id)) }
  claim has_tried(kept, returned, is_kept, 0)
}

proof fn all_were_tried(
  layout: Layout,
  returned: [Size?],
  is_kept: [Bool],
  tried: [Returned],
  matched: [Entry],
) {
  require returned.size <= verdict.max_list_size, has_tried(tried, returned, is_kept, returned.size)
  require layout.shape.is_maximal(matched, rows_of(layout, tried))

  spec offered = qualifying_rows(returned)

  claim layout.shape.is_maximal(matched, rows_of(layout, offered))
  claim matched.size == layout.shape.capacity(rows_of(layout, offered))

  prove every row in tried + offered { tried.count_of(row) == offered.count_of(row) }

  permutation_map(tried, offered, row => layout.entry(row.id))
  shape.capacity_is_most(layout.shape, matched, rows_of(layout, offered))
}

// Filling the places that are left.

// `matched` left room for this row, and it's required if the copies so far aren't too many.
spec fn is_filler(layout: Layout, pick: Pick, matched: [Entry], held: [Entry]) -> Bool {
  row = layout.entry(pick.id)
  pick.origin is :missing(_)
    and layout.shape.admits(matched, row)
    and is_rightly_called(layout, pick, matched, held)
}

spec fn is_filled_up_to(
  layout: Layout,
  end: Int,
  matched: [Entry],
  added: [Pick],
  space: Room,
) -> Bool {
  space.is_for(layout)
    and space.held == matched + entries_of(layout, added)
    and (every pick in added { is_filler(layout, pick, matched, space.held) })
    and every id, row in layout.entries { id >= end or not layout.shape.admits(space.held, row) }
}

proof fn no_room_means_full(layout: Layout, held: [Entry]) {
  require layout.shape.fits(held),
    every row in layout.entries { not layout.shape.admits(held, row) }
  claim held.size == layout.shape.sample.size

  shape.no_more_fit(layout.shape, held)
  shape.sample_is_legal(layout.shape)
  if held.size < layout.shape.sample.size {
    shape.exchange(layout.shape, layout.shape.sample, held)
    prove every row in layout.shape.sample {
      layout.shape.rows.has(row) and layout.entries.has(row)
    }
  }
}

// Merging by rank.

spec fn picks_of(kept: [Returned]) -> [Pick] {
  kept.map(row => Pick { id: row.id, origin: :kept(row.at) })
}

spec fn rank_of(layout: Layout, pick: Pick) -> Size { layout.entry(pick.id).cell.rank }

spec fn are_by_rank(layout: Layout, picks: [Pick]) -> Bool {
  every later in 0..picks.size {
    every earlier in 0..later {
      rank_of(layout, picks[earlier]) <= rank_of(layout, picks[later])
    }
  }
}

// `answer` has the first few of each list, by rank, and nothing that's left is better.
spec fn is_merge_of(
  layout: Layout,
  answer: [Pick],
  kept: [Pick],
  index: Int,
  waiting: [Pick],
  next: Int,
) -> Bool {
  0 <= index <= kept.size
    and 0 <= next <= waiting.size
    and is_permutation(answer, kept[..index] + waiting[..next])
    and kept_at(answer) == kept_at(kept[..index])
    and are_by_rank(layout, answer)
    and every pick in answer {
      (index == kept.size or rank_of(layout, pick) <= rank_of(layout, kept[index]))
        and (next == waiting.size or rank_of(layout, pick) <= rank_of(layout, waiting[next]))
    }
}

proof fn merge_added(
  layout: Layout,
  answer: [Pick],
  kept: [Pick],
  index: Int,
  waiting: [Pick],
  next: Int,
) {
  require is_merge_of(layout, answer, kept, index, waiting, next), are_by_rank(layout, waiting)
  require index < kept.size, next < waiting.size, waiting[next].origin is not :kept(_)
  require rank_of(layout, waiting[next]) <= rank_of(layout, kept[index])
  claim is_merge_of(layout, answer + [waiting[next]], kept, index, waiting, next + 1)
}

proof fn merge_kept(
  layout: Layout,
  answer: [Pick],
  kept: [Pick],
  index: Int,
  waiting: [Pick],
  next: Int,
) {
  require is_merge_of(layout, answer, kept, index, waiting, next), are_by_rank(layout, kept)
  require index < kept.size,
    next == waiting.size or rank_of(layout, kept[index]) <= rank_of(layout, waiting[next])
  claim is_merge_of(layout, answer + [kept[index]], kept, index + 1, waiting, next)
}

proof fn merge_the_rest(
  layout: Layout,
  answer: [Pick],
  kept: [Returned],
  waiting: [Pick],
  next: Int,
) {
  require is_merge_of(layout, answer, picks_of(kept), kept.size, waiting, next),
    are_by_rank(layout, waiting)
  require every pick in waiting { pick.origin is not :kept(_) }
  claim is_permutation(answer + waiting[next..], picks_of(kept) + waiting)
  claim verdict.is_by_rank(entries_of(layout, answer + waiting[next..]))
  claim kept_at(answer + waiting[next..]) == kept.map(row => row.at)

  prove are_by_rank(layout, answer + waiting[next..])
}

proof fn positions_of_kept(kept: [Returned]) {
  claim kept_at(picks_of(kept)) == kept.map(row => row.at) and misplaced_at(picks_of(kept)) == []

  if kept.size > 0 { positions_of_kept(kept[..kept.size - 1]) }
}

proof fn positions_of_added(picks: [Pick]) {
  claim if every pick in picks { pick.origin is not :kept(_) } { kept_at(picks) == [] }
  claim if every pick in picks { pick.origin is :missing(_) } { misplaced_at(picks) == [] }
  claim if every pick in picks { pick.origin is :misplaced(_) } {
    misplaced_at(picks).size == picks.size
  }

  if picks.size > 0 { positions_of_added(picks[..picks.size - 1]) }
}

// What's true of the arranged answer.

proof fn arranged_is_legal(layout: Layout, kept: [Returned], added: [Pick], answer: [Pick]) {
  spec held = rows_of(layout, kept) + entries_of(layout, added)

  require layout.shape.fits(held), held.size == layout.shape.sample.size
  require is_permutation(answer, picks_of(kept) + added),
    verdict.is_by_rank(entries_of(layout, answer))

  claim is_permutation(entries_of(layout, answer), held)
  claim layout.shape.is_legal(entries_of(layout, answer))

  permutation_map(answer, picks_of(kept) + added, pick => layout.entry(pick.id))
  prove entries_of(layout, picks_of(kept) + added) == held
  permutation_size(entries_of(layout, answer), held)
  shape.full_and_sorted_is_legal(layout.shape, entries_of(layout, answer))
}

proof fn arranged_accounts_for(
  returned: [Size?],
  is_kept: [Bool],
  kept: [Returned],
  moved: [Pick],
  missing: [Pick],
  repair: Repair,
) {
  require in_order.is_increasing(kept),
    marks_positions(is_kept, kept),
    is_kept.size == returned.size
  require returned.size <= verdict.max_list_size,
    is_sorted_out(moved, repair.rejects, is_kept, returned.size)
  require every row in kept { returned.get(row.at) == some(some(row.id)) }
  require every pick in moved {
    pick.origin is :misplaced(at) and returned.get(at) == some(some(pick.id))
  }

  require every pick in missing { pick.origin is :missing(_) }
  require is_permutation(repair.answer, picks_of(kept) + moved + missing)
  require kept_at(repair.answer) == kept.map(row => row.at)
  claim repair.accounts_for(returned)
  claim kept.size + moved.size + repair.rejects.size == returned.size

  positions_of_kept(kept)
  positions_of_added(moved)
  positions_of_added(missing)
  same_picks_same_positions(repair.answer, picks_of(kept) + moved + missing)
  prove is_permutation(misplaced_at(repair.answer), misplaced_at(moved))
  permutation_size(misplaced_at(repair.answer), misplaced_at(moved))
  all = kept_at(repair.answer)
    + misplaced_at(repair.answer)
    + repair.rejects.map(reject => reject.at)
  prove every at: Size { all.count_of(at) == Int(at < returned.size) } by {
    rising_has_each_once(kept_at(repair.answer), at)
    permutation_count_of(misplaced_at(repair.answer), misplaced_at(moved), at)
  }

  each_position_is_a_range(all, returned.size)
}

proof fn same_picks_same_positions(a: [Pick], b: [Pick]) {
  require is_permutation(a, b)
  claim is_permutation(misplaced_at(a), misplaced_at(b))

  prove every at in misplaced_at(a) + misplaced_at(b) {
    misplaced_at(a).count_of(at) == misplaced_at(b).count_of(at)
  } by {
    count_misplaced(a, at)
  }
}

proof fn count_misplaced(picks: [Pick], at: Size) {
  claim misplaced_at(picks).count_of(at) == picks.count(pick => pick.origin == :misplaced(at))

  if picks.size > 0 { count_misplaced(picks[..picks.size - 1], at) }
}

pub proof fn rising_has_each_once(positions: [Size], at: Size) {
  require positions.strictly_sorted((a, b) => a < b)
  claim positions.count_of(at) == Int(positions.has(at))

  if positions.size > 0 { rising_has_each_once(positions[..positions.size - 1], at) }
}

// The positions below `size`, in order.
pub spec fn positions_below(size: Int) -> [Size] {
  require size <= verdict.max_list_size
  claim result.size == max(size, 0) and every index, at in result { at == index }

  if size <= 0 { [] } else { positions_below(size - 1) + [Size(size - 1)] }
}

pub proof fn each_position_is_a_range(positions: [Size], size: Int) {
  require 0 <= size <= verdict.max_list_size, is_each_position(positions, size)
  claim is_permutation(positions, positions_below(size)) and positions.size == size

  prove every at in positions + positions_below(size) {
    positions_below(size).count_of(at) == Int(at < size)
  } by {
    prove at >= size or positions_below(size)[at] == at
  }

  permutation_size(positions, positions_below(size))
}

proof fn arranged_is_rightly_called(
  layout: Layout,
  offered: [Entry],
  kept: [Returned],
  moved: [Pick],
  missing: [Pick],
  answer: [Pick],
) {
  spec matched = rows_of(layout, kept) + entries_of(layout, moved)
  spec held = matched + entries_of(layout, missing)

  require layout.shape.is_maximal(matched, offered)
  require is_permutation(answer, picks_of(kept) + moved + missing)
  require every row in kept { row.id < layout.kinds.size }
  require every pick in moved { pick.id < layout.kinds.size and pick.origin is :misplaced(_) }
  require every pick in missing { is_filler(layout, pick, matched, held) }

  claim every pick in answer {
    is_rightly_called(layout, pick, offered, entries_of(layout, answer))
  }

  prove entries_of(layout, picks_of(kept) + moved + missing) == held
}
