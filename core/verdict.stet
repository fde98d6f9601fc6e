// Decides whether an answer is legal. The caller's rows, sort keys and groups are numbers by now.

part proofs/counting, proofs/necessary, proofs/sufficient, proofs/harms

// The rows of one group that tie. A lower rank sorts earlier, and rows of equal rank tie.
pub data Cell { rank: Size, group: Size }

// One row. Duplicates have the same id.
pub data Entry { id: Size, cell: Cell }

pub type Count = Int where it >= 0

// The most items that Stet lets a list hold. A list in a proof has no such limit, so a lemma has to
// ask for it before it can use a position as a Size, or apply what's proved about code. Every list
// that a caller can pass is within it.
pub const max_list_size = 1 << 48

// No list is this long, so it's the same as having no cap or no limit.
const unlimited = Int.max_value()

// What a query keeps of its sorted rows. It caps each group, skips the offset and takes the limit.
pub data Cut { cap: Count = unlimited, offset: Count = 0, limit: Count = unlimited }

// Whether some ordering of the ties gives this answer.
//
// Reordering the ties never changes the rank at each place, or how many rows of each cell survive
// the cap. So any one ordering tells us both, and an answer only has to agree with them.
pub fn is_legal(rows: [Entry], cut: Cut, answer: [Entry]) -> Bool {
  // Every answer that some ordering of the ties gives is accepted, and no other is.
  claim result == is_obtainable(rows, cut, answer)

  ordering = sort_by_rank(rows)
  survivors = apply_cap(ordering, cut.cap)
  (start, end) = cut.window(survivors.size)
  proof obtainable_agrees(rows, cut, answer, ordering)
  proof if agrees(rows, cut, answer, survivors) {
    agreeing_is_obtainable(rows, cut, answer, ordering)
  }

  answer.map(row => row.cell.rank) == survivors[start..end].map(row => row.cell.rank)
    and fits_in(answer, rows)
    and fits_in(answer.map(row => row.cell), survivors.map(row => row.cell))
}

// One ordering of the ties.
pub fn sort_by_rank(rows: [Entry]) -> List<Entry> {
  claim is_ordering(result, rows)

  var ordering = copy rows
  ordering.sort_by_int(row => row.cell.rank)
  ordering
}

// The rows that survive the cap, in order.
pub fn apply_cap(ordering: [Entry], cap: Count) -> List<Entry> {
  claim result == capped(ordering, cap)

  var survivors = List<Entry>(), seen = Map<Size, Int>()
  for at, row in ordering {
    invariant every group: Size { (seen.get(group) else 0) == in_group(ordering[..at], group) }

    if (seen.get(row.cell.group) else 0) < cap { survivors.push(row) }
    seen.increment(row.cell.group)
  }

  survivors
}

// Where the answer starts and ends among `size` survivors.
pub fn Cut.window(self, size: Size) -> (Size, Size) {
  start = min(@offset, size)
  (start, start + min(@limit, size - start))
}

// Whether `whole` has every item of `part`, at least as many times.
fn fits_in<T: Key + Plain>(part: [T], whole: [T]) -> Bool {
  claim result == is_within(part, whole)

  var spare = Map<T, Int>()
  for at, item in whole {
    invariant every x: T { (spare.get(x) else 0) == whole[..at].count_of(x) }

    spare.increment(item)
  }

  for at, item in part {
    invariant every x: T {
      (spare.get(x) else 0) == whole.count_of(x) - part[..at].count_of(x)
    }

    invariant every x: T { part[..at].count_of(x) <= whole.count_of(x) }

    left = spare.get(item) else 0
    prove part[..at].count_of(item) < part.count_of(item)
    if left == 0 { return false }
    spare[item] = left - 1
  }

  true
}

// What "legal" means. These definitions are only for claims, and are never compiled.

// Some ordering of the ties gives this answer.
pub spec fn is_obtainable(rows: [Entry], cut: Cut, answer: [Entry]) -> Bool {
  any ordering: List<Entry> {
    is_ordering(ordering, rows) and answer == windowed(capped(ordering, cut.cap), cut)
  }
}

// `ordering` has just these rows, duplicates included, and none comes before a better one.
pub spec fn is_ordering(ordering: [Entry], rows: [Entry]) -> Bool {
  is_permutation(ordering, rows) and is_by_rank(ordering)
}

pub spec fn is_by_rank(rows: [Entry]) -> Bool {
  every later in 0..rows.size {
    every earlier in 0..later { rows[earlier].cell.rank <= rows[later].cell.rank }
  }
}

// The rows that have fewer than `cap` of their group before them.
pub spec fn capped(ordering: [Entry], cap: Int) -> [Entry] {
  last = ordering.last() else return []
  front = ordering[..ordering.size - 1]
  capped(front, cap) + if in_group(front, last.cell.group) < cap { [last] } else { [] }
}

pub spec fn in_group(rows: [Entry], group: Int) -> Int {
  rows.count(row => row.cell.group == group)
}

// The rows after the offset, up to the limit.
pub spec fn windowed(rows: [Entry], cut: Cut) -> [Entry] {
  rows[min(cut.offset, rows.size)..min(cut.offset + cut.limit, rows.size)]
}

// `whole` has every item of `part`, at least as many times.
pub spec fn is_within<T: Exact>(part: [T], whole: [T]) -> Bool {
  every item in part { part.count_of(item) <= whole.count_of(item) }
}
