// Decides whether an answer is legal. The caller's rows, sort keys and groups are numbers by now.

// The rows of one group that tie. A lower rank sorts earlier, and rows of equal rank tie.
pub data Cell { rank: Size, group: Size }

// One row. Duplicates have the same id.
pub data Entry { id: Size, cell: Cell }

pub type Count = Int where it >= 0

// No list is this long, so it's the same as having no cap or no limit.
const unlimited = Int.max_value()

// What a query keeps of its sorted rows. It caps each group, skips the offset and takes the limit.
pub data Cut { cap: Count = unlimited, offset: Count = 0, limit: Count = unlimited }

// Whether some ordering of the ties gives this answer.
//
// Reordering the ties never changes the rank at each place, or how many rows of each cell survive
// the cap. So any one ordering tells us both, and an answer only has to agree with them.
pub fn is_legal(rows: [Entry], cut: Cut, answer: [Entry]) -> Bool {
  survivors = find_survivors(rows, cut.cap)
  (start, end) = cut.window(survivors.size)
  answer.map(row => row.cell.rank) == survivors[start..end].map(row => row.cell.rank)
    and fits_in(answer, rows)
    and fits_in(answer.map(row => row.cell), survivors.map(row => row.cell))
}

// The rows that survive the cap, in order, for one ordering of the ties.
pub fn find_survivors(rows: [Entry], cap: Count) -> List<Entry> {
  var ordering = copy rows
  ordering.sort_by_int(row => row.cell.rank)

  var survivors = List<Entry>(), seen = Map<Size, Int>()
  for row in ordering {
    if (seen.get(row.cell.group) else 0) < cap { survivors.push(row) }
    seen.increment(row.cell.group)
  }

  survivors
}

// Where the answer starts and ends among `size` survivors.
pub fn Cut.window(self, size: Size) -> (Size, Size) {
  start = min(@offset, size)
  (start, start + min(@limit, size - start))
}

// Whether `whole` has every item of `part`, at least as many times.
fn fits_in<T: Key + Plain>(part: [T], whole: [T]) -> Bool {
  var spare = Map<T, Int>()
  for item in whole { spare.increment(item) }
  for item in part {
    left = spare.get(item) else 0
    if left == 0 { return false }
    spare[item] = left - 1
  }

  true
}
