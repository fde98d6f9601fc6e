import ./verdict { Cell, Cut, Entry }

// Each row is a letter that it shows, a rank and a group.
fn identified(given: [(u8, Size, Size)], cut: Cut, returned: Str) -> List<Size?> {
  entries = List.filled_by(given.size, id => {
    Entry { id, cell: Cell { rank: given[id].1, group: given[id].2 } }
  })

  (plan, values) = (Layout(entries, entries, cut), given.map(row => row.0))
  rows(plan, values, returned.bytes).ids
}

test "a value gets the look-alike that keeps it in order" {
  given: List<(u8, Size, Size)> = [('a', 0, 0), ('b', 1, 0), ('a', 2, 0)]
  expect identified(given, Cut {}, "ab") == [0, 1]
  expect identified(given, Cut {}, "ba") == [1, 2]
  expect identified(given, Cut {}, "xbaa") == [none, 1, 2, 0]
}

test "a value gives up the row at its own place if another needs that group" {
  given: List<(u8, Size, Size)> = [('a', 0, 0), ('b', 0, 0), ('a', 1, 1)]
  expect identified(given, Cut { cap: 1 }, "ab") == [2, 1]
}

test "tied look-alikes account for one value each" {
  expect identified([('a', 0, 0), ('a', 0, 0)], Cut {}, "aaa") == [0, 1, none]
}
