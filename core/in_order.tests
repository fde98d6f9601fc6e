import ./verdict { Cell, Cut, Entry }

// Row n is the only one with id n. Returns the positions of the returned rows that are kept.
fn kept(ranks: [Size], groups: [Size], cut: Cut, ids: [Size]) -> List<Size> {
  rows = List.filled_by(ranks.size, id => {
    Entry { id, cell: Cell { rank: ranks[id], group: groups[id] } }
  })

  returned = List.filled_by(ids.size, at => Returned { at, id: ids[at] })
  longest(Layout(rows, rows, cut), returned).map(row => row.at)
}

test "one row that jumps ahead doesn't put the others out of order" {
  expect kept([0, 1, 1, 2], [0; 4], Cut {}, [3, 0, 2, 1]) == [1, 2, 3]
}

test "a stretch counts for no more rows than its tie has places" {
  // Rows 2 to 5 share one place, so the two better rows outweigh them.
  expect kept([0, 1, 2, 2, 2, 2], [0; 6], Cut { limit: 3 }, [2, 3, 4, 5, 0, 1]) == [4, 5]
}

test "a stretch counts for no more rows than the cap allows" {
  expect kept([0, 0, 1, 1, 1], [0, 1, 2, 2, 2], Cut { cap: 1 }, [2, 3, 4, 0, 1]) == [3, 4]
}

test "of two copies, the one that's in order is kept" {
  expect kept([0, 1, 2], [0; 3], Cut {}, [2, 0, 1, 2]) == [1, 2, 3]
  expect kept([0, 1, 2], [0; 3], Cut {}, [0, 1, 2, 0]) == [0, 1, 2]
}

test "nothing is kept if nothing may be in the answer" {
  expect kept([0, 1], [0, 0], Cut { limit: 1 }, [1, 1]).is_empty()
}
