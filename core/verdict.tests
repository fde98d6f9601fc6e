fn entry(id: Size, rank: Size, group: Size = 0) -> Entry {
  Entry { id, cell: Cell { rank, group } }
}

const best = entry(0, rank: 0)
const left = entry(1, rank: 1)
const right = entry(2, rank: 1, group: 1)
const worst = entry(3, rank: 2, group: 1)
const rows: List<Entry> = [worst, right, best, left]

test "tied rows may come in any order, and others may not" {
  expect is_legal(rows, Cut {}, [best, left, right, worst])
  expect is_legal(rows, Cut {}, [best, right, left, worst])
  expect not is_legal(rows, Cut {}, [left, best, right, worst])
}

test "a tie at the limit doesn't excuse leaving out a better row" {
  cut = Cut { limit: 2 }
  expect is_legal(rows, cut, [best, left]) and is_legal(rows, cut, [best, right])
  expect not is_legal(rows, cut, [left, right])
}

test "an offset may skip either of two tied rows" {
  cut = Cut { offset: 2 }
  expect is_legal(rows, cut, [left, worst]) and is_legal(rows, cut, [right, worst])
  expect not is_legal(rows, cut, [left, right])
}

test "a tied row can't stand in for another once its group is full" {
  expect is_legal(rows, Cut { cap: 1 }, [best, right])
  expect not is_legal(rows, Cut { cap: 1 }, [best, left])
}

test "duplicates count as many times as they appear" {
  expect is_legal([left, left, right], Cut { limit: 2 }, [left, left])
  expect not is_legal([left, left, right], Cut { limit: 2 }, [right, right])
}

test "the largest offset and limit don't overflow" {
  expect is_legal(rows, Cut { offset: unlimited }, [])
  expect is_legal(rows, Cut { offset: 3, limit: unlimited }, [worst])
}
