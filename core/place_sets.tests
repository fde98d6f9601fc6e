fn set(runs: [(Size, Size)]) -> PlaceSet {
  PlaceSet.of(runs.map(((start, end)) => Places { start, end }))
}

test "runs that touch are joined, and empty ones are left out" {
  places = set([(0, 1), (2, 2), (3, 4), (4, 6), (6, 6)])
  expect "{places}" == "0, 3 to 5"
  expect places == set([(0, 1), (3, 6)])
  expect List.filled_by(8, at => at).filter(at => places.has(at)) == [0, 3, 4, 5]
  expect "{set([])}" == "no place"
}
