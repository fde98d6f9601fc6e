// Which rows of the nearest answer are shown for a surplus row.
import ties { Query }

fn one_to(last: Size) -> Query<Int> { Query.of(List.filled_by(last, n => n + 1)).order_by(n => n) }

test "a row past the limit shows where the answer should have ended" {
  expect "{one_to(10).limit(5).check([1, 2, 3, 4, 5, 6])}" == """
    illegal: 0 missing, 1 surplus, 0 misplaced. The nearest legal answer:
          ...
       3  4
       4  5
    -     6    surplus: returned at 5, but it's past the limit
    """
}

test "a surplus row in the middle shows two rows on each side" {
  expect "{one_to(10).check([1, 2, 3, 4, 5, 99, 6, 7, 8, 9, 10])}" == """
    illegal: 0 missing, 1 surplus, 0 misplaced. The nearest legal answer:
          ...
       3  4
       4  5
       5  6
       6  7
          ...
    -     99   surplus: returned at 5, but it isn't a qualifying row
    """
}

test "a row that the offset skips shows where the answer should have started" {
  expect "{one_to(10).offset(2).check([2, 3, 4, 5, 6, 7, 8, 9, 10])}" == """
    illegal: 0 missing, 1 surplus, 0 misplaced. The nearest legal answer:
       0  3
       1  4
          ...
    -     2    surplus: returned at 0, but the offset skips it
    """
}

test "a missing row doesn't shift a surplus row away from its neighbors" {
  expect "{one_to(10).check([2, 3, 4, 5, 6, 7, 8, 99, 9, 10])}" == """
    illegal: 1 missing, 1 surplus, 0 misplaced. The nearest legal answer:
    +  0  1    missing: every legal answer has it
       1  2
       2  3
          ...
       6  7
       7  8
       8  9
       9  10
    -     99   surplus: returned at 7, but it isn't a qualifying row
    """
}

test "an empty answer has no rows to show" {
  expect "{one_to(4).limit(0).check([1])}" == """
    illegal: 0 missing, 1 surplus, 0 misplaced. The nearest legal answer:
    -    1  surplus: returned at 0, but it's past the limit
    """
}
