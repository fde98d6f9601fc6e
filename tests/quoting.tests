// How a row prints in a report.
import ties { Query }

fn sorted(rows: [Text]) -> Query<Text> { Query.of(rows).order_by(row => row) }

test "a report quotes its text rows, so padding shows" {
  expect "{sorted(["a", "b"]).check(["a ", "b"])}" == """
    illegal: 1 missing, 1 surplus, 0 misplaced. The nearest legal answer:
    +  0  "a"   missing: every legal answer has it
       1  "b"
    -     "a "  surplus: returned at 0, but it isn't a qualifying row
    """
}

test "describe adds no quotes" {
  expect sorted(["a", "b"]).check(["a ", "b"]).describe(row => row) == """
    illegal: 1 missing, 1 surplus, 0 misplaced. The nearest legal answer:
    +  0  a   missing: every legal answer has it
       1  b
    -     a   surplus: returned at 0, but it isn't a qualifying row
    """
}

test "a tab and a line break print as their escapes" {
  expect "{sorted(["a\tb"]).check(["a\nb"])}" == """
    illegal: 1 missing, 1 surplus, 0 misplaced. The nearest legal answer:
    +  0  "a\\x09b"  missing: every legal answer has it
    -     "a\\nb"    surplus: returned at 0, but it isn't a qualifying row
    """
}

test "an empty row shows, and a row of dots doesn't look like rows left out" {
  expect "{sorted(["", "...", "b"]).check(["...", "b"])}" == """
    illegal: 1 missing, 0 surplus, 0 misplaced. The nearest legal answer:
    +  0  ""     missing: every legal answer has it
       1  "..."
       2  "b"
    """
}
