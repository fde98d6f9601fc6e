import system { FakeLog, FakeStdout }

test "the demo prints the standings and three reports" {
  var stdout = FakeStdout.new()
  code = with Console = edit stdout, Log = FakeLog.new() { main() }
  expect code == 0
  expect stdout.out.utf8_lossy().trim_end() == """
    Ann is required, at 0
    Bob is optional, at 1 to 2
    Cy is optional, at 1 to 2
    Dee is required, at 1 to 2
    Eve is excluded

    Ann, Dee, Cy
    legal

    Ann, Bob, Cy
    illegal: 1 missing, 1 surplus, 0 misplaced. The nearest legal answer:
       0  Ann
       1  Bob
    +  2  Dee  missing: every legal answer has it
    -     Cy   surplus: returned at 2, but its group is full

    Dee, Ann, Eve
    illegal: 1 missing, 1 surplus, 1 misplaced. The nearest legal answer:
    ~  0  Ann  misplaced: returned out of order at 1
       1  Dee
    +  2  Bob  missing: a row that ties with it would also do
    -     Eve  surplus: returned at 2, but it's past the limit
    """
}
