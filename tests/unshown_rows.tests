// Reports on rows that Stet only prints inside something else, such as optionals and bytes.
import ties { Projection, Query }

data Person { city: Text?, score: Int }

test "a report on a nullable column prints" {
  people = [
    Person { city: "Oslo", score: 9 },
    Person { city: none, score: 8 },
    Person { city: "Lima", score: 7 },
  ]
  query = Projection.of(people, person => person.city).order_by(person => person.score, :descending)
  expect "{query.check(["Oslo", none, "Lima"])}" == "legal"
  expect "{query.check(["Oslo", "Lima"])}" == """
    illegal: 1 missing, 0 surplus, 0 misplaced. The nearest legal answer:
       0  some("Oslo")
    +  1  none          missing: every legal answer has it
       2  some("Lima")
    """
}

test "a report on a binary column prints" {
  rows: List<List<u8>> = [[1, 2], [3]]
  expect "{Query.of(rows).order_by(row => row).check(rows[1..])}" == """
    illegal: 1 missing, 0 surplus, 0 misplaced. The nearest legal answer:
    +  0  [1, 2]  missing: every legal answer has it
       1  [3]
    """
}
