// Reports on rows that Stet only prints inside something else, such as optionals and bytes.
import ties { Projection, Query }
import ./shortening_model { shortened }

data Person { city: Text?, score: Int }

test "a report on a nullable column prints" {
  people = [
    Person { city: "Oslo", score: 9 },
    Person { city: none, score: 8 },
    Person { city: "Lima", score: 7 },
  ]
  query = Projection.of(people, person => person.city).order_by(person => person.score, :descending)
  expect "{query.check(["Oslo", none, "Lima"])}" == "legal"
  expect "{query.check(["Oslo", "Lima"])}" == """
    illegal: 1 missing, 0 surplus, 0 misplaced. The nearest legal answer:
       0  some("Oslo")
    +  1  none          missing: every legal answer has it
       2  some("Lima")
    """
}

test "a report on a binary column prints" {
  rows: List<List<u8>> = [[1, 2], [3]]
  expect "{Query.of(rows).order_by(row => row).check(rows[1..])}" == """
    illegal: 1 missing, 0 surplus, 0 misplaced. The nearest legal answer:
    +  0  [1, 2]  missing: every legal answer has it
       1  [3]
    """
}

test "any optional or bytes print as inside a list, and are shortened like a record" (
  text: Text?,
  number: Int?,
  bytes: List<u8>,
  digest: [u8; 20],
  blob: List<u8>?,
  byte: u8,
) {
  long = text.map(it => "{it}\u{a0}\t".repeat(12))
  expect_as_listed("{Query.of([text]).check([])}", "{[text]}")
  expect_as_listed("{Query.of([long]).check([])}", "{[long]}")
  expect_as_listed("{Query.of([number]).check([])}", "{[number]}")
  expect_as_listed("{Query.of([some(number)]).check([])}", "{[some(number)]}")
  expect_as_listed("{Query<List<u8>>.of([bytes]).check([])}", "{[bytes]}")
  expect_as_listed("{Query.of([digest]).check([])}", "{[digest]}")
  expect_as_listed("{Projection.of([0], _ => blob).check([])}", "{[blob]}")

  // A byte is Shown, though a list of one isn't.
  expect_as_listed("{Query.of([byte]).check([])}", "[{byte}]")
}

// The report has one row, which is the only item of the list.
fn expect_as_listed(report: Str, list: Str) {
  row = shortened(list[1..list.size - 1])
  expect report.lines()[1] == "+  0  {row}  missing: every legal answer has it"
}

test "copies of one long optional are shortened" {
  row: Text? = "a".repeat(70)
  short = "some(\"{"a".repeat(51)}..."
  expect "{Query.of([row]).check([row, row])}" == """
    illegal: 0 missing, 1 surplus, 0 misplaced. The nearest legal answer:
       0  {short}
    -     {short}  surplus: returned at 1, but it was returned more times than it qualifies
    """
}

test "optionals that would look alike when shortened print whole" {
  rows: List<Text?> = ["{"a".repeat(70)}1", "{"a".repeat(70)}2"]
  expect "{Query.of(rows).check([])}".lines()[1..].all(line => line.contains("\")  missing"))
}
