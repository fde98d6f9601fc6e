import ties { Missing, Projection, Surplus }
import ./helpers { count_marks }
import ./shown_model { names }

test "a missing value is required if its tie needs it, though a look-alike was returned" {
  expect "{names("a9 b8 a7 c7 d1").limit(3).check(["b", "a"])}" == """
    illegal: 1 missing, 0 surplus, 0 misplaced. The nearest legal answer:
    +  0  "a"  missing: every legal answer has it
       1  "b"
       2  "a"
    """
}

test "a value was returned too often if the nearest answer has all its copies" {
  report = names("a9 b8 a7 c7 d1").limit(3).check(["a", "b", "a", "a"])
  expect count_marks(report) == (0, 1, 0)
  expect report.surplus.map(it => (it.row, it.reason)) == [("a", :extra_copy)]
}

test "a value past the limit leaves a place that either of two tied rows could fill" {
  report = names("a9 b8 a7 c7 d1").limit(3).check(["a", "b", "d"])
  expect count_marks(report) == (1, 1, 0)
  expect report.missing[0] is Missing { row: _, nearest_at: 2, is_required: false }
  expect report.surplus == [Surplus<Text> { row: "d", returned_at: 2, reason: :past_limit }]
}

test "a tied row that shows the same value isn't offered as another choice" {
  expect names("a5 a5 b1").limit(1).check([]).missing.map(it => it.is_required) == [true]
}

test "only as many copies are required as a tie still needs" {
  query = names("a5 a5 a5 b5").limit(2)
  expect query.check([]).missing.map(it => (it.row, it.is_required)) == [("a", true), ("a", false)]
  expect query.check(["a"]).missing.map(it => it.is_required) == [false]
}

test "a value is misplaced, and not surplus, if a look-alike makes room for it" {
  report = names("a9 b9 a5 c5").offset(1).limit(2).check(["a", "b"])
  expect report.nearest == ["b", "a"] and count_marks(report) == (0, 0, 1)
}

test "one row can't account for two values" {
  query = names("a5 b5 | a5 c5").cap_per_group(1, row => row.group)
  expect count_marks(query.check(["b", "b"])) == (1, 1, 0)
}

test "a surplus value gets the reason of the look-alike that's left out" {
  query = names("a9 b8 | c7 | b6").cap_per_group(1, row => row.group)
  report = query.check(["a", "b", "c", "b"])
  expect report.nearest == ["a", "c", "b"] and count_marks(report) == (0, 1, 0)
  expect report.surplus == [Surplus<Text> { row: "b", returned_at: 1, reason: :over_cap }]
}

test "if the look-alikes that are left out have different reasons, the first reason is given" {
  query = names("a9 | b8 a7 | a1").cap_per_group(1, row => row.group).offset(1).limit(1)
  expect query.check(["a", "b"]).surplus.map(it => it.reason) == [:over_cap]
}

test "the offset is given as the reason before the limit is" {
  query = Projection.of([1, 2, 3, 4, 5, 6], n => n % 2).order_by(n => n).offset(2).limit(3)
  expect "{query.check([0, 1, 0])}" == """
    illegal: 1 missing, 1 surplus, 0 misplaced. The nearest legal answer:
    +  0  1  missing: every legal answer has it
       1  0
       2  1
    -     0  surplus: returned at 2, but the offset skips it
    """
}

test "with no qualifying rows, there are no standings, and any value is surplus" {
  query = Projection.of(List<Int>(), n => n)
  expect query.standings().is_empty()
  expect "{query.check([])}" == "legal"
  expect "{query.check([7])}" == """
    illegal: 0 missing, 1 surplus, 0 misplaced. The nearest legal answer:
    -    7  surplus: returned at 0, but it isn't a qualifying row
    """
}

data Resident { city: Text?, score: Int? }

test "both a shown value and a sort key may be null" {
  people = [
    Resident { city: "Oslo", score: 9 },
    Resident { city: "Lima", score: none },
    Resident { city: none, score: none },
    Resident { city: "Oslo", score: 7 },
  ]
  query = Projection
    .of(people, person => person.city)
    .order_by_optional(person => person.score, :first, :descending)
    .limit(3)

  standings = query.standings()
  expect standings.map(it => (it.row, it.copies)) == [("Lima", 1), (none, 1), ("Oslo", 2)]
  expect standings.all(it => it.at_least == 1 and it.at_most == 1)
  expect standings.map(it => it.places.map(places => "{places}")) == ["0 to 1", "0 to 1", "2"]

  expect "{query.check([none, "Lima", "Oslo"])}" == "legal"
  expect "{query.check(["Oslo", none, "Lima"])}" == """
    illegal: 0 missing, 0 surplus, 1 misplaced. The nearest legal answer:
       0  none
       1  some("Lima")
    ~  2  some("Oslo")  misplaced: returned out of order at 0
    """
}

data Player { name: Text, team: Text?, score: Int }

test "rows whose group is null share one cap" {
  players = [
    Player { name: "a", team: none, score: 9 },
    Player { name: "b", team: none, score: 8 },
    Player { name: "c", team: "red", score: 7 },
  ]
  query = Projection
    .of(players, player => (player.name, player.team))
    .order_by(player => player.score, :descending)
    .cap_per_group(1, player => player.team)

  expect "{query.check(players.map(player => (player.name, player.team)))}" == """
    illegal: 0 missing, 1 surplus, 0 misplaced. The nearest legal answer:
       0  ("a", none)
       1  ("c", some("red"))
    -     ("b", none)         surplus: returned at 1, but its group is full
    """
}

test "verify fails with the report" {
  query = names("a9 b8 a7")
  query.verify(["a", "b", "a"])
  report = query.check(["a", "a"])
  expect query.verify(["a", "a"]) fails report
}
