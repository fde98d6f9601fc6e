# Reviews

## 2027-01-08, at 221e29a
I found one bug, in printing. I saw no wrong verdict, standing or note, and no panic.

### Bug: a report on a nullable column can't be printed
The input is `SELECT city FROM people ORDER BY score DESC`, where a city may be null, tested as README.md recommends:

```stet
import local/ties { Projection }

data Person { city: Text?, score: Int }

test "a city may be null" {
  people = [Person { city: "Oslo", score: 9 }, Person { city: none, score: 8 }]
  query = Projection.of(people, person => person.city).order_by(person => person.score, :descending)
  expect "{query.check(["Oslo", none])}" == "legal"
}
```

**The right answer** is that the test passes, and that an illegal answer prints a listing. README.md allows any row or shown value that can be a Map's key, and says that `"{report}"` prints each row as it would inside a list. `Text?` is a key, and a list of them prints as `[some("Oslo"), none]`.

**What happened:** the test doesn't compile. The error is `not-printable`: the report's "`text` method needs a type that's `Shown`. `Text?` isn't, though a List or a record can print one." A `Query` of `Text?` rows does the same. `accepts` and `describe(row => "{[row]}")` work on those rows, and so does printing a report whose optionals are inside tuples.

### For the owner to decide
README.md or NOTES.md names each of these gaps, so I don't count them as bugs. I tried each, and each could hurt a tester.

1. **Should a long page with a wrong offset get thousands of needless marks?** Take the rows 0 to 99,999, sorted ascending, each showing a random bit (`random.new(1)`, then `below(2)` for each row), with a limit of 50,000. Return the values of rows 10 to 50,009. Twenty marks would do, but the report has 1 missing, 1 surplus and 10,628 misplaced values, in 2 MB. A page of 5,000 that was out by 100 got 945 misplaced values, where 90 would do. A page of 1,000 got the fewest.
2. **Should a missing row and a different surplus row ever print alike?** If `Doc { id: 7, title: "Query results with ties", city: "Oslo", score: 9 }` comes back with a score of 8, both lines read `Doc { id: 7, title: "Query results with ties", city: "Osl...`. So four ordinary columns are enough, which bears on the open question in NOTES.md. These pairs look alike too: `(1, "a b")` with a plain and a no-break space, "Oslo" with and without a leading U+FEFF, and "café" with a composed and a combining accent.
3. **Should `verify` be able to make a failing test inconclusive?** Take the rows 0 to 9,999, sorted ascending, each showing `n % 2`, and return all the 0s and then all the 1s. `stet test` says that the test "wasn't checked", as its failure is too large to print. With 100,000 rows it runs into the 30 s limit. Neither message says that the answer was illegal. Comparing the printed report with "legal" fails properly, within 3 s.
4. **Should floats have a tolerance?** With README.md's `rounded`, a score of 0.125 that comes back as 0.1249999 "isn't a qualifying row". Rows with the keys 0.1 + 0.2 and 0.3 don't tie, so one of their orders is rejected.

### What I tried
- 40,000 random `Projection`s of up to seven rows, against a model of my own that tries every ordering: the verdicts, the standings, the numbers of marks, and the notes. The caps, offsets and limits included 0 and the largest Int.
- 310,000 answers with one value dropped or added, or an offset that's out by one, on 5 to 10,000 rows. None got more marks than README.md promises.
- 100,000 rows in capped groups that look-alikes link into chains of many lengths, and into bands. The slowest took 1.3 s. A million whole rows, capped and reversed, took under 2 s.
- Infinities and both zeros in a tuple key, and a NaN inside a list key.
- Printing and shortening of refined, distinct and boxed text, tuples, variants and types with their own text, and of emoji, flags, Devanagari, Thai, Hangul and escapes at the cut.
- README.md's examples in a new project, and that a failed test's file has every line of a 100,000-line listing.

## 2027-01-08, a second review, at 202bcd0
I found one more bug, a false note. I saw no wrong verdict or standing, and no panic.

### Bug: shown values that came back in order are called "out of order"
The input is `SELECT status FROM tickets ORDER BY id OFFSET 400`, where the first 400 of 1,000 tickets are closed. The database ignores the offset, and returns all 1,000 in the right order:

```stet
import local/ties { Projection }

fn status(n: Int) -> Text { if n < 400 { "closed" } else { "open" } }

test "the offset was ignored" {
  rows = List.filled_by(1000, n => n)
  query = Projection.of(rows, status).order_by(n => n).offset(400)
  report = query.check(rows.map(status))
  expect (report.missing.size, report.surplus.size, report.misplaced.size) == (0, 400, 0)
}
```

**The right answer** is 400 surplus values and no other mark. Without those, what came back is 600 times "open", which is exactly the report's own nearest answer. Equal values can't be out of order with each other. README.md says that a row is misplaced "only if it's out of order, and not when a missing or surplus row has shifted it", and rule 13 of NOTES.md says that every note is true. README.md does allow more misplaced values than the fewest, as in question 1 above, but it doesn't allow a false note. This one sends the tester after a sorting bug that isn't there.

**What happened:** the report also has 100 misplaced values, and they come before the first surplus one:

```
illegal: 0 missing, 400 surplus, 100 misplaced. The nearest legal answer:
~    0  "open"    misplaced: returned out of order at 900, and may stand at 0 to 599
~    1  "open"    misplaced: returned out of order at 901, and may stand at 0 to 599
```

A longer answer needs less of a slip. With 100,000 tickets, five closed ones and an offset of five give one such note.

Missing values do it too. Take the rows 0 to 9,999, sorted ascending, each showing `n / 1000`, and return all but the first 100 values, still ascending. The right answer is 100 missing and nothing else. The report adds 684 values that were "returned out of order".

### More on the first review's findings
- Its bug also affects binary columns. `"{query.check(rows)}"` doesn't compile for rows of `List<u8>`.
- Its question 2 also covers a padded CHAR column. If `(1, "Oslo".pad_end(80))` comes back padded to 100, the missing and the surplus row both print as `(1, "Oslo`, spaces and "...".

### For the owner to decide
I don't count these as bugs.

1. **Should a row that's past the limit say "its group is full", when the answer has nobody from its group?** Take Ann (red, 9), Bob (blue, 8) and Cy (blue, 7), by descending score, with a cap of 1 and a limit of 1. If Cy comes back, the listing has just Ann, and says that Cy's group is full. That follows the order of reasons in NOTES.md, but a tester can't see Bob, and may look at the cap when the sort is at fault.
2. **Should README.md's times allow for long shown values?** It says that the slowest known call on 100,000 rows takes a second and a half. With the 2,000-character results of TICKET.md's case 6, a report on a page of ten took 2.2 s, and one on all but the first row took 4.4 s. That program used 1.3 GB. With values of that length in ties of three, capped and reversed, building the query and printing its report took 8.6 s.

### What I tried
- 50,000 random `Projection`s of 5 to 10,000 rows, with two sort keys, null keys and null groups. An answer that I built for each was accepted, and agreed with the standings.
- 409,000 slips in those answers: an ignored offset or limit, half the limit, a cap that's one too large, the answer twice, two neighbors swapped, a value replaced, two values dropped, and an offset that's out by one among ties. The last four never got more than five marks. Two answers had misplaced values though the missing and surplus ones were the whole difference, as in the bug. Both were on 10,000 rows, and one came from the cap.
- Timestamps in different zones and before 1970, decimals, durations, optional F32 keys, borrowed text keys, no rows at all, and a query that's used again after another was built from it.
- 100,000 rows that might hash badly: multiples of 2^40, equal pairs, UUIDs, lists of bits, lists of optional text, and long texts that differ only in the middle. A `Query` took under a second on each.
- Large inputs under `stet test` in an importing project: a million whole rows, and 100,000 shown values. Each test took under 3 s.
