# Reviews

## 2027-01-08, at 221e29a
I found one bug, in printing. I saw no wrong verdict, standing or note, and no panic.

### Bug: a report on a nullable column can't be printed
The input is `SELECT city FROM people ORDER BY score DESC`, where a city may be null, tested as README.md recommends:

```stet
import local/ties { Projection }

data Person { city: Text?, score: Int }

test "a city may be null" {
  people = [Person { city: "Oslo", score: 9 }, Person { city: none, score: 8 }]
  query = Projection.of(people, person => person.city).order_by(person => person.score, :descending)
  expect "{query.check(["Oslo", none])}" == "legal"
}
```

**The right answer** is that the test passes, and that an illegal answer prints a listing. README.md allows any row or shown value that can be a Map's key, and says that `"{report}"` prints each row as it would inside a list. `Text?` is a key, and a list of them prints as `[some("Oslo"), none]`.

**What happened:** the test doesn't compile. The error is `not-printable`: the report's "`text` method needs a type that's `Shown`. `Text?` isn't, though a List or a record can print one." A `Query` of `Text?` rows does the same. `accepts` and `describe(row => "{[row]}")` work on those rows, and so does printing a report whose optionals are inside tuples.

### For the owner to decide
README.md or NOTES.md names each of these gaps, so I don't count them as bugs. I tried each, and each could hurt a tester.

1. **Should a long page with a wrong offset get thousands of needless marks?** Take the rows 0 to 99,999, sorted ascending, each showing a random bit (`random.new(1)`, then `below(2)` for each row), with a limit of 50,000. Return the values of rows 10 to 50,009. Twenty marks would do, but the report has 1 missing, 1 surplus and 10,628 misplaced values, in 2 MB. A page of 5,000 that was out by 100 got 945 misplaced values, where 90 would do. A page of 1,000 got the fewest.
2. **Should a missing row and a different surplus row ever print alike?** If `Doc { id: 7, title: "Query results with ties", city: "Oslo", score: 9 }` comes back with a score of 8, both lines read `Doc { id: 7, title: "Query results with ties", city: "Osl...`. So four ordinary columns are enough, which bears on the open question in NOTES.md. These pairs look alike too: `(1, "a b")` with a plain and a no-break space, "Oslo" with and without a leading U+FEFF, and "café" with a composed and a combining accent.
3. **Should `verify` be able to make a failing test inconclusive?** Take the rows 0 to 9,999, sorted ascending, each showing `n % 2`, and return all the 0s and then all the 1s. `stet test` says that the test "wasn't checked", as its failure is too large to print. With 100,000 rows it runs into the 30 s limit. Neither message says that the answer was illegal. Comparing the printed report with "legal" fails properly, within 3 s.
4. **Should floats have a tolerance?** With README.md's `rounded`, a score of 0.125 that comes back as 0.1249999 "isn't a qualifying row". Rows with the keys 0.1 + 0.2 and 0.3 don't tie, so one of their orders is rejected.

### What I tried
- 40,000 random `Projection`s of up to seven rows, against a model of my own that tries every ordering: the verdicts, the standings, the numbers of marks, and the notes. The caps, offsets and limits included 0 and the largest Int.
- 310,000 answers with one value dropped or added, or an offset that's out by one, on 5 to 10,000 rows. None got more marks than README.md promises.
- 100,000 rows in capped groups that look-alikes link into chains of many lengths, and into bands. The slowest took 1.3 s. A million whole rows, capped and reversed, took under 2 s.
- Infinities and both zeros in a tuple key, and a NaN inside a list key.
- Printing and shortening of refined, distinct and boxed text, tuples, variants and types with their own text, and of emoji, flags, Devanagari, Thai, Hangul and escapes at the cut.
- README.md's examples in a new project, and that a failed test's file has every line of a 100,000-line listing.
