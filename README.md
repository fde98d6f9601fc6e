# ties
This package checks the rows that a sorted, limited or grouped query returned, when ties allow several answers to be right. It's for tests of databases and search code, which shouldn't fail just because equally ranked rows came back in another order.

An answer is *legal* if some ordering of the ties gives it. For any other answer, you get the nearest legal one, with the missing, surplus and misplaced rows marked.

## Checking an answer
Add the package to your project with `stet add PATH/TO/ties local/ties`. Then give it all the rows that qualify, describe the query, and pass in what came back. You can save this example as top.stet, and run it with `stet test top.stet`.

```stet
import local/ties { Query }

data Player { name: Text, team: Text, score: Int }

test "the top three, with at most two from each team" {
  ann = Player { name: "Ann", team: "red", score: 9 }
  bob = Player { name: "Bob", team: "red", score: 7 }
  cy = Player { name: "Cy", team: "red", score: 7 }
  dee = Player { name: "Dee", team: "blue", score: 7 }

  query = Query.of([ann, bob, cy, dee])
    .order_by(player => player.score, :descending)
    .cap_per_group(2, player => player.team)
    .limit(3)

  // If these weren't legal, the test would fail with a listing like the one below.
  expect "{query.check([ann, dee, cy])}" == "legal"

  expect query.check([ann, bob, cy]).describe(player => player.name) == """
    illegal: 1 missing, 1 surplus, 0 misplaced. The nearest legal answer:
       0  Ann
       1  Bob
    +  2  Dee  missing: every legal answer has it
    -     Cy   surplus: returned at 2, but its group is full
    """
}
```

A query sorts its rows, caps each group, skips the offset and then takes the limit, whichever of those you give first.

| To describe it | What the call does |
|-|-|
| `Query.of(rows)` | It takes every qualifying row, in any order, duplicates included. With no sort key they all tie, as for `ORDER BY RANDOM()`. |
| `.order_by(key, direction)` | It adds a sort key, which breaks the ties of the earlier ones. The direction is `:ascending` unless you say `:descending`. |
| `.order_by_optional(key, nulls, direction)` | It adds a key that may be none. Those rows go `:first` or `:last`, in either direction. |
| `.cap_per_group(cap, group)` | It keeps the first `cap` rows of each group. A negative cap or a second one panics. |
| `.offset(n)`, `.limit(n)` | They skip `n` rows, and return at most `n`. A negative number panics, and a second call replaces the first. |

| To ask about it | What you get |
|-|-|
| `check(returned)` | You get a `Report`, with `is_legal`, the `nearest` legal answer, and the `missing`, `surplus` and `misplaced` rows. |
| `accepts(returned)` | You get just the verdict, as a Bool. |
| `verify(returned)` | The call fails with the `Report` unless the rows are legal. |
| `standings()` | Each distinct row has a `role()` (`:required`, `:optional` or `:excluded`), the number of copies that an answer has (`at_least` and `at_most`), and the `places` where it can stand. |

A row can be of any type that can be a Map's key. A key or a group is a `pure fn` of its row, so one that keeps a count or reads the clock doesn't compile. Keys are compared with `<`, so text goes by its bytes. To match another collation, return a key such as `name.lower_ascii()`. A key with a NaN in it fails with `NotANumber`.

demo/main.stet is a whole program that uses the package.

## Reading a report
The nearest answer has the fewest missing and surplus rows, and then the fewest misplaced ones. As in a diff, a row is misplaced only if it's out of order, and not when a missing or surplus row has shifted it. Positions count from 0.

The listing has two rows on each side of each missing or misplaced row, and "..." for each run that it leaves out. It does the same around each surplus row's gap, which is just after the last unmarked row that was returned before it, or at the start. No row is listed twice, and the surplus rows come last.

`"{report}"` prints each row as a list would, as in `"a\nb"`, `some("Oslo")` or `[1, 2]`. In a text row it also escapes Unicode's other spaces, as in `"a\u{a0}b"`. It shortens a row of more than 60 columns, counting quotes and escapes, to what fits in 57 and then "...", without cutting through a character or a text row's escape. If that would make different rows print alike, each of them is printed whole.

`report.describe(show)` prints whatever your function gives for each row, and never quotes or shortens it. So `describe(row => "{[row]}")` gives each whole row as a list of one, with its quotes. The report's fields hold whole rows too.

Even whole rows can print alike. They may differ by a zero-width character, a combining accent, a letter that looks like another, or a no-break space inside a tuple, a record or an optional, or their type's own text may leave out the difference. Compare the report's fields to tell those apart.

### In a failed test
Compare the report with "legal", as the example does. If `stet test` cuts the listing short, all of its lines are in the file that it names after `whole values:`. It names none if you pass `-v`.

A test that fails by `verify` prints the report's raw fields instead, cut short, so some marks may not appear. On a large answer it says even less, because `stet test` tries to write out the whole report, with a copy of `places` for each misplaced value. When 5,000 alternating shown values come back sorted, it says only "a call failed here". With 10,000 it passes its limit of 64 MiB, and calls the test `INCONCLUSIVE`. With 100,000 it runs out of time. The test never passes, but beyond a few thousand values you should compare with "legal", which fails properly on all 100,000 in about two seconds.

Rows that take more than 64 MiB in all do the same to any `verify`, and to a listing that prints them whole. For those, write `expect query.accepts(returned)`.

## Returning only some columns
If a query leaves out columns, or its rows hold floats, start with `Projection.of(rows, show)`. `show` is a `pure fn` that gives a row's *shown value*, such as a column or a tuple of them. The other calls are the same. Keys and groups still use the whole row, but the answers, reports and standings hold shown values.

```stet
import local/ties { Projection }

data Person { city: Text, score: F64 }

test "SELECT city FROM people ORDER BY score DESC LIMIT 3" {
  people = [("Oslo", 9.5), ("Lima", 8.0), ("Oslo", 7.5), ("Rome", 7.5)]
    .map(((city, score)) => Person { city, score })

  query = Projection.of(people, person => person.city)
    .order_by(person => person.score, :descending)
    .limit(3)

  expect "{query.check(["Oslo", "Lima", "Oslo"])}" == "legal"
  expect not query.accepts(["Lima", "Oslo", "Rome"])

  oslo = query.standings()[0]
  expect (oslo.copies, oslo.at_least, oslo.at_most) == (2, 1, 2)
  expect oslo.places is some(places) and "{places}" == "0, 2"
}
```

Rows that show the same value are *look-alikes*, and each accounts for one returned value at most. The standings list each value once, where its best row would be. Its places are a `PlaceSet`, which has `has(at)` and `runs()`, so the types are `Standing<Value, PlaceSet>` and `Report<Value, PlaceSet>`. A misplaced value's note names ten runs of places at most, and then says "and others up to" the last, but its `places` has them all.

A missing value says that a tied row would also do only if that row shows something else. A surplus value doesn't qualify if no row shows it, and was returned too often if the nearest answer has all its copies. Otherwise it gets the reason of a look-alike that was left out.

**A shown value can't hold a float,** since it has to be a Map's key. To check returned scores, round them on both sides with one function, such as `(score * 100.0).round().to_int()`. The rows are still sorted by their exact scores. Two close scores round differently if they're on either side of a half, such as 0.125.

**A report may have more misplaced values than the fewest,** if some look-alikes differ in rank or group. It has none if just dropping values, or just adding them, makes the answer legal. Where nothing ties, an offset that's out by n in either direction gets 2n marks at most. But any other answer whose values are far from their places may get thousands of needless marks, which needn't mean that the sort is at fault. That includes a wrong offset among ties or along with another fault, and a long stretch of dropped values along with an added one.

## Speed
Each call on a `Query` takes O(n log n) time, however large a tie is, and checking a million rows takes about two seconds. A call on a `Projection` of 100,000 rows usually takes under half a second, or longer if the values are long. The slowest that we've found takes about three seconds: look-alikes link some 50,000 capped groups in one tie, and hundreds of values are surplus after it. Printing 100,000 long rows takes about half a second. Time and memory are measured by hand.

## What's proved and what's only tested
The proofs hold for any number of rows, but only for calls that return. Only a `Query`'s `accepts` is proved never to panic. They're made for this project's own types: rows that are numbers or records, keys that are numbers, floats, text or optional numbers, and shown values that are numbers or text. Your types run the same code, but aren't proved again. The main claims are in ties.stet, projection.stet, proved.stet and proved_shown.stet.

**These are proved for both a `Query` and a `Projection`.**
- The nearest answer to an illegal one is legal. A `Query`'s `check` also confirms that on every call, and would panic if it weren't.
- The marks are the whole difference. Each is on the row that it names, no row has two, and the unmarked rows are the same on both sides.
- A float key is refused just if it has a NaN, whatever the other columns hold, and `NotANumber` names the first such row.
- The step that shortens a row leaves one of 60 columns or fewer as it is, and ends any other in "...".

**These are proved for a `Query`, and checked on every call for a `Projection`.** The search for the row behind each shown value isn't proved, but its result is checked, so a bug there could cause a panic but not a wrong verdict.
- `accepts`, `verify` and `is_legal` accept every legal answer and no other, for the query as it's described above, whatever order its calls come in. Duplicates count as many times as they appear.
- No legal answer has fewer missing or surplus rows than the nearest one.
- A legal answer gets no marks, and an illegal one gets some.

**These are proved for a `Query`, and only tested for a `Projection`.**
- `verify` fails with the same report that `check` gives.
- No legal answer with as few missing and surplus rows has fewer misplaced ones. For a `Projection`, the tests check the weaker promises above.
- The standings list each row once, in sorted order, with its number of copies. Every legal answer has from `at_least` to `at_most` of those, and some answer meets each bound. So a row is required just if every legal answer has it, and excluded just if none does.
- A row can stand at each of its `places`, in a standing or a report, and nowhere else.
- If a missing row is called required, every legal answer has more copies of it than were returned. Otherwise, some legal answer has fewer than the nearest one. For a `Projection`, the tests check its own rule for missing values, above.

**These harms are ruled out separately,** to catch a mistake in the meaning of "legal" (see also core/proofs/harms.stet).
- A `Query` never accepts an answer that's out of order, is over the limit or a group's cap, or has a row more times than it qualifies.
- It never accepts one that lacks a copy of a row when there's no cap, offset or limit, or a page of top scores that's too short when there's no cap or offset.
- It never accepts one that has a row but lacks a copy of a strictly better one, unless the cap could have removed that copy. With an offset, this only covers left-out rows that are worse than the answer's first.
- Hiding columns never makes a legal answer illegal. For the names of top scorers, it doesn't excuse leaving out a better row when there's just a limit, or passing the cap when there's just a cap. These rely on a `Projection`'s check on every call.

**These are only tested.**
- Each surplus row gets the right reason. The right number of a row's missing copies are called required, and a tied row could replace each of the others.
- The same one of several equally near answers is given each time, and tied rows keep their order in the standings.
- A report prints as this page says, and says "legal" just if it is. That covers which rows are listed, which are shortened and where, telling them apart, and the listing's size.
- Calls end without a panic, on up to a million whole rows or 100,000 shown values.
- A failed test prints what's described above, a function that isn't pure is refused, and the examples on this page pass.

The tests also compare verdicts, standings and reports with a model that tries every ordering of the ties. It runs on thousands of small queries, and on random ones of up to nine rows, or six with any keys and groups. A second model, which counts, checks reports on up to 300 rows.
