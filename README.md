# ties
Decides whether returned rows are a legal answer to a sorted, limited or grouped query, when ties allow several answers to be right. It's for tests of databases and search code, which shouldn't fail just because equally ranked rows came back in another order.

Add it to your project with `stet add PATH/TO/ties local/ties`. Then give it all the rows that qualify, describe the query, and pass in what came back:

```stet
import local/ties { Query }

data Player { name: Text, team: Text, score: Int }

test "the top three, with at most two from each team" {
  ann = Player { name: "Ann", team: "red", score: 9 }
  bob = Player { name: "Bob", team: "red", score: 7 }
  cy = Player { name: "Cy", team: "red", score: 7 }
  dee = Player { name: "Dee", team: "blue", score: 7 }

  query = Query.of([ann, bob, cy, dee])
    .order_by(player => player.score, :descending)
    .cap_per_group(2, player => player.team)
    .limit(3)

  // If these weren't legal, the test would fail with a listing like the one below.
  expect "{query.check([ann, dee, cy])}" == "legal"

  expect query.check([ann, bob, cy]).describe(player => player.name) == """
    illegal: 1 missing, 1 surplus, 0 misplaced. The nearest legal answer:
       0  Ann
       1  Bob
    +  2  Dee  missing: every legal answer has it
    -     Cy   surplus: returned at 2, but its group is full
    """
}
```

demo/main.stet is a whole program that uses the package.

## Describing a query
A query sorts its rows, caps each group, skips the offset and then takes the limit, whichever of those you give first. Each call returns the new query.

| Call | What it does |
|-|-|
| `Query.of(rows)` | Takes every qualifying row, in any order, duplicates included. With no sort key, they all tie. |
| `.order_by(key, direction)` | Adds a sort key, which breaks the ties of the earlier ones. The direction is `:ascending` unless you say `:descending`. |
| `.order_by_optional(key, nulls, direction)` | The same, for a key that may be none. Those rows go `:first` or `:last`, in either direction. |
| `.cap_per_group(cap, group)` | Keeps only the first `cap` rows of each group. |
| `.offset(n)`, `.limit(n)` | Skips `n` rows, and returns at most `n`. |

A key or a group has to depend on its row alone, since duplicates share one. So it's a `pure fn`: it can look its row up, but one that keeps a count or reads the clock doesn't compile. For `ORDER BY RANDOM()`, give no key.

Keys are compared with `<`, so text goes by its bytes. To match another collation, return a key that does, such as `name.lower_ascii()`. A key with a NaN in it fails with `NotANumber`.

A `Query` compares returned rows whole, and a row can be of any type that can be a Map's key. If your query leaves out columns, or its rows hold floats, use a `Projection`, below.

## Asking about it
| Call | What it returns |
|-|-|
| `accepts(returned)` | Whether the rows are a legal answer. |
| `verify(returned)` | Nothing, but it fails with the `Report` if they aren't. A test then prints its raw fields, and not the listing. For a large answer, see "In a failed test". |
| `check(returned)` | A `Report`, with `is_legal`, the `nearest` legal answer, and its `missing`, `surplus` and `misplaced` rows. Print it with `"{report}"` or `report.describe(show)`. |
| `standings()` | For each distinct row, its `role()` (`:required`, `:optional` or `:excluded`), how many copies an answer has (`at_least` and `at_most`), and the `places` where it can stand. |

Positions count from 0. The nearest answer has the fewest missing and surplus rows, and then the fewest misplaced ones. As in a diff, a row is misplaced only if it's out of order, and not when a missing or surplus row has shifted it.

Each call on a `Query` takes O(n log n) time, however large a tie is. Checking a million rows takes about two seconds.

## Returning only some columns
For a query such as `SELECT city FROM people ORDER BY score DESC LIMIT 3`, start with `Projection.of(rows, show)`. `show` is a `pure fn` that gives what a row shows: a column, a tuple of them, or anything worked out from that row. The other calls are the same as a `Query`'s. Keys and groups still use the whole row, and what's returned, the standings and the reports are in shown values.

```stet
import local/ties { Projection }

data Person { city: Text, score: Int }

test "the cities of the top three" {
  people = [("Oslo", 9), ("Lima", 8), ("Oslo", 7), ("Rome", 7)]
    .map(((city, score)) => Person { city, score })

  query = Projection.of(people, person => person.city)
    .order_by(person => person.score, :descending)
    .limit(3)

  expect "{query.check(["Oslo", "Lima", "Oslo"])}" == "legal"
  expect not query.accepts(["Lima", "Oslo", "Rome"])

  oslo = query.standings()[0]
  expect (oslo.copies, oslo.at_least, oslo.at_most) == (2, 1, 2)
  expect oslo.places is some(places) and "{places}" == "0, 2"
}
```

Rows that show the same value are *look-alikes*. They're never merged, and each accounts for one returned value at most.

- **The standings** list each value once, where its best row would be. Its places may have gaps, so they're a `PlaceSet`, which has `has(at)` and `runs()`, and prints as in "0, 3 to 5". The types are `Standing<Value, PlaceSet>` and `Report<Value, PlaceSet>`, and their `row` fields hold values.
- **A missing value** says that a tied row would also do only if one that shows something else could take its place.
- **A surplus value** doesn't qualify if no row shows it, and was returned too often if the nearest answer has all its copies. Otherwise its reason is that of a look-alike that the nearest answer leaves out.

With 100,000 rows, a call usually takes under half a second. The slowest that we've found, where look-alikes link some 50,000 capped groups in one tie and hundreds of values are surplus after it, takes about three seconds. Long values take longer.

### Scores and other floats
A `Projection`'s rows may hold floats, and a NaN fails only in a sort key. A shown value can't hold one, since it has to be a Map's key. So to check returned scores, round them on both sides with the same function:

```stet
data Hit { title: Text, score: F64 }

// The title, and the score in whole hundredths. That's none for a NaN.
fn rounded(hit: Hit) -> (Text, Int?) { (hit.title, (hit.score * 100.0).round().to_int()) }

test "the two best hits, with their scores" {
  hits = [("x", 0.9), ("y", 0.5), ("x", 0.5)].map(((title, score)) => Hit { title, score })
  query = Projection.of(hits, rounded).order_by(hit => hit.score, :descending).limit(2)

  returned = [Hit { title: "x", score: 0.9000001 }, Hit { title: "x", score: 0.4999999 }]
  expect "{query.check(returned.map(rounded))}" == "legal"
}
```

The rows are still sorted by their exact scores. Two scores that are close can round differently if they're on either side of a half, such as 0.125.

### Limits
- **A report may have more misplaced values than the fewest,** if some look-alikes differ in rank or group. It always has the fewest missing and surplus ones, and two common faults get few marks:
  - If just taking values out of what was returned gives a legal answer, only surplus values are marked. If just putting values in does, only missing ones are.
  - Where nothing ties, an offset that's out by n, in either direction, gets 2n marks at most.

  Any other answer whose values came back far from their places may get thousands of misplaced ones that it could do without. That includes a wrong offset among ties, or along with another fault, and a long stretch of dropped values along with an added one. Those marks still turn what was returned into the nearest answer, but needn't mean that the sort is at fault.
- **A misplaced value's note names ten runs of places at most,** and then says "and others up to" the last. Its `places` has them all. So the listing stays in proportion to the rows, but a test that fails by `verify` may have too many raw fields to print, as "In a failed test" says.

## Reading a report
A report prints as "legal", or as the counts, the nearest answer and then the surplus rows. It shows two rows of the nearest answer on each side of a missing or misplaced row, and of each surplus row's gap. That gap is just after the last unmarked row that was returned before it, or at the start if there's none. No row is shown twice, and each run of hidden rows is one "...".

`"{report}"` prints each row as it would inside a list. So text is quoted and escaped, as in `"a "` and `"a\nb"`, and numbers, records and types with their own text print as usual. A nullable column prints as `some("Oslo")` or `none`, and a binary one as `[1, 2]`. In a text row, a no-break space and Unicode's other spaces are escaped too, as in `"a\u{a0}b"`. `report.describe(show)` prints what your function gives for each row, with no quotes.

### Long rows
`"{report}"` shortens any row that's more than 60 columns wide, counting its quotes and escapes. It prints as much of the start as fits in 57 columns, and then "...". It doesn't cut through a character, or through an escape in a text row.

To see the rows whole, use `describe`, which never shortens them. `report.describe(row => "{row}")` prints each row's own text, and `report.describe(row => "{[row]}")` prints it as a list of one, so that text is quoted. The report's fields hold whole rows too.

If listed rows differ, but would look alike once shortened, each of them is printed whole, whatever its type and whether or not it's marked. Copies of one row are still shortened, unless they'd look like a different row.

Different rows can still look alike when they're whole. They may differ by a zero-width character, a combining accent, a letter that looks like another, or a no-break space inside a tuple, a record or an optional, or their type's own text may leave out the difference. Compare the report's fields to tell those apart.

### In a failed test
A test that fails by `verify` prints the report's raw fields, cut short, so it may show a few missing rows and no sign of the surplus ones. To get the listing, write the test this way:

```stet
expect "{query.check(returned)}" == "legal"
```

That failure starts with the counts, as in `illegal: 5 missing, 5 surplus, 0 misplaced`. `stet test` cuts a long listing short on the screen, but all of its lines are in the file that it names after `whole values:`. It doesn't name one if you pass `-v`. Long rows are shortened there too, so to get them whole, compare what `describe` gives with "legal".

**On a large answer, `verify` can leave a failing test inconclusive.** It fails with the whole report, and `stet test` tries to write out all of that, with a copy of `places` for each misplaced value. Say that shown values alternate, but come back sorted:

| Values | What `stet test` says |
|-|-|
| 1,000 | The test failed, with the report's raw fields. |
| 5,000 | The test failed, with just "a call failed here". |
| 10,000 | `INCONCLUSIVE`: the test "wasn't checked", as it didn't finish within the limit of 64 MiB. |
| 100,000 | The test "wasn't checked", and ran out of time. |

In each of those the answer was illegal, and the test doesn't pass. So beyond a few thousand shown values, compare the listing with "legal", as above, which fails properly on all 100,000 in about two seconds.

Rows that take more than 64 MiB in all do the same to any `verify`, and to a listing that prints them whole. For those, write `expect query.accepts(returned)`, which gives just the verdict.

## What's proved
These hold for a `Query` with any number of rows. The claims are in ties.stet and proved.stet. Less is proved of a `Projection`, as the next section says.

**The verdict**
- `accepts`, `verify` and `is_legal` accept every answer that some ordering of the ties gives, and no other. Duplicates count as many times as they appear. `accepts` never panics.
- That holds whatever order the calls come in. A sort key only breaks the ties of the earlier ones, the cap comes before the offset and the limit, and a second offset or limit replaces the first.
- A float key is refused just if one of its values is a NaN, and `NotANumber` names the first such row.

**The standings**
- Each qualifying row is listed once, in sorted order, with its number of copies.
- Every legal answer has from `at_least` to `at_most` copies of it, and each of those bounds is met by some legal answer. So it's required just if every legal answer has it, and excluded just if none does.
- It can stand at each of its `places`, and nowhere else.

**The report**
- `verify` fails with the same report that `check` gives.
- The nearest answer is legal. No legal answer has fewer missing or surplus rows, and none with as few has fewer misplaced ones.
- The marks are the whole difference: each is on the row that it names, no row has two, and the unmarked rows are the same on both sides. A legal answer gets no marks, and an illegal one gets some.
- A misplaced row's `places` are just those where it can stand.
- If a missing row is called required, every legal answer has more copies of it than were returned. Otherwise, some legal answer has fewer copies of it than the nearest answer does.

**What's never accepted** (proved.stet and core/proofs/harms.stet). These are proved separately, to catch a mistake in the meaning of "legal".
- An answer that's out of order, over the limit or over a group's cap.
- An answer that has a row more times than it qualifies.
- An answer that lacks a copy of any row, when there's no cap, offset or limit.
- A page of top scores that's too short, when there's no cap or offset.
- An answer that has a row but lacks a copy of a strictly better one, unless the cap could have removed that copy. With an offset, this only covers left-out rows that are worse than the answer's first.

**Shortening** (core/printing/shortening.stet)
- Shortening leaves a row of 60 columns or fewer as it is, and ends any other in "...". That the result fits in 60 columns, where it's cut, and which rows a report shortens are only tested.

### Where the proofs stop
- The code is generic, and Stet proves it for the types and functions that this project gives it. The rows there are numbers and records, and the keys are numbers, floats, text and optional numbers. Your own types run the same code, but aren't proved again.
- The proofs are about calls that return. Only a `Query`'s `accepts` is proved never to panic. That the other calls don't, and that every call ends, is tested on up to a million rows (test/large.stet). Time and memory are measured by hand.

### Checked on every call
`check` also passes its nearest answer to the verdict, and panics if that rejects it. A negative cap, offset or limit panics, and so does a second cap.

### Only tested
- The reason for each surplus row.
- How many of a row's missing copies are called required, and that a tied row could take the place of each of the others.
- Which of several equally near answers is given, and the order of tied rows in the standings.
- Everything about a printed report, including that it says "legal" just if `is_legal` is true. The proofs are about the report's fields.
- That the listing shows every mark with the rows around it, tells apart text rows that differ only in whitespace, and stays in proportion to its rows. That shortening never makes different rows look alike, and changes nothing else in it.
- Printing 100,000 long rows (test/large_rows.stet), which takes about half a second.
- What a failed test prints (test/failure_text.sh).
- That a key, a group or a `show` that isn't pure is refused (test/impure_keys.sh).

The verdict, the standings and the marks are also compared with a model that tries every ordering of the ties. It runs on thousands of small queries, on random ones of up to nine rows, and on ones of up to six rows with any keys and groups. The random ones are built by calls in a shuffled order. A second model, which counts, checks the reports on up to 300 rows.

## What's proved of shown values
The claims are in projection.stet and proved_shown.stet. They hold for any number of rows, and are proved for shown values that are numbers or text. "Where the proofs stop", above, applies here too.

**Checked on every call.** The search for the row behind each returned value isn't proved. Each call checks what the search found, and panics if it's wrong, so a bug there could cause a panic but not a wrong verdict. It's proved that whenever a call returns:
- `accepts`, `verify` and `is_legal` accept the values just if some ordering of the ties shows them, whatever order the calls come in.
- Hiding columns doesn't make a legal answer illegal.
- Hiding columns doesn't excuse leaving out a strictly better row, or passing a group's cap. These are proved separately for the names of top scorers, the first with just a limit and the second with just a cap.
- No legal answer has fewer missing or surplus values than the nearest one.
- A legal answer gets no marks, and an illegal one gets some.

**Proved, whatever the search finds**
- The nearest answer to illegal values is legal, and the marks are the whole difference.
- A sort key is refused just if it has a NaN, whatever the other columns hold, and `NotANumber` names the first such row.

**Only tested**
- That those checks never panic, on up to 100,000 rows (test/large_shown.stet).
- That `verify` fails with the same report that `check` gives, and how that report prints.
- The standings, and every note: which missing values are required, each surplus value's reason, and a misplaced value's places.
- The number of misplaced values: that it's the fewest if look-alikes share their rank and group, that there are none if values were only dropped or only added, and the marks for a wrong offset.

The verdict, the standings and the reports are also compared with the model that tries every ordering, on the same small queries and on random ones of up to nine rows.
