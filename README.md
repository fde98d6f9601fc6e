# ties
Decides whether returned rows are a legal answer to a sorted, limited or grouped query, when ties allow several answers to be right. It's for tests of databases and search code, which shouldn't fail just because equally ranked rows came back in another order.

Add it to your project with `stet add PATH/TO/ties local/ties`. Then give it all the rows that qualify, describe the query, and pass in what came back:

```stet
import local/ties { Query }

data Player { name: Text, team: Text, score: Int }

test "the top three, with at most two from each team" {
  ann = Player { name: "Ann", team: "red", score: 9 }
  bob = Player { name: "Bob", team: "red", score: 7 }
  cy = Player { name: "Cy", team: "red", score: 7 }
  dee = Player { name: "Dee", team: "blue", score: 7 }

  query = Query.of([ann, bob, cy, dee])
    .order_by(player => player.score, :descending)
    .cap_per_group(2, player => player.team)
    .limit(3)

  // If these weren't legal, the test would fail with a listing like the one below.
  expect "{query.check([ann, dee, cy])}" == "legal"

  expect query.check([ann, bob, cy]).describe(player => player.name) == """
    illegal: 1 missing, 1 surplus, 0 misplaced. The nearest legal answer:
       0  Ann
       1  Bob
    +  2  Dee  missing: every legal answer has it
    -     Cy   surplus: returned at 2, but its group is full
    """
}
```

demo/main.stet is a whole program that uses the package.

## Describing a query
A query sorts its rows, caps each group, skips the offset and then takes the limit, whichever of those you give first. Each call returns the new query.

| Call | What it does |
|-|-|
| `Query.of(rows)` | Takes every qualifying row, in any order, duplicates included. With no sort key, they all tie. |
| `.order_by(key, direction)` | Adds a sort key, which breaks the ties of the earlier ones. The direction is `:ascending` unless you say `:descending`. |
| `.order_by_optional(key, nulls, direction)` | The same, for a key that may be none. Those rows go `:first` or `:last`, in either direction. |
| `.cap_per_group(cap, group)` | Keeps only the first `cap` rows of each group. |
| `.offset(n)`, `.limit(n)` | Skips `n` rows, and returns at most `n`. |

A key or a group has to depend on its row alone, since duplicates share one. So it's a `pure fn`: it can look its row up, but one that keeps a count or reads the clock doesn't compile. For `ORDER BY RANDOM()`, give no key.

Keys are compared with `<`, so text goes by its bytes. To match another collation, return a key that does, such as `name.lower_ascii()`. A key with a NaN in it fails with `NotANumber`.

## Limits
- **Returned rows are compared whole.** They can't leave out columns, since the sort keys and the group are worked out from the row. A query that returns only unique ids can use the ids as its rows. One that hides its sort key, so that rows of different ranks look the same, has to return the key too.
- **A row can't hold a float.** It can be of any type that can be a Map's key. So for search results, use the ids as the rows and look up their scores. That leaves the returned scores unchecked.

```stet
test "the two best hits" {
  scores = Map<Text, F64>.of_pairs([("a", 0.9), ("b", 0.5), ("c", 0.5)])
  query = Query.of(scores.keys()).order_by(id => scores[id], :descending).limit(2)
  expect query.accepts(["a", "c"]) and not query.accepts(["b", "c"])
}
```

## Asking about it
| Call | What it returns |
|-|-|
| `accepts(returned)` | Whether the rows are a legal answer. |
| `verify(returned)` | Nothing, but it fails with the `Report` if they aren't. A test then prints its raw fields, and not the listing. |
| `check(returned)` | A `Report`, with `is_legal`, the `nearest` legal answer, and its `missing`, `surplus` and `misplaced` rows. Print it with `"{report}"` or `report.describe(show)`. |
| `standings()` | For each distinct row, its `role()` (`:required`, `:optional` or `:excluded`), how many copies an answer has (`at_least` and `at_most`), and the `places` where it can stand. |

Positions count from 0. The nearest answer has the fewest missing and surplus rows, and then the fewest misplaced ones. As in a diff, a row is misplaced only if it's out of order, and not when a missing or surplus row has shifted it.

Each call takes O(n log n) time, however large a tie is. Checking a million rows takes about two seconds.

## Reading a report
A report prints as "legal", or as the counts, the nearest answer and then the surplus rows. It shows two rows of the nearest answer on each side of a missing or misplaced row, and of each surplus row's gap. That gap is just after the last unmarked row that was returned before it, or at the start if there's none. No row is shown twice, and each run of hidden rows is one "...".

`"{report}"` prints each row as it would inside a list. So text is quoted and escaped, as in `"a "` and `"a\nb"`, and numbers, records and types with their own text print as usual. In a text row, a no-break space and Unicode's other spaces are escaped too, as in `"a\u{a0}b"`. `report.describe(show)` prints what your function gives for each row, with no quotes.

### In a failed test
A test that fails by `verify` prints the report's raw fields, cut short, so it may show a few missing rows and no sign of the surplus ones. To get the listing, write the test this way:

```stet
expect "{query.check(returned)}" == "legal"
```

That failure starts with the counts, as in `illegal: 5 missing, 5 surplus, 0 misplaced`. `stet test` cuts a long listing short on the screen, but all of it is in the file that it names after `whole values:`. It doesn't name one if you pass `-v`.

## What's proved
These hold for any number of rows. The claims are in ties.stet and proved.stet, and are in terms of the caller's rows, keys and groups.

**The verdict**
- `accepts`, `verify` and `is_legal` accept every answer that some ordering of the ties gives, and no other. Duplicates count as many times as they appear. `accepts` never panics.
- That holds whatever order the calls come in. A sort key only breaks the ties of the earlier ones, the cap comes before the offset and the limit, and a second offset or limit replaces the first.
- A float key is refused just if one of its values is a NaN, and `NotANumber` names the first such row.

**The standings**
- Each qualifying row is listed once, in sorted order, with its number of copies.
- Every legal answer has from `at_least` to `at_most` copies of it, and each of those bounds is met by some legal answer. So it's required just if every legal answer has it, and excluded just if none does.
- It can stand at each of its `places`, and nowhere else.

**The report**
- `verify` fails with the same report that `check` gives.
- The nearest answer is legal. No legal answer has fewer missing or surplus rows, and none with as few has fewer misplaced ones.
- The marks are the whole difference: each is on the row that it names, no row has two, and the unmarked rows are the same on both sides. A legal answer gets no marks, and an illegal one gets some.
- A misplaced row's `places` are just those where it can stand.
- If a missing row is called required, every legal answer has more copies of it than were returned. If it isn't, some legal answer has fewer copies than the nearest one.

**The harms,** which would catch a mistake in the meaning of "legal". The first is about the caller's rows. The others are about rows that have been numbered by identity, rank and group (core/proofs/harms.stet).
- An accepted page of top scores is as long as it should be, has no row too often, and has every copy of each row that's better than one of its own.
- No row is accepted more times than it qualifies, and a query that cuts nothing has to return every copy.
- If a row is returned, so is every copy of a strictly better one, unless its group has more rows that are at least as good than the cap allows. With an offset, this is only claimed of rows that are worse than the answer's first.
- An accepted answer is sorted, and is within the limit and each group's cap.

### Where the proofs stop
- The code is generic, and Stet proves it for the types and functions that this project gives it. The rows there are numbers and records, and the keys are numbers, floats, text and optional numbers. Your own types run the same code, but aren't proved again.
- The proofs are about calls that return. That calls other than `accepts` don't panic, and that any call ends, is only tested, on up to a million rows (test/large.stet). Time and memory are measured by hand.

### Checked on every call
`check` also passes its nearest answer to the verdict, and panics if that rejects it. A negative cap, offset or limit panics, and so does a second cap.

### Only tested
- The reason for each surplus row, how many of a row's missing copies are called required, and that a tied row could take the place of one that isn't.
- Which of several equally near answers is given, and the order of tied rows in the standings.
- All printed text, that text rows with different spaces, tabs or line breaks look different, that every mark is shown with the rows around it, and that a printed report's size is in proportion to its rows.
- What a failed test prints (test/failure_text.sh).
- That a key or a group that isn't pure is refused (test/impure_keys.sh).

The verdict, the standings and the marks are also compared with a model that tries every ordering of the ties. It runs on thousands of small queries, on random ones of up to nine rows, and on ones of up to six rows with any keys and groups. The random ones are built by calls in a shuffled order. A second model, which counts, checks the reports on up to 300 rows.
