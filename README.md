# ties
Decides whether returned rows are a legal answer to a sorted, limited or grouped query, when ties allow several answers to be right. It's for tests of databases and search code, which shouldn't fail just because equally ranked rows came back in another order.

Add it to your project with `stet add PATH/TO/ties local/ties`. Then give it all the rows that qualify, describe the query, and pass in what came back:

```stet
import local/ties { Query }

data Player { name: Text, team: Text, score: Int }

test "the top three, with at most two from each team" {
  ann = Player { name: "Ann", team: "red", score: 9 }
  bob = Player { name: "Bob", team: "red", score: 7 }
  cy = Player { name: "Cy", team: "red", score: 7 }
  dee = Player { name: "Dee", team: "blue", score: 7 }

  query = Query.of([ann, bob, cy, dee])
    .order_by(player => player.score, :descending)
    .cap_per_group(2, player => player.team)
    .limit(3)

  query.verify([ann, dee, cy])  // If these weren't legal, it would fail the test with a report.

  expect query.check([ann, bob, cy]).describe(player => player.name) == """
    illegal: 1 missing, 1 surplus, 0 misplaced. The nearest legal answer:
       0  Ann
       1  Bob
    +  2  Dee  missing: every legal answer has it
    -     Cy   surplus: returned at 2, but its group is full
    """
}
```

demo/main.stet is a whole program that uses the package.

## Describing a query
A query sorts its rows, caps each group, skips the offset and then takes the limit, whichever of those you give first. Each call returns the new query.

| Call | What it does |
|-|-|
| `Query.of(rows)` | Takes every qualifying row, in any order, duplicates included. With no sort key, they all tie. |
| `.order_by(key, direction)` | Adds a sort key, which breaks the ties of the earlier ones. The direction is `:ascending` unless you say `:descending`. |
| `.order_by_optional(key, nulls, direction)` | The same, for a key that may be none. Those rows go `:first` or `:last`, in either direction. |
| `.cap_per_group(cap, group)` | Keeps only the first `cap` rows of each group. |
| `.offset(n)`, `.limit(n)` | Skips `n` rows, and returns at most `n`. |

Keys are compared with `<`, so text goes by its bytes. To match another collation, return a key that does, such as `name.lower_ascii()`. A key with a NaN in it fails with `NotANumber`.

Rows are compared whole, and can be of any type that can be a Map's key. A float can't, so for search results, use the ids as the rows and look up their scores:

```stet
test "the two best hits" {
  scores = Map<Text, F64>.of_pairs([("a", 0.9), ("b", 0.5), ("c", 0.5)])
  query = Query.of(scores.keys()).order_by(id => scores[id], :descending).limit(2)
  expect query.accepts(["a", "c"]) and not query.accepts(["b", "c"])
}
```

## Asking about it
| Call | What it returns |
|-|-|
| `accepts(returned)` | Whether the rows are a legal answer. |
| `verify(returned)` | Nothing, but it fails with the `Report` if they aren't. |
| `check(returned)` | A `Report`, with `is_legal`, the `nearest` legal answer, and its `missing`, `surplus` and `misplaced` rows. Print it with `"{report}"` or `report.describe(show)`. |
| `standings()` | For each distinct row, its `role()` (`:required`, `:optional` or `:excluded`), how many copies an answer has (`at_least` and `at_most`), and the `places` where it can stand. |

Positions count from 0. The nearest answer has the fewest missing and surplus rows, and then the fewest misplaced ones. As in a diff, a row is misplaced only if it's out of order, and not when a missing or surplus row has shifted it.

Each call takes O(n log n) time, however large a tie is. Checking a million rows takes about two seconds.

## What's proved
These hold for any rows, once they've been numbered by their identity, rank and group (core/verdict.stet):
- Every answer that some ordering of the ties gives is accepted, and no other is.
- No row is accepted more times than it qualifies, and a query that cuts nothing has to return every copy.
- If a row is returned, so is every copy of a strictly better one, unless the offset may have skipped it, or its group has more rows that are at least as good than the cap allows.
- An accepted answer is sorted, and is within the limit and each group's cap.

That the nearest answer is legal is checked on every call.

The rest is only tested: numbering your rows by their keys and groups, the standings, that no legal answer is nearer, the marks and the printed report. The verdict, the standings and the marks are compared with a model that tries every ordering of the ties, on thousands of small queries and on random ones of up to nine rows.
