# Notes

## Open questions
- **Can a returned row leave out columns?** The spec doesn't say. A returned row is compared whole with the qualifying rows, and the sort keys and the group are worked out from the row. A query that returns only unique ids can use the ids as its rows. One that hides its sort key, so that two rows of different ranks look the same, has to be changed to return the key too.
- **Does the cap come before the offset and the limit?** The spec doesn't say. Here it does, as with `DISTINCT ON`, `LIMIT BY` and a search engine's collapsing: sort, cap each group, skip the offset, and then take the limit. The same sort keys choose a group's best rows and order the answer.
- **What is "nearest"?** The spec doesn't say. Here it's a legal answer with the fewest missing and surplus rows, and among those, the fewest misplaced ones. As in a diff, the marks go by order and not by position, so if 1, 2, 3 comes back reversed, 2 can be called misplaced though it's in its own place. The alternative is to prefer, of the equally few marks, those that spare such a row.
- **Can a row have a float in it?** The spec doesn't say, though prices and search scores often are floats. Here such a row doesn't compile, and the tester has to use ids as the rows, which leaves the returned scores unchecked, or store the floats' bits. The alternative is a call that takes any rows, and a function that says which of them are the same.
- **Should a printed report quote its rows?** The spec doesn't say. Here a row prints as its own text, so "a" and "a " look the same when one is missing and the other is surplus. The tester can quote them with `describe`. The alternative is to quote text always.

## Rules that must always hold
1. An answer that some ordering of the ties gives is never rejected.
2. An answer that no ordering of the ties gives is never accepted.
3. Duplicate rows count as many times as they appear.
4. A tie that straddles the limit never excuses leaving out a strictly better row.
5. A row is called required only if every legal answer has it, and optional only if some do and some don't. It can stand at each place that's given for it, and nowhere else.
6. The nearest answer is legal, and no legal answer is nearer.
7. The marks are the whole difference between what was returned and the nearest answer, so a legal answer gets none.

## Other rules
- If several legal answers are equally near, the report gives one of them, and the same one each time.
- A misplaced row can have the same position in both answers, when it's the rows around it that it's out of order with.
- If several reasons are true of a surplus row, it gets the first of these: it doesn't qualify, the nearest answer already has all its copies, its group is full, the offset skips it, it's past the limit, its tie is full.
- Rows whose group is none are one group, as in SQL.
- A cap or a limit of 0, or an offset past the end, makes the empty answer the only legal one.
- A negative cap, offset or limit is the caller's mistake, and panics. So does a second cap, since the answer would depend on which came first. A second offset or limit replaces the first.
- Float keys tie only if they're equal, with no tolerance. 0.0 and -0.0 tie.
- A printed report shows two unmarked rows on each side of a mark, and "..." for the others. Surplus rows come last.
- A printed report lines up its notes, except after a row of more than 120 columns, which is still printed whole. A control character or a direction mark in a row prints as U+FFFD.
