# Notes

## Open questions
- **Should `verify` fail with less than the whole report, so that a large failing test is never inconclusive?** It can't do both. `stet test` writes out every field of a failure, and repeats a shared set of places for each misplaced value. For now it keeps the whole report, and README.md says what to write instead.

## Rules that must always hold
1. An answer that some ordering of the ties gives is never rejected.
2. An answer that no ordering of the ties gives is never accepted.
3. Duplicate rows count as many times as they appear.
4. A tie that straddles the limit never excuses leaving out a strictly better row.
5. A row is called required only if every legal answer has it, and optional only if some do and some don't. It can stand at each place that's given for it, and nowhere else.
6. The nearest answer is legal, and no legal answer has fewer missing or surplus rows or values. None with as few has fewer misplaced ones, unless some look-alikes differ in rank or group.
7. The marks are the whole difference between what was returned and the nearest answer, so a legal answer gets none.
8. When a report is printed by itself, text rows that differ in their spaces, tabs or line breaks never look alike.
9. A printed report shows every mark with the rows around it, and its size stays in proportion to its rows, however many are surplus.
10. Returned values are accepted just if some ordering of the ties shows them, whichever look-alikes they came from. Look-alikes are rows that show the same value, and each accounts for one returned value at most.
11. Hiding a column never makes a legal answer illegal, and never excuses leaving out a strictly better row or passing a group's cap.
12. If only dropping values, or only adding them, makes the answer legal, none is called misplaced, whatever the ties, cap, offset and limit. Where nothing ties, an offset that's out by any number, in either direction, gets at most twice that many marks.
13. Every note in a report is true.
14. A row of 60 columns or fewer is never shortened, and whatever is shortened ends in "...".
15. Shortening changes nothing else: not the verdict, the counts, the marks, the notes or which rows are listed.
16. Shortening never makes two different rows of a listing look alike.

## Other rules
- If several legal answers are equally near, the report gives one of them, and the same one each time.
- The marks go by order and not by position, so a row may be called misplaced though it's in its own place, as 2 may if 1, 2, 3 comes back reversed.
- The same sort keys choose a group's best rows and order the answer.
- If several reasons are true of a surplus row, it gets the first of these: it doesn't qualify, the nearest answer already has all its copies, its group is full, the offset skips it, it's past the limit, its tie is full. Its group may be full of rows that aren't listed.
- A surplus value gets the first of those reasons that's true of any look-alike that the nearest answer leaves out.
- A missing value says "every legal answer has it" if its tie can't do without that copy, even if the value was returned elsewhere.
- A shown value's standing is listed where its best row would be. Among tied rows, that's the one that was given first.
- Rows whose group is none are one group, as in SQL.
- A cap or a limit of 0, or an offset past the end, makes the empty answer the only legal one.
- A negative cap, offset or limit is the caller's mistake, and panics. So does a second cap, since the answer would depend on which came first. A second offset or limit replaces the first.
- Float keys tie only if they're equal, with no tolerance. 0.0 and -0.0 tie.
- A report lines up its notes after the rows as they're printed, except after one that's printed whole and takes more than 120 columns. Quotes and escapes count toward a row's width. A control character or a direction mark that hasn't been escaped prints as U+FFFD.
- In a text row, Unicode's whitespace from U+00A0 up prints as an escape. Nothing else is escaped beyond what a list does, so a zero-width character is invisible, and text inside a record or an optional prints as it does there. A type whose own text is a LogLine that starts and ends with a quote counts as a text row.
- Shortened rows look alike if they differ only in invisible characters, in kinds of blank of the same width, or in how an accent is encoded. A row also prints whole if it would look like a short row that ends in "...".
- Shortening treats a flag or a joined emoji as one character. It only keeps escapes whole in a text row, so a record or an optional may be cut in the middle of one.
