# Notes

## Rules that must always hold
1. An answer is accepted just if some ordering of the ties gives it. Returned values are accepted just if some ordering shows them, whichever look-alikes they came from. Look-alikes are rows that show the same value.
2. Duplicate rows count as many times as they appear, and each look-alike accounts for one returned value at most.
3. A tie that straddles the limit never excuses leaving out a strictly better row. Hiding a column never excuses that or passing a group's cap, and never makes a legal answer illegal.
4. A row is called required only if every legal answer has it, and optional only if some do and some don't. It can stand at each place that's given for it, and nowhere else.
5. The nearest answer is legal, and no legal answer has fewer missing or surplus rows or values. None with as few has fewer misplaced ones, unless some look-alikes differ in rank or group.
6. If only dropping values, or only adding them, makes the answer legal, none is called misplaced, whatever the ties, cap, offset and limit. Where nothing ties, an offset that's out by any number, in either direction, gets at most twice that many marks.
7. The marks are the whole difference between what was returned and the nearest answer, so a legal answer gets none. Every note in a report is true.
8. A printed report lists every mark with the rows around it, and its size stays in proportion to its rows, however many are surplus.
9. When a report is printed by itself, a reader can always tell apart text rows that differ in their spaces, tabs or line breaks, and shortening never makes any two different rows of the listing print alike.
10. Shortening only changes rows of more than 60 columns, and whatever it shortens ends in "...". It never changes the verdict, the counts, the marks, the notes or which rows are listed.

## Other rules
- If several legal answers are equally near, the report gives one of them, and the same one each time.
- A row may be called misplaced though it's in its own place, as 2 is if 1, 2, 3 comes back reversed.
- The same sort keys choose a group's best rows and order the answer.
- If several reasons are true of a surplus row, it gets the first of these: it doesn't qualify, the nearest answer already has all its copies, its group is full, the offset skips it, it's past the limit, its tie is full. Its group may be full of rows that aren't listed. A surplus value gets the first that's true of any look-alike that the nearest answer leaves out.
- A missing value says "every legal answer has it" if its tie can't do without that copy, even if the value was returned elsewhere.
- The standings list tied rows in the order that they were given. That also decides which of a shown value's rows is its best.
- Rows whose group is none are one group, as in SQL.
- A cap or a limit of 0, or an offset past the end, makes the empty answer the only legal one.
- Float keys tie only if they're equal, with no tolerance. 0.0 and -0.0 tie.
- A report lines up its notes after the rows as they're printed, except after one that's printed whole and takes more than 120 columns, counting its quotes and escapes. A control character or a direction mark that hasn't been escaped prints as U+FFFD.
- A type whose own text is a LogLine that starts and ends with a quote prints as a text row does.
- Shortened rows print alike if they differ only in invisible characters, in kinds of blank of the same width, or in how an accent is encoded. A row also prints whole if it would be taken for a short row that ends in "...".
- Shortening treats a flag or a joined emoji as one character. It may cut a record or an optional in the middle of an escape.
