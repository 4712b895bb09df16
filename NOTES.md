# Notes

## Open questions
None.

## Rules that must always hold
1. A student gets a different edition only if the course explicitly permits it.
2. A copy counts toward a term only if it's undamaged, and is on the shelf or due back before the term starts.
3. No copy serves two students at once. A continuing student keeps the same copy until the class ends.
4. In each term, the copies that aren't already kept serve as many students as possible. So in a term, a flexible course is never handed a stricter course's only copies while others that it accepts sit idle.
5. A clerk who places the order and hands out the books as the report says has a permitted book for every student in every term, and no copy could then be left off.
6. A mistake in the files stops the forecast and says where it is. It's never guessed at.
7. A one-term class gives up its required edition only when it has to. No other way to give each one as many books, from what the continuing classes leave, has fewer students on a substitute, whether in the forecast or in the hand-out.
8. In files that are accepted, each row of damaged.csv counts as exactly one damaged copy.
9. Adding or dropping zeros at the front of an all-digit copy number never changes the report, or whether the files are accepted.
10. Giving any one continuing student another permitted edition, and handing out the one-term classes' books afresh, never:
    - leaves fewer students short in some term, and more in none;
    - gives every course as many books in every term, with fewer substitutes summed over the terms, whether in the forecast or in the hand-out;
    - lets a copy be left off the order.
11. A title is ordered exactly when some term shows it short. The order names only editions that short courses require, and their replacements, even where buying another would take fewer copies. If a title isn't ordered, its hand-out agrees with the substitutes shown.
12. Marking an edition as replaced never takes a copy out of the stock, or changes the tables of what happens if nothing is ordered.
13. Where the order would buy a replaced edition, it buys one in print instead, as far as rules 1, 5, 10 and 11 allow.
    - The edition's own replacement is tried first. No ordered copy could be exchanged for it, even by giving one continuing student another permitted edition. So a course that permits the replacement gives up the school's own copies to one that doesn't.
    - The editions in print that short courses require are tried next, in the order of books.csv. No ordered copy could be exchanged for one copy of any of them, with the same hand-out to continuing classes.
    - A replaced edition stays on the order only for what the courses that don't permit its replacement would lack, with the whole stock to themselves. That means what the forecast would order for them, if the title had no other courses. If the order has more of it than that, another edition that a short course requires may be added to cut it. A larger order isn't placed to avoid the copies that they would lack anyway.
    - The exception is an exchange that would leave a short title with no order. It's skipped, and the replaced edition stays. That happens, rarely, when the hand-out after an exchange needs no order at all, which the forecast's search had missed. Rule 12 keeps the tables, rule 11 then calls for an order, and rule 10 bars the exchanged one.

## Other rules

### Reading the files
- Names and copy numbers match whatever their case and the spaces around them. Leading zeros matter in a title, an edition, a term or a course.
- Columns may come in any order, and blank rows are ignored. Only an extra column's name may be repeated.
- A column with no name has to be empty, unless it comes before all the named ones, as row numbers do.
- A quoted cell may have several lines. It's refused if its first and last lines have enough commas to make two whole rows, since stray quotes look just like that.
- A count is a whole number from 0 to 4,294,967,295.
- An edition can't have more copies on loan or damaged than are owned. The same copy number under another title or edition is another copy.
- An edition with a `;` in its name can be required, but `also_accepts` reads it as two names.
- A course has one title. For a second book, list it as a second course.

### Mistakes
- Only the first mistake in the files is reported. Those in `replaced_by` are looked for after the rest of books.csv's.
- A repeated book, loan, damaged copy, term, course or enrollment is refused, at its second row.
- Two rows of a course that share a term are refused, even if one has no students or has begun. The message names the earliest shared term, as the row writes it if that's the row's own, and else as terms.csv does.
- A message gives a copy's number, or the book in a mistaken `replaced_by`, as it's written on the line that it names. An edition that names itself in `replaced_by` "is itself replaced".
- It's an error if no term is left to forecast, so that an old file can't read as "nothing to order".

### Sharing and ordering
- A loan that's due today isn't overdue, and a term that starts today is still forecast.
- Substitutes are counted over the whole title, so one course may give up its edition if two others then keep theirs. Among equally good ways, they aren't spread evenly over the courses.
- If rule 10 makes a continuing class take another course's book, that class keeps its number of books in that term, and the rest are spread as usual.
- To spare a continuing class that starts later, a class takes a substitute only if nobody loses a book in that term.
- A copy isn't ordered for an earlier term just to save a substitute. It is if that lets another copy be left off, so a term that shows no shortage can have an order.

### The report
- A continuing class that has begun gets its line in the introduction even if it has no students.
- A student who lacks books in two courses counts twice.
- In the stock table a copy has one reason for not counting: damaged comes first, then overdue, then due too late.
- A short term with no order of its own reads "Nothing more to order: the earlier terms' orders cover this one." if any edition of one of its short titles was ordered earlier, and otherwise "Nothing to order yet: following the hand-out covers this term."
- Both hand-outs' rows follow courses.csv and then books.csv. None has 0 copies, and a hand-out with no rows has no heading.
- The lines on out-of-print editions follow the whole order's rows, and then courses.csv. A course that only accepts the edition gets one too.
