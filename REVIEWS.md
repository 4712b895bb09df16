# Reviews

## 2027-01-06, at 437ce2c

### What was tried
- 400,000 random one-title schools, through the built program and a checker written for this review. They had up to 5 editions, 14 courses and 6 terms, with loans, continuing classes and replaced editions. In 80,000 the stock was tight: 60% to 100% of what a known hand-out needs. There was no panic, no order that left a student without a book, no copy used twice and no edition that wasn't permitted. Marking an edition never changed a shortage table. The even spread and the fewest substitutes weren't checked again.
- Odd files: byte-order marks, CR and CRLF, other encodings, ditto marks, escapes and accents in names, and files that were empty, doubled, cut short or linked from outside the folder. Counts and dates at their edges. Each was read rightly or refused, but a file that's cut inside its last number can't be told from a whole one.
- One title with continuing classes and replaced editions: 100 courses in 6 terms took under a second, 300 in 12 terms up to 8 seconds, and 1,000 in 12 terms 12 to 55 seconds. That's more than README.md's 22, but no school is that size.

### Bug: a replaced edition is ordered where as many of its replacement would do
Run with `--today 2027-06-15`, and no loans or damaged copies:

    books.csv                            courses.csv
    title,edition,copies,replaced_by     course,title,edition,also_accepts
    Chem,7th,30,                         Chemistry,Chem,8th,7th
    Chem,8th,0,9th                       Lab,Chem,7th,9th
    Chem,9th,0,

    terms.csv                            enrollment.csv
    term,starts,ends                     term,course,students,through
    F27,2027-09-01,2027-12-17            F27,Lab,30,
    S28,2028-01-10,2028-05-26            F27,Chemistry,30,S28
    F28,2028-09-01,2028-12-17            F28,Chemistry,30,S29
    S29,2029-01-10,2029-05-26

**The right answer** is 30 of the 9th, for Lab, with both Chemistry classes handed the 7th. README.md says that a replaced edition stays on the order "only for what the courses that don't permit the replacement would lack, with the whole stock to themselves". Chemistry would lack nothing: without Lab's row, the report orders nothing. NOTES.md too says that a course that permits a replacement gives up the school's copies to save such an order. The exception for an empty order doesn't apply, since F27 has 60 students and 30 books.

**The program** orders 30 of the out-of-print 8th and none of the 9th, with no warning. In the second year it hands out the 8th, while every 7th sits idle. Without the last row of enrollment.csv, it rightly orders 30 of the 9th.

It also happens within one year of three terms. Add the book `Chem,6th,30,` and the course `Review,Chem,7th,6th`, and enroll `Fall,Lab,30,`, `Fall,Chemistry,30,Winter` and `Winter,Review,30,Spring`. The program orders 30 of the 8th, where 30 of the 9th would serve everyone.

### For the owner to decide
README.md or NOTES.md allows each of these, but they could cost a clerk money or leave students without books. All were seen.

1. **A class that has begun, and whose books aren't in loans.csv, frees them.** With 10 copies, a Fall-to-Spring class of 10 and a Spring class of 10, a run in October says "Nothing to order". The report says that the class is left out, but not that no loan accounts for its books. Should it warn?
2. **Slips in the files can hide a shortage.** Run those files in June with `thru` for `through`, and the order goes from 10 to nothing. Under `replaced-by` the 8th is ordered. Under `students,room`, `1,600` is one student. Should the report name the columns that it ignored?
3. **The ticket's own order is unchanged unless the course accepts the 9th.** With `Chem,8th,77,9th`, 96 students and an empty `also_accepts`, 19 of the 8th are ordered. Should the report say that it's out of print, and why it's there?
4. **Books can be ordered when none is needed.** The school has 30 each of the 7th, the 8th (replaced by the 9th) and the 9th, and three classes of 30. A (Fall to Spring) requires the 8th and accepts the 9th. B (Fall to Winter) requires the 9th and accepts the 7th. C (Spring) takes only the 8th. Giving B the 7th and A the 9th serves everyone. The report shows all of C short and orders 30 of the 8th, while the 7th sits idle. That's within the agreed limit of one student's change, but it's what SPEC.md says shouldn't happen. Here NOTES.md's last open question also keeps the 8th on the order. An exchange was passed over like that in 1 of the 320,000 loose schools, but in 117 of the 80,000 tight ones.
5. **Marking an edition can make the order larger.** The school has 30 of the 7th, and three classes of 30. A (Fall to Winter) requires the 9th and accepts the 7th. B (Fall) requires the 8th and accepts the 7th. C (Winter) requires the 8th and accepts the 9th. Marking the 8th as replaced by the 9th takes the order from 37 copies to 60. NOTES.md's second open question chooses the smaller order in a like case.
6. **An edition that's only accepted is never bought.** With no stock, 30 Fall students who require the 7th and 30 Spring students who require the 8th, 60 copies are ordered. Both courses accept the 9th, so 30 of it would do.

## 2027-01-06, second review, at cd02ea0

### What was tried
- What the first review left: the even spread, the fewest substitutes, the three rules on a continuing student's edition, and which editions are ordered. About 990,000 random titles went through the built program, 100 or 200 to a school, and a new checker read the reports. They had up to 6 editions, 40 courses and 12 terms, with tight stock and classes of 1 to a billion. That found the two bugs below. There was no panic, no order that was too small, no substitute to save and no breach of the three rules.
- The spread was checked in terms of under 500 students. Without continuing classes it was always as described. With them it was uneven in about 600 titles, which README.md allows (see 2 below). That each of those had to be uneven wasn't checked.
- Eleven settings of the time zone, odd and linked folder paths, a full or closed output, non-breaking spaces, and counts and barcodes as spreadsheets write them. See 3 and 4 below.

### Bug 1: an edition is ordered for a course that's never short
Run with `--today 2027-06-15`, and no loans or damaged copies:

    books.csv                         courses.csv
    title,edition,copies              course,title,edition,also_accepts
    Chem,6th,0                        Honors,Chem,9th,8th
    Chem,7th,30                       Review,Chem,6th,7th
    Chem,8th,0                        Chemistry,Chem,8th,7th
    Chem,9th,0
                                      enrollment.csv
    terms.csv                         term,course,students
    term,starts,ends                  Fall,Chemistry,60
    Fall,2027-09-01,2027-12-17        Spring,Honors,60
    Spring,2028-01-10,2028-05-26      Spring,Review,6
                                      Spring,Chemistry,26

**The right answer** names only the 8th and the 9th. For one, 32 of the 8th and 30 of the 9th serve everyone. README.md says that a title is ordered "only in editions that short courses require, or their replacements", and NOTES.md agrees. The report shows only Chemistry and Honors as short.

**The program** orders 30 of the 8th, 30 of the 9th and **2 of the 6th**, which neither short course may use. The same report shows all 6 of Review's students with the 7th. The order is still enough, but only if the clerk works out that two of them must give up their 7th for the 6th. It's rare: 2 of the random titles had it.

### Bug 2: with a replaced edition, four courses with huge counts take minutes
Run with `--today 2027-06-15`, and no loans or damaged copies:

    books.csv                            courses.csv
    title,edition,copies,replaced_by     course,title,edition,also_accepts
    Chem,6th,1000000,                    A,Chem,7th,9th
    Chem,7th,3,                          B,Chem,8th,6th
    Chem,9th,0,                          C,Chem,7th,6th
    Chem,8th,0,9th                       D,Chem,7th,6th

    terms.csv                            enrollment.csv
    term,starts,ends                     term,course,students,through
    Fall,2027-09-01,2027-12-17           Winter,A,999999,
    Winter,2028-01-10,2028-03-10         Fall,B,999999,
    Spring,2028-03-20,2028-05-26         Winter,B,999998,Spring
                                         Fall,C,1000001,Spring
                                         Fall,D,1,
                                         Winter,D,1000000,

**The right answer** comes in seconds. The ticket on continuing classes says that "huge counts must finish in seconds", and README.md that the search ends quickly with counts in the billions. With `replaced_by` empty, these files take 0.002 seconds.

**The program** took 157 seconds. The time grows with the counts: 0.02 seconds with 100 in place of the million, 1 with 10,000 and 12 with 100,000. At that rate a billion would take over a day, but no real school would notice. Five random titles were like this. Cut down to 3 to 7 courses, with classes of 100 or 200 million, each was stopped after a minute, and ended at once without `replaced_by`.

### For the owner to decide
README.md or NOTES.md allows each of these. All were seen.

1. **Nothing says which editions to give one-term classes once the order has come.** The school has 30 of the 7th. In Fall, A requires the 8th and B the 9th, and both accept the 7th. In Spring, C takes only the 9th. Each has 30 students. The report shows A and B with 15 of the 7th each, and orders 30 of the 9th. A clerk who hands out the 7th as shown leaves 15 of A without a book, as A needs all 30. Should the hand-out list these classes too?
2. **A course whose books are all on the shelf can be shown short, and more of its old edition ordered.** The school has 30 each of the 7th and the 8th, and classes of 30. Chemistry (Fall through Spring) requires the 8th and accepts the 7th. Honors (Fall, and again in Spring) takes only the 8th, and Review (Fall) only the 7th. To spare Honors in Spring, Chemistry takes 15 of Review's books. The order is then 15 of the 7th and 15 of the 8th. With 30 of the 8th, everyone would have the required edition.
3. **Several damaged copies in one row count as one.** With 30 owned and 29 students, a `copy` of `1-10` or `1;2;3` in damaged.csv gives "Nothing to order".
4. **A barcode that a spreadsheet has rounded is accepted.** With `31234500012345` in loans.csv and `3.12345E+13` in damaged.csv, one copy is taken off twice, and a book is ordered for nothing. If two different copies both became `3.12345E+13`, one in each file, they count as one, and a shortage is hidden. Should a number of that form be refused?
