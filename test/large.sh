#!/bin/sh
# Runs the built program on far more than any school has: 500 titles in 4 editions, 4,000 courses,
# 12 terms and 200,000 loans.
set -eu

mkdir school
cd school
awk 'BEGIN {
  print "title,edition,copies" > "books.csv"
  print "title,edition,copy,due" > "loans.csv"
  print "title,edition,copy" > "damaged.csv"
  print "term,starts,ends" > "terms.csv"
  print "course,title,edition,also_accepts" > "courses.csv"
  print "term,course,students" > "enrollment.csv"
  for (term = 0; term < 12; term++) {
    printf "T%d,%d-09-01,%d-12-17\n", term, 2030 + term, 2030 + term > "terms.csv"
  }
  for (title = 0; title < 500; title++) {
    for (edition = 0; edition < 4; edition++) {
      printf "B%d,e%d,300\n", title, edition > "books.csv"
      for (copy = 0; copy < 100; copy++) {
        printf "B%d,e%d,%d,2030-10-01\n", title, edition, copy > "loans.csv"
        if (copy < 10) printf "B%d,e%d,%d\n", title, edition, copy > "damaged.csv"
      }
    }
    for (course = 0; course < 8; course++) {
      accepts = course < 4 ? "" : "e" (course + 1) % 4
      printf "C%d-%d,B%d,e%d,%s\n", title, course, title, course % 4, accepts > "courses.csv"
      for (term = 0; term < 12; term++) {
        printf "T%d,C%d-%d,%d\n", term, title, course, 150 + term > "enrollment.csv"
      }
    }
  }
}'

"$PROGRAM" . --today 2030-01-01 > ../out

# Each of the 2,000 editions has 200 copies for 300 students at first, and 290 for 322 at the end.
grep -qxF 'Students without a book: 200,000 of 600,000' ../out
grep -qxF 'Students without a book: 64,000 of 644,000' ../out
grep -qxF 'Order 200,000 copies in all:' ../out

# The same school, where the flexible courses' classes last three terms.
awk -F, -v OFS=, 'NR == 1 { print $0, "through"; next }
  { term = substr($1, 2) + 0 }
  $2 ~ /-[0-3]$/ { print $0, ""; next }
  term % 3 == 0 { print $0, "T" term + 2 }' enrollment.csv > ../continuing.csv
mv ../continuing.csv enrollment.csv
"$PROGRAM" . --today 2030-01-01 > ../out

grep -qxF 'Students without a book: 200,000 of 600,000' ../out
grep -qxF 'Students without a book: 60,000 of 640,000' ../out
grep -qxF 'Order 200,000 copies in all:' ../out
[ "$(grep -c '^Hand out to continuing classes' ../out)" = 4 ]

# The same again, where e1 replaces e0. The strict courses make do with the e0 copies that are owned.
awk -F, -v OFS=, '{ print $0, (NR == 1 ? "replaced_by" : $2 == "e0" ? "e1" : "") }' books.csv > ../marked.csv
mv ../marked.csv books.csv
"$PROGRAM" . --today 2030-01-01 > ../out

grep -qxF 'Students without a book: 200,000 of 600,000' ../out
grep -qxF 'Order 200,000 copies in all:' ../out
[ "$(sed -n '/^== All terms/,$p' ../out | grep -cF '(e0)')" = 0 ]
