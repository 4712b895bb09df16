#!/bin/sh
# Runs the built program on 400 continuing classes of millions of students, which share one title.
set -eu

mkdir school
cd school
printf 'title,edition,copies\nArt,1st,1500000000\nArt,2nd,2000000000\n' > books.csv
printf 'title,edition,copy,due\n' > loans.csv
printf 'title,edition,copy\n' > damaged.csv
awk 'BEGIN {
  print "term,starts,ends" > "terms.csv"
  print "course,title,edition,also_accepts" > "courses.csv"
  print "term,course,students,through" > "enrollment.csv"
  for (term = 0; term < 3; term++) {
    printf "T%d,%d-09-01,%d-12-17\n", term, 2030 + term, 2030 + term > "terms.csv"
  }
  for (course = 0; course < 200; course++) {
    printf "Flexible %d,Art,2nd,1st\nStrict %d,Art,2nd,\n", course, course > "courses.csv"
    printf "T0,Flexible %d,10000000,T2\nT1,Strict %d,10000000,T2\n", course, course > "enrollment.csv"
  }
}'

"$PROGRAM" . --today 2030-01-01 > ../out

# The flexible classes take every 1st edition from the start, to spare the strict ones.
grep -qxF 'Students without a book: 0 of 2,000,000,000' ../out
grep -qxF 'Students without a book: 500,000,000 of 4,000,000,000' ../out
grep -qxF 'Order 500,000,000 copies in all:' ../out

# If the 1st edition replaces the 2nd, the flexible classes leave all of the 2nd to the strict ones.
printf 'title,edition,copies,replaced_by\nArt,1st,1500000000,\nArt,2nd,2000000000,1st\n' > books.csv
"$PROGRAM" . --today 2030-01-01 > ../out

grep -qxF 'Order 500,000,000 copies in all:' ../out
[ "$(tail -n 1 ../out)" = '  Art (1st)  500,000,000' ]
