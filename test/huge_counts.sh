#!/bin/sh
# Runs the built program on 20,000 random titles with replaced editions and continuing classes.
# Their counts are tiny or in the billions, so a search that moves a few copies at a time never ends.
set -eu

mkdir school
cd school
printf 'title,edition,copy,due\n' > loans.csv
printf 'title,edition,copy\n' > damaged.csv

for seed in $(seq 40); do
  awk -v state="$seed" '
  # Every awk draws the same numbers from this.
  function below(limit) { state = state * 48271 % 2147483647; return state % limit }
  function count() { billions = below(3); return sprintf("%.0f", billions * 1e9 + below(4)) }
  BEGIN {
    print "title,edition,copies,replaced_by" > "books.csv"
    print "term,starts,ends" > "terms.csv"
    print "course,title,edition,also_accepts" > "courses.csv"
    print "term,course,students,through" > "enrollment.csv"
    for (term = 0; term < 4; term++) {
      printf "T%d,%d-09-01,%d-12-17\n", term, 2030 + term, 2030 + term > "terms.csv"
    }
    for (title = 0; title < 500; title++) {
      for (edition = 0; edition < 4; edition++) {
        newer = edition < 1 + title % 2 ? "e" (2 + below(2)) : ""
        printf "B%d,e%d,%s,%s\n", title, edition, count(), newer > "books.csv"
      }
      for (course = 0; course < 6; course++) {
        accepts = ""
        for (edition = 0; edition < 4; edition++) if (below(3) == 0) accepts = accepts ";e" edition
        printf "C%d-%d,B%d,e%d,%s\n", title, course, title, below(4), accepts > "courses.csv"
        for (first = 0; first < 4; first = last + 1) {
          last = first + below(4 - first)
          printf "T%d,C%d-%d,%s,T%d\n", first, title, course, count(), last > "enrollment.csv"
        }
      }
    }
  }'

  # Each school takes well under a second.
  timeout 30 "$PROGRAM" . --today 2030-01-01 > ../out || { echo "school $seed failed"; exit 1; }
done
