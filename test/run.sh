#!/bin/sh
# Runs the built program, $PROGRAM, on real files. It starts in an empty folder.
set -eu

expect_text() {
  grep -qF -- "$2" "$1" || { echo "expected '$2' in $1, but got: $(tail "$1")"; exit 1; }
}

mkdir school
printf 'title,edition,copies\nArt,1st,5\n' > school/books.csv
printf 'title,edition,copy,due\n' > school/loans.csv
printf 'title,edition,copy\nArt,1st,a\n' > school/damaged.csv
printf 'term,starts,ends\nFall,9000-09-01,9000-12-17\n' > school/terms.csv
printf 'course,title,edition,also_accepts\nDrawing,Art,1st,\n' > school/courses.csv
printf 'term,course,students\nFall,Drawing,7\n' > school/enrollment.csv

"$PROGRAM" school > out
expect_text out 'Students without a book: 3 of 7'

code=0
"$PROGRAM" missing 2> err || code=$?
[ "$code" = 2 ]
expect_text err 'no such file or folder'

if [ -w /dev/full ]; then
  code=0
  "$PROGRAM" school > /dev/full 2> err || code=$?
  [ "$code" = 3 ]
  expect_text err 'the report is incomplete'
fi

"$PROGRAM" --help > out
expect_text out 'enrollment.csv'
