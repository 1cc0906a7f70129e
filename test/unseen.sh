#!/bin/sh
# Checks the built program's, $PROGRAM's, warnings of unseen repairs on large files.
set -eu

expect_warnings() {
  found=$(sed -n 's/^warning: unseen repairs to \([^.]*\)\..*/\1/p' summary)
  test "$found" = "$1" || { echo "expected '$1', but got: $(cat summary)"; exit 1; }
}

# Each of this fleet's repairs has the date of an inspection. If the repairs came first they're all
# unseen, since no two of a wagon's inspections are under 20 days apart.
records="--inspections inspections.csv --repairs repairs.csv --grades 5"
"$(dirname "$0")/../demo/simulate.sh" 100000 5
"$PROGRAM" fit $records --same-day repair-first > /dev/null 2> summary
expect_warnings "$(for part in wheels brakes body; do
  count=$(grep -c ",$part\$" repairs.csv)
  echo "$part: $count of $count"
done)"

# One wagon has a million rows in each file, so comparing each repair with each inspection would take
# hours. Its wheels are never graded, and the fit is refused.
awk 'BEGIN {
  print "wagon,date,wheels,brakes,body" > "inspections.csv"
  print "wagon,date,part" > "repairs.csv"
  for (row = 0; row < 1000000; row++) {
    printf "A,2026-01-%02d,,1,1\n", 1 + row % 10 > "inspections.csv"
    printf "A,2026-01-%02d,%s\n", 1 + row % 10, (row % 4 ? "brakes" : "wheels") > "repairs.csv"
  }
}'
code=0
timeout 60 "$PROGRAM" fit $records 2> summary || code=$?
test $code -eq 1
expect_warnings "wheels: 250000 of 250000"
