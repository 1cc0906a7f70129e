#!/bin/bash
# Plans with the built program, $PROGRAM, for 100,000 wagons on ten grades, whose brakes only pass or
# fail and whose bodies haven't been graded since 2024. Each command should take a few seconds.
set -eu

"$(dirname "$0")/../demo/simulate.sh" 100000 10
printf 'month,hours\n2027-01,1000000\n' > capacity.csv
awk -v OFS=, 'BEGIN {
  print "part,grade,overhaul_cost,overhaul_hours,monthly_cost,handback_cost"
  split("wheels brakes body", part)
  for (p = 1; p <= 3; p++) for (g = 1; g <= 10; g++)
    print part[p], g, (g > 1) * (500 + 100 * g), (g > 1) * g, 5 * (g - 1)^2, 100 * (g - 1)
}' > prices.csv

# Makes the part with this number pass or fail. The rates are like those that a fit would find, with
# a day at each grade in between.
pass_or_fail() {
  awk -F, -v OFS=, -v at=$(($1 + 2)) 'NR > 1 && $at != "" { $at = $at >= 8 ? 10 : 1 } 1' \
    inspections.csv > graded.csv
  awk -v OFS=, -v skipped="$1" '
    function rate(part, grade) {
      if (grade == 10) return 0
      if (part == skipped) return grade > 1 ? 365.25 : 0.09
      return part == 1 && brakes > 5 ? 2 : 1.2 / part
    }
    BEGIN {
      print "wheels,brakes,body,wheels_per_year,brakes_per_year,body_per_year"
      for (wheels = 1; wheels <= 10; wheels++) for (brakes = 1; brakes <= 10; brakes++)
        for (body = 1; body <= 10; body++)
          print wheels, brakes, body, rate(1, wheels), rate(2, brakes), rate(3, body)
    }' > rates.csv
}

# The limit is on the program's own seconds, over all cores, which a busy machine hardly changes.
most_seconds=60
run_quickly() {
  TIMEFORMAT=%0U
  { time "$PROGRAM" "$@" 2> summary; } 2> seconds
  test "$(cat seconds)" -lt $most_seconds || { echo "$1 took $(cat seconds) s" >&2; exit 1; }
}

# Applies a rule of awk's to all but each wagon's first inspection, and then plans with these options.
plan() {
  awk -F, -v OFS=, "NR > 1 && seen[\$1]++ { $1 } 1" graded.csv > blank.csv
  shift
  set -- --inspections blank.csv --repairs repairs.csv --same-day inspection-first \
    --rates rates.csv --leases leases.csv --prices prices.csv --capacity capacity.csv \
    --return-days 170 --from 2027-01 "$@"
  run_quickly compare "$@" > comparison
  run_quickly calls 4/4/4 "$@" > calls.csv
}

pass_or_fail 2
plan 'if ($2 >= "2024") $5 = ""'

# These answers came from following each wagon by a series, or by powers of two of a day's matrix.
grep -qF 'Recommended: 4/2/4, at an expected cost of 469876870.42.' comparison
grep -qF 'Calls home: 93964, saving 75718255.03.' summary

# It's as quick whichever part skips grades or is blank, and however long ago a wagon was last seen.
pass_or_fail 1
plan 'if (NR % 7 < 4) $4 = ""'
pass_or_fail 3
plan '' --from 2030-01
