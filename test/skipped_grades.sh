#!/bin/bash
# Plans with the built program, $PROGRAM, for 100,000 wagons on ten grades, with a part that only
# passes or fails and one that's often ungraded. Each command should take a few seconds.
set -eu
. "$(dirname "$0")/skipped_grades_helpers.sh"

most_seconds=60

# Takes what timed_plan does.
plan_quickly() {
  timed_plan "$@"
  test "$own_seconds" -lt $most_seconds || { echo "$3 took $own_seconds s" >&2; exit 1; }
}

make_fleet

# These answers came from following each wagon by a series, or by powers of two of a day's matrix.
pass_or_fail brakes
leave_blank body 2024 7
plan_quickly blank.csv 2027-01 compare
grep -qF 'Recommended: 4/2/4, at an expected cost of 469876870.42.' plan.out
plan_quickly blank.csv 2027-01 calls 4/4/4
grep -qF 'Calls home: 93964, saving 75718255.03.' plan.err

# It's as quick whichever part skips grades or is blank.
pass_or_fail wheels
leave_blank brakes 2019 4
plan_quickly blank.csv 2027-01 compare
plan_quickly blank.csv 2027-01 calls 4/4/4

# And however long ago a wagon was last seen.
pass_or_fail body
plan_quickly graded.csv 2030-01 compare
plan_quickly graded.csv 2030-01 calls 4/4/4
