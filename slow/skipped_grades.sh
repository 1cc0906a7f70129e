#!/bin/bash
# Times the built program, $PROGRAM, on the fleet of test/skipped_grades.sh. There's a round for each
# part that passes or fails, with each set of parts ungraded since 2024. It prints every round's
# times, and then fails if any was over the limit. Start it in an empty folder.
set -eu
. "$(dirname "$0")/../test/skipped_grades_helpers.sh"

# That's half a minute on four cores, which two blank parts come closest to.
most_seconds=120

make_fleet

# Most repairs come after their inspections, which makes the trails longer.
sed '2,$s/-..,/-28,/' repairs.csv > later.csv
mv later.csv repairs.csv

round=0
too_slow=()
for part in wheels brakes body; do
  pass_or_fail $part
  for blank in wheels brakes body "wheels brakes" "wheels body" "brakes body" "wheels brakes body"; do
    round=$((round + 1))
    leave_blank "$blank" 2024 7
    echo "Round $round, with pass-or-fail $part and no grades for ${blank// /, }"
    for command in compare "calls 4/4/4"; do
      timed_plan blank.csv 2027-01 $command
      echo "  $command: $clock_seconds s, or $own_seconds s over all cores"
      if [ "$own_seconds" -ge $most_seconds ]; then
        too_slow+=("In round $round, $command took $own_seconds s, and the limit is $most_seconds.")
      fi
    done
  done
done

if [ ${#too_slow[@]} -gt 0 ]; then
  printf '%s\n' "${too_slow[@]}" >&2
  exit 1
fi
