#!/bin/bash
# Goes on from test/skipped_grades.sh, with each part passing or failing, each set of parts ungraded
# since 2024, and repairs that come after their inspections. Start it in an empty folder,
# with the built program in $PROGRAM.
. "$(dirname "$0")/../test/skipped_grades.sh"

# That's half a minute on four cores, which two blank parts come closest to.
most_seconds=120
sed '2,$s/-..,/-28,/' repairs.csv > later.csv
mv later.csv repairs.csv
for part in 1 2 3; do
  pass_or_fail $part
  for blank in '$3' '$4' '$5' '$3 = $4' '$3 = $5' '$4 = $5' '$3 = $4 = $5'; do
    start=$(date +%s)
    plan "if (\$2 >= \"2024\") $blank = \"\""
    echo "part $part passes or fails, $blank blank: $(($(date +%s) - start)) s"
  done
done
