#!/bin/sh
# Runs each command on a made-up fleet of 100,000 wagons, which has 1.4 million inspections.
set -eu

demo=$(dirname "$0")/../demo
records="--inspections inspections.csv --repairs repairs.csv --same-day inspection-first"
plan="$records --rates rates.csv --leases leases.csv --prices $demo/prices.csv --from 2027-01"
"$demo/simulate.sh" 100000 5

# Each pair is listed once, and fit uses just those that are listed as used.
"$PROGRAM" pairs $records --grades 5 > pairs.csv
test "$(wc -l < pairs.csv)" -eq $(($(wc -l < inspections.csv) - 100000))
"$PROGRAM" fit $records --grades 5 > rates.csv 2> summary
grep -q "^used  *$(grep -c ',used$' pairs.csv)\$" summary
test "$(grep -c warning summary)" -eq 0

# The rates are the same on one core, and from a pipe, which is read whole and not in pieces.
STET_CORES=1 "$PROGRAM" fit $records --grades 5 2> /dev/null | cmp - rates.csv
mkfifo by_date.csv
{ head -n 1 inspections.csv; tail -n +2 inspections.csv | LC_ALL=C sort -t, -k2,2; } > by_date.csv &
"$PROGRAM" fit --inspections by_date.csv --repairs repairs.csv --same-day inspection-first \
  --grades 5 2> /dev/null | cmp - rates.csv
wait

# In two states that are often seen, the rates are within 5% of those that made the fleet.
awk -F, '
  function near(rate, truth) { return rate > 0.95 * truth && rate < 1.05 * truth }
  /^1,1,1,/ { good += near($4, 0.5) && near($5, 0.7) && near($6, 0.25) }
  /^2,4,1,/ { good += near($4, 0.9) && near($5, 0.7) && near($6, 0.25) }
  END { exit good != 2 }' rates.csv

"$PROGRAM" chances --rates rates.csv --start 1/1/1 --days 1000 > chances.csv
awk -F, 'NR > 1 { sum += $4 } END { exit !(NR == 126 && sum > 1 - 1e-9 && sum < 1 + 1e-9) }' chances.csv

# The cheapest policy is too much for this workshop, and the recommended one fits in all 60 months.
printf 'month,hours\n2027-01,140000\n' > capacity.csv
"$PROGRAM" compare $plan --capacity capacity.csv > comparison
sed -n 4p comparison | grep -q ' no: '
policy=$(sed -n 's/^Recommended: \([^,]*\),.*/\1/p' comparison)
"$PROGRAM" forecast "$policy" $plan --capacity capacity.csv > forecast
awk '/^20/ && $10 <= 140000 { months++ } END { exit months != 60 }' forecast
