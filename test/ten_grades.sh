#!/bin/sh
# Runs the built program, $PROGRAM, on the largest scale, which has 1,000 combined states.
set -eu

records="--inspections inspections.csv --repairs repairs.csv --same-day inspection-first"
"$(dirname "$0")/../demo/simulate.sh" 100000 10

# On this scale the fleet's wheels leave grade 1 at a rate of 1.125 a year.
"$PROGRAM" fit $records --grades 10 > rates.csv
awk -F, '/^1,1,1,/ { good = $4 > 1.07 && $4 < 1.18 } END { exit !good }' rates.csv

echo part,grade,overhaul_cost,overhaul_hours,monthly_cost,handback_cost > prices.csv
for part in wheels brakes body; do
  for grade in $(seq 10); do
    echo "$part,$grade,$((50 * grade * grade)),$grade,$((grade * grade)),$((40 * grade * grade))"
  done
done >> prices.csv
printf 'month,hours\n2027-01,150000\n' > capacity.csv
"$PROGRAM" compare $records --rates rates.csv --leases leases.csv --prices prices.csv \
  --capacity capacity.csv --from 2027-01 | grep '^Recommended'
