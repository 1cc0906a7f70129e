#!/bin/sh
# Runs the built program, $PROGRAM, on the largest scale, which has 1,000 combined states.
set -eu

demo=$(dirname "$0")/../demo
records="--inspections inspections.csv --repairs repairs.csv --same-day inspection-first"
"$demo/simulate.sh" 100000 10

# On this scale the fleet's wheels leave grade 1 at a rate of 1.125 a year.
"$PROGRAM" fit $records --grades 10 > rates.csv
awk -F, '/^1,1,1,/ { good = $4 > 1.07 && $4 < 1.18 } END { exit !good }' rates.csv

"$demo/make_prices.sh" 10 > prices.csv
printf 'month,hours\n2027-01,150000\n' > capacity.csv
"$PROGRAM" compare $records --rates rates.csv --leases leases.csv --prices prices.csv \
  --capacity capacity.csv --from 2027-01 | grep '^Recommended'
