#!/bin/bash
# Times the built program, $PROGRAM, on a large lessor's planning run: fit, compare and forecast, for
# 100,000 wagons on five, seven and ten grades. Start it in an empty folder.
set -eu

demo=$(dirname "$0")/../demo
records="--inspections inspections.csv --repairs repairs.csv --same-day inspection-first"
plan="$records --rates rates.csv --leases leases.csv --prices prices.csv --capacity capacity.csv"
plan="$plan --from 2027-01 --visit-cost 300 --visit-hours 2"
printf 'month,hours\n2027-01,150000\n' > capacity.csv

for grades in 5 7 10; do
  "$demo/simulate.sh" 100000 $grades
  for file in inspections.csv repairs.csv; do
    { head -n 1 $file; tail -n +2 $file | LC_ALL=C sort -s -t, -k2,2; } > by_date
    mv by_date $file
  done

  "$demo/make_prices.sh" $grades > prices.csv

  TIMEFORMAT="$grades grades: fit %R s"
  time "$PROGRAM" fit $records --grades $grades > rates.csv 2> summary
  TIMEFORMAT="$grades grades: compare %R s"
  time "$PROGRAM" compare $plan > comparison
  policy=$(sed -n 's/^Recommended: \([^,]*\),.*/\1/p' comparison)
  TIMEFORMAT="$grades grades: forecast %R s"
  time "$PROGRAM" forecast "$policy" $plan > forecast
done
