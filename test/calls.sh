#!/bin/sh
# Lists the calls for a made-up fleet of 100,000 wagons, and forecasts the months with them.
set -eu

demo=$(dirname "$0")/../demo
records="--inspections inspections.csv --repairs repairs.csv --same-day inspection-first"
plan="3/4/4 $records --rates rates.csv --prices $demo/prices.csv --capacity capacity.csv"
plan="$plan --from 2027-01 --visit-cost 300 --visit-hours 2 --call-cost 200"
"$demo/simulate.sh" 100000 5
"$PROGRAM" fit $records --grades 5 > rates.csv 2> /dev/null
printf 'month,hours\n2027-01,170000\n' > capacity.csv

# Takes a file of leases, and the number of months until the last one ends.
round_trip() {
  "$PROGRAM" calls $plan --leases "$1" --within 24 > calls.csv 2> summary
  count=$(($(wc -l < calls.csv) - 1))
  test "$count" -gt 10000
  test "$(tail -n +2 calls.csv | cut -d, -f1 | sort -u | wc -l)" -eq "$count"
  grep -q "^Calls home: $count, " summary

  # Every month fits, and the first is all but full.
  "$PROGRAM" forecast $plan --leases "$1" --calls calls.csv > called
  test "$(grep -c ' yes$' called)" -eq "$2"
  awk '/^2027-01/ { is_full = $10 > 169990 } END { exit !is_full }' called

  # The forecast is cheaper by the list's savings, each of which is within half a cent.
  "$PROGRAM" forecast $plan --leases "$1" > usual
  awk -v count="$count" -v months="$2" '
    FILENAME == "summary" && /^Calls/ { error -= $5 }
    /^The expected cost/ { error += FILENAME == "usual" ? $5 : -$5 }
    END { most = (count + 6 * months) * 0.005; exit !(-most <= error && error <= most) }
  ' summary usual called
}

# Takes the same, and plans again with the first half year of calls.csv agreed, and more hours.
plan_again() {
  awk -F, 'NR == 1 || $2 <= "2027-06"' calls.csv > agreed.csv
  test "$(wc -l < agreed.csv)" -gt 5000
  more=$(echo "$plan" | sed 's/capacity.csv/more.csv/')
  printf 'month,hours\n2027-01,172000\n' > more.csv
  "$PROGRAM" calls $more --leases "$1" --within 24 --agreed agreed.csv > again.csv 2> /dev/null
  test "$(grep -cFxf agreed.csv again.csv)" -eq "$(wc -l < agreed.csv)"
  test -z "$(cut -d, -f1 again.csv | sort | uniq -d)"
  "$PROGRAM" forecast $more --leases "$1" --calls again.csv > called
  test "$(grep -c ' yes$' called)" -eq "$2"
  awk '/^2027-01/ { is_full = $10 > 171990 } END { exit !is_full }' called
}

round_trip leases.csv 60
plan_again leases.csv 60
STET_CORES=1 "$PROGRAM" calls $plan --leases leases.csv --within 24 2> /dev/null | cmp - calls.csv

# The longest leases that a forecast takes, and then a list by hand with calls in all of their months.
sed '2,$s/,.*/,2126-12-31/' leases.csv > long.csv
round_trip long.csv 1200
plan_again long.csv 1200
awk -F, 'NR == 1 { print "wagon,month"; next }
  { printf "%s,%d-%02d\n", $1, 2027 + int(NR / 12) % 100, 1 + NR % 12 }' long.csv > by_hand.csv
"$PROGRAM" forecast $plan --leases long.csv --calls by_hand.csv > called
grep -q '^Calls home: 100000\.$' called
test "$(grep -c '^2[01]..-..  *100000 ' called)" -eq 1200

# Every wagon at once is too many.
awk -F, 'NR == 1 { print "wagon,month"; next } { print $1 ",2027-02" }' long.csv > agreed.csv
code=0
"$PROGRAM" calls $plan --leases long.csv --agreed agreed.csv > again.csv 2> summary || code=$?
test "$code" -eq 3
test ! -s again.csv
grep -q "doesn't fit with the agreed calls: 2027-02 needs " summary
