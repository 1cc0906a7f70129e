#!/bin/sh
# usage: simulate.sh WAGONS WORST_GRADE
#
# Writes inspections.csv, repairs.csv and leases.csv for a made-up fleet into the current folder.
# The records run from 2019 to 2026, and the leases end from 2027 to 2031.
#
# On a scale of five grades, wheels move 0.5 grades a year, or 0.9 while the brakes are in the worse
# half of the scale. Brakes move 0.7, and bodies 0.25. On other scales the rates are in proportion.
set -e

awk -v wagons="$1" -v worst="$2" '
# This generator gives the same numbers in every awk.
function random() { seed = seed * 48271 % 2147483647; return seed / 2147483647 }
function wait(rate) { return -log(random()) / rate }

function rate(part) {
  if (grade[part] == worst) return 0
  if (part == 1) per_year = grade[2] > (worst + 1) / 2 ? 0.9 : 0.5
  else per_year = part == 2 ? 0.7 : 0.25
  return per_year * (worst - 1) / 4 / 365.25
}

function wear(days,  total, pick) {
  while ((total = rate(1) + rate(2) + rate(3)) > 0 && (days -= wait(total)) > 0) {
    pick = random() * total
    grade[pick < rate(1) ? 1 : pick < rate(1) + rate(2) ? 2 : 3]++
  }
}

BEGIN {
  seed = 20270109
  split("wheels brakes body", names)
  split("31 28 31 30 31 30 31 31 30 31 30 31", lengths)
  for (year = 2019; year <= 2031; year++)
    for (month = 1; month <= 12; month++)
      for (day = 1; day <= lengths[month] + (month == 2 && year % 4 == 0); day++)
        date[count++] = sprintf("%d-%02d-%02d", year, month, day)
  first_day_of_2027 = 2922

  print "wagon,date,wheels,brakes,body" > "inspections.csv"
  print "wagon,date,part" > "repairs.csv"
  print "wagon,lease_end" > "leases.csv"
  for (n = 1; n <= wagons; n++) {
    wagon = sprintf("W%06d", n)
    grade[1] = grade[2] = grade[3] = 1
    for (day = int(random() * 1000); day < first_day_of_2027; day += gap) {
      body = grade[3] > 1 && random() < 0.01 ? "" : grade[3]
      print wagon "," date[day] "," grade[1] "," grade[2] "," body > "inspections.csv"
      for (part = 1; part <= 3; part++) {
        if (grade[part] < worst && (grade[part] < worst * 0.8 || random() < 0.5)) continue
        grade[part] = 1

        # A few repairs are never written down.
        if (random() < 0.98) print wagon "," date[day] "," names[part] > "repairs.csv"
      }
      gap = 20 + int(wait(1 / 160))
      wear(gap)
    }
    print wagon "," date[first_day_of_2027 + int(random() * 1826)] > "leases.csv"
  }
}'
