# What skipped_grades.sh here and the one in slow/ share, for bash. This isn't a test itself.
# A part is named as in the files: wheels, brakes or body.

# Makes up 100,000 wagons on ten grades, and their prices and workshop.
make_fleet() {
  "$(dirname "${BASH_SOURCE[0]}")/../demo/simulate.sh" 100000 10
  printf 'month,hours\n2027-01,1000000\n' > capacity.csv
  awk -v OFS=, 'BEGIN {
    print "part,grade,overhaul_cost,overhaul_hours,monthly_cost,handback_cost"
    split("wheels brakes body", part)
    for (p = 1; p <= 3; p++) for (g = 1; g <= 10; g++)
      print part[p], g, (g > 1) * (500 + 100 * g), (g > 1) * g, 5 * (g - 1)^2, 100 * (g - 1)
  }' > prices.csv
}

# usage: pass_or_fail PART
# Writes graded.csv, in which that part only passes or fails. The rates are like those that a fit
# would find, with a day at each grade in between.
pass_or_fail() {
  awk -F, -v OFS=, -v part="$1" '
    NR == 1 { for (i = 1; i <= NF; i++) if ($i == part) at = i }
    NR > 1 && $at != "" { $at = $at >= 8 ? 10 : 1 }
    1' inspections.csv > graded.csv
  awk -v OFS=, -v skipped="$1" '
    function rate(part, grade, usual) {
      if (grade == 10) return 0
      if (part == skipped) return grade > 1 ? 365.25 : 0.09
      return usual
    }
    BEGIN {
      print "wheels,brakes,body,wheels_per_year,brakes_per_year,body_per_year"
      for (wheels = 1; wheels <= 10; wheels++) for (brakes = 1; brakes <= 10; brakes++)
        for (body = 1; body <= 10; body++)
          print wheels, brakes, body, rate("wheels", wheels, brakes > 5 ? 2 : 1.2),
            rate("brakes", brakes, 0.6), rate("body", body, 0.4)
    }' > rates.csv
}

# usage: leave_blank "PART..." SINCE_YEAR ROWS_IN_SEVEN
# Writes blank.csv from graded.csv. From that year on, those parts have no grade in so many rows out
# of every seven. Each wagon's first inspection keeps all of its grades.
leave_blank() {
  awk -F, -v OFS=, -v parts=" $1 " -v since="$2" -v rows_in_seven="$3" '
    NR == 1 { for (i = 1; i <= NF; i++) if (index(parts, " " $i " ")) blank[i] }
    NR > 1 && seen[$1]++ && substr($2, 1, 4) + 0 >= since && NR % 7 < rows_in_seven {
      for (i in blank) $i = ""
    }
    1' graded.csv > blank.csv
}

# usage: timed_plan INSPECTIONS FROM_MONTH COMMAND...
# Prints the plan to plan.out and its notes to plan.err. It sets clock_seconds, and own_seconds to
# the program's time over all cores. Limits go by that, since a busy machine hardly changes it.
timed_plan() {
  local inspections=$1 from=$2 TIMEFORMAT='%1R %0U'
  shift 2
  {
    time "$PROGRAM" "$@" --inspections "$inspections" --repairs repairs.csv \
      --same-day inspection-first --rates rates.csv --leases leases.csv --prices prices.csv \
      --capacity capacity.csv --return-days 170 --from "$from" > plan.out 2> plan.err
  } 2> seconds || { echo "$1 failed: $(cat plan.err)" >&2; exit 1; }
  read -r clock_seconds own_seconds < seconds
}
