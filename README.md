# wagons

Learns how freight wagons deteriorate from irregular inspections, forecasts the workshop's demand,
and recommends the grades at which to overhaul them before their leases end.

A wagon's state is its three grades, written wheels/brakes/body, as in 2/1/1. Grade 1 is as new.
Each state has its own rate of wear for each part, so the fit can find that bad brakes wear the
wheels. The chances over each gap between inspections are a matrix exponential of those rates.

## Try it

    stet build
    mkdir -p tmp/demo && cd tmp/demo
    ../../demo/simulate.sh 150 5    # makes up the records of 150 wagons, graded from 1 to 5

    records="--inspections inspections.csv --repairs repairs.csv --same-day inspection-first"
    ../main fit $records --grades 5 > rates.csv
    ../main pairs $records --grades 5 > pairs.csv
    ../main chances --rates rates.csv --start 2/1/1 --days 365

    plan="$records --rates rates.csv --leases leases.csv --from 2027-01 --visit-cost 300"
    plan="$plan --visit-hours 2 --prices ../../demo/prices.csv --capacity ../../demo/capacity.csv"
    ../main forecast 4/4/5 $plan
    ../main compare $plan

- `fit` prints the rates, and on standard error, how much evidence it had for them.
- `pairs` lists each pair of consecutive inspections as used, or with the reason that it's excluded.
- `chances` prints the chance of each state after some days with no repair.
- `forecast 4/4/5` prints each month's overhauls, costs and hours, if wheels and brakes are
  overhauled from grade 4 and bodies from grade 5, whenever a wagon comes home.
- `compare` lists every such policy by its expected cost, and recommends the cheapest that fits the
  workshop in every month. Here the cheapest, 3/3/4, doesn't fit, so it recommends 3/4/4.

Each command has `--help`. The exit code is 1 for data that's refused, 2 for a wrong command line or
an unreadable file, and 3 if no policy fits.

## Files

All are CSV with a header. Rows and columns may be in any order, and other columns are ignored.

| Option | Columns | |
|-|-|-|
| `--inspections` | wagon, date, wheels, brakes, body | Dates are like 2026-03-31. A grade may be blank. |
| `--repairs` | wagon, date, part | A row for each part: wheels, brakes or body. |
| `--leases` | wagon, lease_end | |
| `--prices` | part, grade, overhaul_cost, overhaul_hours, monthly_cost, handback_cost | A row for each part and grade: what it takes to overhaul, to run for a month, and to hand back at that grade. |
| `--capacity` | month, hours | Months are like 2027-01. A row holds until the next one. |

| A pair is excluded as | If |
|-|-|
| same_day | both inspections have the same date |
| repair_between | a repair came between them |
| repair_order_unknown | a repair has the date of one of them, and `--same-day` doesn't say which came first |
| conflicting_grades | another inspection on one of those dates has other grades |
| missing_grade | a grade is blank |
| improved_without_repair | a part got better, though no repair is recorded |
| gap_too_long | they're more than `--max-gap` days apart, which is 3,650 unless you say |

NOTES.md has the model's assumptions.

## Speed

`slow/planning_run.sh` times 100,000 wagons with 1.4 million inspections. On four cores with AVX-512:

| Grades | `fit` | `compare` | `forecast` | Peak memory |
|-|-|-|-|-|
| 5 | 25 ms | 17 ms | 16 ms | 26 MB |
| 7 | 31 ms | 22 ms | 16 ms | 26 MB |
| 10 | 82 ms | 87 ms | 22 ms | 32 MB |

Files that have quotes, spaces around cells or text beyond ASCII take some 50 ms more. A pipe, or a
file with line breaks inside its cells, may be read whole on one core. Wear that's fast enough for
hundreds of moves in one gap needs whole matrices, which on ten grades can take a minute and 2 GB.

## How sure it is

**Proved**
- Given a wagon's inspections, each consecutive pair gets one verdict, and adds one to a tally. The
  verdict is that it's used, with its own grades and gap, exactly when nothing in the table of
  exclusions applies.
- No pair is used if a repair in the wagon's history may have come between its inspections.
- Given each policy's forecast cost and hours, the one that's chosen is within the capacity in every
  month, and no cheaper one is. One is chosen whenever any fits.

**Checked on every run:** an exponential is a mix of the powers of one sparse matrix of chances.
Neither that matrix nor any whole exponential has a negative cell, and each of their rows sums to
one within 1e-9. The sum of each row of a month's chances in a forecast is checked too. A fit usually
works out only the cells that its pairs need, so there the check is on the sparse matrix alone.

**Only tested:** reading the files, gathering each wagon's records in order of date, spotting
conflicting grades, which reason a pair is given, packing the used pairs and adding up the wagons'
tallies, what's printed, and all of the floating-point work. The quick reader, the vector product,
the exponentials and the forecast are compared with plain versions, and the fit has to recover the
rates of a simulated fleet.
