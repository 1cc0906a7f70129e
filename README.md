# wagons

Learns how freight wagons deteriorate from irregular inspections, forecasts the workshop's demand,
recommends the grades at which to overhaul them before their leases end, and says which to call home.

A wagon's state is its three grades, written wheels/brakes/body, as in 2/1/1. Grade 1 is as new.
Each state has its own rate of wear for each part, so the fit can find that bad brakes wear the
wheels. The chances over each gap between inspections are a matrix exponential of those rates.

## Try it

    stet build
    mkdir -p tmp/demo && cd tmp/demo
    ../../demo/simulate.sh 150 5    # makes up the records of 150 wagons, graded from 1 to 5

    records="--inspections inspections.csv --repairs repairs.csv --same-day inspection-first"
    ../main fit $records --grades 5 > rates.csv
    ../main pairs $records --grades 5 > pairs.csv
    ../main chances --rates rates.csv --start 2/1/1 --days 365

    plan="$records --rates rates.csv --leases leases.csv --from 2027-01 --visit-cost 300"
    plan="$plan --visit-hours 2 --prices ../../demo/prices.csv --capacity ../../demo/capacity.csv"
    ../main forecast 4/4/5 $plan
    ../main compare $plan
    ../main calls 3/4/4 $plan --call-cost 200 > calls.csv
    ../main forecast 3/4/4 $plan --call-cost 200 --calls calls.csv

- `fit` prints the rates, and on standard error, how much evidence it had for them.
- `pairs` lists each pair of consecutive inspections as used, or with the reason that it's excluded.
- `chances` prints the chance of each state after some days with no repair.
- `forecast 4/4/5` prints each month's overhauls, costs and hours, if wheels and brakes are
  overhauled from grade 4 and bodies from grade 5, whenever a wagon comes home.
- `compare` lists every such policy by its expected cost, and recommends the cheapest that fits the
  workshop in every month. Here the cheapest, 3/3/4, doesn't fit, so it recommends 3/4/4.
- `calls 3/4/4` lists wagons to call home, and when, to use the workshop's idle hours. Here 95 calls
  save about 39,000. `forecast --calls` shows the months with that list, which you may edit first.

Each command has `--help`. The exit code is 1 for data that's refused, 2 for a wrong command line or
an unreadable file, and 3 if no policy fits, or the one that `calls` is given doesn't, with no calls
or with the agreed ones.

## Files

All are CSV with a header. Rows and columns may be in any order, and other columns are ignored.

A second `--inspections`, `--repairs`, `--leases`, `--calls` or `--agreed` is refused with exit code 2,
even if it has the same path, so put the rows in one file. If any other option is repeated, the last
one wins.

| Option | Columns | |
|-|-|-|
| `--inspections` | wagon, date, wheels, brakes, body | Dates are like 2026-03-31. A grade may be blank. |
| `--repairs` | wagon, date, part | A row for each part: wheels, brakes or body. |
| `--leases` | wagon, lease_end | A lease has to end within 100 years of `--from`. |
| `--prices` | part, grade, overhaul_cost, overhaul_hours, monthly_cost, handback_cost | A row for each part and grade: what it takes to overhaul, to run for a month, and to hand back at that grade. |
| `--capacity` | month, hours | Months are like 2027-01. A row holds until the next one. |
| `--calls` | wagon, month | At most one row for a wagon, in a month of its lease from `--from` on. It may have no rows. |
| `--agreed` | wagon, month | The same, and each call has to be in the first `--within` months. |

| A pair is excluded as | If |
|-|-|
| same_day | both inspections have the same date |
| repair_between | a repair came between them |
| repair_order_unknown | a repair has the date of one of them, and `--same-day` doesn't say which came first |
| conflicting_grades | another inspection on one of those dates has other grades, and neither is a leaving row |
| missing_grade | a grade is blank |
| improved_without_repair | a part got better, though no repair is recorded |
| gap_too_long | they're more than `--max-gap` days apart, which is 3,650 unless you say |

### Leaving rows

A wagon may be graded twice in one day: as it arrives, and as it leaves the workshop. With
`--same-day inspection-first`, a *leaving row* gives grade 1 to every part of its wagon that's repaired
on its date, when another row of that wagon and date gives one of those parts a worse grade. Its other
grades don't matter. It conflicts with no row, and in the pairs it follows that date's other rows,
wherever it is in the file. So adding leaving rows changes no rate.

Any other second row with other grades still conflicts, and the wear that led up to it is left out.
That makes the rates too slow, and the only sign is `fit`'s count of conflicting_grades. It happens if:

- `--same-day` is anything else, or the repair is missing or has another date
- the second row leaves a repaired part blank, or gives it a grade above 1
- the first row gives every repaired part grade 1, or leaves it blank

A forecast doesn't tell leaving rows from others, so a part that wasn't repaired starts from the worst
of that day's grades. A row that's dated the day after the repair counts as another return home.

## How often wagons come home

Unless you give `--return-days`, that's worked out from the leased wagons' inspections before `--from`.
Each wagon has the gaps that have ended, and an *open gap* from its last inspection to the latest one
of any wagon, on lease or not. The mean is the days of all of those over the number that have ended.
`--max-gap` leaves out longer gaps of both kinds, and with no ended gap you have to give
`--return-days`. The demo's wagons come home about every 180 days. Its records give 177, and those of
2026 alone give 187.

- It takes a wagon to be as likely to come home on one day as on any other. If yours keep to a
  timetable, short records make them seem to come home too seldom.
- Every date with an inspection counts as a return, even a second one in the same stay, and a return
  with no inspection isn't counted.
- A wagon that's no longer inspected lengthens the mean, until its open gap is over `--max-gap`. So
  does one inspection that's dated long after the rest. A low `--max-gap` shortens it.

## Old records

Between its last record and `--from`, a wagon wears but is never overhauled, so old files overstate the
work that's due. If the inspections' latest date before `--from` is more than 31 days before that
month's first day, `forecast`, `compare` and `calls` warn of it on standard error:

    warning: the inspections end on 2026-09-29, 94 days before 2027-01. The forecast knows of none since.

The repairs get a like line, second. The warning changes no figure or exit code, so the forecast may
still be too high. It only goes by each file's latest date:

- Any wagon's row counts, so one recent row hides a file that's otherwise old, or lacks a depot.
- A file with no date before `--from`, such as an empty file of repairs, gets no line.
- A small fleet that really had no repair for a month gets the warning too.

## Calling wagons home

A call makes one wagon certain to come home in one month, where the policy applies as usual. It costs
`--call-cost`, even if nothing is overhauled. `calls` prints a row for each:

    wagon,month,wheels,brakes,body,hours,saving
    W000029,2027-02,0.71,0.75,0.21,26.87,2523.59

Each part has the chance that it's overhauled at that call, and the hours are all that the wagon is
expected to need that month. The saving is its expected cost through handback without the call, less
that with it, the call's cost included.

- A wagon may be called once, in any of the first `--within` months in which it's on lease. That's
  12 unless you say, and at most 24.
- The calls that save at least 0.01 are gone through once, from the largest saving. Ties go to the
  earlier month, and then to the id that `pairs` lists first.
- A call is taken if its wagon has none yet, and every month of the forecast still fits the
  workshop. It changes later months' hours too, up or down.

So the list needn't be the best possible: one large call may keep out two that would save more
together. A list that you give `forecast` needn't save anything, or fit.

### Planning again

Once some calls are agreed with customers, give them to `calls` with `--agreed`, and it plans the
others around them. This keeps the demo's 25 calls through April, when the workshop finds ten more
hours a month through July:

    awk -F, 'NR == 1 || $2 <= "2027-04"' calls.csv > agreed.csv
    printf 'month,hours\n2027-01,270\n2027-08,140\n2027-09,260\n' > more.csv
    ../main calls 3/4/4 $plan --call-cost 200 --capacity more.csv --agreed agreed.csv > again.csv

- The agreed calls are taken first, in the order that `pairs` lists their ids, so they come first in
  their month. The other wagons' calls are then gone through as above.
- An agreed call is printed and counted like any other, but needn't save anything. A loss has a minus
  sign, and its row is quoted: `"C","2027-02","0.01","0.01","0.00","0.20","-37.60"`.
- If the agreed calls overload the workshop, and no single other call makes all the room that they
  need, there's no list. `calls` names the first such month, and exits with 3. The policy still has
  to fit with no calls, too.

Part of a list may not fit by itself, since earlier calls take work out of later months. The demo's
June calls need 307.19 of 260.00 hours without those before them, so keep the earlier ones too.

## Unseen repairs

NOTES.md has the model's assumptions. The one that matters most is that the fit only learns from
wear that an inspection saw. A repair gives no grade, so if parts fail on the road and are repaired
there, they seem to last longer than they do. `fit` warns of that on standard error:

    warning: unseen repairs to wheels: 329 of 2036. Wear that no inspection saw is left out, so forecasts may be too low.

- A row of repairs is counted if it's dated from its wagon's first inspection to its last, both
  included. A repeated row counts again.
- It's seen if an inspection of that wagon gave that part a grade, any grade, 1 to 14 days before
  it. One on the repair's own date will do too, unless `--same-day` is `repair-first`. A blank grade
  sees nothing, and it doesn't matter whether the inspection's pairs are used.
- A part gets a line if more than one in twenty of its counted repairs were unseen, even if the fit
  is then refused.

The warning corrects nothing: the rates, and the forecasts made from them, still leave that wear
out. And it only goes by dates, so a firm that dates its repairs more than 14 days after the
inspection that called for them gets it too.

## Speed

`slow/planning_run.sh` times 100,000 wagons with 1.4 million inspections. On four cores with AVX-512:

| Grades | `fit` | `compare` | `forecast` | Peak memory |
|-|-|-|-|-|
| 5 | 25 ms | 17 ms | 16 ms | 26 MB |
| 7 | 31 ms | 22 ms | 16 ms | 26 MB |
| 10 | 82 ms | 87 ms | 22 ms | 32 MB |

Those were timed before a fit checked its chances in every round, which adds about 5% on ten grades.
Files that have quotes, spaces around cells or text beyond ASCII take some 50 ms more. A pipe, or a
file with line breaks inside its cells, may be read whole on one core. Wear that's fast enough for
hundreds of moves in one gap needs whole matrices. So does a grade that inspectors seldom or never
give, since wagons seem to rush through it. On ten grades, `fit` then takes a minute or two and 2 GB,
and on odd records, such as many mistyped grades, it can take over ten. Planning is in the last table.

Calls need every wagon's own chances, which takes longer. These were timed by hand on 100,000 wagons,
with `--within 24` and a call for nearly every wagon:

| Grades | Leases | `calls` | `forecast --calls` | Peak memory |
|-|-|-|-|-|
| 5 | up to 5 years | 0.5 s | 0.2 s | 220 MB |
| 5 | 100 years | 2.3 s | 0.3 s | 300 MB |
| 10 | up to 5 years | 1.7 s | 0.7 s | 1.1 GB |
| 10 | 100 years | 19 s | 1 s | 1.8 GB |

With a whole list given back as `--agreed`, five grades take 0.5 s, or 6 s with 100-year leases.

These were timed by hand on 100,000 wagons and ten grades, with brakes that only pass or fail. `compare`
took about 1 GB with leases of up to five years, and `calls` 2 GB.

| Ungraded since 2024 | Leases | `compare` | `calls` |
|-|-|-|-|
| nothing | up to 5 years | 1.1 s | 3 s |
| bodies | up to 5 years | 1.5 s | 4 s |
| bodies | 100 years | 8 s | 19 s |
| bodies and brakes | up to 5 years | 7 s | 18 s |

Repairs that are dated after their inspections, and not on the same day, about double the second row.

## How sure it is

The proofs start once the files have been read, and stop before anything is printed. They don't rule
out a panic or a needless refusal. Nor do they show that a rate, a cost or a count of hours is right:
they take those figures as the program works them out. The numbers are NOTES.md's rules.

**Proved**
- *Wagons (1, 2, 6, 7).* In `fit`, `forecast`, `compare` and `calls`, each id in the inspections,
  repairs and leases is one wagon, with all of its own rows and no others. Its inspections are in
  order of date, with a date's leaving rows last. One counts as conflicting just when another on
  that date has other grades, and neither is a leaving row.
- *Pairs (1).* `fit` counts each pair of consecutive inspections once. It's excluded for the first
  reason in the table that applies, or else used, with its own grades and days. `pairs` gives the
  same verdicts on the same records. Handing the used pairs on to the fit's arithmetic isn't proved.
- *Repairs (2).* No pair is used if a repair to that wagon may have come between its inspections.
- *Unseen repairs (7).* `fit` counts each part's repairs, and the unseen ones, as "Unseen repairs"
  says, whatever the order of the rows. It makes a warning with those two counts just when more than
  one in twenty were unseen.
- *Advice (4, 5).* `compare` considers every policy, and recommends one whenever any fits. That one's
  expected hours are within the capacity in every month, and no cheaper policy's are. A month's
  capacity is that of the latest row that isn't after it.
- *Bills (4, 5).* A policy has exactly the same monthly hours and total cost in `compare` as in its
  own `forecast`.
- *Leases (6).* A forecast runs until the last lease ends, and each month counts as many wagons as
  are still on lease. There's no forecast if a leased wagon has no inspection of all three parts
  before the start, or if it would be longer than 100 years.
- *Calls (6, 9).* `calls` considers each wagon on lease once, with its own lease. It calls no wagon
  twice, after its lease or past `--within`. Each call saves at least 0.01, unless it was agreed.
- *Agreed calls (10).* Once an agreed call has been matched to its wagon and month, any list has that
  call, and no other for the wagon. The matching is only tested.
- *Your own lists.* No call from `--calls` or `--agreed` is used outside its wagon's lease, and none
  from `--agreed` past `--within`. That such a row is refused, and not just skipped, is only tested.

**Checked on every run (3, 6, 8).** If one of these fails, the command panics instead of printing its
result. Chances pass if none is negative and they sum to one within 1e-9.

| What's made | What's checked |
|-|-|
| The sparse matrix for one tick, and any whole exponential | Every row. |
| The chances of each number of ticks in a forecast | Every list of them. |
| A fit's chances, in every round | The row of each starting state, over the longest gap. The cells that the fit doesn't need count as one lump. Shorter gaps are mixed from the same terms, none of which may be negative, and aren't summed again. |
| A fit's time and moves by state, in every round that uses the series | They add up to the used pairs' days and moves, within one part in 1e9. |
| A wagon's chances between its latest records | The row, after every stretch. |
| The chances at a forecast's start | The wagons that leave in one month are worn together, so it's their total: no state's is negative, and they add up to the number of wagons, within about one part in 1e9. So do those of all that are on lease in each month. |
| A month's chances | The sum of every row. They're mixed from checked ticks, so their signs aren't checked again. |
| A forecast with calls | Each wagon's chances at the start. In every month, the wagons that have been called and those that haven't add up to the number on lease, and so do their chances at the start. |
| A list from `calls`, agreed calls included | It's put through the code of `forecast --calls`, and every month has to fit. It's proved that no list is chosen without passing. If a float's error tips a month over, the list is first chosen again with up to one part in 1e9 of the hours held back. If it's the agreed calls that don't fit, `calls` exits with 3 and doesn't panic. That the printed list reads back the same is only tested. |

**Only tested**
- Reading the files, refusing a second file or a repeated lease, month or call, and all that's
  printed, warnings included.
- How `pairs` gathers each wagon's rows, and how the used pairs reach the fit's arithmetic.
- That adding leaving rows changes no rate.
- Which condition a leased wagon starts in, and how often wagons come home.
- That the rates, chances, costs, hours and savings have the right values.
- That `calls` takes every call that its rule allows, in the right order, and only refuses agreed
  calls if they don't fit.

The quick reader, the vector product, the exponentials and the forecast are compared with plain
versions, and the fit has to recover the rates of a simulated fleet. On generated files, `fit` has
to count what `pairs` lists and warn of the unseen repairs that a plain count finds, and `compare`
has to pick the cheapest `forecast` that fits. The choice of calls is compared with a plain forecast
of every trial, with agreed calls and without, and a printed list has to fit in `forecast` and save
what it says. On simulated fleets, the mean days between returns have to be near the true mean, even
from short records.
