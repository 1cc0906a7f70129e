# wagons

This command is for a firm that leases out freight wagons. It learns how fast they wear from the
inspections that they get whenever they happen to come home. It then forecasts the workshop's demand,
and recommends the grades at which to overhaul them before their leases end.

A wagon has three parts, and its condition is their grades, written wheels/brakes/body, as in 2/1/1.
Grade 1 is as new, and a repair restores its own part to that. Parts wear one grade at a time, at
rates that depend on all three grades and not on age, so the fit can find that bad brakes wear the
wheels. A *policy* is written in the same way. Under 3/4/4, a wagon that comes home has its wheels
overhauled from grade 3, and its brakes and its body from grade 4.

## Choosing a policy

Start in the project's top folder. These commands build the program, and make up the records of 150
wagons that are graded from 1 to 5.

```sh
stet build
mkdir -p tmp/demo && cd tmp/demo
../../demo/simulate.sh 150 5
```

First, `fit` learns the rates of wear from the inspections and the repairs. This firm inspects a wagon
before it repairs it, which is what `--same-day` says.

```sh
records="--inspections inspections.csv --repairs repairs.csv --same-day inspection-first"
../main fit $records --grades 5 > rates.csv
```

It also says how much evidence it had, on standard error.

```text
Pairs of inspections               count
used                                1783
excluded: repair_between             203
...
Part    grade   moves  wagon-years  years per move
wheels  1 to 2    167        324.9            1.95
```

Next, `compare` lists every policy by its expected cost until the leases end. It recommends the
cheapest one that fits the workshop in every month.

```sh
plan="$records --rates rates.csv --leases leases.csv --from 2027-01 --visit-cost 300"
plan="$plan --visit-hours 2 --prices ../../demo/prices.csv --capacity ../../demo/capacity.csv"
../main compare $plan
```

```text
On lease in 2027-01: 150 wagons, coming home every 177 days on average.

Policy       total   overhauls    running   handback  peak hours  fits
3/3/4    918303.96   561138.21  201254.25  155911.50      286.96  no: 2027-01 needs 286.96 of 260.00 hours
...
3/4/4    964599.84   546287.65  247541.39  170770.80      241.27  yes
...
Recommended: 3/4/4, at an expected cost of 964599.84.
```

Then `forecast` shows each month's overhauls, costs and hours under that policy.

```sh
../main forecast 3/4/4 $plan
```

```text
Month    wagons  visits  wheels  brakes  bodies  overhauls   running  handback   hours  capacity  fits
2027-01     150    15.2    11.7     4.7     1.9   38134.04  13686.10   4248.40  241.27    260.00  yes
2027-02     147    13.1    10.0     4.3     1.7   34092.08  12824.41   4344.53  214.17    260.00  yes
```

If the workshop has idle hours, `calls` lists wagons to call home early, and when. Here 95 calls save
about 39,000. You can edit the list, and give it to `forecast`.

```sh
../main calls 3/4/4 $plan --call-cost 200 > calls.csv
../main forecast 3/4/4 $plan --call-cost 200 --calls calls.csv
```

Two more commands help to explain a result. `pairs` lists each pair of consecutive inspections as used,
or with the reason that it's excluded. `chances` prints the chance of each condition after some days
with no repair.

```sh
../main pairs $records --grades 5 > pairs.csv
../main chances --rates rates.csv --start 2/1/1 --days 365
```

Each command has `--help`. The exit code is 1 for data that's refused, and 2 for a wrong command line
or an unreadable file. It's 3 if no policy fits, or if the one that `calls` is given doesn't.

## Limits

A *plan* here is any run of `forecast`, `compare` or `calls`.

**The rates can be too slow, and then the forecasts are too low.**
- The fit only learns from wear that an inspection saw. If parts fail on the road and are repaired
  there, they seem to last longer than they do. `fit` warns of such *unseen repairs*, but corrects
  nothing. It only goes by dates, so a firm that writes its repairs down late gets the warning too.
- If a wagon has two rows of one date with different grades, the wear that led up to them is left out,
  unless one is a *leaving row* (see "How the records are read"). The only sign is `fit`'s count
  of conflicting_grades.
- Only `fit` warns that the rates may be too slow, so a plan that's made from them says nothing.

**Some records are left out or misread with no warning.**
- A plan ignores records from the `--from` month on. That lets you try a past forecast, but it means
  that this month's inspections change nothing.
- An inspection under a misspelled id is taken for another wagon's, so a plan leaves it out as not on
  lease. Only repairs get a warning, if their wagon has no inspections.
- A file that's cut short may still be read. A last row of 260 hours can be read as 26.
- A stand-in for a lease's end, such as 2099-12-31, is taken at its word.

**Old records overstate the work that's due.** Between its last record and `--from`, a wagon wears but
is never overhauled. A plan warns if a file ends long before it starts, but the warning changes no
figure. One recent row hides a file that's otherwise old or lacks a depot, and a small fleet that
really had no repair for a month gets the warning too.

**The records can mislead about how often wagons come home.** If they do, give `--return-days`.
- A wagon is taken to be as likely to come home on one day as on any other. If yours keep to a
  timetable, short records make them seem to come home too seldom.
- Every date with an inspection counts as a return, even a second one in the same stay. A return with
  no inspection isn't counted.
- A wagon that's no longer inspected lengthens the mean, and so does one inspection that's dated long
  after the rest. A low `--max-gap` shortens it.

**The advice needs your judgment.**
- `compare` can recommend a grade that inspectors never give. The three parts share one scale, so a
  part that only passes or fails is taken to go quickly through the grades between.
- Capacity is held against each month's expected hours. If you want a margin, take it off the capacity.
- A list of calls needn't be the best possible, since one large call may keep out two that would save
  more together.
- Part of a list may not fit by itself, since earlier calls take work out of later months. The demo's
  June calls need 307.19 of 260.00 hours without those before them.

## Speed

These times are for 100,000 wagons with 1.4 million inspections, on four cores with AVX-512. Leases run
for up to five years, unless a row says otherwise. They were taken by hand in January 2027.

| Fleet | `fit` | `compare` | `forecast` | `calls --within 24` | Memory for `calls` |
|-|-|-|-|-|-|
| Five grades | 25 ms | 17 ms | 17 ms | 0.4 s | 210 MB |
| Five grades, with 100-year leases | 25 ms | 30 ms | 19 ms | 1.8 s | 300 MB |
| Ten grades | 75 ms | 75 ms | 20 ms | 1.2 s | 1.1 GB |
| Ten grades, with 100-year leases | 75 ms | 1.1 s | 32 ms | 14 s | 1.8 GB |

The first three commands need about 30 MB. `forecast --calls` takes under a second, and nearly as much
memory as `calls`. `pairs` takes half a second. Files are read more slowly if they're pipes, or if they
have quotes, spaces around cells or text beyond ASCII. `slow/planning_run.sh` times the first three.

Everything is slower if inspectors seldom or never give some grade, or if wear is very fast. With ten
grades and brakes that only pass or fail, `fit` takes about a minute and 2 GB. On odd records, such as
many mistyped grades, it has taken over ten minutes. In these plans for ten grades, `compare` needs
about 1 GB and `calls` about 2 GB.

| Fleet | `compare` | `calls` |
|-|-|-|
| The brakes only pass or fail. | 1 s | 2.6 s |
| The bodies also have no grades since 2024. | 1.6 s | 3.7 s |
| That fleet has 100-year leases. | 8 s | 19 s |
| It's the worst of the 21 rounds of `slow/skipped_grades.sh`. | 11 s | 25 s |

That's round 4, in which the wheels pass or fail, neither they nor the brakes have grades since 2024,
and repairs come after their inspections. Its `calls` took 92 s over all cores. The script's limit for
that is 120 s, which a slower machine can exceed: one has taken 140 s.

## What is proved, and what is only tested

The proofs start once the files have been read, and stop before anything is printed. They don't rule
out a panic or a needless refusal. Nor do they show that a rate, a cost or a count of hours is right:
they take those figures as the program works them out.

**These things are proved.**
- In `fit`, `forecast`, `compare` and `calls`, each id in the inspections, repairs and leases is one
  wagon, with all of its own rows and no others. Its inspections are in order of date, with a date's
  leaving rows last. One counts as conflicting just when another on that date has other grades, and
  neither is a leaving row.
- `fit` counts each pair of consecutive inspections once. It's excluded for the first reason in the
  table below that applies, or else used, with its own grades and days. `pairs` gives the same verdicts
  on the same records.
- No pair is used if a repair to that wagon may have come between its inspections.
- `fit` counts each part's repairs, and the unseen ones, by the rule below, whatever the order of the
  rows. It makes a warning with those two counts just when more than one in twenty were unseen.
- `compare` considers every policy, and recommends one whenever any fits. That one's expected hours are
  within the capacity in every month, and no cheaper policy's are. A month's capacity is that of the
  latest row that isn't after it.
- A policy has exactly the same monthly hours and total cost in `compare` as in its own `forecast`.
- A forecast runs until the last lease ends, and each month counts as many wagons as are still on
  lease. There's no forecast if a leased wagon has no inspection of all three parts before the start,
  or if it would be longer than 100 years.
- `calls` considers each wagon on lease once, with its own lease. It calls no wagon twice, after its
  lease or past `--within`. Each call saves at least 0.01, unless it was agreed.
- Once an agreed call has been matched to its wagon and month, any list has that call, and no other for
  the wagon.
- No call from `--calls` or `--agreed` is used outside its wagon's lease, and none from `--agreed` is
  used past `--within`.

**These things are checked on every run.** If one fails, the command panics instead of printing its
result. Chances pass if none is negative and they sum to one within 1e-9.
- Every row of a matrix of chances has to pass, and so does each list of weights by which a forecast
  mixes a matrix's powers. A month's chances are such a mixture, so only their sums are checked again.
- In every round of a fit, the chances from each starting condition have to pass over the longest gap.
  Those that the fit doesn't need count as one lump, and shorter gaps are mixed from the same terms
  without being summed again. Unless the wear is so fast that it needs whole matrices, the fit's time
  and moves also have to add up to the used pairs', within one part in 1e9.
- A wagon's chances have to pass after each stretch between its latest records.
- The wagons that leave in one month are worn up to the start together, so it's their total that's
  checked. None of its chances may be negative, and they have to add up to the number of wagons, within
  about one part in 1e9. The same goes for all that are on lease in each month.
- A forecast with calls also checks each wagon's own chances at the start. In every month, the wagons
  that have been called and those that haven't have to add up to the number on lease, and so do their
  chances at the start.
- Each list from `calls` is put through the code of `forecast --calls`, and every month has to fit. It's
  proved that no list is chosen without passing. If it's the agreed calls that don't fit, `calls` exits
  with 3 and doesn't panic.

**The rest is only tested.**
- Tests cover the reading of the files, and all that's printed, including the warnings. They check that
  a second file, a repeated lease, month or call, and a call that's out of range are refused. They also
  check that an agreed call is matched to its wagon, and that a printed list reads back the same.
- Tests cover how `pairs` gathers each wagon's rows, and how the used pairs reach the fit's arithmetic.
  On generated files, `fit` has to count what `pairs` lists, and adding leaving rows has to change no
  rate.
- Tests cover which condition a leased wagon starts in, and how often wagons come home. On simulated
  fleets, that has to be near the truth, even from short records.
- Tests cover the values of the rates, chances, costs, hours and savings. The quick code is compared
  with plain versions, and the fit has to recover the rates of a simulated fleet.
- Tests check that `calls` takes every call that its rule allows, in the right order, and only refuses
  agreed calls if they don't fit. They compare it with a plain forecast of every trial.

`stet prove --thorough` checks the proofs, and `stet test --thorough --scripts` runs the tests.

## The files

Every file is CSV with a header. Rows and columns may be in any order, and other columns are ignored.

| Option | Columns | Notes |
|-|-|-|
| `--inspections` | wagon, date, wheels, brakes, body | Dates are like 2026-03-31. Grades run from 1 to `--grades`, which may be from 2 to 10. A grade may be blank. |
| `--repairs` | wagon, date, part | Each part has its own row, and is wheels, brakes or body. |
| `--leases` | wagon, lease_end | A lease has to end within 100 years of `--from`. |
| `--prices` | part, grade, overhaul_cost, overhaul_hours, monthly_cost, handback_cost | Each part has a row for each grade. It says what it takes to overhaul the part, to run it for a month, and to hand it back. |
| `--capacity` | month, hours | Months are like 2027-01. A row holds until the next one. |
| `--calls` | wagon, month | A wagon may have one row, in a month of its lease from `--from` on. The file may have no rows, and its calls needn't save anything or fit. |
| `--agreed` | wagon, month | It's like `--calls`, but each call has to be in the first `--within` months. |

A second `--inspections`, `--repairs`, `--leases`, `--calls` or `--agreed` is refused with exit code 2,
even if it has the same path, so put the rows in one file. If any other option is repeated, the last
one wins.

## How the records are read

The fit learns from each pair of a wagon's consecutive inspections, unless one of these reasons applies.

| Reason | When it applies |
|-|-|
| same_day | Both inspections have the same date. |
| repair_between | A repair came between them. |
| repair_order_unknown | A repair has the date of one of them, and `--same-day` doesn't say which came first. |
| conflicting_grades | Another inspection on one of those dates has other grades, and neither is a leaving row. |
| missing_grade | A grade is blank. |
| improved_without_repair | A part got better, though no repair is recorded. |
| gap_too_long | They're more than `--max-gap` days apart, which is 3,650 unless you say. |

**A leaving row** grades a wagon again as it leaves the workshop, and only counts as one with
`--same-day inspection-first`. It gives grade 1 to every part that's repaired on its date, when another
row of that wagon and date gives one of those parts a worse grade. Its other grades don't matter. It
conflicts with no row, and follows that date's other rows wherever it is in the file, so it changes no
rate. A row isn't one if it leaves a repaired part blank, or if the repair has another date.

**A repair is unseen** unless an inspection of that wagon gave that part a grade 1 to 14 days before it.
One on the repair's own date will do too, unless `--same-day` is `repair-first`. Any grade will do but a
blank, and the inspection's pairs needn't be used. `fit` counts every row of repairs that's dated from
its wagon's first inspection to its last, both included, even if the row is repeated. It warns of a
part if more than one in twenty of those were unseen.

**The mean days between returns** come from the leased wagons' inspections before `--from`, unless you
give `--return-days`. Each wagon has the gaps that have ended, and an *open gap* from its last
inspection to the latest one of any wagon, on lease or not. The mean is the days of all of those over
the number that have ended. `--max-gap` leaves out longer gaps of both kinds, and with no ended gap you
have to give `--return-days`.

**Records are old** if the latest date before `--from` in the inspections, or in the repairs, is more
than 31 days before that month's first day. Any wagon's row counts. `forecast`, `compare` and `calls`
warn of each such file, but not of one that has no date before `--from`.

## How calls are chosen

A call makes one wagon certain to come home in one month, where the policy applies as usual. It costs
`--call-cost`, even if nothing is overhauled. The demo's calls.csv starts like this.

```text
wagon,month,wheels,brakes,body,hours,saving
W000126,2027-01,1.00,0.19,0.09,17.65,1766.06
```

Each part has the chance that it's overhauled at that call, and the hours are all that the wagon is
expected to need that month. The saving is its expected cost through handback without the call, less
that with it, including the call's own cost.

- A wagon may be called once, in any of the first `--within` months in which it's on lease. That's 12
  unless you say, and at most 24.
- The calls that save at least 0.01 are gone through once, from the largest saving. Ties go to the
  earlier month, and then to the id that `pairs` lists first.
- A call is taken if its wagon has none yet, and every month of the forecast then fits the workshop. It
  changes later months' hours too, up or down.

Once some calls are agreed with customers, give them with `--agreed`, and `calls` plans the others
around them. This keeps the demo's 25 calls through April, when the workshop finds ten more hours a
month through July.

```sh
awk -F, 'NR == 1 || $2 <= "2027-04"' calls.csv > agreed.csv
printf 'month,hours\n2027-01,270\n2027-08,140\n2027-09,260\n' > more.csv
../main calls 3/4/4 $plan --call-cost 200 --capacity more.csv --agreed agreed.csv > again.csv
```

- The agreed calls are taken first and all together, so one may make room for another. They come first
  in their month, in the order that `pairs` lists their ids.
- An agreed call is printed and counted like any other, but needn't save anything. A loss has a minus
  sign, and its row is quoted.
- If the agreed calls overload the workshop, and no single other call makes all the room that they
  need, there's no list. `calls` names the first such month, and exits with 3. It does the same if the
  policy doesn't fit with no calls, even if it would with the agreed ones.

NOTES.md has the rest of the model's rules, and AGENTS.md is a guide to the code.
