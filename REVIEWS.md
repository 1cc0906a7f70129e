# Reviews

## 2027-01-09, at cf48f3e

One bug, of speed. I found no wrong answer and no panic.

### Bug: `compare` takes four minutes, and `calls` eight, if a pass-or-fail part meets blank grades
**Input.** 100,000 wagons on ten grades. Their brakes only pass or fail, which NOTES.md allows, and
their bodies haven't been graded since 2024, which README.md allows. After `stet build`, in tmp/demo:

    ../../demo/simulate.sh 100000 10
    awk -F, -v OFS=, 'NR > 1 { $4 = $4 >= 8 ? 10 : 1 } 1' inspections.csv > pass_fail.csv
    awk -F, -v OFS=, 'NR > 1 && n[$1]++ && $2 >= "2024" { $5 = "" } 1' pass_fail.csv > blank.csv
    printf 'month,hours\n2027-01,1000000\n' > capacity.csv
    awk -v OFS=, 'BEGIN {
      print "part,grade,overhaul_cost,overhaul_hours,monthly_cost,handback_cost"
      split("wheels brakes body", part)
      for (p = 1; p <= 3; p++) for (g = 1; g <= 10; g++)
        print part[p], g, (g > 1) * (500 + 100 * g), (g > 1) * g, 5 * (g - 1)^2, 100 * (g - 1)
    }' > prices.csv

    records="--inspections blank.csv --repairs repairs.csv --same-day inspection-first"
    ../main fit $records --grades 10 > rates.csv    # 85 s, which NOTES.md accepts
    plan="$records --rates rates.csv --leases leases.csv --from 2027-01"
    plan="$plan --prices prices.csv --capacity capacity.csv"
    time ../main compare $plan
    time ../main calls 4/4/4 $plan

**The right answer** comes in seconds. README.md says that `compare` takes four seconds on this many
wagons with ten grades, some of them never given. NOTES.md only accepts a slow *fit*. Either cause
alone is quick: `compare` takes 4.4 s on pass_fail.csv, and 3.4 s on blank.csv with rates fitted to
inspections.csv.

**What it did.** `compare` took 229 s and `calls` 500 s, each on one of the four cores, with no
warning. Milder cases, with the same brakes:

| Records | Time |
|-|-|
| Half of the bodies' grades are blank, at random | `compare` 35 s, `calls` 66 s |
| None more are blank, and wagons come home every 428 days | `forecast` 9 s, but 36 s with a list of one call |

### Gaps for the owner to decide
README.md or NOTES.md names most of these, so they aren't counted as bugs. The figures are from
README.md's demo, where `compare` recommends 3/4/4 at 950,299.31.

1. **Only `fit` warns of rates that are too slow.** Drop the inspections that share a repair's date,
   and fit again. `fit` warns of unseen repairs, but `compare` then recommends 3/3/4 at 680,954.35
   with no warning. On the full records that policy needs 305.86 of January's 260.00 hours. Rates
   fitted without `--same-day` likewise give 693,041.98. Should the warning travel with the rates?
2. **A second inspection in one stay counts as another return home.** Add a check on the day after
   each repair, and keep the rates. Wagons now come home every 149 days instead of 166, and the
   advice becomes 4/3/4 at 984,846.03. `--return-days` gets around it, if the user notices.
3. **Agreed calls can be refused though a list that has them fits.** These are NOTES.md's two open
   questions. June's calls alone exit with 3, though calls.csv has them all and fits. So does all of
   calls.csv if July has 100 hours, though `forecast --calls` shows that every month fits.
4. **`calls` fills the workshop to its expected hours.** January to June are each at 258.82 or more of
   260.00, so a month that's a little worse than expected overruns. Should there be a margin?
5. **Planning again ignores this month's records.** An inspection at 5/5/5 on 2027-01-08 changes
   nothing with `--from 2027-01`, and nothing says that it was left out.
6. **A misspelled id in the inspections gets no warning,** as one in the repairs does. A row for
   w000029 at 5/5/5 only adds "Left out: 1 wagon not on lease", as any past lease would.
7. **A stand-in lease end is taken at its word.** One lease to 2099-12-31 raises the cost to
   1,068,179.95.
8. **A file that's cut short may still be read.** Without its last two bytes, the inspections end in
   a blank grade, and the capacity in 26 hours instead of 260.

### What I tried
- 4,000 random small fleets against a separate model in Python: `forecast`'s hours and cost, the
  months and savings that `calls --agreed` lists or its refusal, and the list read back by both.
  They had rates from 0 to a million a year, blank and conflicting grades, repairs on an inspection's
  date, months that were exactly full, shuffled rows and columns, and ids with quotes, commas, line
  breaks and formulas. All agreed.
- 1,600 random fits on 2 to 7 grades, with noise and skipped grades. Each that had any wear settled,
  and the counts matched `pairs`. On 2 and 3 grades, the log-likelihood matched my own.
- Odd line endings, a byte-order mark, a row inside a quoted note, the same inspections twice, links,
  pipes, a full disk, and the extremes of the costs, hours, days and months.
- 100,000 wagons on five and ten grades, with and without a part that only passes or fails.
- I didn't try a file that's replaced while it's being read.
