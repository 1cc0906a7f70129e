# Reviews

## 2027-01-09, at cf48f3e

One bug, of speed. I found no wrong answer and no panic.

### Bug: `compare` takes four minutes, and `calls` eight, if a pass-or-fail part meets blank grades
**Input.** 100,000 wagons on ten grades. Their brakes only pass or fail, which NOTES.md allows, and
their bodies haven't been graded since 2024, which README.md allows. After `stet build`, in tmp/demo:

    ../../demo/simulate.sh 100000 10
    awk -F, -v OFS=, 'NR > 1 { $4 = $4 >= 8 ? 10 : 1 } 1' inspections.csv > pass_fail.csv
    awk -F, -v OFS=, 'NR > 1 && n[$1]++ && $2 >= "2024" { $5 = "" } 1' pass_fail.csv > blank.csv
    printf 'month,hours\n2027-01,1000000\n' > capacity.csv
    awk -v OFS=, 'BEGIN {
      print "part,grade,overhaul_cost,overhaul_hours,monthly_cost,handback_cost"
      split("wheels brakes body", part)
      for (p = 1; p <= 3; p++) for (g = 1; g <= 10; g++)
        print part[p], g, (g > 1) * (500 + 100 * g), (g > 1) * g, 5 * (g - 1)^2, 100 * (g - 1)
    }' > prices.csv

    records="--inspections blank.csv --repairs repairs.csv --same-day inspection-first"
    ../main fit $records --grades 10 > rates.csv    # 85 s, which NOTES.md accepts
    plan="$records --rates rates.csv --leases leases.csv --from 2027-01"
    plan="$plan --prices prices.csv --capacity capacity.csv"
    time ../main compare $plan
    time ../main calls 4/4/4 $plan

**The right answer** comes in seconds. README.md says that `compare` takes four seconds on this many
wagons with ten grades, some of them never given. NOTES.md only accepts a slow *fit*. Either cause
alone is quick: `compare` takes 4.4 s on pass_fail.csv, and 3.4 s on blank.csv with rates fitted to
inspections.csv.

**What it did.** `compare` took 229 s and `calls` 500 s, each on one of the four cores, with no
warning. Milder cases, with the same brakes:

| Records | Time |
|-|-|
| Half of the bodies' grades are blank, at random | `compare` 35 s, `calls` 66 s |
| None more are blank, and wagons come home every 428 days | `forecast` 9 s, but 36 s with a list of one call |

### Gaps for the owner to decide
README.md or NOTES.md names most of these, so they aren't counted as bugs. The figures are from
README.md's demo, where `compare` recommends 3/4/4 at 950,299.31.

1. **Only `fit` warns of rates that are too slow.** Drop the inspections that share a repair's date,
   and fit again. `fit` warns of unseen repairs, but `compare` then recommends 3/3/4 at 680,954.35
   with no warning. On the full records that policy needs 305.86 of January's 260.00 hours. Rates
   fitted without `--same-day` likewise give 693,041.98. Should the warning travel with the rates?
2. **A second inspection in one stay counts as another return home.** Add a check on the day after
   each repair, and keep the rates. Wagons now come home every 149 days instead of 166, and the
   advice becomes 4/3/4 at 984,846.03. `--return-days` gets around it, if the user notices.
3. **Agreed calls can be refused though a list that has them fits.** These are NOTES.md's two open
   questions. June's calls alone exit with 3, though calls.csv has them all and fits. So does all of
   calls.csv if July has 100 hours, though `forecast --calls` shows that every month fits.
4. **`calls` fills the workshop to its expected hours.** January to June are each at 258.82 or more of
   260.00, so a month that's a little worse than expected overruns. Should there be a margin?
5. **Planning again ignores this month's records.** An inspection at 5/5/5 on 2027-01-08 changes
   nothing with `--from 2027-01`, and nothing says that it was left out.
6. **A misspelled id in the inspections gets no warning,** as one in the repairs does. A row for
   w000029 at 5/5/5 only adds "Left out: 1 wagon not on lease", as any past lease would.
7. **A stand-in lease end is taken at its word.** One lease to 2099-12-31 raises the cost to
   1,068,179.95.
8. **A file that's cut short may still be read.** Without its last two bytes, the inspections end in
   a blank grade, and the capacity in 26 hours instead of 260.

### What I tried
- 4,000 random small fleets against a separate model in Python: `forecast`'s hours and cost, the
  months and savings that `calls --agreed` lists or its refusal, and the list read back by both.
  They had rates from 0 to a million a year, blank and conflicting grades, repairs on an inspection's
  date, months that were exactly full, shuffled rows and columns, and ids with quotes, commas, line
  breaks and formulas. All agreed.
- 1,600 random fits on 2 to 7 grades, with noise and skipped grades. Each that had any wear settled,
  and the counts matched `pairs`. On 2 and 3 grades, the log-likelihood matched my own.
- Odd line endings, a byte-order mark, a row inside a quoted note, the same inspections twice, links,
  pipes, a full disk, and the extremes of the costs, hours, days and months.
- 100,000 wagons on five and ten grades, with and without a part that only passes or fails.
- I didn't try a file that's replaced while it's being read.

## 2027-01-09, second review, at e1abb6f

I looked where the review above didn't, and found no new bug: no wrong answer and no panic. The code
hasn't changed since, so its bug and its gaps still stand.

### More gaps for the owner to decide
Each follows from a rule in README.md or NOTES.md, or could fairly be wanted, so none is counted as a
bug. The figures are from README.md's demo, where `compare` recommends 3/4/4 at 950,299.31. The worst
comes first.

1. **Grading a wagon as it leaves the workshop makes the rates too slow, and nothing warns.** Add a
   second inspection on each repair's date, with the repaired parts at grade 1:

       awk -F, -v OFS=, 'NR == FNR { day[$1, $2]; fixed[$1, $2, $3]; next } { print }
         FNR > 1 && ($1, $2) in day {
           split("wheels brakes body", part, " ")
           for (p = 1; p <= 3; p++) if (($1, $2, part[p]) in fixed) $(p + 2) = 1
           print
         }' repairs.csv inspections.csv > both.csv

   The two rows conflict, so the pairs that end in a repair are excluded, and those show the worst
   wear. With `--same-day inspection-first`, `fit` counts 208 as conflicting_grades, but takes every
   repair as seen and prints no warning. Wheels then last 13.44 years at grade 4 instead of 1.56, and
   3/4/4 costs 693,041.98. `calls` lists 19 calls, which on the demo's own records and rates need
   311.78, 319.58 and 318.60 of 260.00 hours from January to March. The other two values of
   `--same-day` warn, but give the same rates. Should a repair explain the two rows, or `fit` warn?
2. **Short records make wagons seem to come home too often.** Only gaps that have ended are averaged,
   and a long one can't fit in a short file. Keep the rates, but only 2026's inspections and the 137
   leases that have a full one among them. Wagons then come home every 104 days instead of 168, and
   the advice is 4/4/4 instead of 3/3/4. On the full records, those cost 918,683.52 and 785,442.54.
   A larger fleet doesn't help: 89,611 wagons give 100 days instead of 169. `--return-days` gets
   around it, if the user notices.
3. **Nothing is overhauled between the last record and `--from`, and nothing says so.** Under 3/4/4,
   January 2028 needs 78.85 hours with `--from 2027-01`, but 373.84 with `--from 2028-01`, where the
   advice becomes 4/3/5. A stale export does the same. If the repairs stop at the end of 2025, the
   advice is 3/4/5 at 1,188,431.87. Should there be a warning when a file ends long before `--from`?
4. **If an option names two files, the first is dropped without a word.** Give `calls` February's
   agreed calls and then January's, as two `--agreed` files, with README.md's more.csv. It exits with
   0, and moves W000126 from its agreed February to March. Two `--repairs` files go the same way.
   README.md's own example gives `--capacity` twice, but doesn't say that the last one wins.
5. **`compare` can recommend a grade that inspectors never give.** Make the brakes pass or fail, with
   `$4 = $4 >= 4 ? 5 : 1`, and fit again. In so small a fleet, grades 2 to 4 last about eight days, so
   `fit` doesn't warn of them, and shows 139 moves out of each. The advice is "brakes from 4" at
   1,037,471.20, but all that the firm can do is 3/5/4, at 1,047,383.15.
6. **A slow fit can take well over README.md's two minutes,** and prints nothing after its counts of
   pairs until it ends. The worst took 341 rounds and 12 minutes, with two other fits running. That
   was an unlikely fleet: 5,000 wagons on ten grades, with one grade in twenty mistyped, and gaps of
   a day beside gaps of ten years. The simulated 100,000 wagons with as many mistyped take 2.5 s.

### What I tried
- 4,500 sets of files with stray quotes, control characters, bad UTF-8 or missing bytes, some at the
  cut between two pieces, and ids of up to 45 bytes. `fit` and `forecast` gave the same output, errors
  and exit code from a file as from a pipe.
- Inspections that were renamed over, rewritten in place, cut and rewritten, or added to while `fit`
  ran, 40 times each. It gave the old file's rates or stopped, and never mixed two files.
- 3,000 random fits on 2 to 10 grades, with mistyped grades, parts that never wear, and gaps from a
  day to ten years. None panicked or failed to settle. Seventeen took over 15 s, all on nine or ten
  grades. The rates were the same from shuffled rows on one core.
- `chances` against the exact formula for independent parts, on 150 sets of rates. All were within
  1e-12.
- A million wagons with 30-byte ids, through `fit`, `pairs`, `compare`, `calls`, `--agreed` and
  `forecast --calls`. The slowest was `pairs`, at 14 s and 2 GB. Also 1.4 million rows under one id.
- 100,000 wagons on ten grades with leases to 2099-12-31: `calls` took up to 32 s. With two parts that
  pass or fail, one such lease took `compare` from 7 s to 29 s.
- Amounts with commas, currency signs or exponents, a repeated column, one day's grades split over
  two rows, and the line numbers in `pairs` after blank lines and line breaks in cells.
