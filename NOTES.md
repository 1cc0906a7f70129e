# Notes

## Open questions about the spec
None.

## Rules that must always hold
1. Each pair of consecutive inspections of a wagon is used once, or excluded with a reason.
2. A recorded repair is never mistaken for wear.
3. Transition chances are never negative, and those from one state sum to one, within 1e-9.
4. A policy that exceeds the workshop's capacity in any month is never recommended.
5. If any policy fits the workshop, the cheapest one that fits is recommended.
6. Called home or not, no leased wagon drops out of a forecast before its lease ends, or is counted
   twice.
7. `fit` warns of a part just when more than one in twenty of its counted repairs were unseen, with
   the right counts, whatever the order of the rows.
8. The calls that `calls` lists never overload the workshop: given them, `forecast` shows every month
   as fitting.
9. `calls` calls no wagon twice or outside its lease, and picks no call for no saving. Only an agreed
   call may save nothing, or lose.
10. A list that `calls` prints has every agreed call, in its agreed month, and no second call for that
    wagon.
11. With `--same-day inspection-first`, adding leaving rows changes no fitted rate.
12. No file of inspections, repairs, leases or calls that's named is silently dropped.

## Other rules
Records
- Wagon ids are compared exactly, apart from spaces around them. Repairs for a wagon that has no
  inspections get a warning, since the id may be misspelled.
- A row that can't be read stops the command. It's never skipped.
- The three parts share one scale, of 2 to 10 grades, whose worst is given by `--grades`. So a part
  that only passes or fails skips the grades between. The slow fit that this causes is accepted.
- A repair restores its own part to grade 1. It gives no grade for the time before it, so its pair
  is excluded.
- A repair on an inspection's date has no known order unless `--same-day` gives one. Without that,
  the pairs on both sides of the inspection are excluded, and `fit` warns of it.
- Several leaving rows of one wagon and date keep the order that they have in the file, as its other
  rows do.

Fitting
- Parts wear one grade at a time, at rates that depend on the three grades and not on age.
- A seldom seen state's rate leans on the part's average at that grade, and that leans on the
  fleet's. So a grade with "no evidence" still has a rate, which is a guess.
- No fitted rate is above a move a day, since the records are dated by the day. So wagons take
  about a day to pass through a grade that inspectors never give. `fit` warns of a grade that lasts
  under two days on average.
- Each row of repairs is counted if it's dated from its wagon's first inspection to its last, both
  included. It's seen if an inspection of that wagon gave that part any grade 1 to 14 days before
  it, or on its own date unless `--same-day` is `repair-first`. That inspection's pairs needn't be
  used.
- Rule 7's warnings go in the order wheels, brakes, body, after the counts of pairs and any warning
  about `--same-day`. They're printed even if the fit is then refused, and they correct nothing.
- The fit is refused if no used pair shows wear, or if one pair's chance is below 1e-250.
- If the rates haven't settled after 2,000 rounds, they're printed with a warning.
- A file of rates can have none above a million a year.

Forecasting
- Records from the `--from` month on are ignored, so a past forecast can be tried.
- The warnings of old records follow those of stray and unordered repairs. They're printed even if the
  forecast is then refused.
- A wagon starts from its last inspection of all three parts, with later repairs and grades applied
  to just their own parts. A leased wagon with no such inspection stops the command.
- If one day's records leave doubt about a grade, the worse one is taken.
- A wagon is on lease for all of the month in which its lease ends, and is handed back after it.
- A lease that runs for more than 100 years from `--from`, such as one to 9999-12-31, is refused. Any
  shorter one, such as a stand-in of 2099-12-31, is taken at its word.
- Every month is a twelfth of a year. The wagons wear, and then a share of them come home: the
  month's length over the leased wagons' mean gap between inspections, or all if that's above one.
  That mean has the days of the open gaps too, but only counts the ended ones.
- An inspection starts and ends gaps even if its grades are blank. Rows of one date make no gap.
- A part is only overhauled at home, even at the worst grade, and that takes no time out of service.
  Every policy overhauls a part by the worst grade.
- A month's running cost goes by the grades after its wear, and before its overhauls.
- Capacity is held against each month's expected hours. A firm that wants a margin has to take it off
  the capacity that it gives.
- Costs aren't discounted, and each month's are rounded to the cent. Hours are rounded up to a
  hundredth, and those are what's held against capacity. An excess of under one part in 1e10 is taken
  for a float's error, and isn't rounded up. Spare hours don't carry over.
- Of two policies that cost the same, the one that overhauls later is preferred: wheels first, then
  brakes, then bodies.

Calls home
- A call makes one wagon certain to come home in one month, after that month's wear, in place of the
  usual share. In its other months it comes home as usual.
- A call's cost goes in its month's overhauls, even if nothing is overhauled. It only counts as a
  visit so far as something is.
- A saving is worked out from unrounded costs, and rounded to the cent once. So a list's savings may
  add up to a few cents more or less than the difference between the two forecasts.
- A call that doesn't fit when its turn comes isn't tried again, even if a later one makes room.
- The agreed calls are held against the capacity all together, so one may make room for another.
- If they overload the workshop, another call is still only taken if every month then fits. So there's
  a list if one call makes all the room that's needed, but none if that would take several. `calls`
  then exits with 3, and names the month.
- If the policy doesn't fit with no calls, `calls` exits with 3, even if it would with the agreed ones.
- `calls` marks an id that a spreadsheet would run, such as =A, with a ', as `pairs` does. A list of
  calls is read with those marks taken off, unless only the marked id is on lease.
- If a month is so close to its capacity that a float's error decides whether it fits, rule 8 comes
  first, and a call may be left out.
