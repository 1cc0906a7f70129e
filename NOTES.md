# Notes

## Open questions about the spec
None.

## Rules that must always hold
1. Each pair of consecutive inspections of a wagon is used once, or excluded with a reason.
2. A recorded repair is never mistaken for wear.
3. Transition chances are never negative, and those from one state sum to one, within 1e-9.
4. If any policy fits the workshop in every month, the cheapest one that does is recommended. One that
   exceeds the capacity in any month never is.
5. Called home or not, no leased wagon drops out of a forecast before its lease ends, or is counted
   twice.
6. `fit` warns of a part just when more than one in twenty of its counted repairs were unseen, with
   the right counts, whatever the order of the rows.
7. The calls that `calls` lists never overload the workshop: given them, `forecast` shows every month
   as fitting.
8. A list that `calls` prints has every agreed call in its agreed month, and calls no wagon twice or
   outside its lease. Only an agreed call may save nothing, or lose.
9. With `--same-day inspection-first`, adding leaving rows changes no fitted rate.
10. No file of inspections, repairs, leases or calls that's named is silently dropped.

## Other rules
These are the ones that neither SPEC.md nor README.md gives.

Records
- Wagon ids are compared exactly, apart from spaces around them.
- A row that can't be read stops the command. It's never skipped.
- One wagon's leaving rows of one date keep the order that they have in the file, and so do its other
  rows of that date.

Warnings
- `fit` and the plans warn of repairs whose order is unknown, for want of `--same-day`.
- The warnings about records change no exit code, and are printed even if the command is then refused.
  Repairs with no inspections come first, then `fit`'s counts of pairs, and then repairs whose order is
  unknown. Last, `fit` has the unseen repairs to wheels, brakes and body, and a plan has the old
  inspections and the old repairs.
- `fit` warns of a grade that lasts under two days on average.

Fitting
- A seldom seen state's rate leans on the part's average at that grade, and that leans on the
  fleet's. So a grade with "no evidence" still has a rate, which is a guess.
- No fitted rate is above a move a day, since the records are dated by the day. So wagons take
  about a day to pass through a grade that inspectors never give.
- The fit is refused if no used pair shows wear, or if one pair's chance is below 1e-250.
- If the rates haven't settled after 2,000 rounds, they're printed with a warning.
- A file of rates can have none above a million a year.

Forecasting
- A wagon starts from its last inspection of all three parts, with later repairs and grades applied
  to just their own parts. If one day's records leave doubt about a grade, the worse one is taken,
  whether or not one of them is a leaving row.
- A wagon is on lease for all of the month in which its lease ends, and is handed back after it.
- Every month is a twelfth of a year. The wagons wear, and then a share of them come home: the month's
  length over the mean days between returns, or all if that's above one. In a call's month, its wagon
  comes home at that point for certain, and in its other months as usual.
- For that mean, an inspection starts and ends gaps even if its grades are blank. Rows of one date make
  no gap.
- A part is only overhauled at home, even at the worst grade, and that takes no time out of service.
  Every policy overhauls a part by the worst grade.
- A month's running cost goes by the grades after its wear, and before its overhauls.
- Costs aren't discounted, and each month's are rounded to the cent. Hours are rounded up to a
  hundredth, and those are what's held against capacity. An excess of under one part in 1e10 is taken
  for a float's error, and isn't rounded up. Spare hours don't carry over.
- Of two policies that cost the same, the one that overhauls later is preferred: wheels first, then
  brakes, then bodies.

Calls home
- A call's cost goes in its month's overhauls. It only counts as a visit so far as something is
  overhauled.
- A saving is worked out from unrounded costs, and rounded to the cent once. So a list's savings may
  add up to a few cents more or less than the difference between the two forecasts.
- `calls` marks an id that a spreadsheet would run, such as =A, with a ', as `pairs` does. A list of
  calls is read with those marks taken off, unless only the marked id is on lease.
- If a float's error tips a month over its capacity, rule 7 comes first. The list is chosen again with
  up to one part in 1e9 of the hours held back, so a call may be left out.
