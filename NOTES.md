# Notes

## Open questions about the spec
- **Does a repair between inspections mean that the part had failed?** A repair has no grade, so
  it's taken to say nothing, and its pair is excluded. If parts are mostly repaired when they fail
  on the road, the rate into the worst grade comes out near zero. The forecast then leaves out those
  repairs, and running a part to failure looks cheap. Counting them would need the grade in the file
  of repairs, or a rule that it was the worst.
- **Which came first, when a repair and an inspection have the same date?** The records don't say.
  Unless `--same-day` does, the pairs on both sides of that inspection are excluded. That never
  mistakes a repair for wear, but it drops the wagons that came home worst, so `fit` warns of it.
- **How many grades are there?** The spec doesn't say, so the user gives the worst with `--grades`.
  Grade 1 is as new. Scales stop at 10 grades, where each matrix already has a million cells.
  All three parts share the scale, so a part that only passes or fails skips the grades between.
- **Is capacity held against average demand, or a bad month's?** It's held against the expected
  hours of each month. A firm that wants a margin has to take it off the capacity that it gives.
- **What does a repair restore?** The part that it names, to grade 1.
- **How long is an open-ended lease?** The user has to say. A lease that runs for more than 100
  years from `--from`, such as one to 9999-12-31, stops the command. An earlier stand-in, such as
  2099-12-31, is taken at its word.

## Rules that must always hold
1. Each pair of consecutive inspections of a wagon is used once, or excluded with a reason.
2. A recorded repair is never mistaken for wear.
3. Transition chances are never negative, and those from one state sum to one, within 1e-9.
4. A policy that exceeds the workshop's capacity in any month is never recommended.
5. If any policy fits the workshop, the cheapest one that fits is recommended.
6. No leased wagon drops out of a forecast before its lease ends.

## Other rules
Records
- Wagon ids are compared exactly, apart from spaces around them. Repairs for a wagon that has no
  inspections get a warning, since the id may be misspelled.
- A row that can't be read stops the command. It's never skipped.

Fitting
- Parts wear one grade at a time, at rates that depend on the three grades and not on age.
- A seldom seen state's rate leans on the part's average at that grade, and that leans on the
  fleet's. So a grade with "no evidence" still has a rate, which is a guess.
- No fitted rate is above a move a day, since the records are dated by the day. So wagons take
  about a day to pass through a grade that inspectors never give. `fit` warns of a grade that lasts
  under two days on average.
- Wear that leads to a repair between inspections is never seen, so it's understated if that's common.
- The fit is refused if no used pair shows wear, or if one pair's chance is below 1e-250.
- If the rates haven't settled after 2,000 rounds, they're printed with a warning.
- A file of rates can have none above a million a year.

Forecasting
- Records from the `--from` month on are ignored, so a past forecast can be tried.
- A wagon starts from its last inspection of all three parts, with later repairs and grades applied
  to just their own parts. A leased wagon with no such inspection stops the command.
- If one day's records leave doubt about a grade, the worse one is taken.
- A wagon is on lease for all of the month in which its lease ends, and is handed back after it.
- Every month is a twelfth of a year. The wagons wear, and then a share of them come home: the
  month's length over the leased wagons' mean gap between inspections, or all if that's above one.
- A part is only overhauled at home, even at the worst grade, and that takes no time out of service.
  Every policy overhauls a part by the worst grade.
- A month's running cost goes by the grades after its wear, and before its overhauls.
- Costs aren't discounted, and each month's are rounded to the cent. Hours are rounded up to a
  hundredth, and those are what's held against capacity. An excess of under one part in 1e10 is taken
  for a float's error, and isn't rounded up. Spare hours don't carry over.
- Of two policies that cost the same, the one that overhauls later is preferred: wheels first, then
  brakes, then bodies.
