# Notes

## Open questions about the spec
- **Which came first, when a repair and an inspection have the same date?** The records don't say.
  Unless `--same-day` does, the pairs on both sides of that inspection are excluded. That never
  mistakes a repair for wear, but it drops the wagons that came home worst, so `fit` warns of it.
- **How many grades are there?** The spec doesn't say, so the user gives the worst with `--grades`.
  Grade 1 is as new. Scales stop at 10 grades, where each matrix already has a million cells.
- **Is capacity held against average demand, or a bad month's?** It's held against the expected
  hours of each month. A firm that wants a margin has to take it off the capacity that it gives.
- **What does a repair restore?** The part that it names, to grade 1.

## Rules that must always hold
1. Each pair of consecutive inspections of a wagon is used once, or excluded with a reason.
2. A recorded repair is never mistaken for wear.
3. Transition chances are never negative, and those from one state sum to one, within 1e-9.
4. A policy that exceeds the workshop's capacity in any month is never recommended.
5. If any policy fits the workshop, the cheapest one that fits is recommended.
6. No leased wagon drops out of a forecast before its lease ends.

## Other rules
