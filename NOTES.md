# Notes

## Rules that must always hold
1. The courier's cash never falls below zero or exceeds the insured limit.
2. Starting cash plus collections minus deliveries equals the cash returned, to the shilling.
3. No kiosk is left below its reserve by a collection, even with `--round`.
4. No kiosk is visited twice, gives more than its estimated surplus, or gets more than its estimated
   shortage. The unmet need that's reported is exactly the shortage that the plan leaves.
5. With `--round`, every amount that's collected or delivered, in both plans, is a multiple of it, and
   rule 4 goes by the rounded spare cash and shortages.
6. The new plan is never worse than the old planner's, once that's trimmed to any shift and rounded.
7. With a shift, every stop in both plans begins and ends within its kiosk's hours, and the courier is
   back by the shift's end. The printed times are the route's true times. The user is told if either
   column of hours is missing.
8. No plan is printed for a file with a kiosk beyond the radius. The radius never changes a plan.
9. No plan is changed by a column that isn't used, or by an invisible mark in a heading or a space
   around it. An unused column's heading never gets a file refused, unless it can't be told from a
   kiosk's row behind a stray quote.
10. Cells missing from the end of a row never let ditto marks hide a kiosk.

## Other rules
- A kilometre has no price, so the new route can be longer than the old one for the sake of a few
  shillings. Nor has time: the courier leaves at the start of the shift even if that means waiting, and
  a plan isn't better for being back sooner.
- Unmet need is one total, and no kiosk has priority. A distant kiosk may get nothing while nearer
  ones get all they need.
- The courier doesn't return to the depot midway, so a shortage above the insured limit is never met
  in full.
- An estimate is rounded down to a shilling, and a kiosk with no history is expected to stay as it is.
  One that's below its reserve gets nothing if its expected deposits would make that up.
- The old planner goes to the nearest kiosk that it can serve in full, or if there's none, to the
  nearest that it can serve in part. Distances are compared in whole metres, and a tie goes to the
  earlier row.
- With a shift or `--round`, a kiosk that the old planner left out is never added to the old plan. Its
  route is gone through just once, so a kiosk that's passed over uses neither time nor cash.
- When spare cash is rounded down for the reserve's sake, the odd shillings don't count as spare cash
  left.
- Each leg is measured to the nearest metre. A route's length is printed to a tenth of a kilometre, with
  a half rounded up.
- With stops of 0 minutes, rounding can make the way through another kiosk a minute quicker than the
  straight one. Even so, each stop of the new plan leaves time to drive straight back, and "out of
  reach" goes by the straight way. The search doesn't look for routes to such a kiosk.
- Blank rows are ignored. Every other row is taken for a kiosk, even if it only has something in a
  column that isn't used, and it needs a cell for each column.
- A file is refused if it has no kiosks, a name that shows nothing, or a kiosk whose deposits and
  withdrawals cover different numbers of days.
- An unused heading may be repeated, but the file has to be valid CSV, so a heading with a quote in it
  has to be quoted. A heading of several lines is only refused for stray quotes if a later line of it also
  has a place, in the columns for latitude and longitude.
- The radius is checked once the whole file has been read, so any other mistake in it is reported
  first. The refusal gives the kiosk's distance to the metre.
- With a shift, every kiosk's hours are checked, even if it needs no visit. A time in the file may have
  spaces around it.
- The lines about missing hours are written just before the plans. So a run that's refused, or whose old
  planner fails, has none, but one whose output can't be written has them.
