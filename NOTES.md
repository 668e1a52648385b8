# Notes

## Rules that must always hold
1. The courier's cash never falls below zero or exceeds the insured limit.
2. Starting cash plus collections minus deliveries equals the cash returned, to the shilling.
3. No kiosk is left below its reserve by a collection, even with `--round`.
4. No kiosk is visited twice, gives more than its estimated surplus, or gets more than its estimated
   shortage. With `--round`, those limits are its rounded spare cash and its rounded shortage.
5. The unmet need that's reported is exactly the shortage that the plan leaves. With `--round`, that's
   what it leaves of the rounded shortages.
6. The new plan is never worse than the old planner's, which is trimmed if there's a shift, and has
   its amounts worked out afresh with `--round`.
7. No plan is printed for a file with a kiosk beyond the radius. The radius never changes a plan.
8. A column that isn't used never changes the plans. Its heading never gets a file refused, unless it
   can't be told from a kiosk's row behind a stray quote.
9. With a shift, every stop in both plans begins and ends within its kiosk's hours, and the courier is
   back by the shift's end. The printed times are the route's true times.
10. Without `--shift`, time plays no part, and `opens` and `closes` are columns that aren't used.
11. With `--round`, every amount that's collected or delivered, in both plans, is a multiple of it.
12. `--round 1` gives the same plans as no `--round`.
13. Cells missing from the end of a row never let ditto marks hide a kiosk.
14. An invisible mark in a heading, or a space around it, never changes a plan.
15. With a shift, the user is told if either column of hours is missing.

## Other rules
- Plans rank by unmet need, then spare cash left, then distance. A kilometre has no price, so the new
  route can be longer than the old one, even for the sake of a few shillings.
- Unmet need is one total, and no kiosk has priority. A distant kiosk may get nothing while nearer
  ones get all they need.
- A kiosk may be served in part, but only once, and the courier doesn't return to the depot midway.
  So a shortage above the insured limit is never met in full.
- Distances are straight lines over the Earth.
- Two names at one place are two kiosks.
- A collection never counts on deposits that are only expected. "Spare cash" is the smaller of the
  estimated surplus and what the kiosk holds above its reserve now.
- A kiosk that's below its reserve gets nothing if its expected deposits would make that up.
- An estimate is rounded down to a shilling. A kiosk with no history is expected to stay as it is.
- The old planner goes to the nearest kiosk that it can serve in full, or if there's none, to the
  nearest that it can serve in part. Distances are compared in whole metres, and a tie goes to the
  earlier row.
- Each stop collects or delivers as much as it can. A kiosk where that's nothing isn't a stop.
- With `--round`, spare cash that's rounded down for the reserve's sake is the kiosk's figure
  throughout. The odd shillings above its reserve don't count as spare cash left.
- With `--round`, the old planner's route is checked against the exact figures, and a kiosk that it
  left out is never added to the old plan. With a shift too, the route is gone through just once, so a
  kiosk that's passed over for either reason uses neither time nor cash.
- A route's length is the sum of its legs, each to the nearest metre. It's printed to a tenth of a
  kilometre, with a half rounded up.
- If no better plan is found, the new plan is the old one.
- The same input always gives the same plans.
- A name that shows nothing is blank.
- Headings may be in any case, with invisible marks in them and spaces of any kind around them. Two
  that are used, and are the same but for those, are refused as repeated.
- Other columns are ignored, whatever their headings and however often those appear. The file still
  has to be valid CSV, so a heading with a quote in it has to be quoted.
- Blank rows are ignored. Every other row is taken for a kiosk, even if it only has something in a
  column that isn't used, and it needs a cell for each column.
- A heading of several lines is only refused for stray quotes if a later line of it also has a place, in
  the columns for latitude and longitude. It can't then be told from a kiosk's row, whose need would go
  unreported.
- A file with no kiosks is refused, and so is a kiosk whose deposits and withdrawals cover different
  numbers of days.
- The radius is checked once the whole file has been read, so any other mistake in it is reported
  first. The refusal gives the kiosk's distance to the metre.
- With a shift, the old plan is the old planner's route, less each kiosk where the stop would finish
  after closing or leave too little time to drive straight back. Its amounts are worked out afresh, and
  a kiosk that the old planner left out is never added. That's the plan that the new one has to beat.
- With stops of 0 minutes, rounding can make the way through another kiosk a minute quicker than the
  straight one. Even so, each stop of the new plan leaves time to drive straight back, and "out of
  reach" goes by the straight way. The search doesn't look for routes to such a kiosk.
- Time has no price. The courier leaves at the start of the shift even if that means waiting, and a
  plan isn't better for being back sooner.
- A time in the file may have spaces around it. Neither a shift nor a kiosk's hours can pass midnight.
- The lines about missing hours are written just before the plans. So a run that's refused, or whose old
  planner fails, has none, but one whose output can't be written has them.
- With a shift, every kiosk's hours are checked, even if it needs no visit.
