// Looks for a better order than the old planner's, by choosing between two searches. The one in
// rearranging.stet ignores time, and the one in fitting.stet keeps to a shift.
import ./days { Day }
import ./fitting { best_route_in_shift, visits_in_reach }
import ./plans { Plan, is_better, need_left, spare_left }
import ./rearranging { best_order_ignoring_time }
import ./scores { Score }
import ./shifts { Shift }

pub fn improve(old_plan: Plan) -> Plan {
  claim identical(result.day, old_plan.day)

  // The new plan is never worse: judged by the stops alone, it's better, or else it's the old plan.
  claim is_better(old_plan.day, result.stops, old_plan.stops) or identical(result, old_plan)
  claim result.moves_all_it_can() or identical(result, old_plan)

  order = if old_plan.day.shift is some(shift) {
    best_order_in_shift(shift, old_plan)
  } else {
    best_order_ignoring_time(old_plan)
  }

  new_plan = Plan.serving(old_plan.day, order)
  proof moved_cash_is_not_left(old_plan)
  proof moved_cash_is_not_left(new_plan)
  if Score.of(new_plan).beats(Score.of(old_plan)) { new_plan } else { old_plan }
}

// Every shilling that's delivered is one less of need, and every one that's collected is one less
// of spare cash. So scores rank plans just as `is_better` does.
pub proof fn moved_cash_is_not_left(plan: Plan) {
  claim need_left(plan.day, plan.stops)
    == plan.day.sites.sum(site => max(-site.figure, 0)) - plan.delivered
  claim spare_left(plan.day, plan.stops)
    == plan.day.sites.sum(site => Int(site.spare())) - plan.collected
}

fn best_order_in_shift(shift: Shift, old_plan: Plan) -> List<Size> {
  claim result.all_distinct(site => site)
    and every site in result { site < old_plan.day.sites.size }

  var given: List<List<Size>> = [old_plan.stops.map(stop => stop.site)]
  if is_worth_ignoring_time(old_plan.day, shift) { given.push(best_order_ignoring_time(old_plan)) }

  order = best_route_in_shift(old_plan.day, shift, given).order
  for at, site in order {
    if site >= old_plan.day.sites.size or order[..at].has(site) {
      panic("a route has only the day's kiosks, once each")
    }
  }

  order
}

// The route that ignores time is hard to beat if most of it fits, and not worth finding otherwise.
// So it's tried unless the shift is too short for half of the kiosks that need a visit.
fn is_worth_ignoring_time(day: Frozen<Day>, shift: Shift) -> Bool {
  visits = day.sites.count(site => site.needs_visit())
  half = F64(visits) / 2.0
  minutes = F64(shift.hours.end - shift.hours.start)

  match bottleneck(shift, visits) {
    :stopping => half * F64(shift.stop_minutes) <= minutes
    :driving => least_driving(day, shift, half) is some(needed) and needed <= minutes
    :neither => true
  }
}

// What's taken to keep kiosks out of a shift. Only one is counted, which is a rough guide, but a
// closer one would change the plans of some days.
type Bottleneck = stopping | driving | neither

// The search that ignores time takes a second or two for this many kiosks, and minutes for 5,000.
const few_visits = 500

// Any number of stops of 0 minutes would fit, so by them alone the slow search would always run.
// Then the driving is counted instead, unless there are so few kiosks that the search is quick.
fn bottleneck(shift: Shift, visits: Size) -> Bottleneck {
  if shift.stop_minutes > 0 { :stopping } else if visits > few_visits { :driving } else { :neither }
}

// The fewest minutes that it could take to drive to at least this many kiosks. It's none if there
// aren't so many within reach.
fn least_driving(day: Frozen<Day>, shift: Shift, kiosks: F64) -> F64? {
  count = kiosks.ceil().to_int() else panic("a number of kiosks is finite")
  drives = least_drives(day, shift).sorted_by(drive => drive)
  if count <= drives.size { drives[..count].sum() } else { none }
}

// For each kiosk that needs a visit and is within reach, the fewest minutes that it could take to
// drive there from another place. The kiosks at one place share that drive.
fn least_drives(day: Frozen<Day>, shift: Shift) -> List<F64> {
  places = visits_in_reach(day).map(site => day.sites[site].kiosk.place)
  places.map(place => {
    var nearest = place.metres_to(day.courier.depot), sharing = 0
    for other in places {
      metres = place.metres_to(other)
      if metres == 0 { sharing += 1 } else { nearest = min(nearest, metres) }
    }

    F64(shift.minutes_to_drive(nearest)) / F64(sharing)
  })
}
