// The terms that the claims about plans are written in. They go by the day and the stops, and
// never run.
part of plans

// What the courier carries after making these stops.
pub spec fn cash_after(day: Day, stops: [Stop]) -> Int {
  day.courier.starting_cash + stops.sum(stop => stop.amount)
}

// What these stops take from one kiosk in all.
pub spec fn taken_from(site: Int, stops: [Stop]) -> Int {
  stops.sum(stop => if stop.site == site { stop.amount } else { 0 })
}

// The shortage that these stops leave, over all the kiosks.
pub spec fn need_left(day: Day, stops: [Stop]) -> Int {
  range_list(0, day.sites.size).sum(at => max(taken_from(at, stops) - day.sites[at].figure, 0))
}

// The cash that could still be collected after these stops, over all the kiosks.
pub spec fn spare_left(day: Day, stops: [Stop]) -> Int {
  range_list(0, day.sites.size).sum(at => {
    site = day.sites[at]
    max(min(site.figure, site.kiosk.cash - site.kiosk.reserve) - max(taken_from(at, stops), 0), 0)
  })
}

// Where the courier is after making this many of the stops. The run starts and ends at the depot.
spec fn place_after(day: Day, stops: [Stop], made: Int) -> Place {
  stop = stops.get(made - 1) else return day.courier.depot
  site = day.sites.get(stop.site) else return day.courier.depot
  site.kiosk.place
}

// The length of the first few legs of a run. A whole run has one more leg than it has stops.
pub spec fn legs_length(day: Day, stops: [Stop], legs: Int) -> Int {
  range_list(0, legs)
    .sum(made => Int(place_after(day, stops, made).metres_to(place_after(day, stops, made + 1))))
}

// Less unmet need comes first, then less spare cash left in the kiosks, and then a shorter route.
pub spec fn is_better(day: Day, stops: [Stop], others: [Stop]) -> Bool {
  if need_left(day, stops) != need_left(day, others) {
    return need_left(day, stops) < need_left(day, others)
  }

  if spare_left(day, stops) != spare_left(day, others) {
    return spare_left(day, stops) < spare_left(day, others)
  }

  legs_length(day, stops, stops.size + 1) < legs_length(day, others, others.size + 1)
}

// When the courier sets off again, after making this many of the stops.
spec fn time_after(shift: Shift, stops: [Stop], made: Int) -> Int {
  stop = stops.get(made - 1) else return shift.hours.start
  times = stop.times else return shift.hours.start
  times.leave
}

// When the courier would reach a place, by driving straight there after this many of the stops.
spec fn arrival(day: Day, shift: Shift, stops: [Stop], made: Int, place: Place) -> Int {
  time_after(shift, stops, made)
    + shift.minutes_to_drive(place_after(day, stops, made).metres_to(place))
}

// When a stop at this kiosk would be finished, if it came after this many of the stops.
spec fn finish(day: Day, shift: Shift, stops: [Stop], made: Int, kiosk: Kiosk) -> Int {
  max(arrival(day, shift, stops, made, kiosk.place), kiosk.hours.start) + shift.stop_minutes
}

// True if a stop at this kiosk could come next, and still finish by closing with time to drive
// back.
pub spec fn has_time_for(day: Day, stops: [Stop], kiosk: Kiosk) -> Bool {
  shift = day.shift else return true
  leave = finish(day, shift, stops, stops.size, kiosk)
  leave <= kiosk.hours.end
    and leave + shift.minutes_to_drive(kiosk.place.metres_to(day.courier.depot)) <= shift.hours.end
}

spec fn time_back(day: Day, shift: Shift, stops: [Stop]) -> Int {
  if stops.is_empty() { return shift.hours.start }
  arrival(day, shift, stops, stops.size, day.courier.depot)
}

// Each stop serves its kiosk in full, unless it empties the courier's bag or fills it to the limit.
pub spec fn Plan.moves_all_it_can(self) -> Bool {
  every stop in @stops {
    stop.cash == 0
      or stop.cash == @day.courier.limit
      or stop.amount == @day.sites[stop.site].full_amount()
  }
}

// True if a courier who goes to the kiosks in this order may move these amounts, one for each. An
// amount may be 0, to pass a kiosk by.
pub spec fn may_move(day: Day, order: [Size], amounts: [Int]) -> Bool {
  amounts.size == order.size and every at, amount in amounts {
    day.sites.get(order[at]) is some(site)
      and min(site.figure, 0) <= amount <= max(site.figure, 0)
      and (amount <= 0 or site.kiosk.cash - amount >= site.kiosk.reserve)
      and 0 <= day.courier.starting_cash + amounts[..at + 1].sum() <= day.courier.limit
  }
}

// True if these amounts deliver and collect no more than this.
pub spec fn moves_at_most(amounts: [Int], delivered: Int, collected: Int) -> Bool {
  opaque

  amounts.sum(amount => max(-amount, 0)) <= delivered
    and amounts.sum(amount => max(amount, 0)) <= collected
}
