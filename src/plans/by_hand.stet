// How a dispatcher would trim a route by hand, which Plan.serving is proved to match. It looks like
// a copy of that code, but has to stay apart from it, or one slip would change both.
part of plans

// The kiosks that a courier has stopped at, and where, when and with what cash that leaves them.
// Without a shift, the time stays at 0.
spec data Trip { visited: List<Int>, here: Place, now: Int, cash: Int }

// Goes on to a kiosk, or passes over it if the stop would finish after closing, leave too little
// time to drive straight back, or move no cash.
spec fn extended(trip: Trip, day: Day, next: Size) -> Trip {
  site = day.sites.get(next) else return trip
  (place, open) = (site.kiosk.place, site.kiosk.hours)
  cash = min(max(trip.cash + site.full_amount(), 0), day.courier.limit)
  if cash == trip.cash { return trip }

  shift = day.shift else return Trip { visited: trip.visited + [next], here: place, now: 0, cash }
  arrive = trip.now + shift.minutes_to_drive(trip.here.metres_to(place))
  leave = max(arrive, open.start) + shift.stop_minutes
  back = leave + shift.minutes_to_drive(place.metres_to(day.courier.depot))
  if leave > open.end or back > shift.hours.end { return trip }
  Trip { visited: trip.visited + [next], here: place, now: leave, cash }
}

spec fn trimmed_by_hand(day: Day, order: [Size]) -> Trip {
  last = order.last() else return Trip {
    visited: [],
    here: day.courier.depot,
    now: if day.shift is some(shift) { shift.hours.start } else { 0 },
    cash: day.courier.starting_cash,
  }

  extended(trimmed_by_hand(day, order[..order.size - 1]), day, last)
}

spec fn Plan.trip(self) -> Trip {
  Trip {
    visited: @stops.map(stop => Int(stop.site)),
    here: place_after(@day, @stops, @stops.size),
    now: if @day.shift is some(shift) { time_after(shift, @stops, @stops.size) } else { 0 },
    cash: @returned,
  }
}
