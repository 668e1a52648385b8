// Small inputs for the tests. Unless a test gives a place, it's on the equator.
import ./days { Courier, Day, Site }
import ./kiosks { Kiosk, Shillings, Trade }
import ./places { Place }
import ./shifts { Hours, Shift, Time }

pub const reserve = 1000

// A step is a hundredth of a degree, which is 1,112 metres.
pub fn place(steps_east: Int) -> Place {
  Place { latitude: 0.0, longitude: F64(steps_east) / 100.0 }
}

pub fn courier(starting_cash: Shillings, limit: Shillings) -> Courier {
  Courier { depot: place(0), starting_cash, limit }
}

pub fn kiosk(steps_east: Int, above_reserve: Int, history: [Trade] = []) -> Kiosk {
  Kiosk {
    line: 2,
    name: "at {steps_east}",
    place: place(steps_east),
    cash: reserve + above_reserve,
    reserve,
    history,
  }
}

pub fn kiosk_at(place: Place, above_reserve: Int, history: [Trade] = []) -> Kiosk {
  Kiosk { ..kiosk(0, above_reserve, history), name: "at {place}", place }
}

// Each kiosk is given as its steps east and its surplus.
pub fn day(starting_cash: Shillings, limit: Shillings, kiosks: [(Int, Int)]) -> Frozen<Day> {
  sites = kiosks.map(((east, surplus)) => Site { kiosk: kiosk(east, surplus), estimate: surplus })
  Frozen.of(Day { courier: courier(starting_cash, limit), sites })
}

// It starts at midnight. A step takes two minutes, two take four, and so on up to eight steps.
pub fn shift(end: Time, stop_minutes: Int = 10) -> Shift {
  Shift { hours: Hours { start: 0, end }, speed: 35, stop_minutes }
}

// The same day with a shift, and with hours for some kiosks, given as (site, opens, closes).
pub fn timed(today: Day, shift: Shift, hours: [(Size, Time, Time)] = []) -> Frozen<Day> {
  var sites = copy today.sites
  for (site, start, end) in hours { sites[site].kiosk.hours = Hours { start, end } }
  Frozen.of(Day { courier: today.courier, sites, shift })
}
