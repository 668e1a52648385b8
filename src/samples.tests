// Small inputs for the tests. Unless a test gives a place, it's on the equator.
import random
import ./days { Courier, Day, Site }
import ./kiosks { Kiosk, Trade }
import ./money { Shillings }
import ./places { Place }
import ./shifts { Hours, Shift, Time, all_day }

pub const reserve = 1000

// A step is a hundredth of a degree, which is 1,112 metres.
pub fn place(steps_east: Int) -> Place {
  Place { latitude: 0.0, longitude: F64(steps_east) / 100.0 }
}

pub fn courier(starting_cash: Shillings, limit: Shillings) -> Courier {
  Courier { depot: place(0), starting_cash, limit }
}

pub fn kiosk(steps_east: Int, above_reserve: Int, history: [Trade] = []) -> Kiosk {
  Kiosk {
    line: 2,
    name: "at {steps_east}",
    place: place(steps_east),
    cash: reserve + above_reserve,
    reserve,
    history,
  }
}

pub fn kiosk_at(place: Place, above_reserve: Int, history: [Trade] = []) -> Kiosk {
  Kiosk { ..kiosk(0, above_reserve, history), name: "at {place}", place }
}

// Each kiosk is given as its steps east and its surplus.
pub fn day(starting_cash: Shillings, limit: Shillings, kiosks: [(Int, Int)]) -> Frozen<Day> {
  sites = kiosks.map(((east, surplus)) => Site { kiosk: kiosk(east, surplus), figure: surplus })
  Frozen.of(Day { courier: courier(starting_cash, limit), sites })
}

// It starts at midnight. A step takes two minutes, two take four, and so on up to eight steps.
pub fn shift(end: Time, stop_minutes: Int = 10) -> Shift {
  Shift { hours: Hours { start: 0, end }, speed: 35, stop_minutes }
}

// The same day with a shift, and with hours for some kiosks, given as (site, opens, closes).
pub fn timed(today: Day, shift: Shift, hours: [(Size, Time, Time)] = []) -> Frozen<Day> {
  var sites = copy today.sites
  for (site, start, end) in hours { sites[site].kiosk.hours = Hours { start, end } }
  Frozen.of(Day { courier: today.courier, sites, shift })
}

// Anywhere in a square around the depot.
pub fn draw_place(degrees_wide: F64, edit rng: random.Rng) -> Place {
  Place {
    latitude: (rng.float() - 0.5) * degrees_wide,
    longitude: (rng.float() - 0.5) * degrees_wide,
  }
}

// About half of the kiosks have short hours.
fn draw_hours(edit rng: random.Rng) -> Hours {
  start = rng.between(420, 660)
  if rng.chance(0.5) { Hours { start, end: start + rng.between(1, 180) } } else { all_day }
}

// `most` is the largest surplus or shortage.
fn draw_day(
  count: Size,
  most: Int,
  degrees_wide: F64,
  has_hours: Bool,
  edit rng: random.Rng,
) -> Day {
  sites = List.filled_by(count, _ => {
    surplus = rng.between(-most, most)
    var drawn = kiosk_at(draw_place(degrees_wide, edit rng), surplus)
    if has_hours { drawn.hours = draw_hours(edit rng) }
    Site { kiosk: drawn, figure: surplus }
  })

  limit = rng.between(most / 2, most * 5 / 2)
  Day { courier: courier(rng.between(0, limit), limit), sites }
}

// Kiosks in a county 110 km wide, with no shift.
pub fn scattered_day(count: Size, most: Int, seed: u64) -> Frozen<Day> {
  var rng = random.new(seed)
  Frozen.of(draw_day(count, most, degrees_wide: 1.0, has_hours: false, rng: edit rng))
}

// Kiosks in a town 20 km wide, with a shift that's seldom long enough for them all.
pub fn busy_day(count: Size, most: Int, seed: u64) -> Frozen<Day> {
  var rng = random.new(seed)
  today = draw_day(count, most, degrees_wide: 0.2, has_hours: true, rng: edit rng)
  timed(today, Shift {
    hours: Hours { start: 480, end: rng.between(540, 780) },
    speed: rng.between(15, 50),
    stop_minutes: max(rng.between(-5, 20), 0),
  })
}
