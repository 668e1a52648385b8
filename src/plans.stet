// A route with its amounts. Both planners' routes are built here, a stop at a time, so the claims
// on Plan hold for everything that's printed.
//
// The spec functions that the claims use are in plans/terms.stet and plans/by_hand.stet.
part plans/serving, plans/terms, plans/by_hand

import ./days { Day, Unit }
import ./kiosks { Kiosk }
import ./money { Shillings }
import ./places { Place }
import ./shifts { Shift, Time, Times }

// `site` is a position in the day's sites. A delivery's amount is negative. `cash` is what the
// courier carries away from the stop. It has times if the day has a shift.
pub data Stop { site: Size, amount: Int, cash: Shillings, times: Times? = none }

pub type Plan {
  pub readonly day: Frozen<Day>,
  pub readonly stops: List<Stop>,
  pub readonly collected: Int,
  pub readonly delivered: Int,
  pub readonly returned: Shillings,
  pub readonly taken: List<Int>,  // the amount at each site, which is 0 if it isn't visited
}
  // Steps that only the proofs need. They tie `taken` to the stops and the totals, and keep the
  // cash in whole units. They come first because they show that the later claims' indexes are in
  // range.
  claim @taken.size == @day.sites.size
  claim every stop in @stops {
    stop.site < @taken.size and stop.amount != 0 and @taken[stop.site] == stop.amount
  }
  claim every site, amount in @taken { amount == taken_from(site, @stops) }
  claim @collected == @taken.sum(amount => max(amount, 0))
  claim @delivered == @taken.sum(amount => max(-amount, 0))
  claim @returned % @day.unit == 0

  // Every claim from here on is a rule that users rely on, and that README.md calls proved.
  //
  // The courier's cash never falls below zero or exceeds the insured limit.
  claim every made in 0..=@stops.size {
    0 <= cash_after(@day, @stops[..made]) <= @day.courier.limit
  }
  claim every at, stop in @stops { stop.cash == cash_after(@day, @stops[..at + 1]) }

  // Starting cash plus collections minus deliveries equals the cash returned.
  claim @collected == @stops.sum(stop => max(stop.amount, 0))
  claim @delivered == @stops.sum(stop => max(-stop.amount, 0))
  claim @day.courier.starting_cash + @collected - @delivered == @returned
  claim @returned == cash_after(@day, @stops)

  // No kiosk is left below its reserve by a collection.
  claim every at, site in @day.sites {
    if @taken[at] > 0 { site.kiosk.cash - @taken[at] >= site.kiosk.reserve }
  }

  // No kiosk is visited twice, gives more than its surplus, or gets more than its shortage.
  claim every later in 0..@stops.size {
    every earlier in 0..later { @stops[earlier].site != @stops[later].site }
  }
  claim every at, site in @day.sites { min(site.figure, 0) <= @taken[at] <= max(site.figure, 0) }

  // Every amount can be handed over in whole units.
  claim every stop in @stops { stop.amount % @day.unit == 0 }

  // Each stop's times are those that the clock gives, from the start of the shift.
  claim every stop in @stops { (stop.times is none) == (@day.shift is none) }
  claim every at, stop in @stops {
    if @day.shift is some(shift) and stop.times is some(times) {
      kiosk = @day.sites[stop.site].kiosk
      times.arrive == arrival(@day, shift, @stops, at, kiosk.place)
        and times.leave == finish(@day, shift, @stops, at, kiosk)
    }
  }

  // Every stop begins and ends within its kiosk's hours, and doesn't begin before the courier is
  // there.
  claim every stop in @stops {
    if @day.shift is some(shift) and stop.times is some(times) {
      open = @day.sites[stop.site].kiosk.hours
      max(open.start, times.arrive) <= times.leave - shift.stop_minutes and times.leave <= open.end
    }
  }

  // The courier is back by the shift's end.
  claim if @day.shift is some(shift) { time_back(@day, shift, @stops) <= shift.hours.end }

pub table Refusal | message: LogLine {
  unknown_kiosk   | "there's no such kiosk"
  second_visit    | "the kiosk was already visited"
  no_amount       | "no cash changes hands"
  odd_amount      | "the amount isn't a whole number of units"
  above_spare     | "it collects more than the kiosk can spare"
  above_shortage  | "it delivers more than the kiosk needs"
  above_limit     | "the courier's cash would exceed the insured limit"
  below_zero      | "the courier's cash would fall below zero"
  no_time         | "it doesn't fit the kiosk's hours and the shift"
}

// A plan in which the courier stays at the depot.
pub fn Plan.new(day: Frozen<Day>) -> Plan {
  claim identical(result.day, day) and result.stops.is_empty()

  Plan {
    day,
    stops: [],
    collected: 0,
    delivered: 0,
    returned: day.courier.starting_cash,
    taken: List.filled(day.sites.size, 0),
  }
}

// Where the courier is after the last stop, and the time at which that was finished.
fn Plan.latest(self, shift: Shift) -> (Place, Time) {
  last = @stops.last() else return (@day.courier.depot, shift.hours.start)
  times = last.times else panic("on a day with a shift, every stop has its times")
  (@day.sites[last.site].kiosk.place, times.leave)
}

// The times of a stop at this kiosk, if it came next. It's none if that wouldn't fit, or if there's
// no shift.
fn Plan.next_times(self, site: Size) -> Times? {
  shift = try @day.shift
  (here, now) = @latest(shift)
  kiosk = @day.sites[site].kiosk
  metres_back = kiosk.place.metres_to(@day.courier.depot)
  shift.stop_times(now, here.metres_to(kiosk.place), kiosk.hours, metres_back)
}

// Whether there's time to stop at this kiosk next, whatever the cash.
pub fn Plan.can_reach(self, site: Size) -> Bool {
  require site < @taken.size
  claim result == has_time_for(@day, @stops, @day.sites[site].kiosk)

  @day.shift is none or @next_times(site) is not none
}

// When the courier is back at the depot. It's none if there's no shift.
pub fn Plan.back_at(self) -> Time? {
  claim (result is none) == (@day.shift is none)
  claim if @day.shift is some(shift) and result is some(time) {
    time == time_back(@day, shift, @stops) and time <= shift.hours.end
  }

  shift = try @day.shift
  (here, now) = @latest(shift)
  if @stops.is_empty() { return now }
  now + shift.minutes_to_drive(here.metres_to(@day.courier.depot))
}

pub fn Plan.refusal(self, site: Size, amount: Int) -> Refusal? {
  if site >= @day.sites.size { return :unknown_kiosk }
  if @taken[site] != 0 { return :second_visit }
  if amount == 0 { return :no_amount }
  if amount % @day.unit != 0 { return :odd_amount }
  if amount > @day.sites[site].spare() { return :above_spare }
  if amount < -@day.sites[site].shortage() { return :above_shortage }
  if @returned + amount > @day.courier.limit { return :above_limit }
  if @returned + amount < 0 { return :below_zero }
  if not @can_reach(site) { return :no_time }
  none
}

pub fn Plan.add_stop(edit self, site: Size, amount: Int) {
  proved require @refusal(site, amount) is none
  claim identical(@day, old @day)
  claim @stops
    == old @stops + [Stop { site, amount, cash: @returned, times: (old self).next_times(site) }]

  times = @next_times(site)
  @returned += amount
  @collected += max(amount, 0)
  @delivered += max(-amount, 0)
  @taken[site] = amount
  @stops.push(Stop { site, amount, cash: @returned, times })
}

// The shortage that's left at one kiosk.
pub fn Plan.unmet_at(self, site: Size) -> Int {
  require site < @taken.size
  claim result == max(taken_from(site, @stops) - @day.sites[site].figure, 0)

  @day.sites[site].shortage() + min(@taken[site], 0)
}

pub fn Plan.unmet(self) -> Int {
  claim result == need_left(@day, @stops)
  claim result == @day.sites.sum(site => max(-site.figure, 0)) - @delivered

  var total = 0
  for at in 0..@taken.size {
    invariant total
      == @day.sites[..at].sum(site => max(-site.figure, 0))
        - @taken[..at].sum(amount => max(-amount, 0))

    total += @unmet_at(at)
  }

  total
}

// The spare cash that stays in the kiosks.
pub fn Plan.uncollected(self) -> Int {
  claim result == spare_left(@day, @stops)

  @day.sites.sum(site => Int(site.spare())) - @collected
}

// The length of the route, from the depot and back to it.
pub fn Plan.metres(self) -> Int {
  claim result == legs_length(@day, @stops, @stops.size + 1)

  var here = @day.courier.depot, total = 0
  for at, stop in @stops {
    invariant identical(here, place_after(@day, @stops, at))
    invariant total == legs_length(@day, @stops, at)

    next = @day.sites[stop.site].kiosk.place
    total += here.metres_to(next)
    here = next
  }

  total + here.metres_to(@day.courier.depot)
}
