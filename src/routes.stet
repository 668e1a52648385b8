// Routes that fit a shift. A route knows the time and the cash at each gap between its stops, so it
// can judge a new stop there without being driven again.
import ./days { Courier, Day }
import ./legs { Legs }
import ./scores { Score }
import ./shifts { Shift }
import ./swings { Swing }

data Leg { metres: u32, minutes: u32 }

// A stop has to be finished by its `deadline`, for closing and for the drive back to the depot.
data Point { full_amount: Int, opens: Int, deadline: Int }

pub type Town { pub readonly shift: Shift, courier: Courier, points: List<Point>, legs: Legs<Leg> }

pub fn Town.new(day: Day, shift: Shift) -> Town {
  legs = Legs.new(day, metres => Leg { metres, minutes: u32(shift.minutes_to_drive(metres)) })

  points = day.sites.map(site => {
    way_back = shift.minutes_to_drive(site.kiosk.place.metres_to(day.courier.depot))
    Point {
      full_amount: site.full_amount(),
      opens: site.kiosk.hours.start,
      deadline: min(site.kiosk.hours.end, shift.hours.end - way_back),
    }
  })

  Town { shift, courier: day.courier, points, legs }
}

// What a stop at this kiosk moves, for a courier who arrives with this cash. A delivery is
// negative.
inline fn Town.amount(self, site: Size, cash: Int) -> Int {
  @points[site].full_amount.clamp(-cash, @courier.limit - cash)
}

// When a stop at this kiosk ends, for a courier who arrives at this time.
inline fn Town.finish(self, site: Size, arrival: Int) -> Int {
  max(arrival, @points[site].opens) + @shift.stop_minutes
}

// The way from one point of a route to the next.
data Gap {
  from: Size,
  to: Size,
  leg: Leg,
  sets_off: Int,
  cash: Int,
  latest: Int,  // A courier who reaches `to` any later can't finish the route.
  rest: Swing,  // of the stops from `to` on
}

pub type Route {
  pub readonly order: List<Size>,
  pub readonly score: Score,
  gaps: List<Gap>,  // gaps[at] leads to order[at], and the last one leads to the depot.
}

// Goes to these kiosks in order, and passes over those that there isn't time for. It also passes
// over those where no cash would change hands, unless it `keeps_idle` ones for a new stop to
// revive.
pub fn Route.new(town: Town, wanted: [Size], keeps_idle: Bool = false) -> Route {
  var order = List<Size>(), gaps = List<Gap>()
  order.reserve(wanted.size)
  gaps.reserve(wanted.size + 1)

  var score = Score { delivered: 0, collected: 0, metres: 0 }
  var from = town.legs.depot
  var now: Int = town.shift.hours.start
  var cash: Int = town.courier.starting_cash
  var latest: Int = town.shift.hours.end, rest = Swing.of_stop(0, town.courier.limit)
  for site in wanted {
    leg = town.legs.between(from, site)
    leave = town.finish(site, now + leg.minutes)
    amount = town.amount(site, cash)
    if leave > town.points[site].deadline or (amount == 0 and not keeps_idle) { continue }

    order.push(site)
    gaps.push(Gap { from, to: site, leg, sets_off: now, cash, latest, rest })
    score.delivered += max(-amount, 0)
    score.collected += max(amount, 0)
    score.metres += leg.metres
    (from, now, cash) = (site, leave, cash + amount)
  }

  leg = town.legs.between(from, town.legs.depot)
  gaps.push(Gap { from, to: town.legs.depot, leg, sets_off: now, cash, latest, rest })
  score.metres += leg.metres

  // What follows a gap is only known on the way back.
  for at, site in reverse order {
    point = town.points[site]
    latest = min(point.deadline, latest - gaps[at + 1].leg.minutes) - town.shift.stop_minutes
    rest = Swing.of_stop(point.full_amount, town.courier.limit).then(rest)
    gaps[at].latest = latest
    gaps[at].rest = rest
  }

  Route { order, score, gaps }
}

pub fn Route.with_stop(self, town: Town, at: Size, site: Size) -> Route {
  Route.new(town, @order[..at] + [site] + @order[at..], keeps_idle: true)
}

// What a new stop adds to a route, which counts what it lets later stops move.
pub data Detour { delivered: Int, collected: Int, metres: Int }

// Passes `offer` each position where a stop at this kiosk would fit, and what it would add there.
pub inline fn Route.each_detour(self, town: Town, site: Size, offer: fn(Size, Detour)) {
  point = town.points[site]
  for at, gap in @gaps {
    if gap.sets_off > point.deadline { break }

    // A leg is as long either way, and these are all in one row.
    there = town.legs.between(site, gap.from)
    onward = town.legs.between(site, gap.to)
    leave = town.finish(site, gap.sets_off + there.minutes)
    if leave > point.deadline or leave + onward.minutes > gap.latest { continue }

    amount = town.amount(site, gap.cash)
    cash = gap.cash + amount
    offer(at, Detour {
      delivered: max(-amount, 0)
        + gap.rest.delivered_with(cash)
        - gap.rest.delivered_with(gap.cash),
      collected: max(amount, 0) + gap.rest.collected_with(cash) - gap.rest.collected_with(gap.cash),
      metres: Int(there.metres) + onward.metres - gap.leg.metres,
    })
  }
}
