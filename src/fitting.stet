// Chooses which kiosks to serve in a shift, and in what order.
//
// Rearranging a long route can't do that, since most of its kiosks have to go. So this builds
// routes a stop at a time, each around a pair of kiosks that's drawn by lot.
import random
import ./days { Day }
import ./plans { Plan }
import ./routes { Detour, Route, Town }
import ./shifts { Shift }

type Search {
  town: Town,
  useful: List<Size>,  // the kiosks that are within reach, and where cash could change hands
  amounts: List<Int>,  // for each site, the most that one stop could move. A delivery is negative.
  rng: random.Rng,
  work: Int = 0,  // about how many gaps have been looked at, which stands in for a clock
}

// Returns the best route that it finds, which is no worse than any of the given orders, trimmed.
pub fn best_route(day: Frozen<Day>, shift: Shift, given: [List<Size>]) -> Route {
  var search = Search.new(day, shift)
  var best = Route.new(search.town, [])
  for order in given { keep_better(edit best, Route.new(search.town, order)) }
  if search.useful.is_empty() { return best }

  keep_better(edit best, search.fresh_route(work_allowed(search.useful.size)))
  best
}

// The seed is fixed, so the same input always gives the same plan.
fn Search.new(day: Frozen<Day>, shift: Shift) -> Search {
  limit = day.courier.limit
  amounts = day.sites.map(site => site.full_amount().clamp(-limit, limit))
  at_depot = Plan.new(day)
  var useful = List<Size>()
  for site, amount in amounts {
    if amount != 0 and at_depot.can_reach(site) { useful.push(site) }
  }

  Search { town: Town.new(day, shift), useful, amounts, rng: random.new(1) }
}

// This is about two seconds for a hundred kiosks, and five for a thousand.
fn work_allowed(kiosks: Size) -> Int {
  min(30_000 * kiosks * kiosks, 200_000_000 + 500_000 * kiosks)
}

fn keep_better(edit best: Route, take other: Route) {
  if other.score.beats(best.score) { best = other }
}

// The best of the routes that can be built from nothing with this much work. Each starts with two
// kiosks, and large ones are likelier, so a distant pair is tried before near ones use up the time.
fn Search.fresh_route(edit self, work: Int) -> Route {
  weights = @useful.map(site => F64(@amounts[site].abs()))
  var best = Route.new(@town, [])
  until = @work + work
  while @work < until {
    var pair = List<Size>()
    for _ in 0..2 {
      pair.push_unique(@useful[@rng.weighted(weights) else panic("a useful kiosk has an amount")])
    }

    // A collection goes before a delivery.
    start = Route.new(@town, pair.sorted_by(site => -@amounts[site]), keeps_idle: true)
    keep_better(edit best, @filled(start, @useful.filter(site => not start.order.has(site))))
  }

  best
}

// How to weigh the cash that a stop moves against its time. No one way suits every day, so each
// route is filled with a different one.
data Taste {
  collecting: F64,  // what a shilling collected is worth, where one delivered is worth 1
  // minutes that each stop is charged. More of them favour large stops over near ones.
  overhead: F64,
  minutes_per_metre: F64,
}

fn Search.draw_taste(edit self) -> Taste {
  Taste {
    collecting: 1.0 - @rng.float(),
    overhead: F64(@town.shift.stop_minutes) + 1000.0.pow(@rng.float().powi(2)),
    minutes_per_metre: 60.0 / F64(1000 * @town.shift.speed),
  }
}

inline fn Taste.worth(self, detour: Detour) -> F64 {
  (F64(detour.delivered) + @collecting * F64(detour.collected))
    / (@overhead + @minutes_per_metre * F64(detour.metres))
}

// Keeps adding the candidate that's worth most, until none fits and moves cash.
fn Search.filled(edit self, take start: Route, take candidates: List<Size>) -> Route {
  var route = start, waiting = candidates
  taste = @draw_taste()
  loop {
    @work += (waiting.size + 10) * (route.order.size + 3)
    var best: (Size, Size)? = none, best_worth = 0.0, fitting = List<Size>()
    for site in waiting {
      var fits = false
      route.each_detour(@town, site, (at, detour) => {
        fits = true
        worth = taste.worth(detour)
        if worth > best_worth { (best, best_worth) = ((at, site), worth) }
      })

      // A longer route won't have room for a kiosk that doesn't fit this one.
      if fits { fitting.push(site) }
    }

    (at, chosen) = best else return Route.new(@town, route.order)
    route = route.with_stop(@town, at, chosen)
    fitting.retain(site => site != chosen)
    waiting = fitting
  }
}
