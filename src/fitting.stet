// Chooses which kiosks to serve in a shift, and in what order.
//
// Rearranging a long route can't do that, since most of its kiosks have to go. So this builds
// routes a stop at a time, each around a pair of kiosks that's drawn by lot. It then refines them,
// by taking out a few stops and filling the time again, over and over.
//
// The constants here, and the amounts and shares of work, were simply tuned, and follow from no
// rule. Other values would still give valid plans, but not the same ones.
import random
import ./days { Courier, Day }
import ./plans { Plan }
import ./routes { Detour, Route, Town }
import ./scores { Score }
import ./shifts { Shift }

type Search {
  town: Town,
  useful: List<Size>,  // the kiosks that are within reach, and where cash could change hands
  amounts: List<Int>,  // for each site, the most that one stop could move. A delivery is negative.
  total_need: Int,     // of the useful kiosks, as far as one stop each could meet it
  total_spare: Int,
  courier: Courier,
  rng: random.Rng,
  work: Int = 0,  // about how many gaps have been looked at, which stands in for a clock
}

// Returns the best route that it finds, which is no worse than any of the given orders, trimmed.
pub fn best_route_in_shift(day: Frozen<Day>, shift: Shift, given: [List<Size>]) -> Route {
  var search = Search.new(day, shift)
  var best = Route.new(search.town, [])
  for order in given { keep_better(edit best, Route.new(search.town, order)) }
  if search.useful.is_empty() { return best }

  // Half of the work goes to many short tries, and the rest to the best of them.
  work = work_allowed(search.useful.size)
  best = search.refined(best, :need, work / 32)
  while search.work < work / 2 {
    fresh = search.fresh_route(work / 256)
    keep_better(edit best, search.refined(fresh, :need, work / 32))
  }

  best = search.refined(best, :need, work / 4)
  best = search.refined(best, :spare_cash, work / 8)
  search.refined(best, :distance, work / 8)
}

// The sites that need a visit, and where a run to that kiosk alone would fit the day's shift.
pub fn visits_in_reach(day: Frozen<Day>) -> List<Size> {
  at_depot = Plan.new(day)
  var found = List<Size>()
  for at, site in day.sites {
    if site.needs_visit() and at_depot.can_reach(at) { found.push(at) }
  }

  found
}

// The seed is fixed, so the same input always gives the same plan.
fn Search.new(day: Frozen<Day>, shift: Shift) -> Search {
  limit = day.courier.limit
  amounts = day.sites.map(site => site.full_amount().clamp(-limit, limit))

  // With a limit of 0, no cash can change hands even where it's needed.
  useful = visits_in_reach(day).filter(site => amounts[site] != 0)

  Search {
    town: Town.new(day, shift),
    total_need: useful.sum(site => max(-amounts[site], 0)),
    total_spare: useful.sum(site => max(amounts[site], 0)),
    useful,
    amounts,
    courier: day.courier,
    rng: random.new(1),
  }
}

// This takes a second or two for a hundred kiosks, and five to ten for a thousand.
fn work_allowed(kiosks: Size) -> Int {
  min(100_000 * kiosks * kiosks, 100_000_000 + 400_000 * kiosks)
}

fn keep_better(edit best: Route, take other: Route) {
  if other.score.beats(best.score) { best = other }
}

// The best of the routes that can be built from nothing with this much work. Each starts with two
// kiosks, and large ones are likelier, so a distant pair is tried before near ones use up the time.
fn Search.fresh_route(edit self, work: Int) -> Route {
  weights = @useful.map(site => F64(@amounts[site].abs()))
  var best = Route.new(@town, [])
  until = @work + work
  while @work < until {
    var pair = List<Size>()
    for _ in 0..2 {
      pair.push_unique(@useful[@rng.weighted(weights) else panic("a useful kiosk has an amount")])
    }

    // A collection goes before a delivery.
    start = Route.new(@town, pair.sorted_by(site => -@amounts[site]), keeps_idle: true)
    keep_better(edit best, @filled(start, @useful.filter(site => not start.order.has(site))))
  }

  best
}

// How to weigh the cash that a stop moves against its time. No one way suits every day, so each
// route is filled with a different one.
data Taste {
  collecting: F64,  // what a shilling collected is worth, where one delivered is worth 1
  // minutes that each stop is charged. More of them favour large stops over near ones.
  overhead: F64,
  minutes_per_metre: F64,
}

// The most minutes that a stop is charged beyond its own. The least is 1, which keeps a stop of 0
// minutes from being free.
const most_extra_minutes = 1000.0

fn Search.draw_taste(edit self) -> Taste {
  // A float is at least 0 and below 1, so a collection is always worth something.
  collecting = 1.0 - @rng.float()

  // Squaring keeps most of these low, with half of them under six minutes.
  extra_minutes = most_extra_minutes.pow(@rng.float().powi(2))
  metres_an_hour = 1000 * @town.shift.speed
  Taste {
    collecting,
    overhead: F64(@town.shift.stop_minutes) + extra_minutes,
    minutes_per_metre: 60.0 / F64(metres_an_hour),
  }
}

inline fn Taste.worth(self, detour: Detour) -> F64 {
  (F64(detour.delivered) + @collecting * F64(detour.collected))
    / (@overhead + @minutes_per_metre * F64(detour.metres))
}

// Adding a stop looks at each gap for each candidate. Its other work, such as building the longer
// route, is counted as this many more candidates, and this many gaps beyond one for each stop.
const extra_candidates = 10
const extra_gaps = 3

// Keeps adding the candidate that's worth most, until none fits and moves cash.
fn Search.filled(edit self, take start: Route, take candidates: List<Size>) -> Route {
  var route = start, waiting = candidates
  taste = @draw_taste()
  loop {
    @work += (waiting.size + extra_candidates) * (route.order.size + extra_gaps)
    var best: (Size, Size)? = none, best_worth = 0.0, fitting = List<Size>()
    for site in waiting {
      var fits = false
      route.each_detour(@town, site, (at, detour) => {
        fits = true
        worth = taste.worth(detour)
        if worth > best_worth { (best, best_worth) = ((at, site), worth) }
      })

      // A longer route won't have room for a kiosk that doesn't fit this one.
      if fits { fitting.push(site) }
    }

    (at, chosen) = best else return Route.new(@town, route.order)
    route = route.with_stop(@town, at, chosen)
    fitting.retain(site => site != chosen)
    waiting = fitting
  }
}

// The part of a route's score that's being worked on. The earlier parts may not get worse
// meanwhile.
type Aim = need | spare_cash | distance

// Moves on from an aim for as long as no route could do better at it.
fn Search.open_aim(self, aim: Aim, score: Score) -> Aim {
  start = @courier.starting_cash
  if aim == :need and score.delivered < min(@total_need, start + @total_spare) { return :need }

  most_collected = min(@total_spare, @courier.limit - start + score.delivered)
  if aim != :distance and score.collected < most_collected { :spare_cash } else { :distance }
}

// The score, with the part that's aimed at made worse by this share of it.
fn relaxed(score: Score, aim: Aim, share: F64) -> Score {
  match aim {
    :need => Score { ..score, delivered: score.delivered - share_of(score.delivered, share) }
    :spare_cash => Score { ..score, collected: score.collected - share_of(score.collected, share) }
    :distance => Score { ..score, metres: score.metres + share_of(score.metres, share) }
  }
}

fn share_of(total: Int, share: F64) -> Int {
  (F64(total) * share).ceil().to_int() else panic("a share of a score is a finite number")
}

// At first, a route may be worse by this part of one stop's share of the score, on average.
const starting_heat = 0.3

// Simulated annealing. A route that's worse by a part of one stop's share is taken too, to get away
// from one that no small change improves. That part shrinks to nothing as the work runs out.
fn Search.refined(edit self, start: Route, aim: Aim, work: Int) -> Route {
  var best = copy start, current = copy start
  until = @work + work
  while @work < until {
    // The depot counts as a stop, so an empty route has a share too.
    heat = starting_heat * F64(until - @work) / F64(work) / F64(current.order.size + 1)

    // This is an exponential draw, which is 1 on average and now and then much more.
    luck = -(1.0 - @rng.float()).ln()
    bar = relaxed(current.score, @open_aim(aim, best.score), heat * luck)
    next = @rebuilt(current)
    if next.score.beats(best.score) { best = next }
    if not bar.beats(next.score) { current = next }
  }

  best
}

// About how many of the kiosks that a route leaves out are tried each time that it's refilled.
const sample_size = 20

// No kiosk is sure to be tried, or a route would too often be filled just as it was.
const highest_chance = 0.9

// The work of a rebuild, apart from drawing for each kiosk and filling the route.
const work_to_rebuild = 100

// Disturbs the route, and fills it again from most of the kiosks that it lost and some others.
fn Search.rebuilt(edit self, route: Route) -> Route {
  order = @disturbed(route.order)
  start = Route.new(@town, order, keeps_idle: true)

  // One is added since the route may leave out none.
  left_out = @useful.size - route.order.size + 1
  var chances = List.filled(@amounts.size, min(F64(sample_size) / F64(left_out), highest_chance))
  for site in route.order { chances[site] = highest_chance }
  for site in start.order { chances[site] = 0.0 }

  var candidates = List<Size>()
  for site in @useful {
    if @rng.chance(chances[site]) { candidates.push(site) }
  }

  @work += work_to_rebuild + @useful.size
  @filled(start, candidates)
}

const most_removed = 10
const chance_to_scatter = 0.4  // that the stops are removed from anywhere, and not as one stretch
const chance_to_reverse = 0.3  // that once a stretch is removed, part of the rest is reversed
const chance_to_force = 0.2    // that a kiosk is put in by lot

// Takes out a few stops, and sometimes changes the order in ways that filling never would.
fn Search.disturbed(edit self, stops: [Size]) -> List<Size> {
  var order = copy stops
  count = @rng.between(0, min(order.size, most_removed))
  if @rng.chance(chance_to_scatter) {
    for _ in 0..count { _ = order.remove(@rng.below(order.size)) }
  } else {
    from = @rng.between(0, order.size - count)
    order.remove_range(from, from + count)
    if @rng.chance(chance_to_reverse) {
      to = @rng.between(0, order.size)
      order[min(from, to)..max(from, to)].reverse()
    }
  }

  // A kiosk that's never the best next one may still be part of the best route.
  forced = @useful[@rng.below(@useful.size)]
  if @rng.chance(chance_to_force) and not order.has(forced) {
    order.insert(@rng.between(0, order.size), forced)
  }

  order
}
