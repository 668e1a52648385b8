import random
import ./plans { Plan }
import ./samples { busy_day, day, shift, timed }

fn town_of(today: Day) -> Town {
  Town.new(today, today.shift else panic("the day has a shift"))
}

fn shuffled(count: Size, seed: u64) -> List<Size> {
  var order = List.filled_by(count, site => Size(site)), rng = random.new(seed)
  rng.shuffle(edit order)
  order
}

test "a route has the stops and the score of its plan" (seed: u64) {
  today = busy_day(12, each(3, 100), seed)
  route = Route.new(town_of(today), shuffled(12, seed))
  plan = Plan.serving(today, shuffled(12, seed))
  expect route.order == plan.stops.map(stop => stop.site) and route.score == Score.of(plan)
}

test "a collection is credited with the delivery that it makes possible" {
  town = town_of(timed(day(0, 100, [(2, -30), (1, 50)]), shift(28)))
  expect Route.new(town, [0]).order == []

  var offered = List<(Size, Detour)>()
  route = Route.new(town, [0], keeps_idle: true)
  route.each_detour(town, 1, (at, detour) => offered.push((at, detour)))
  expect offered == [
    (0, Detour { delivered: 30, collected: 50, metres: 0 }),
    (1, Detour { delivered: 0, collected: 50, metres: 0 }),
  ]
}

test "a detour is offered just where it fits, and adds what driving the new route does" (
  seed: u64,
) {
  town = town_of(busy_day(12, each(3, 100), seed))
  order = shuffled(12, seed)
  route = Route.new(town, order[..each(0, 2, 6)], keeps_idle: true)
  for site in order[6..] {
    var offered = List<(Size, Detour)>(), driven = List<(Size, Detour)>()
    route.each_detour(town, site, (at, detour) => offered.push((at, detour)))
    for at in 0..=route.order.size {
      longer = route.with_stop(town, at, site)
      if longer.order.size <= route.order.size { continue }

      driven.push(
        (
          at,
          Detour {
            delivered: longer.score.delivered - route.score.delivered,
            collected: longer.score.collected - route.score.collected,
            metres: longer.score.metres - route.score.metres,
          },
        )
      )
    }

    expect offered == driven
  }
}
