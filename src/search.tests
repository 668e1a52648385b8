import random
import ./days { Site }
import ./places { Place }
import ./samples { busy_day, courier, day, draw_place, scattered_day, shift, timed }
import ./shifts { Hours }

fn sites(plan: Plan) -> List<Size> { plan.stops.map(stop => stop.site) }

test "a route that doubles back is straightened" {
  old_plan = Plan.serving(day(0, 100, [(1, 10), (-2, 10), (5, 10), (-6, 10)]), [0, 1, 2, 3])
  expect old_plan.metres() / 1000 == 31
  expect improve(old_plan).metres() / 1000 == 24
}

test "a detour stays if the cash has to be fetched first" {
  old_plan = Plan.serving(day(0, 50, [(1, 50), (2, 50), (8, -50), (9, -50)]), [0, 2, 1, 3])
  new_plan = improve(old_plan)
  expect new_plan.unmet() == 0 and new_plan.metres() == old_plan.metres()
}

test "more need is met, even by a longer route" {
  old_plan = Plan.serving(day(10, 100, [(1, -60), (9, 50)]), [0])
  new_plan = improve(old_plan)
  expect (old_plan.unmet(), new_plan.unmet()) == (50, 0) and sites(new_plan) == [1, 0]
}

test "a distant kiosk is replaced by a near one that fills the bag as well" {
  expect sites(improve(Plan.serving(day(0, 100, [(9, 100), (1, 300)]), [0]))) == [1]
}

test "the old plan is kept on a tie" {
  old_plan = Plan.serving(day(0, 100, [(3, 10), (3, 20), (3, 30)]), [2, 0, 1])
  expect improve(old_plan).stops == old_plan.stops
}

test "the courier stays at the depot if nothing can be done" {
  today = each(
    day(0, 100, []),
    day(0, 100, [(1, -5), (2, 0)]),
    day(0, 0, [(1, 5), (2, -5)]),
    day(9, 9, [(1, 5)]),
  )
  expect improve(Plan.new(today)).stops.is_empty()
}

// Tries every way to go on from this plan.
fn best_score(plan: Plan) -> Score {
  var best = Score.of(plan)
  for site, taken in plan.taken {
    if taken != 0 { continue }

    var longer = copy plan
    longer.serve(site)
    if longer.stops.size == plan.stops.size { continue }

    score = best_score(longer)
    if score.beats(best) { best = score }
  }

  best
}

test "on 200 days with seven kiosks, no route beats the one that's found" {
  set_time_limit(120s)
  var missed = List<u64>()
  for seed in 0..200 {
    idle = Plan.new(scattered_day(7, 100, u64(seed)))
    if Score.of(improve(idle)) != best_score(idle) { missed.push(u64(seed)) }
  }

  expect missed == []
}

// Tries every next kiosk with every amount, and uses none of Plan. It returns the least unmet need,
// spare cash left and distance to go. `left` has each kiosk's surplus or shortage.
fn best_ending(today: Day, visited: [Int], left: [Int], here: Place, cash: Int) -> (Int, Int, Int) {
  var best = (
    left.sum(surplus => max(-surplus, 0)),
    left.sum(surplus => max(surplus, 0)),
    Int(here.metres_to(today.courier.depot)),
  )

  for at, site in today.sites {
    if visited.has(at) { continue }

    for amount in min(site.figure, 0)..=max(site.figure, 0) {
      if amount == 0 or not 0 <= cash + amount <= today.courier.limit { continue }

      var still_left = copy left
      still_left[at] -= amount
      (need, spare, metres) =
        best_ending(today, visited + [at], still_left, site.kiosk.place, cash + amount)
      ending = (need, spare, metres + here.metres_to(site.kiosk.place))
      if ending < best { best = ending }
    }
  }

  best
}

test "on 100 days with five kiosks, no route does better with any amounts" {
  set_time_limit(120s)
  for seed in 0..100 {
    today = scattered_day(5, 4, u64(seed))
    surpluses = today.sites.map(site => Int(site.figure))
    plan = improve(Plan.new(today))
    expect (plan.unmet(), plan.uncollected(), plan.metres())
      == best_ending(today, [], surpluses, today.courier.depot, today.courier.starting_cash)
  }
}

test "a shift goes to a distant pair just when that meets more need than thirty near kiosks" {
  set_time_limit(120s)
  (distant, expected) = each((151, 151), (149, 150))

  // The near ones take 154 minutes, and the pair takes 152.
  near = List.filled_by(30, at => (1, if at % 2 == 0 { 10 } else { -10 }))
  today = timed(day(0, 1000, near + [(-37, -distant), (-36, distant)]), shift(154, stop_minutes: 5))
  expect improve(Plan.new(today)).delivered == expected
}

test "with a shift, the courier stays at the depot if nothing can be done" {
  today = each(
    timed(day(0, 100, []), shift(60)),
    timed(day(0, 100, [(1, 5), (2, -5)]), shift(13)),
    timed(day(0, 100, [(1, 5), (2, -5)]), shift(60), [(0, 0, 11)]),
    timed(day(0, 0, [(1, 5), (2, -5)]), shift(60)),
  )
  expect improve(Plan.new(today)).stops.is_empty()
}

// How far a courier has got. `left` has each kiosk's surplus or shortage.
data Progress { visited: List<Int>, left: List<Int>, here: Place, now: Int, cash: Int, metres: Int }

fn minutes_between(from: Place, to: Place, shift: Shift) -> Int {
  (60 * Int(from.metres_to(to)) + 1000 * shift.speed - 1) / (1000 * shift.speed)
}

// Tries every route by README.md's rules for times, and uses none of Plan, Route or Shift's
// methods. Each stop moves all that it can, or else every amount. It returns the least unmet need,
// spare cash left and distance, of the routes that are back in time.
fn best_in_time(today: Day, shift: Shift, so_far: Progress, tries_less: Bool) -> (Int, Int, Int)? {
  var endings = List<(Int, Int, Int)>()
  if so_far.now + minutes_between(so_far.here, today.courier.depot, shift) <= shift.hours.end {
    endings.push(
      (
        so_far.left.sum(surplus => max(-surplus, 0)),
        so_far.left.sum(surplus => max(surplus, 0)),
        so_far.metres + so_far.here.metres_to(today.courier.depot),
      )
    )
  }

  for at, site in today.sites {
    arrive = so_far.now + minutes_between(so_far.here, site.kiosk.place, shift)
    leave = max(arrive, site.kiosk.hours.start) + shift.stop_minutes
    if so_far.visited.has(at) or leave > min(site.kiosk.hours.end, shift.hours.end) { continue }

    most = Int(site.figure).clamp(-so_far.cash, today.courier.limit - so_far.cash)
    for size in (if tries_less { 1 } else { max(most.abs(), 1) })..=most.abs() {
      var next = Progress {
        visited: so_far.visited + [at],
        left: so_far.left,
        here: site.kiosk.place,
        now: leave,
        cash: so_far.cash + most.sign() * size,
        metres: so_far.metres + so_far.here.metres_to(site.kiosk.place),
      }

      next.left[at] -= most.sign() * size
      if best_in_time(today, shift, next, tries_less) is some(ending) { endings.push(ending) }
    }
  }

  endings.min()
}

fn is_best_in_time(today: Frozen<Day>, tries_less: Bool) -> Bool {
  shift = today.shift else panic("the day has a shift")
  at_depot = Progress {
    visited: [],
    left: today.sites.map(site => Int(site.figure)),
    here: today.courier.depot,
    now: shift.hours.start,
    cash: today.courier.starting_cash,
    metres: 0,
  }

  plan = improve(Plan.new(today))
  best_in_time(today, shift, at_depot, tries_less)
    == (plan.unmet(), plan.uncollected(), plan.metres())
}

test "on 200 days with eight kiosks and a shift, no route that fits beats the one that's found" {
  set_time_limit(120s)
  for seed in 0..200 {
    expect is_best_in_time(busy_day(8, 100, u64(seed)), tries_less: false)
  }
}

test "on 100 days with five kiosks and a shift, no route that fits does better with any amounts" {
  set_time_limit(120s)
  for seed in 0..100 {
    expect is_best_in_time(busy_day(5, 4, u64(seed)), tries_less: true)
  }
}

test "a shift that has room for everything gives no worse a plan than none" {
  set_time_limit(120s)
  for seed in 0..3 {
    idle = Plan.new(scattered_day(20, 100, u64(seed)))
    timed_plan = improve(idle.reworked(Shift { ..shift(1440, stop_minutes: 1), speed: 200 }))
    expect not Score.of(improve(idle)).beats(Score.of(timed_plan))
  }
}

test "a kiosk that's only reached in time through another keeps its place" {
  // The legs to the middle and on from it are 1,000 metres each, but the straight one is 2,001.
  (middle, far) =
    (Place { latitude: 0.0, longitude: 0.008997 }, Place { latitude: 0.0, longitude: 0.017994 })
  kiosks = [(middle, 30), (far, -10), (far, -10), (far, -10)]
  plain = Day {
    courier: courier(0, 100),
    sites: kiosks.map(((place, surplus)) => Site {
      kiosk: samples.kiosk_at(place, surplus),
      figure: surplus,
    }),
  }

  today = timed(plain, Shift { ..shift(5, stop_minutes: 0), speed: 60 }, [
    (1, 0, 2),
    (2, 0, 2),
    (3, 0, 2),
  ])
  expect not Plan.new(today).can_reach(1)
  expect improve(Plan.new(today)).unmet() == 0
}

// 600 kiosks that all need a visit, shared among this many places in a square around the depot.
fn large_day(places: Size, degrees_wide: F64, seed: u64) -> Frozen<Day> {
  var rng = random.new(seed)
  spots = List.filled_by(places, _ => draw_place(degrees_wide, edit rng))
  sites =
    List.filled_by(600, at => Site { kiosk: samples.kiosk_at(spots[at % places], 1), figure: 1 })
  Frozen.of(Day { courier: courier(0, 1000), sites })
}

// How many stops of 0 minutes a courier makes, by always going to the nearest kiosk that fits.
fn stops_nearest_first(today: Day, shift: Shift) -> Int {
  var waiting = today.sites.map(site => site.kiosk.place)
  var here = today.courier.depot, now: Int = shift.hours.start, stops = 0
  while waiting.find_min_by(place => here.metres_to(place)) is some(nearest) {
    next = waiting.swap_remove(nearest)
    arrive = now + minutes_between(here, next, shift)
    if arrive + minutes_between(next, today.courier.depot, shift) > shift.hours.end { continue }

    (here, now, stops) = (next, arrive, stops + 1)
  }

  stops
}

test "with stops of 0 minutes, a large day's slow search runs if half fit, and not if few do" {
  set_time_limit(120s)
  places = each(3, 30, 300, 600)
  degrees_wide = each(0.0, 0.01, 0.25)
  (minutes, speed) = each((20, 20), (60, 200), (400, 20), (1440, 1), (1440, 200))
  hours = Shift { ..shift(minutes, stop_minutes: 0), speed }
  today = timed(large_day(places, degrees_wide, 1), hours)

  stops = stops_nearest_first(today, hours)
  if stops >= 300 { expect is_worth_ignoring_time(today, hours) }
  if stops < 100 { expect not is_worth_ignoring_time(today, hours) }
}

test "kiosks that are shut all shift don't count as fitting it" {
  hours = Shift { hours: Hours { start: 480, end: 1440 }, speed: 20, stop_minutes: 0 }
  (shut, expected) = each((300, true), (301, false))
  today = timed(large_day(600, 0.01, 1), hours, List.filled_by(shut, site => (Size(site), 0, 420)))
  expect is_worth_ignoring_time(today, hours) == expected
}

test "the slow search runs if the stops at half of the kiosks fit, to the minute" {
  // Half of seven stops take 35 minutes. A kiosk that needs no visit doesn't count.
  today = day(0, 100, List.filled(7, (1, 5)) + [(1, 0)])
  expect is_worth_ignoring_time(timed(today, shift(35)), shift(35))
  expect not is_worth_ignoring_time(timed(today, shift(34)), shift(34))
}

test "with stops of 0 minutes, it's the drives to half that must fit, if there are over 500" {
  // The kiosks are a minute apart, and half of 501 takes 251 drives.
  (visits, minutes, expected) = each((500, 1, true), (501, 250, false), (501, 251, true))
  sites = List.filled_by(visits, at => Site {
    kiosk: samples.kiosk_at(Place { latitude: 0.0, longitude: F64(at + 1) / 10_000.0 }, 1),
    figure: 1,
  })

  hours = shift(minutes, stop_minutes: 0)
  today = timed(Day { courier: courier(0, 100), sites }, hours)
  expect is_worth_ignoring_time(today, hours) == expected
}
