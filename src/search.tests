import ./days { Day, Site }
import ./kiosks { Kiosk }
import ./places { Place }
import ./samples { courier, day, kiosk, shift, timed }

fn sites(plan: Plan) -> List<Size> { plan.stops.map(stop => stop.site) }

test "a route that doubles back is straightened" {
  old_plan = Plan.serving(day(0, 100, [(1, 10), (-2, 10), (5, 10), (-6, 10)]), [0, 1, 2, 3])
  expect old_plan.metres() / 1000 == 31
  expect improve(old_plan).metres() / 1000 == 24
}

test "a detour stays if the cash has to be fetched first" {
  old_plan = Plan.serving(day(0, 50, [(1, 50), (2, 50), (8, -50), (9, -50)]), [0, 2, 1, 3])
  new_plan = improve(old_plan)
  expect new_plan.unmet() == 0 and new_plan.metres() == old_plan.metres()
}

test "more need is met, even by a longer route" {
  old_plan = Plan.serving(day(10, 100, [(1, -60), (9, 50)]), [0])
  new_plan = improve(old_plan)
  expect (old_plan.unmet(), new_plan.unmet()) == (50, 0) and sites(new_plan) == [1, 0]
}

test "a distant kiosk is replaced by a near one that fills the bag as well" {
  expect sites(improve(Plan.serving(day(0, 100, [(9, 100), (1, 300)]), [0]))) == [1]
}

test "the old plan is kept on a tie" {
  old_plan = Plan.serving(day(0, 100, [(3, 10), (3, 20), (3, 30)]), [2, 0, 1])
  expect improve(old_plan).stops == old_plan.stops
}

test "the courier stays at the depot if nothing can be done" {
  today = each(
    day(0, 100, []),
    day(0, 100, [(1, -5), (2, 0)]),
    day(0, 0, [(1, 5), (2, -5)]),
    day(9, 9, [(1, 5)]),
  )
  expect improve(Plan.new(today)).stops.is_empty()
}

// Tries every way to go on from this plan.
fn best_score(plan: Plan) -> Score {
  var best = Score.of(plan)
  for site, taken in plan.taken {
    if taken != 0 { continue }

    var longer = copy plan
    longer.serve(site)
    if longer.stops.size == plan.stops.size { continue }

    score = best_score(longer)
    if score.beats(best) { best = score }
  }

  best
}

// `most` is the largest surplus or shortage.
fn scattered_day(count: Size, most: Int, seed: u64) -> Frozen<Day> {
  var rng = random.new(seed)
  sites = List.filled_by(count, _ => {
    surplus = rng.between(-most, most)
    place = Place { latitude: rng.float() - 0.5, longitude: rng.float() - 0.5 }
    Site { kiosk: Kiosk { ..kiosk(0, surplus), place }, estimate: surplus }
  })

  limit = rng.between(most / 2, most * 5 / 2)
  Frozen.of(Day { courier: courier(rng.between(0, limit), limit), sites })
}

test "on 200 days with seven kiosks, no route beats the one that's found" {
  set_time_limit(120s)
  var missed = List<u64>()
  for seed in 0..200 {
    idle = Plan.new(scattered_day(7, 100, u64(seed)))
    if Score.of(improve(idle)) != best_score(idle) { missed.push(u64(seed)) }
  }

  expect missed == []
}

// Tries every next kiosk with every amount, and uses none of Plan. It returns the least unmet need,
// spare cash left and distance to go. `left` has each kiosk's surplus or shortage.
fn best_ending(today: Day, visited: [Int], left: [Int], here: Place, cash: Int) -> (Int, Int, Int) {
  var best = (
    left.sum(surplus => max(-surplus, 0)),
    left.sum(surplus => max(surplus, 0)),
    Int(here.metres_to(today.courier.depot)),
  )

  for at, site in today.sites {
    if visited.has(at) { continue }

    for amount in min(site.estimate, 0)..=max(site.estimate, 0) {
      if amount == 0 or not 0 <= cash + amount <= today.courier.limit { continue }

      var still_left = copy left
      still_left[at] -= amount
      (need, spare, metres) =
        best_ending(today, visited + [at], still_left, site.kiosk.place, cash + amount)
      ending = (need, spare, metres + here.metres_to(site.kiosk.place))
      if ending < best { best = ending }
    }
  }

  best
}

test "on 100 days with five kiosks, no route does better with any amounts" {
  set_time_limit(120s)
  for seed in 0..100 {
    today = scattered_day(5, 4, u64(seed))
    surpluses = today.sites.map(site => Int(site.estimate))
    plan = improve(Plan.new(today))
    expect (plan.unmet(), plan.uncollected(), plan.metres())
      == best_ending(today, [], surpluses, today.courier.depot, today.courier.starting_cash)
  }
}

test "a shift goes to a distant pair just when that meets more need than thirty near kiosks" {
  (distant, expected) = each((151, 151), (149, 150))

  // The near ones take 154 minutes, and the pair takes 152.
  near = List.filled_by(30, at => (1, if at % 2 == 0 { 10 } else { -10 }))
  today = timed(day(0, 1000, near + [(-37, -distant), (-36, distant)]), shift(154, stop_minutes: 5))
  expect improve(Plan.new(today)).delivered == expected
}

test "with a shift, the courier stays at the depot if nothing can be done" {
  today = each(
    timed(day(0, 100, []), shift(60)),
    timed(day(0, 100, [(1, 5), (2, -5)]), shift(13)),
    timed(day(0, 100, [(1, 5), (2, -5)]), shift(60), [(0, 0, 11)]),
    timed(day(0, 0, [(1, 5), (2, -5)]), shift(60)),
  )
  expect improve(Plan.new(today)).stops.is_empty()
}
