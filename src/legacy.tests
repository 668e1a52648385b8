// These tests run the real Python, unless they set its answer.
import ./kiosks { Trade }
import ./money { max_shillings }
import ./places { Latitude, Longitude, Place }
import ./samples { courier, kiosk, kiosk_at }

fn answer(kiosks: [Kiosk], courier: Courier) -> Answer {
  :ok(given) = OldPlanner.plan(kiosks, courier) else panic("the old planner didn't answer")
  given
}

fn route(kiosks: [Kiosk], courier: Courier) -> List<(Int, Int)> {
  answer(kiosks, courier).visits.map(visit => (Int(visit.kiosk), visit.amount))
}

fn trade(deposits: Int, withdrawals: Int) -> Trade { Trade { deposits, withdrawals } }

test "an estimate weighs recent days more, and rounds down" {
  kiosks = [
    kiosk(1, 50),
    kiosk(2, 50, [trade(300, 0), trade(100, 700)]),  // (300 - 2 * 600) / 3 = -300
    kiosk(3, 0, [trade(0, 1), trade(0, 0)]),
    kiosk(4, 0, [trade(2, 0), trade(0, 0)]),
  ]

  expect answer(kiosks, courier(0, 100)).estimates == [50, -250, -1, 0]
}

test "the largest estimates fit" {
  most = max_shillings
  full = Kiosk { ..kiosk(1, 0, [trade(most, 0)]), cash: most, reserve: 0 }
  dry = Kiosk { ..kiosk(2, 0, [trade(0, most)]), cash: 0, reserve: most }
  expect answer([full, dry], courier(0, most)).estimates == [2 * most, -2 * most]
}

test "it goes to the nearest kiosk that it can serve in full" {
  kiosks = [kiosk(1, -60), kiosk(2, 20), kiosk(5, 50), kiosk(3, 0)]
  expect route(kiosks, courier(0, 100)) == [(1, 20), (2, 50), (0, -60)]
}

fn at(latitude: Latitude, longitude: Longitude) -> Place { Place { latitude, longitude } }

// The order in which it visits kiosks at these places, when each can be served in full.
fn visiting_order(depot: Place, places: [Place]) -> List<Int> {
  kiosks = places.map(place => kiosk_at(place, 1))
  route(kiosks, Courier { depot, starting_cash: 0, limit: 100 }).map(((row, _)) => row)
}

test "the nearest kiosk is measured over the Earth, in any direction" {
  (depot, far, near) = each(
    (at(-1.0, 37.0), at(-0.5, 37.0), at(-1.0, 37.4)),    // North counts,
    (at(-1.0, 37.0), at(-1.5, 37.0), at(-1.0, 36.6)),    // and south,
    (at(-1.0, 37.0), at(-1.0, 37.5), at(-1.4, 37.0)),    // and east.
    (at(-1.0, 37.0), at(-1.0, 37.5), at(-0.7, 37.3)),    // A diagonal is shorter than both sides,
    (at(-1.0, 37.0), at(-0.6, 37.4), at(-1.0, 37.5)),    // and longer than either.
    (at(60.0, 10.0), at(60.6, 10.0), at(60.0, 11.0)),    // Here a degree east is half as long,
    (at(60.0, 10.0), at(60.0, 11.0), at(60.4, 10.0)),    // and no less.
    (at(0.0, 179.9), at(0.0, 179.0), at(0.0, -179.9)),   // Longitudes wrap around.
    (at(-1.5, 36.0), at(1.5, -144.0), at(1.5, -143.0)),  // The first is exactly opposite.
  )

  expect visiting_order(depot, [far, near]) == [1, 0]
  expect visiting_order(depot, [near, far]) == [0, 1]
}

test "the nearest kiosk is measured from the last stop" {
  places = [at(-1.2, 37.0), at(-0.7, 37.0), at(-0.9, 37.0)]
  expect visiting_order(at(-1.0, 37.0), places) == [2, 1, 0]
}

test "a kiosk is served in part when none can be served in full" {
  kiosks = [kiosk(1, 500), kiosk(2, -300), kiosk(3, -400)]
  expect route(kiosks, courier(30, 100)) == [(0, 70), (1, -100)]
}

test "a tie goes to the earlier kiosk" {
  expect route([kiosk(1, 5), kiosk(-1, 6)], courier(0, 100)) == [(0, 5), (1, 6)]

  // As floats, 36.3 is a hair closer to 36.2 than to 36.4.
  (east, west) = (at(0.0, 36.4), at(0.0, 36.2))
  expect visiting_order(at(0.0, 36.3), each([east, west], [west, east])) == [0, 1]
}

test "a kiosk that's nearer by a metre isn't a tie" {
  expect visiting_order(at(0.0, 36.0), [at(0.010009, 36.0), at(0.0, 36.01)]) == [1, 0]
}

test "deposits that are only expected aren't collected" {
  kiosks = [kiosk(1, 10, [trade(80, 0)]), kiosk(2, -10, [trade(80, 0)])]
  expect route(kiosks, courier(20, 1000)) == [(0, 10)]
}

type Small = Int where 0 <= it <= 100

test "the old planner's stops are accepted, and it leaves nobody that it could still serve" (
  rows: List<(i8, i8, Small, Small)>,
  starting_cash: Small,
  room: Small,
) {
  kiosks = rows.map(((east, above, deposits, withdrawals)) => kiosk(east, above, [
    trade(deposits, withdrawals),
  ]))
  plan = old_plan(kiosks, courier(starting_cash, starting_cash + room))
  expect Plan.serving(plan.day, plan.stops.map(stop => stop.site)).stops == plan.stops
  for site in 0..kiosks.size {
    expect plan.refusal(site, 1) is not none and plan.refusal(site, -1) is not none
  }
}

// The old planner's rule, as NOTES.md gives it, for kiosks with no history.
fn nearest_first(kiosks: [Kiosk], courier: Courier) -> List<(Int, Int)> {
  var stops = List<(Int, Int)>(), here = courier.depot, cash: Int = courier.starting_cash
  loop {
    var choices = List<(Bool, u32, Int, Int)>()
    for row, shop in kiosks {
      wanted = shop.cash - shop.reserve
      amount = wanted.clamp(-cash, courier.limit - cash)
      if amount != 0 and not stops.any(((visited, _)) => visited == row) {
        choices.push((amount != wanted, here.metres_to(shop.place), row, amount))
      }
    }

    (_, _, row, amount) = choices.min() else return stops
    stops.push((row, amount))
    here = kiosks[row].place
    cash += amount
  }
}

// A small grid makes ties common.
type Block = Int where -3 <= it <= 3

test "it follows its rule on a grid of streets" (
  rows: List<(Block, Block, i8)>,
  starting_cash: Small,
  room: Small,
) {
  kiosks = rows.map(((north, east, above)) => {
    kiosk_at(at(-1.3 + F64(north) / 10.0, 36.3 + F64(east) / 10.0), above)
  })

  driver = Courier { depot: at(-1.3, 36.3), starting_cash, limit: starting_cash + room }
  expect route(kiosks, driver) == nearest_first(kiosks, driver)
}

test "a wrong answer is refused" {
  kiosks = [kiosk(1, 10), kiosk(2, -10)]

  OldPlanner.plan.answer_next(:malformed)
  expect old_plan(kiosks, courier(0, 100)) fails :no_answer

  OldPlanner.plan.answer_next(:ok(Answer { estimates: [10], visits: [] }))
  expect old_plan(kiosks, courier(0, 100)) fails :wrong_estimate_count

  visits: List<Visit> = [Visit { kiosk: 0, amount: 5 }, Visit { kiosk: 1, amount: -10 }]
  OldPlanner.plan.answer_next(:ok(Answer { estimates: [10, -10], visits }))
  expect old_plan(kiosks, courier(0, 100)) fails :bad_stop(2, :below_zero)
}

test "a valid answer is kept as it is, even if it could have moved more" {
  visits: List<Visit> = [Visit { kiosk: 1, amount: 7 }, Visit { kiosk: 0, amount: -3 }]
  OldPlanner.plan.answer_next(:ok(Answer { estimates: [-25, 40], visits }))
  plan = old_plan([kiosk(1, -10), kiosk(2, 10)], courier(0, 100))
  expect plan.day.sites.map(site => site.figure) == [-25, 40]
  expect plan.stops.map(stop => Visit { kiosk: stop.site, amount: stop.amount }) == visits
}
