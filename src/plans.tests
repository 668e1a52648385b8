import ./days { Site }
import ./samples { courier, day, kiosk, shift, timed }

test "each stop moves as much as the kiosk and the courier's cash allow" {
  plan =
    Plan.serving(day(30, 100, [(1, 500), (2, 5), (3, -40), (4, -90), (5, -7)]), [0, 1, 2, 3, 4])
  expect plan.stops == [
    Stop { site: 0, amount: 70, cash: 100 },
    Stop { site: 2, amount: -40, cash: 60 },
    Stop { site: 3, amount: -60, cash: 0 },
  ]

  expect (plan.collected, plan.delivered, plan.returned) == (70, 100, 0)
  expect (plan.unmet(), plan.uncollected()) == (37, 435)
  expect plan.metres() == 1112 + 2224 + 1112 + 4448
}

test "a plan with no stops returns the starting cash" {
  plan = Plan.new(day(30, 100, [(1, 5), (2, -8)]))
  expect (plan.returned, plan.unmet(), plan.uncollected(), plan.metres()) == (30, 8, 5, 0)
}

test "an estimate that's too hopeful can't take a kiosk below its reserve" {
  sites = [Site { kiosk: kiosk(1, 10), figure: 90 }, Site { kiosk: kiosk(2, -10), figure: 90 }]
  plan = Plan.serving(Frozen.of(Day { courier: courier(20, 1000), sites }), [0, 1])
  expect plan.taken == [10, 0]
}

test "a stop is refused one shilling past each rule, and allowed at it" {
  plan = Plan.serving(day(30, 100, [(1, 10), (2, 20), (3, -20), (4, 500), (5, -500)]), [0])
  expect plan.refusal(5, 1) == :unknown_kiosk
  expect plan.refusal(0, 1) == :second_visit
  expect plan.refusal(1, 0) == :no_amount
  expect plan.refusal(1, 21) == :above_spare and plan.refusal(1, 20) is none
  expect plan.refusal(2, -21) == :above_shortage and plan.refusal(2, -20) is none
  expect plan.refusal(3, 61) == :above_limit and plan.refusal(3, 60) is none
  expect plan.refusal(4, -41) == :below_zero and plan.refusal(4, -40) is none
  expect plan.refusal(1, Int.min_value()) == :above_shortage
  expect plan.refusal(2, Int.max_value()) == :above_spare
}

// Each stop's site, amount, arrival and departure.
fn timetable(plan: Plan) -> List<(Int, Int, Int, Int)> {
  plan.stops.map(stop => {
    times = stop.times else panic("the day has a shift")
    (Int(stop.site), stop.amount, Int(times.arrive), Int(times.leave))
  })
}

test "with a shift, each stop has its times" {
  today = timed(day(0, 100, [(1, 50), (3, -20), (2, -20)]), shift(100), [(1, 30, 40)])
  plan = Plan.serving(today, [0, 1, 2])
  expect timetable(plan) == [(0, 50, 2, 12), (1, -20, 16, 40), (2, -20, 42, 52)]
  expect plan.back_at() == 56
}

test "a kiosk where no cash changes hands takes no time" {
  plan = Plan.serving(timed(day(0, 100, [(5, -20), (1, 50)]), shift(100), [(0, 50, 90)]), [0, 1])
  expect timetable(plan) == [(1, 50, 2, 12)] and plan.back_at() == 14
}

test "a stop is refused one minute past closing or the shift's end, and allowed at it" {
  today = day(0, 100, [(1, 50)])
  expect Plan.new(timed(today, shift(14), [(0, 0, 12)])).refusal(0, 1) is none
  expect Plan.new(timed(today, shift(14), [(0, 0, 11)])).refusal(0, 1) == :no_time
  expect Plan.new(timed(today, shift(13), [(0, 0, 12)])).refusal(0, 1) == :no_time
}

test "trimming goes on past a kiosk that doesn't fit, and works the amounts out afresh" {
  whole = Plan.serving(day(0, 100, [(8, 90), (1, 70), (2, -100), (3, 5), (1, 9)]), [0, 1, 2, 3])
  expect whole.taken == [90, 10, -100, 5, 0] and whole.back_at() is none
  expect timetable(whole.reworked(shift(40))) == [(1, 70, 2, 12), (2, -70, 14, 24)]
  expect whole.reworked(shift(1440)).taken == whole.taken
}

test "if nothing fits, the courier is back at the starting time" {
  late = Shift { ..shift(600), hours: shifts.Hours { start: 590, end: 600 } }
  plan = Plan.serving(day(0, 100, [(1, 50)]), [0]).reworked(late)
  expect plan.stops.is_empty() and plan.back_at() == 590
}

test "rounding keeps the order, and passes over a kiosk where nothing can then be moved" {
  kiosks = [(1, 14), (2, -10), (3, -5), (4, 4), (5, 90), (6, -25), (7, 44), (8, -4)]
  whole = Plan.serving(day(0, 50, kiosks), [0, 1, 2, 3, 4, 5])
  expect whole.taken == [14, -10, -4, 4, 46, -25, 0, 0]

  rounded = whole.reworked(none, unit: 10)
  expect rounded.taken == [10, -10, 0, 0, 50, -30, 0, 0] and rounded.back_at() is none
  expect (rounded.unmet(), rounded.uncollected()) == (10, 80)
}

test "a kiosk that's passed over for time leaves its rounded cash for a later one" {
  whole = Plan.serving(day(10, 50, [(8, -6), (2, -5)]), [0, 1])
  expect whole.reworked(none, unit: 10).taken == [-10, 0]
  expect timetable(whole.reworked(shift(20), unit: 10)) == [(1, -10, 4, 14)]
}

test "an amount that isn't in whole units is refused" {
  plan = Plan.new(day(30, 100, [(1, 50), (2, -50)])).reworked(none, unit: 10)
  expect plan.refusal(0, 25) == :odd_amount and plan.refusal(0, 20) is none
  expect plan.refusal(1, -25) == :odd_amount and plan.refusal(1, -20) is none
}
