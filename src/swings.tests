import ./plans { Plan }
import ./samples { day }

fn swing(amounts: [Int], limit: Shillings) -> Swing {
  var total = Swing.of_stop(0, limit)
  for amount in amounts { total = total.then(Swing.of_stop(amount, limit)) }
  total
}

test "a stretch that dips by 30 and rises by 40 needs from 30 to 60 under a limit of 100" {
  expect swing([-30, 70, -10], 100) == Swing { low: 30, high: 60, collected: 70, delivered: 40 }
}

test "a stretch that swings by more than the limit can't be served in full" {
  expect swing([-80, -50], 100) == Swing { low: 100, high: 100, collected: 0, delivered: 100 }
}

test "two swings together move the cash that a plan does" (
  first: List<i8>,
  second: List<i8>,
  starting_cash: u8,
  room: u8,
) {
  limit = Int(starting_cash) + room
  amounts = (first + second).map(amount => Int(amount))
  plan = Plan.serving(
    day(starting_cash, limit, amounts.map(amount => (0, amount))),
    List.filled_by(amounts.size, site => Size(site)),
  )

  both = swing(amounts[..first.size], limit).then(swing(amounts[first.size..], limit))
  expect both.collected_with(starting_cash) == plan.collected
  expect both.delivered_with(starting_cash) == plan.delivered
}
