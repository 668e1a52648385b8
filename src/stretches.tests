import ./plans { Plan }
import ./samples { day }

fn score_of(network: Network, points: [Size]) -> Score {
  var route = network.departure()
  for point in points { route = network.join(route, network.stop(point)) }
  network.score(route)
}

test "a route's score is its plan's" {
  today = day(30, 100, [(1, 500), (3, -40), (-2, -90)])
  expect score_of(Network.new(today), [0, 2, 1, 3]) == Score.of(Plan.serving(today, [0, 2, 1]))
}

test "kiosks that come after the depot aren't visited" {
  network = Network.new(day(0, 100, [(1, 50), (3, -40)]))
  expect score_of(network, [0, 2, 1]) == Score { delivered: 0, collected: 50, metres: 2224 }
  expect score_of(network, [2, 0, 1]) == Score { delivered: 0, collected: 0, metres: 0 }
}
