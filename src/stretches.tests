import ./samples { day }

fn score_of(network: Network, points: [Size]) -> Score {
  var route = network.departure()
  for point in points { route = network.join(route, network.stop(point)) }
  network.score(route)
}

test "a route's score is its plan's" {
  today = day(30, 100, [(1, 500), (3, -40), (-2, -90)])
  expect score_of(Network.new(today), [0, 2, 1, 3]) == Score.of(Plan.serving(today, [0, 2, 1]))
}

test "kiosks that come after the depot aren't visited" {
  network = Network.new(day(0, 100, [(1, 50), (3, -40)]))
  expect score_of(network, [0, 2, 1]) == Score { delivered: 0, collected: 50, metres: 2224 }
  expect score_of(network, [2, 0, 1]) == Score { delivered: 0, collected: 0, metres: 0 }
}

test "need comes before spare cash, which comes before distance" {
  score = Score { delivered: 5, collected: 5, metres: 5 }
  expect Score { delivered: 6, collected: 0, metres: 900 }.beats(score)
  expect Score { delivered: 5, collected: 6, metres: 900 }.beats(score)
  expect Score { delivered: 5, collected: 5, metres: 4 }.beats(score)
  expect not score.beats(score)
}
