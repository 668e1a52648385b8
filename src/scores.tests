test "need comes before spare cash, which comes before distance" {
  score = Score { delivered: 5, collected: 5, metres: 5 }
  expect Score { delivered: 6, collected: 0, metres: 900 }.beats(score)
  expect Score { delivered: 5, collected: 6, metres: 900 }.beats(score)
  expect Score { delivered: 5, collected: 5, metres: 4 }.beats(score)
  expect not score.beats(score)
}
