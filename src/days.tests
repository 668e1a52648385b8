import ./samples { kiosk }

fn rounded_amount(estimate: Estimate, above_reserve: Int, unit: Unit) -> Int {
  Site { kiosk: kiosk(1, above_reserve), figure: estimate }.rounded(unit).full_amount()
}

test "spare cash and shortages go to the nearest multiple, and a half goes up" {
  (exact, unit, expected) = each(
    (22_600, 1000, 23_000),
    (8_400, 1000, 8_000),
    (8_499, 1000, 8_000),
    (8_500, 1000, 9_000),
    (9_000, 1000, 9_000),
    (499, 1000, 0),
    (0, 1000, 0),
    (7, 5, 5),
    (8, 5, 10),
    (50_000, 100_000, 100_000),
    (24_637, 1, 24_637),
  )

  expect rounded_amount(exact, 200_000, unit) == expected
  expect rounded_amount(-exact, 200_000, unit) == -expected
}

test "spare cash is rounded down just when rounding up would go into the reserve" {
  expect rounded_amount(22_600, 23_000, 1000) == 23_000
  expect rounded_amount(22_600, 22_999, 1000) == 22_000
  expect rounded_amount(22_600, 22_600, 1000) == 22_000
  expect rounded_amount(600, 600, 1000) == 0
}

test "deposits that are only expected aren't rounded into spare cash" {
  expect rounded_amount(90_000, 22_600, 1000) == 22_000
  expect rounded_amount(90_000, 22_400, 1000) == 22_000
  expect rounded_amount(90_000, -600, 1000) == 0
}

test "the largest figures can be rounded" {
  most = max_shillings
  expect rounded_amount(-2 * most, 0, 3) == -2 * most - 1

  full = Site { kiosk: Kiosk { ..kiosk(1, 0), cash: most, reserve: 0 }, figure: 2 * most }
  expect full.rounded(6).full_amount() == most - 4
}
