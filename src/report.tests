import ./samples { day, shift, timed }

test kilometres {
  0         => "0.0"
  49        => "0.0"
  50        => "0.1"
  49_150    => "49.2"
  49_249    => "49.2"
  49_250    => "49.3"
  999_950   => "1,000.0"
  1_234_567 => "1,234.6"
}

test "with a shift, a plan shows its times" {
  today = timed(day(5, 100, [(1, 50), (3, -20)]), shift(1440), [(1, 1424, 1440)])
  expect route("A plan", Plan.serving(today, [0, 1])) == """
    A plan (amounts in KSh)
    Stop  Kiosk          Arrive  Leave  Collect  Deliver  Carrying
          Leave depot            00:00                           5
       1  at 1            00:02  00:12       50                 55
       2  at 3            00:16  23:54                20        35
          Back at depot   24:00                                 35
    5 at the start + 50 collected - 20 delivered = 35 returned

    """
}

test "a kiosk is out of reach if a run to it alone wouldn't fit, whatever the cash" {
  kiosks = [(1, -5), (2, -5), (3, -5), (4, -5), (5, -5), (6, -5), (7, 50)]
  today = timed(day(0, 100, kiosks), shift(30), [(0, 0, 12), (1, 0, 13), (2, 14, 99), (3, 13, 99)])
  expect still_short(Plan.new(today)) == """
    Still short after the new plan  Unmet need  Note
    at 1                                     5
    at 2                                     5  out of reach
    at 3                                     5
    at 4                                     5  out of reach
    at 5                                     5
    at 6                                     5  out of reach

    """
}
