// What the command does with --round.
import server/scenarios { run_command }
import ./main {
  expect_bad_option, expect_plans, no_closes, no_opens, run_on, two_kiosks, with_tool,
}

test "--round takes spare cash and shortages to the nearest multiple" with scenarios {
  sheet = """
    name,latitude,longitude,cash,reserve,deposits,withdrawals
    Ngara,-1.274,36.823,80000,30000,10000,37400
    Pangani,-1.268,36.836,21600,30000,,
    Eastleigh,-1.275,36.85,41300,30000,,
    Kayole,-1.276,36.915,20000,30000,5000,19700
    """

  expected = """
    New plan (amounts in KSh)
    Stop  Kiosk          Collect  Deliver  Carrying
          Leave depot                             0
       1  Ngara           23,000             23,000
       2  Pangani                   8,000    15,000
       3  Eastleigh       11,000             26,000
       4  Kayole                   25,000     1,000
          Back at depot                       1,000
    0 at the start + 34,000 collected - 33,000 delivered = 1,000 returned

    Old plan (amounts in KSh)
    Stop  Kiosk          Collect  Deliver  Carrying
          Leave depot                             0
       1  Ngara           23,000             23,000
       2  Pangani                   8,000    15,000
       3  Eastleigh       11,000             26,000
       4  Kayole                   25,000     1,000
          Back at depot                       1,000
    0 at the start + 34,000 collected - 33,000 delivered = 1,000 returned

              Stops  Distance (km)  Unmet need  Spare cash left  Lowest cash  Highest cash
    Old plan      4           23.0           0                0            0        26,000
    New plan      4           23.0           0                0            0        26,000

    """

  expect_plans(sheet, "--limit 100000 --start 0 --round 1000", expected)
}

test "a half is rounded up, and a kiosk that rounds to 0 is neither a stop nor short"
    with scenarios {
  sheet = """
    name,latitude,longitude,cash,reserve,deposits,withdrawals
    Ngara,-1.274,36.823,40000,30000,1000,8925
    Pangani,-1.268,36.836,29976,30000,,
    Eastleigh,-1.275,36.85,28975,30000,,
    Mathare,-1.26,36.858,30024,30000,,
    Kayole,-1.276,36.915,29975,30000,,
    """

  expected = """
    New plan (amounts in KSh)
    Stop  Kiosk          Collect  Deliver  Carrying
          Leave depot                             0
       1  Ngara            2,100              2,100
       2  Eastleigh                 1,050     1,050
       3  Kayole                       50     1,000
          Back at depot                       1,000
    0 at the start + 2,100 collected - 1,100 delivered = 1,000 returned

    Old plan (amounts in KSh)
    Stop  Kiosk          Collect  Deliver  Carrying
          Leave depot                             0
       1  Ngara            2,100              2,100
       2  Eastleigh                 1,050     1,050
       3  Kayole                       50     1,000
          Back at depot                       1,000
    0 at the start + 2,100 collected - 1,100 delivered = 1,000 returned

              Stops  Distance (km)  Unmet need  Spare cash left  Lowest cash  Highest cash
    Old plan      3           22.7           0                0            0         2,100
    New plan      3           22.7           0                0            0         2,100

    """

  expect_plans(sheet, "--limit 100000 --start 0 --round 50", expected)
}

test "--round never takes a kiosk below its reserve" with scenarios {
  // Ngara has only 22,600 above its reserve, and Pangani only 600.
  sheet = """
    name,latitude,longitude,cash,reserve,deposits,withdrawals
    Ngara,-1.274,36.823,52600,30000,,
    Pangani,-1.268,36.836,30600,30000,,
    Kayole,-1.276,36.915,7400,30000,,
    """

  expected = """
    New plan (amounts in KSh)
    Stop  Kiosk          Collect  Deliver  Carrying
          Leave depot                             0
       1  Ngara           22,000             22,000
       2  Kayole                   22,000         0
          Back at depot                           0
    0 at the start + 22,000 collected - 22,000 delivered = 0 returned

    Still short after the new plan  Unmet need
    Kayole                               1,000

    Old plan (amounts in KSh)
    Stop  Kiosk          Collect  Deliver  Carrying
          Leave depot                             0
       1  Ngara           22,000             22,000
       2  Kayole                   22,000         0
          Back at depot                           0
    0 at the start + 22,000 collected - 22,000 delivered = 0 returned

              Stops  Distance (km)  Unmet need  Spare cash left  Lowest cash  Highest cash
    Old plan      2           22.7       1,000                0            0        22,000
    New plan      2           22.7       1,000                0            0        22,000

    """

  expect_plans(sheet, "--limit 100000 --round 1000", expected)
}

test "spare cash that's rounded down for the reserve leaves no odd shillings to report"
    with scenarios {
  // Ngara has just 17,700 above its reserve. Eastleigh can spare as much, and holds more.
  sheet = """
    name,latitude,longitude,cash,reserve,deposits,withdrawals
    Ngara,-1.274,36.823,47700,30000,,
    Eastleigh,-1.275,36.85,60000,30000,1000,13300
    Kayole,-1.276,36.915,3500,40000,,
    """

  expected = """
    New plan (amounts in KSh)
    Stop  Kiosk          Collect  Deliver  Carrying
          Leave depot                             0
       1  Ngara           17,000             17,000
       2  Eastleigh       18,000             35,000
       3  Kayole                   35,000         0
          Back at depot                           0
    0 at the start + 35,000 collected - 35,000 delivered = 0 returned

    Still short after the new plan  Unmet need
    Kayole                               2,000

    Old plan (amounts in KSh)
    Stop  Kiosk          Collect  Deliver  Carrying
          Leave depot                             0
       1  Ngara           17,000             17,000
       2  Eastleigh       18,000             35,000
       3  Kayole                   35,000         0
          Back at depot                           0
    0 at the start + 35,000 collected - 35,000 delivered = 0 returned

              Stops  Distance (km)  Unmet need  Spare cash left  Lowest cash  Highest cash
    Old plan      3           22.7       2,000                0            0        35,000
    New plan      3           22.7       2,000                0            0        35,000

    """

  expect_plans(sheet, "--limit 100000 --start 0 --round 1000", expected)
}

test "with --round, a kiosk may still be served in part" with scenarios {
  sheet = """
    name,latitude,longitude,cash,reserve,deposits,withdrawals
    Ngara,-1.274,36.823,120000,30000,2000,21200
    Kayole,-1.276,36.915,5000,30000,1000,38300
    """

  expected = """
    New plan (amounts in KSh)
    Stop  Kiosk          Collect  Deliver  Carrying
          Leave depot                        10,000
       1  Ngara           40,000             50,000
       2  Kayole                   50,000         0
          Back at depot                           0
    10,000 at the start + 40,000 collected - 50,000 delivered = 0 returned

    Still short after the new plan  Unmet need
    Kayole                              12,500

    Old plan (amounts in KSh)
    Stop  Kiosk          Collect  Deliver  Carrying
          Leave depot                        10,000
       1  Ngara           40,000             50,000
       2  Kayole                   50,000         0
          Back at depot                           0
    10,000 at the start + 40,000 collected - 50,000 delivered = 0 returned

              Stops  Distance (km)  Unmet need  Spare cash left  Lowest cash  Highest cash
    Old plan      2           22.7      12,500           31,000            0        50,000
    New plan      2           22.7      12,500           31,000            0        50,000

    """

  expect_plans(sheet, "--limit 50000 --start 10000 --round 500", expected)
}

test "the old planner chooses its route from the exact figures" with scenarios {
  sheet = """
    name,latitude,longitude,cash,reserve,deposits,withdrawals
    Ngara,-1.274,36.823,9600,20000,,
    Kayole,-1.276,36.915,25200,20000,,
    Pangani,-1.268,36.836,14800,20000,,
    Kibera,-1.313,36.787,19700,20000,,
    """

  expected = """
    New plan (amounts in KSh)
    Stop  Kiosk          Collect  Deliver  Carrying
          Leave depot                        10,000
       1  Kayole           5,000             15,000
       2  Pangani                   5,000    10,000
       3  Ngara                    10,000         0
          Back at depot                           0
    10,000 at the start + 5,000 collected - 15,000 delivered = 0 returned

    Old plan (amounts in KSh)
    Stop  Kiosk          Collect  Deliver  Carrying
          Leave depot                        10,000
       1  Pangani                   5,000     5,000
       2  Kayole           5,000             10,000
       3  Ngara                    10,000         0
          Back at depot                           0
    10,000 at the start + 5,000 collected - 15,000 delivered = 0 returned

              Stops  Distance (km)  Unmet need  Spare cash left  Lowest cash  Highest cash
    Old plan      3           23.5           0                0            0        10,000
    New plan      3           22.9           0                0            0        15,000

    """

  expect_plans(sheet, "--limit 50000 --start 10000 --round 1000", expected)
}

test "--round works with a shift" with scenarios {
  sheet = """
    name,latitude,longitude,cash,reserve,deposits,withdrawals
    Ngara,-1.274,36.823,30300,30000,,
    Pangani,-1.268,36.836,70000,30000,3000,23400
    Eastleigh,-1.275,36.85,14500,30000,,
    Thika,-1.04,37.08,22800,30000,,
    """

  expected = """
    New plan (amounts in KSh)
    Stop  Kiosk          Arrive  Leave  Collect  Deliver  Carrying
          Leave depot            08:00                           0
       1  Pangani         08:09  08:19   20,000             20,000
       2  Eastleigh       08:25  08:35            16,000     4,000
          Back at depot   08:47                              4,000
    0 at the start + 20,000 collected - 16,000 delivered = 4,000 returned

    Still short after the new plan  Unmet need  Note
    Thika                                7,000  out of reach

    Old plan (amounts in KSh)
    Stop  Kiosk          Arrive  Leave  Collect  Deliver  Carrying
          Leave depot            08:00                           0
       1  Pangani         08:09  08:19   20,000             20,000
       2  Eastleigh       08:25  08:35            16,000     4,000
          Back at depot   08:47                              4,000
    0 at the start + 20,000 collected - 16,000 delivered = 4,000 returned

              Stops  Distance (km)  Unmet need  Spare cash left  Lowest cash  Highest cash  Back at
    Old plan      2            8.5       7,000                0            0        20,000    08:47
    New plan      2            8.5       7,000                0            0        20,000    08:47

    """

  expect_plans(
    sheet,
    "--limit 100000 --start 0 --shift 08:00-08:50 --round 1000",
    expected,
    no_opens + no_closes,
  )
}

test "--round 1 changes nothing" with scenarios {
  shift = each("", "--shift 08:00-08:40")
  with_tool(() => {
    command = "kiosks.csv --depot 0,36 --limit 99999 --start 10001 {shift}"
    result = run_command(command)
    expect result.exit_code == 0 and result == run_command("{command} --round 1")
  })
}

test "--round may be as much as 100,000" with scenarios {
  sheet = two_kiosks.replace("90000,", "170000,").replace("40000,", "60000,")
  with_tool(() => {
    result = run_on(sheet, "--limit 200000 --round 100000")
    expect result.stdout.contains("+ 100,000 collected - 100,000 delivered = 0 returned")
  })
}

test "a bad --round is refused, and so is a start or limit that it doesn't divide" with scenarios {
  (options, message) = each(
    ("--limit 50000 --start 10250 --round 500", "--start isn't a multiple of --round"),
    ("--limit 50100 --start 10000 --round 500", "--limit isn't a multiple of --round"),
    ("--limit 50000 --start 10000 --round 0", "--round"),
    ("--limit 50000 --round -500", "--round"),
    ("--limit 100001 --round 100001", "--round"),
    ("--limit 50000 --round 2.5", "--round"),
    ("--limit 50000 --round 1,000", "--round"),
    ("--limit 50000 --round", "--round"),
  )

  with_tool(() => { expect_bad_option(run_on(two_kiosks, options), message) })
}
