// What the command does with --shift, --speed and --stop-minutes.
import server/scenarios
import ./main {
  expect_bad_option, expect_plans, no_closes, no_opens, run_on, two_kiosks, usual_cash, with_tool,
}

const closes_at_14_23 = """
  name,latitude,longitude,cash,reserve,deposits,withdrawals,opens,closes
  Gikomba,-1.2833,36.8389,100000,30000,,,,
  Mathare,-1.261,36.858,30000,30000,20000,65000,,14:23
  """

test "a stop may end exactly at closing, and the run exactly at the shift's end" with scenarios {
  expected = """
    New plan (amounts in KSh)
    Stop  Kiosk          Arrive  Leave  Collect  Deliver  Carrying
          Leave depot            13:45                       5,000
       1  Gikomba         13:55  14:02   70,000             75,000
       2  Mathare         14:16  14:23            45,000    30,000
          Back at depot   14:45                             30,000
    5,000 at the start + 70,000 collected - 45,000 delivered = 30,000 returned

    Old plan (amounts in KSh)
    Stop  Kiosk          Arrive  Leave  Collect  Deliver  Carrying
          Leave depot            13:45                       5,000
       1  Gikomba         13:55  14:02   70,000             75,000
       2  Mathare         14:16  14:23            45,000    30,000
          Back at depot   14:45                             30,000
    5,000 at the start + 70,000 collected - 45,000 delivered = 30,000 returned

              Stops  Distance (km)  Unmet need  Spare cash left  Lowest cash  Highest cash  Back at
    Old plan      2           11.0           0                0        5,000        75,000    14:45
    New plan      2           11.0           0                0        5,000        75,000    14:45

    """

  expect_plans(
    closes_at_14_23,
    "--limit 100000 --start 5000 --shift 13:45-14:45 --speed 15 --stop-minutes 7",
    expected,
  )
}

test "with a minute less in the shift, only one kiosk fits" with scenarios {
  expected = """
    New plan (amounts in KSh)
    Stop  Kiosk          Arrive  Leave  Collect  Deliver  Carrying
          Leave depot            13:45                       5,000
       1  Mathare         14:07  14:14             5,000         0
          Back at depot   14:36                                  0
    5,000 at the start + 0 collected - 5,000 delivered = 0 returned

    Still short after the new plan  Unmet need  Note
    Mathare                             40,000

    Old plan (amounts in KSh)
    Stop  Kiosk          Arrive  Leave  Collect  Deliver  Carrying
          Leave depot            13:45                       5,000
       1  Gikomba         13:55  14:02   70,000             75,000
          Back at depot   14:12                             75,000
    5,000 at the start + 70,000 collected - 0 delivered = 75,000 returned

              Stops  Distance (km)  Unmet need  Spare cash left  Lowest cash  Highest cash  Back at
    Old plan      1            4.9      45,000                0        5,000        75,000    14:12
    New plan      1           10.7      40,000           70,000            0         5,000    14:36

    """

  expect_plans(
    closes_at_14_23,
    "--limit 100000 --start 5000 --shift 13:45-14:44 --speed 15 --stop-minutes 7",
    expected,
  )
}

test "small kiosks nearby are given up for a large pair further off" with scenarios {
  sheet = """
    name,latitude,longitude,cash,reserve,deposits,withdrawals
    Ngara,-1.2745,36.8235,38000,30000,,
    Westlands,-1.2676,36.8108,24000,30000,,
    Gikomba,-1.2833,36.8389,180000,30000,,
    Kayole,-1.276,36.915,30000,30000,20000,140000
    Kibera,-1.3133,36.7878,5000,30000,,
    """

  expected = """
    New plan (amounts in KSh)
    Stop  Kiosk          Arrive  Leave  Collect  Deliver  Carrying
          Leave depot            08:00                           0
       1  Gikomba         08:08  08:18  150,000            150,000
       2  Kayole          08:44  08:54           120,000    30,000
          Back at depot   09:27                             30,000
    0 at the start + 150,000 collected - 120,000 delivered = 30,000 returned

    Still short after the new plan  Unmet need  Note
    Westlands                            6,000
    Kibera                              25,000

    Old plan (amounts in KSh)
    Stop  Kiosk          Arrive  Leave  Collect  Deliver  Carrying
          Leave depot            08:00                           0
       1  Ngara           08:05  08:15    8,000              8,000
       2  Westlands       08:20  08:30             6,000     2,000
       3  Gikomba         08:41  08:51  150,000            152,000
          Back at depot   08:59                            152,000
    0 at the start + 158,000 collected - 6,000 delivered = 152,000 returned

              Stops  Distance (km)  Unmet need  Spare cash left  Lowest cash  Highest cash  Back at
    Old plan      3            9.1     145,000                0            0       152,000    08:59
    New plan      2           21.9      31,000            8,000            0       150,000    09:27

    """

  expect_plans(
    sheet,
    "--limit 200000 --start 0 --shift 08:00-09:30",
    expected,
    no_opens + no_closes,
  )
}

test "the new plan gets to a kiosk before it closes, and waits for another to open" with scenarios {
  sheet = """
    name,latitude,longitude,cash,reserve,deposits,withdrawals,Opens, CLOSES
    Westlands,-1.2676,36.8108,120000,30000,,,7:00,
    Kangemi,-1.265,36.748,30000,30000,20000,60000,,09:00
    Kibera,-1.3133,36.7878,30000,30000,20000,70000,9:30,18:00
    """

  expected = """
    New plan (amounts in KSh)
    Stop  Kiosk          Arrive  Leave  Collect  Deliver  Carrying
          Leave depot            08:00                           0
       1  Westlands       08:07  08:17   90,000             90,000
       2  Kangemi         08:38  08:48            40,000    50,000
       3  Kibera          09:09  09:40            50,000         0
          Back at depot   09:54                                  0
    0 at the start + 90,000 collected - 90,000 delivered = 0 returned

    Old plan (amounts in KSh)
    Stop  Kiosk          Arrive  Leave  Collect  Deliver  Carrying
          Leave depot            08:00                           0
       1  Westlands       08:07  08:17   90,000             90,000
       2  Kibera          08:35  09:40            50,000    40,000
          Back at depot   09:54                             40,000
    0 at the start + 90,000 collected - 50,000 delivered = 40,000 returned

              Stops  Distance (km)  Unmet need  Spare cash left  Lowest cash  Highest cash  Back at
    Old plan      2           12.3      40,000                0            0        90,000    09:54
    New plan      3           20.6           0                0            0        90,000    09:54

    """

  expect_plans(sheet, "--limit 200000 --start 0 --shift 08:00-17:00", expected)
}

test "a kiosk that's out of reach is noted, and its need is still unmet" with scenarios {
  sheet = """
    name,latitude,longitude,cash,reserve,deposits,withdrawals,opens,closes
    Westlands,-1.2676,36.8108,110000,30000,,,06:00,08:15
    Kangemi,-1.265,36.748,30000,30000,20000,70000,,
    Kibera,-1.3133,36.7878,10000,30000,,,,
    Githurai,-1.203,36.913,30000,30000,20000,55000,16:30,
    """

  expected = """
    New plan (amounts in KSh)
    Stop  Kiosk          Arrive  Leave  Collect  Deliver  Carrying
          Leave depot            08:00                      10,000
       1  Kibera          08:14  08:24            10,000         0
          Back at depot   08:38                                  0
    10,000 at the start + 0 collected - 10,000 delivered = 0 returned

    Still short after the new plan  Unmet need  Note
    Kangemi                             50,000
    Kibera                              10,000
    Githurai                            35,000  out of reach

    Old plan (amounts in KSh)
    Stop  Kiosk          Arrive  Leave  Collect  Deliver  Carrying
          Leave depot            08:00                      10,000
       1  Kibera          08:14  08:24            10,000         0
          Back at depot   08:38                                  0
    10,000 at the start + 0 collected - 10,000 delivered = 0 returned

              Stops  Distance (km)  Unmet need  Spare cash left  Lowest cash  Highest cash  Back at
    Old plan      1            8.9      95,000           80,000            0        10,000    08:38
    New plan      1            8.9      95,000           80,000            0        10,000    08:38

    """

  expect_plans(sheet, "--limit 100000 --start 10000 --shift 08:00-17:00", expected)
}

test "if nothing fits the shift, both plans are back at the starting time" with scenarios {
  sheet = """
    name,latitude,longitude,cash,reserve,deposits,withdrawals,opens,closes
    Ngara,-1.274,36.823,90000,30000,,,10:00,
    Kayole,-1.276,36.915,5000,30000,,,,
    """

  expected = """
    New plan (amounts in KSh)
    Stop  Kiosk          Arrive  Leave  Collect  Deliver  Carrying
          Leave depot            08:00                      20,000
          Back at depot   08:00                             20,000
    20,000 at the start + 0 collected - 0 delivered = 20,000 returned

    Still short after the new plan  Unmet need  Note
    Kayole                              25,000  out of reach

    Old plan (amounts in KSh)
    Stop  Kiosk          Arrive  Leave  Collect  Deliver  Carrying
          Leave depot            08:00                      20,000
          Back at depot   08:00                             20,000
    20,000 at the start + 0 collected - 0 delivered = 20,000 returned

              Stops  Distance (km)  Unmet need  Spare cash left  Lowest cash  Highest cash  Back at
    Old plan      0            0.0      25,000           60,000       20,000        20,000    08:00
    New plan      0            0.0      25,000           60,000       20,000        20,000    08:00

    """

  expect_plans(sheet, "--limit 100000 --start 20000 --shift 08:00-09:00", expected)
}

test "with stops of 0 minutes, two kiosks at one place are served in the same minute"
    with scenarios {
  sheet = """
    name,latitude,longitude,cash,reserve,deposits,withdrawals
    Ngara,-1.274,36.823,36000,30000,,
    Gikomba East,-1.2833,36.8389,10000,30000,,
    Gikomba West,-1.2833,36.8389,80000,30000,,
    Kibera,-1.3133,36.7878,21000,30000,,
    """

  expected = """
    New plan (amounts in KSh)
    Stop  Kiosk          Arrive  Leave  Collect  Deliver  Carrying
          Leave depot            08:00                           0
       1  Gikomba West    08:08  08:08   50,000             50,000
       2  Gikomba East    08:08  08:08            20,000    30,000
          Back at depot   08:16                             30,000
    0 at the start + 50,000 collected - 20,000 delivered = 30,000 returned

    Still short after the new plan  Unmet need  Note
    Kibera                               9,000  out of reach

    Old plan (amounts in KSh)
    Stop  Kiosk          Arrive  Leave  Collect  Deliver  Carrying
          Leave depot            08:00                           0
       1  Ngara           08:05  08:05    6,000              6,000
          Back at depot   08:10                              6,000
    0 at the start + 6,000 collected - 0 delivered = 6,000 returned

              Stops  Distance (km)  Unmet need  Spare cash left  Lowest cash  Highest cash  Back at
    Old plan      1            3.0      29,000           50,000            0         6,000    08:10
    New plan      2            4.9       9,000            6,000            0        50,000    08:16

    """

  expect_plans(
    sheet,
    "--limit 100000 --start 0 --shift 08:00-08:16 --stop-minutes 0",
    expected,
    no_opens + no_closes,
  )
}

test "the least and greatest speeds and stops are accepted" with scenarios {
  // The legs are 1,850, 5,559 and 4,004 metres.
  (options, back) =
    each(("--speed 200 --stop-minutes 0", "00:05"), ("--speed 1 --stop-minutes 240", "19:26"))

  with_tool(() => {
    expect run_on(two_kiosks, "{usual_cash} --shift 0:00-24:00 {options}").stdout
      .ends_with(" {back}\n")
  })
}

test "a bad shift, speed or length of stop is refused" with scenarios {
  (options, message) = each(
    ("--speed 20", "--speed needs --shift"),
    ("--stop-minutes 10", "--stop-minutes needs --shift"),
    ("--shift 17:00-08:00", "a time and a later one"),
    ("--shift 8:00-08:00", "a time and a later one"),
    ("--shift 8:00-24:01", "a time and a later one"),
    ("--shift 8-17", "a time and a later one"),
    ("--shift 8:00-17:00 --speed 0", "--speed"),
    ("--shift 8:00-17:00 --speed 201", "--speed"),
    ("--shift 8:00-17:00 --speed 20.5", "--speed"),
    ("--shift 8:00-17:00 --stop-minutes -1", "--stop-minutes"),
    ("--shift 8:00-17:00 --stop-minutes 241", "--stop-minutes"),
  )

  with_tool(() => {
    expect_bad_option(run_on(two_kiosks, "{usual_cash} {options}"), message)
  })
}
