// These tests run the real main, and the real Python, on a simulated machine.
import server/scenarios { CommandResult, run_command }

const kiosks_csv = """
  name,latitude,longitude,cash,reserve,deposits,withdrawals
  Market,0,36.01,90000,20000,,
  Stage,0,36.02,10000,20000,0;0,30000;45000
  Clinic,0,35.98,20000,20000,5000,45000
  Mill,0,35.995,25000,20000,,
  """

pub fn with_tool(scene: fn()) {
  files: [(Str, [u8])] = [
    ("kiosks.csv", kiosks_csv),
    ("twice.csv", kiosks_csv + "\nmarket,0,0,1,1,,"),
  ]
  scenarios.run(main, autostart: false, files: files, scene)
}

pub const usual_cash = "--limit 250000 --start 0"

// Runs the command on this sheet, from a depot in Nairobi.
pub fn run_on(sheet: Str, options: Str = usual_cash) -> CommandResult {
  scenarios.write_file("k.csv", sheet)
  run_command("k.csv --depot -1.2864,36.8172 {options}")
}

pub fn expect_plans(sheet: Str, options: Str, expected: Str, warnings: Str = "") {
  with_tool(() => {
    expect run_on(sheet, options) == CommandResult { stdout: expected, stderr: warnings }
  })
}

pub fn refused(message: Str) -> CommandResult {
  CommandResult { exit_code: 2, stderr: "cashrun: {message}\n" }
}

pub fn expect_bad_option(result: CommandResult, message: Str) {
  expect result.exit_code == 2 and result.stdout == ""
  expect result.stderr.contains(message) and result.stderr.contains("--help")
}

test "both plans are printed" with scenarios {
  expected = """
    New plan (amounts in KSh)
    Stop  Kiosk          Collect  Deliver  Carrying
          Leave depot                        10,000
       1  Market          70,000             80,000
       2  Stage                    50,000    30,000
       3  Mill             5,000             35,000
       4  Clinic                   35,000         0
          Back at depot                           0
    10,000 at the start + 75,000 collected - 85,000 delivered = 0 returned

    Still short after the new plan  Unmet need
    Clinic                               5,000

    Old plan (amounts in KSh)
    Stop  Kiosk          Collect  Deliver  Carrying
          Leave depot                        10,000
       1  Mill             5,000             15,000
       2  Market          70,000             85,000
       3  Stage                    50,000    35,000
       4  Clinic                   35,000         0
          Back at depot                           0
    10,000 at the start + 75,000 collected - 85,000 delivered = 0 returned

              Stops  Distance (km)  Unmet need  Spare cash left  Lowest cash  Highest cash
    Old plan      4           10.0       5,000                0            0        85,000
    New plan      4            8.9       5,000                0            0        80,000

    """

  with_tool(() => {
    expect run_command("kiosks.csv --depot 0,36 --limit 100000 --start 10000")
      == CommandResult { stdout: expected }
  })
}

test "a kiosk gives only what it holds now, and gets nothing if deposits will make it up"
    with scenarios {
  // Gikomba expects to gain cash, and so does Pangani, which is below its reserve.
  sheet = """
    name,latitude,longitude,cash,reserve,deposits,withdrawals
    Gikomba,-1.2833,36.8389,70000,30000,90000;80000;100000,40000;30000;20000
    Mathare,-1.261,36.858,35000,30000,10000;10000;10000,20000;40000;50000
    Pangani,-1.268,36.836,25000,30000,30000;40000,10000;10000
    """

  expected = """
    New plan (amounts in KSh)
    Stop  Kiosk          Collect  Deliver  Carrying
          Leave depot                             0
       1  Gikomba         40,000             40,000
       2  Mathare                  26,667    13,333
          Back at depot                      13,333
    0 at the start + 40,000 collected - 26,667 delivered = 13,333 returned

    Old plan (amounts in KSh)
    Stop  Kiosk          Collect  Deliver  Carrying
          Leave depot                             0
       1  Gikomba         40,000             40,000
       2  Mathare                  26,667    13,333
          Back at depot                      13,333
    0 at the start + 40,000 collected - 26,667 delivered = 13,333 returned

              Stops  Distance (km)  Unmet need  Spare cash left  Lowest cash  Highest cash
    Old plan      2           11.0           0                0            0        40,000
    New plan      2           11.0           0                0            0        40,000

    """

  expect_plans(sheet, "--limit 100000 --start 0", expected)
}

test "bad input is refused" with scenarios {
  with_tool(() => {
    expect run_command("nothing.csv --depot 0,36 --limit 5")
      == refused("nothing.csv: no such file or folder")
    expect run_command("twice.csv --depot -1,36 --limit 5")
      == refused("twice.csv: line 6: an earlier kiosk has the same name")
  })
}

test "a bad option is refused" with scenarios {
  (arguments, message) = each(
    ("--depot 0,36 --limit 5 --start 6", "--start is above --limit"),
    ("--depot 0,36 --limit -1", "--limit"),
    ("--depot 0,36", "--limit"),
    ("--depot Nairobi --limit 5", "must be a latitude and a longitude"),
  )

  with_tool(() => {
    expect_bad_option(run_command("kiosks.csv {arguments}"), message)
  })
}

test "nothing is printed if the old planner's answer is unusable" with scenarios {
  legacy.OldPlanner.plan.answer_next(:malformed)
  with_tool(() => {
    expect run_command("kiosks.csv --depot 0,36 --limit 5")
      == CommandResult { exit_code: 1, stderr: "cashrun: the old planner gave no usable answer\n" }
  })
}

test "nothing is printed if one of the old planner's stops breaks a rule" with scenarios {
  // Market has 70,000 above its reserve, whatever the estimate says.
  visits: List<legacy.Visit> = [legacy.Visit { kiosk: 0, amount: 70_001 }]
  legacy.OldPlanner.plan.answer_next(:ok(legacy.Answer { estimates: [90_000, 0, 0, 0], visits }))
  with_tool(() => {
    expect run_command("kiosks.csv --depot 0,36 --limit 100000") == CommandResult {
      exit_code: 1,
      stderr: "cashrun: the old planner's stop 1 is wrong: it collects more than the kiosk can spare\n",
    }
  })
}

test "the courier starts with nothing unless --start is given" with scenarios {
  with_tool(() => {
    command = "kiosks.csv --depot 0,36 --limit 100000"
    result = run_command(command)
    expect result.exit_code == 0 and result == run_command("{command} --start 0")
  })
}

pub const two_kiosks = """
  name,latitude,longitude,cash,reserve,deposits,withdrawals
  Ngara,-1.27,36.82,90000,50000,,
  Kibera,-1.31,36.79,10000,40000,,
  """

pub const two_kiosks_plans = """
  New plan (amounts in KSh)
  Stop  Kiosk          Collect  Deliver  Carrying
        Leave depot                             0
     1  Ngara           40,000             40,000
     2  Kibera                   30,000    10,000
        Back at depot                      10,000
  0 at the start + 40,000 collected - 30,000 delivered = 10,000 returned

  Old plan (amounts in KSh)
  Stop  Kiosk          Collect  Deliver  Carrying
        Leave depot                             0
     1  Ngara           40,000             40,000
     2  Kibera                   30,000    10,000
        Back at depot                      10,000
  0 at the start + 40,000 collected - 30,000 delivered = 10,000 returned

            Stops  Distance (km)  Unmet need  Spare cash left  Lowest cash  Highest cash
  Old plan      2           11.4           0                0            0        40,000
  New plan      2           11.4           0                0            0        40,000

  """

pub fn too_far(line: Int, kilometres: Str, radius: Str = "100") -> CommandResult {
  refused(
    "k.csv: line {line}: this kiosk is {kilometres} km from the depot, and --radius is {radius} km."
      + " Check its latitude and longitude, and --depot"
  )
}

pub const no_opens = "cashrun: k.csv: no opens column, so every kiosk is taken to open at 0:00\n"

pub const no_closes =
  "cashrun: k.csv: no closes column, so every kiosk is taken to close at 24:00\n"

test "--round takes spare cash and shortages to the nearest multiple" with scenarios {
  sheet = """
    name,latitude,longitude,cash,reserve,deposits,withdrawals
    Ngara,-1.274,36.823,80000,30000,10000,37400
    Pangani,-1.268,36.836,21600,30000,,
    Eastleigh,-1.275,36.85,41300,30000,,
    Kayole,-1.276,36.915,20000,30000,5000,19700
    """

  expected = """
    New plan (amounts in KSh)
    Stop  Kiosk          Collect  Deliver  Carrying
          Leave depot                             0
       1  Ngara           23,000             23,000
       2  Pangani                   8,000    15,000
       3  Eastleigh       11,000             26,000
       4  Kayole                   25,000     1,000
          Back at depot                       1,000
    0 at the start + 34,000 collected - 33,000 delivered = 1,000 returned

    Old plan (amounts in KSh)
    Stop  Kiosk          Collect  Deliver  Carrying
          Leave depot                             0
       1  Ngara           23,000             23,000
       2  Pangani                   8,000    15,000
       3  Eastleigh       11,000             26,000
       4  Kayole                   25,000     1,000
          Back at depot                       1,000
    0 at the start + 34,000 collected - 33,000 delivered = 1,000 returned

              Stops  Distance (km)  Unmet need  Spare cash left  Lowest cash  Highest cash
    Old plan      4           23.0           0                0            0        26,000
    New plan      4           23.0           0                0            0        26,000

    """

  expect_plans(sheet, "--limit 100000 --start 0 --round 1000", expected)
}

test "a half is rounded up, and a kiosk that rounds to 0 is neither a stop nor short"
    with scenarios {
  sheet = """
    name,latitude,longitude,cash,reserve,deposits,withdrawals
    Ngara,-1.274,36.823,40000,30000,1000,8925
    Pangani,-1.268,36.836,29976,30000,,
    Eastleigh,-1.275,36.85,28975,30000,,
    Mathare,-1.26,36.858,30024,30000,,
    Kayole,-1.276,36.915,29975,30000,,
    """

  expected = """
    New plan (amounts in KSh)
    Stop  Kiosk          Collect  Deliver  Carrying
          Leave depot                             0
       1  Ngara            2,100              2,100
       2  Eastleigh                 1,050     1,050
       3  Kayole                       50     1,000
          Back at depot                       1,000
    0 at the start + 2,100 collected - 1,100 delivered = 1,000 returned

    Old plan (amounts in KSh)
    Stop  Kiosk          Collect  Deliver  Carrying
          Leave depot                             0
       1  Ngara            2,100              2,100
       2  Eastleigh                 1,050     1,050
       3  Kayole                       50     1,000
          Back at depot                       1,000
    0 at the start + 2,100 collected - 1,100 delivered = 1,000 returned

              Stops  Distance (km)  Unmet need  Spare cash left  Lowest cash  Highest cash
    Old plan      3           22.7           0                0            0         2,100
    New plan      3           22.7           0                0            0         2,100

    """

  expect_plans(sheet, "--limit 100000 --start 0 --round 50", expected)
}

test "with --round, a kiosk may still be served in part" with scenarios {
  sheet = """
    name,latitude,longitude,cash,reserve,deposits,withdrawals
    Ngara,-1.274,36.823,120000,30000,2000,21200
    Kayole,-1.276,36.915,5000,30000,1000,38300
    """

  expected = """
    New plan (amounts in KSh)
    Stop  Kiosk          Collect  Deliver  Carrying
          Leave depot                        10,000
       1  Ngara           40,000             50,000
       2  Kayole                   50,000         0
          Back at depot                           0
    10,000 at the start + 40,000 collected - 50,000 delivered = 0 returned

    Still short after the new plan  Unmet need
    Kayole                              12,500

    Old plan (amounts in KSh)
    Stop  Kiosk          Collect  Deliver  Carrying
          Leave depot                        10,000
       1  Ngara           40,000             50,000
       2  Kayole                   50,000         0
          Back at depot                           0
    10,000 at the start + 40,000 collected - 50,000 delivered = 0 returned

              Stops  Distance (km)  Unmet need  Spare cash left  Lowest cash  Highest cash
    Old plan      2           22.7      12,500           31,000            0        50,000
    New plan      2           22.7      12,500           31,000            0        50,000

    """

  expect_plans(sheet, "--limit 50000 --start 10000 --round 500", expected)
}

test "the old planner chooses its route from the exact figures" with scenarios {
  sheet = """
    name,latitude,longitude,cash,reserve,deposits,withdrawals
    Ngara,-1.274,36.823,9600,20000,,
    Kayole,-1.276,36.915,25200,20000,,
    Pangani,-1.268,36.836,14800,20000,,
    Kibera,-1.313,36.787,19700,20000,,
    """

  expected = """
    New plan (amounts in KSh)
    Stop  Kiosk          Collect  Deliver  Carrying
          Leave depot                        10,000
       1  Kayole           5,000             15,000
       2  Pangani                   5,000    10,000
       3  Ngara                    10,000         0
          Back at depot                           0
    10,000 at the start + 5,000 collected - 15,000 delivered = 0 returned

    Old plan (amounts in KSh)
    Stop  Kiosk          Collect  Deliver  Carrying
          Leave depot                        10,000
       1  Pangani                   5,000     5,000
       2  Kayole           5,000             10,000
       3  Ngara                    10,000         0
          Back at depot                           0
    10,000 at the start + 5,000 collected - 15,000 delivered = 0 returned

              Stops  Distance (km)  Unmet need  Spare cash left  Lowest cash  Highest cash
    Old plan      3           23.5           0                0            0        10,000
    New plan      3           22.9           0                0            0        15,000

    """

  expect_plans(sheet, "--limit 50000 --start 10000 --round 1000", expected)
}

test "--round works with a shift" with scenarios {
  sheet = """
    name,latitude,longitude,cash,reserve,deposits,withdrawals
    Ngara,-1.274,36.823,30300,30000,,
    Pangani,-1.268,36.836,70000,30000,3000,23400
    Eastleigh,-1.275,36.85,14500,30000,,
    Thika,-1.04,37.08,22800,30000,,
    """

  expected = """
    New plan (amounts in KSh)
    Stop  Kiosk          Arrive  Leave  Collect  Deliver  Carrying
          Leave depot            08:00                           0
       1  Pangani         08:09  08:19   20,000             20,000
       2  Eastleigh       08:25  08:35            16,000     4,000
          Back at depot   08:47                              4,000
    0 at the start + 20,000 collected - 16,000 delivered = 4,000 returned

    Still short after the new plan  Unmet need  Note
    Thika                                7,000  out of reach

    Old plan (amounts in KSh)
    Stop  Kiosk          Arrive  Leave  Collect  Deliver  Carrying
          Leave depot            08:00                           0
       1  Pangani         08:09  08:19   20,000             20,000
       2  Eastleigh       08:25  08:35            16,000     4,000
          Back at depot   08:47                              4,000
    0 at the start + 20,000 collected - 16,000 delivered = 4,000 returned

              Stops  Distance (km)  Unmet need  Spare cash left  Lowest cash  Highest cash  Back at
    Old plan      2            8.5       7,000                0            0        20,000    08:47
    New plan      2            8.5       7,000                0            0        20,000    08:47

    """

  expect_plans(
    sheet,
    "--limit 100000 --start 0 --shift 08:00-08:50 --round 1000",
    expected,
    no_opens + no_closes,
  )
}

test "--round never takes a kiosk below its reserve" with scenarios {
  // Ngara has only 22,600 above its reserve, and Pangani only 600.
  sheet = """
    name,latitude,longitude,cash,reserve,deposits,withdrawals
    Ngara,-1.274,36.823,52600,30000,,
    Pangani,-1.268,36.836,30600,30000,,
    Kayole,-1.276,36.915,7400,30000,,
    """

  expected = """
    New plan (amounts in KSh)
    Stop  Kiosk          Collect  Deliver  Carrying
          Leave depot                             0
       1  Ngara           22,000             22,000
       2  Kayole                   22,000         0
          Back at depot                           0
    0 at the start + 22,000 collected - 22,000 delivered = 0 returned

    Still short after the new plan  Unmet need
    Kayole                               1,000

    Old plan (amounts in KSh)
    Stop  Kiosk          Collect  Deliver  Carrying
          Leave depot                             0
       1  Ngara           22,000             22,000
       2  Kayole                   22,000         0
          Back at depot                           0
    0 at the start + 22,000 collected - 22,000 delivered = 0 returned

              Stops  Distance (km)  Unmet need  Spare cash left  Lowest cash  Highest cash
    Old plan      2           22.7       1,000                0            0        22,000
    New plan      2           22.7       1,000                0            0        22,000

    """

  expect_plans(sheet, "--limit 100000 --round 1000", expected)
}

test "spare cash that's rounded down for the reserve leaves no odd shillings to report"
    with scenarios {
  // Ngara has just 17,700 above its reserve. Eastleigh can spare as much, and holds more.
  sheet = """
    name,latitude,longitude,cash,reserve,deposits,withdrawals
    Ngara,-1.274,36.823,47700,30000,,
    Eastleigh,-1.275,36.85,60000,30000,1000,13300
    Kayole,-1.276,36.915,3500,40000,,
    """

  expected = """
    New plan (amounts in KSh)
    Stop  Kiosk          Collect  Deliver  Carrying
          Leave depot                             0
       1  Ngara           17,000             17,000
       2  Eastleigh       18,000             35,000
       3  Kayole                   35,000         0
          Back at depot                           0
    0 at the start + 35,000 collected - 35,000 delivered = 0 returned

    Still short after the new plan  Unmet need
    Kayole                               2,000

    Old plan (amounts in KSh)
    Stop  Kiosk          Collect  Deliver  Carrying
          Leave depot                             0
       1  Ngara           17,000             17,000
       2  Eastleigh       18,000             35,000
       3  Kayole                   35,000         0
          Back at depot                           0
    0 at the start + 35,000 collected - 35,000 delivered = 0 returned

              Stops  Distance (km)  Unmet need  Spare cash left  Lowest cash  Highest cash
    Old plan      3           22.7       2,000                0            0        35,000
    New plan      3           22.7       2,000                0            0        35,000

    """

  expect_plans(sheet, "--limit 100000 --start 0 --round 1000", expected)
}

test "a bad --round is refused, and so is a start or limit that it doesn't divide" with scenarios {
  (options, message) = each(
    ("--limit 50000 --start 10250 --round 500", "--start isn't a multiple of --round"),
    ("--limit 50100 --start 10000 --round 500", "--limit isn't a multiple of --round"),
    ("--limit 50000 --start 10000 --round 0", "--round"),
    ("--limit 50000 --round -500", "--round"),
    ("--limit 100001 --round 100001", "--round"),
    ("--limit 50000 --round 2.5", "--round"),
    ("--limit 50000 --round 1,000", "--round"),
    ("--limit 50000 --round", "--round"),
  )

  with_tool(() => { expect_bad_option(run_on(two_kiosks, options), message) })
}

test "--round may be as much as 100,000" with scenarios {
  sheet = two_kiosks.replace("90000,", "170000,").replace("40000,", "60000,")
  with_tool(() => {
    result = run_on(sheet, "--limit 200000 --round 100000")
    expect result.stdout.contains("+ 100,000 collected - 100,000 delivered = 0 returned")
  })
}

test "--round 1 changes nothing" with scenarios {
  shift = each("", "--shift 08:00-08:40")
  with_tool(() => {
    command = "kiosks.csv --depot 0,36 --limit 99999 --start 10001 {shift}"
    result = run_command(command)
    expect result.exit_code == 0 and result == run_command("{command} --round 1")
  })
}
