// These tests run the real main, and the real Python, on a simulated machine. This file has the
// helpers and a plain run, and each main_*.tests beside it has one subject.
import server/scenarios { CommandResult, run_command }

const kiosks_csv = """
  name,latitude,longitude,cash,reserve,deposits,withdrawals
  Market,0,36.01,90000,20000,,
  Stage,0,36.02,10000,20000,0;0,30000;45000
  Clinic,0,35.98,20000,20000,5000,45000
  Mill,0,35.995,25000,20000,,
  """

pub const two_kiosks = """
  name,latitude,longitude,cash,reserve,deposits,withdrawals
  Ngara,-1.27,36.82,90000,50000,,
  Kibera,-1.31,36.79,10000,40000,,
  """

pub const two_kiosks_plans = """
  New plan (amounts in KSh)
  Stop  Kiosk          Collect  Deliver  Carrying
        Leave depot                             0
     1  Ngara           40,000             40,000
     2  Kibera                   30,000    10,000
        Back at depot                      10,000
  0 at the start + 40,000 collected - 30,000 delivered = 10,000 returned

  Old plan (amounts in KSh)
  Stop  Kiosk          Collect  Deliver  Carrying
        Leave depot                             0
     1  Ngara           40,000             40,000
     2  Kibera                   30,000    10,000
        Back at depot                      10,000
  0 at the start + 40,000 collected - 30,000 delivered = 10,000 returned

            Stops  Distance (km)  Unmet need  Spare cash left  Lowest cash  Highest cash
  Old plan      2           11.4           0                0            0        40,000
  New plan      2           11.4           0                0            0        40,000

  """

pub const no_opens = "cashrun: k.csv: no opens column, so every kiosk is taken to open at 0:00\n"

pub const no_closes =
  "cashrun: k.csv: no closes column, so every kiosk is taken to close at 24:00\n"

pub fn with_tool(scene: fn()) {
  files: [(Str, [u8])] = [
    ("kiosks.csv", kiosks_csv),
    ("twice.csv", kiosks_csv + "\nmarket,0,0,1,1,,"),
  ]
  scenarios.run(main, autostart: false, files: files, scene)
}

pub const usual_cash = "--limit 250000 --start 0"

// Runs the command on this sheet, from a depot in Nairobi.
pub fn run_on(sheet: Str, options: Str = usual_cash) -> CommandResult {
  scenarios.write_file("k.csv", sheet)
  run_command("k.csv --depot -1.2864,36.8172 {options}")
}

pub fn expect_plans(sheet: Str, options: Str, expected: Str, warnings: Str = "") {
  with_tool(() => {
    expect run_on(sheet, options) == CommandResult { stdout: expected, stderr: warnings }
  })
}

pub fn refused(message: Str) -> CommandResult {
  CommandResult { exit_code: 2, stderr: "cashrun: {message}\n" }
}

pub fn too_far(line: Int, kilometres: Str, radius: Str = "100") -> CommandResult {
  refused(
    "k.csv: line {line}: this kiosk is {kilometres} km from the depot, and --radius is {radius} km."
      + " Check its latitude and longitude, and --depot"
  )
}

pub fn expect_bad_option(result: CommandResult, message: Str) {
  expect result.exit_code == 2 and result.stdout == ""
  expect result.stderr.contains(message) and result.stderr.contains("--help")
}

test "both plans are printed" with scenarios {
  expected = """
    New plan (amounts in KSh)
    Stop  Kiosk          Collect  Deliver  Carrying
          Leave depot                        10,000
       1  Market          70,000             80,000
       2  Stage                    50,000    30,000
       3  Mill             5,000             35,000
       4  Clinic                   35,000         0
          Back at depot                           0
    10,000 at the start + 75,000 collected - 85,000 delivered = 0 returned

    Still short after the new plan  Unmet need
    Clinic                               5,000

    Old plan (amounts in KSh)
    Stop  Kiosk          Collect  Deliver  Carrying
          Leave depot                        10,000
       1  Mill             5,000             15,000
       2  Market          70,000             85,000
       3  Stage                    50,000    35,000
       4  Clinic                   35,000         0
          Back at depot                           0
    10,000 at the start + 75,000 collected - 85,000 delivered = 0 returned

              Stops  Distance (km)  Unmet need  Spare cash left  Lowest cash  Highest cash
    Old plan      4           10.0       5,000                0            0        85,000
    New plan      4            8.9       5,000                0            0        80,000

    """

  with_tool(() => {
    expect run_command("kiosks.csv --depot 0,36 --limit 100000 --start 10000")
      == CommandResult { stdout: expected }
  })
}

test "a kiosk gives only what it holds now, and gets nothing if deposits will make it up"
    with scenarios {
  // Gikomba expects to gain cash, and so does Pangani, which is below its reserve.
  sheet = """
    name,latitude,longitude,cash,reserve,deposits,withdrawals
    Gikomba,-1.2833,36.8389,70000,30000,90000;80000;100000,40000;30000;20000
    Mathare,-1.261,36.858,35000,30000,10000;10000;10000,20000;40000;50000
    Pangani,-1.268,36.836,25000,30000,30000;40000,10000;10000
    """

  expected = """
    New plan (amounts in KSh)
    Stop  Kiosk          Collect  Deliver  Carrying
          Leave depot                             0
       1  Gikomba         40,000             40,000
       2  Mathare                  26,667    13,333
          Back at depot                      13,333
    0 at the start + 40,000 collected - 26,667 delivered = 13,333 returned

    Old plan (amounts in KSh)
    Stop  Kiosk          Collect  Deliver  Carrying
          Leave depot                             0
       1  Gikomba         40,000             40,000
       2  Mathare                  26,667    13,333
          Back at depot                      13,333
    0 at the start + 40,000 collected - 26,667 delivered = 13,333 returned

              Stops  Distance (km)  Unmet need  Spare cash left  Lowest cash  Highest cash
    Old plan      2           11.0           0                0            0        40,000
    New plan      2           11.0           0                0            0        40,000

    """

  expect_plans(sheet, "--limit 100000 --start 0", expected)
}

test "the courier starts with nothing unless --start is given" with scenarios {
  with_tool(() => {
    command = "kiosks.csv --depot 0,36 --limit 100000"
    result = run_command(command)
    expect result.exit_code == 0 and result == run_command("{command} --start 0")
  })
}

test "bad input is refused" with scenarios {
  with_tool(() => {
    expect run_command("nothing.csv --depot 0,36 --limit 5")
      == refused("nothing.csv: no such file or folder")
    expect run_command("twice.csv --depot -1,36 --limit 5")
      == refused("twice.csv: line 6: an earlier kiosk has the same name")
  })
}

test "a bad option is refused" with scenarios {
  (arguments, message) = each(
    ("--depot 0,36 --limit 5 --start 6", "--start is above --limit"),
    ("--depot 0,36 --limit -1", "--limit"),
    ("--depot 0,36", "--limit"),
    ("--depot Nairobi --limit 5", "must be a latitude and a longitude"),
  )

  with_tool(() => {
    expect_bad_option(run_command("kiosks.csv {arguments}"), message)
  })
}

test "nothing is printed if the old planner's answer is unusable" with scenarios {
  legacy.OldPlanner.plan.answer_next(:malformed)
  with_tool(() => {
    expect run_command("kiosks.csv --depot 0,36 --limit 5")
      == CommandResult { exit_code: 1, stderr: "cashrun: the old planner gave no usable answer\n" }
  })
}

test "nothing is printed if one of the old planner's stops breaks a rule" with scenarios {
  // Market has 70,000 above its reserve, whatever the estimate says.
  visits: List<legacy.Visit> = [legacy.Visit { kiosk: 0, amount: 70_001 }]
  legacy.OldPlanner.plan.answer_next(:ok(legacy.Answer { estimates: [90_000, 0, 0, 0], visits }))
  with_tool(() => {
    expect run_command("kiosks.csv --depot 0,36 --limit 100000") == CommandResult {
      exit_code: 1,
      stderr: "cashrun: the old planner's stop 1 is wrong: it collects more than the kiosk can spare\n",
    }
  })
}
