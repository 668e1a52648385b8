// These tests run the real main, and the real Python, on a simulated machine.
import server/scenarios { CommandResult, run_command }

const kiosks_csv = """
  name,latitude,longitude,cash,reserve,deposits,withdrawals
  Market,0,36.01,90000,20000,,
  Stage,0,36.02,10000,20000,0;0,30000;45000
  Clinic,0,35.98,20000,20000,5000,45000
  Mill,0,35.995,25000,20000,,
  """

fn with_tool(scene: fn()) {
  files: [(Str, [u8])] = [
    ("kiosks.csv", kiosks_csv),
    ("twice.csv", kiosks_csv + "\nmarket,0,0,1,1,,"),
  ]
  scenarios.run(main, autostart: false, files: files, scene)
}

fn refused(message: Str) -> CommandResult {
  CommandResult { exit_code: 2, stderr: "cashrun: {message}\n" }
}

test "both plans are printed" with scenarios {
  expected = """
    New plan (amounts in KSh)
    Stop  Kiosk          Collect  Deliver  Carrying
          Leave depot                        10,000
       1  Market          70,000             80,000
       2  Stage                    50,000    30,000
       3  Mill             5,000             35,000
       4  Clinic                   35,000         0
          Back at depot                           0
    10,000 at the start + 75,000 collected - 85,000 delivered = 0 returned

    Still short after the new plan  Unmet need
    Clinic                               5,000

    Old plan (amounts in KSh)
    Stop  Kiosk          Collect  Deliver  Carrying
          Leave depot                        10,000
       1  Mill             5,000             15,000
       2  Market          70,000             85,000
       3  Stage                    50,000    35,000
       4  Clinic                   35,000         0
          Back at depot                           0
    10,000 at the start + 75,000 collected - 85,000 delivered = 0 returned

              Stops  Distance (km)  Unmet need  Spare cash left  Lowest cash  Highest cash
    Old plan      4           10.0       5,000                0            0        85,000
    New plan      4            8.9       5,000                0            0        80,000

    """

  with_tool(() => {
    expect run_command("kiosks.csv --depot 0,36 --limit 100000 --start 10000")
      == CommandResult { stdout: expected }
  })
}

test "bad input is refused" with scenarios {
  with_tool(() => {
    expect run_command("nothing.csv --depot 0,36 --limit 5")
      == refused("nothing.csv: no such file or folder")
    expect run_command("twice.csv --depot -1,36 --limit 5")
      == refused("twice.csv: line 6: an earlier kiosk has the same name")
  })
}

test "a bad option is refused" with scenarios {
  (arguments, message) = each(
    ("--depot 0,36 --limit 5 --start 6", "--start is above --limit"),
    ("--depot 0,36 --limit -1", "--limit"),
    ("--depot 0,36", "--limit"),
    ("--depot Nairobi --limit 5", "must be a latitude and a longitude"),
  )

  with_tool(() => {
    result = run_command("kiosks.csv {arguments}")
    expect result.exit_code == 2 and result.stdout == "" and result.stderr.contains(message)
  })
}

test "nothing is printed if the old planner's answer is unusable" with scenarios {
  legacy.OldPlanner.plan.answer_next(:malformed)
  with_tool(() => {
    expect run_command("kiosks.csv --depot 0,36 --limit 5")
      == CommandResult { exit_code: 1, stderr: "cashrun: the old planner gave no usable answer\n" }
  })
}

test "nothing is printed if one of the old planner's stops breaks a rule" with scenarios {
  // Market has 70,000 above its reserve, whatever the estimate says.
  visits: List<legacy.Visit> = [legacy.Visit { kiosk: 0, amount: 70_001 }]
  legacy.OldPlanner.plan.answer_next(:ok(legacy.Answer { estimates: [90_000, 0, 0, 0], visits }))
  with_tool(() => {
    expect run_command("kiosks.csv --depot 0,36 --limit 100000") == CommandResult {
      exit_code: 1,
      stderr: "cashrun: the old planner's stop 1 is wrong: it collects more than the kiosk can spare\n",
    }
  })
}

test "the courier starts with nothing unless --start is given" with scenarios {
  with_tool(() => {
    command = "kiosks.csv --depot 0,36 --limit 100000"
    result = run_command(command)
    expect result.exit_code == 0 and result == run_command("{command} --start 0")
  })
}
