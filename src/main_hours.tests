// How the command reads the columns opens and closes, and what it says if they're missing.
import server/scenarios { CommandResult }
import ./legacy
import ./main {
  expect_plans, no_closes, no_opens, refused, run_on, too_far, two_kiosks, two_kiosks_plans,
  usual_cash, with_tool,
}

test "without a shift, opens and closes are unused columns" with scenarios {
  sheet = """
    name,latitude,longitude,cash,reserve,deposits,withdrawals,opens,closes,opens
    Westlands,-1.2676,36.8108,120000,30000,,,dawn,25:00,
    Kangemi,-1.265,36.748,30000,30000,20000,60000,18:00,08:00,Mondays
    """

  expected = """
    New plan (amounts in KSh)
    Stop  Kiosk          Collect  Deliver  Carrying
          Leave depot                             0
       1  Westlands       90,000             90,000
       2  Kangemi                  40,000    50,000
          Back at depot                      50,000
    0 at the start + 90,000 collected - 40,000 delivered = 50,000 returned

    Old plan (amounts in KSh)
    Stop  Kiosk          Collect  Deliver  Carrying
          Leave depot                             0
       1  Westlands       90,000             90,000
       2  Kangemi                  40,000    50,000
          Back at depot                      50,000
    0 at the start + 90,000 collected - 40,000 delivered = 50,000 returned

              Stops  Distance (km)  Unmet need  Spare cash left  Lowest cash  Highest cash
    Old plan      2           17.2           0                0            0        90,000
    New plan      2           17.2           0                0            0        90,000

    """

  expect_plans(sheet, "--limit 200000 --start 0", expected)
}

test "a kiosk that closes before it opens is refused with its line" with scenarios {
  sheet = """
    name,latitude,longitude,cash,reserve,deposits,withdrawals,opens,closes
    Westlands,-1.2676,36.8108,120000,30000,,,08:00,24:00
    Kangemi,-1.265,36.748,30000,30000,20000,60000,18:00,08:00
    """

  with_tool(() => {
    expect run_on(sheet, "--limit 200000 --start 0 --shift 08:00-17:00")
      == refused("k.csv: line 3: the kiosk must close later than it opens")
  })
}

test "hours are kept, though their headings have characters that can't be seen" with scenarios {
  sheet = """
    name,latitude,longitude,cash,reserve,deposits,withdrawals,\u{200b}opens,closes\u{a0}
    A,-1.28,36.83,90000,30000,,,,
    B,-1.29,36.84,1000,30000,,,6:00,8:15
    C,-1.27,36.82,10000,30000,,,9:00,
    """

  expected = """
    New plan (amounts in KSh)
    Stop  Kiosk          Arrive  Leave  Collect  Deliver  Carrying
          Leave depot            08:00                           0
       1  A               08:05  08:15   60,000             60,000
       2  C               08:20  09:10            20,000    40,000
          Back at depot   09:16                             40,000
    0 at the start + 60,000 collected - 20,000 delivered = 40,000 returned

    Still short after the new plan  Unmet need  Note
    B                                   29,000  out of reach

    Old plan (amounts in KSh)
    Stop  Kiosk          Arrive  Leave  Collect  Deliver  Carrying
          Leave depot            08:00                           0
       1  A               08:05  08:15   60,000             60,000
       2  C               08:20  09:10            20,000    40,000
          Back at depot   09:16                             40,000
    0 at the start + 60,000 collected - 20,000 delivered = 40,000 returned

              Stops  Distance (km)  Unmet need  Spare cash left  Lowest cash  Highest cash  Back at
    Old plan      2            5.0      29,000                0            0        60,000    09:16
    New plan      2            5.0      29,000                0            0        60,000    09:16

    """

  expect_plans(sheet, "--limit 100000 --shift 8:00-17:00", expected)
}

test "a misspelt heading for the hours isn't guessed, and the user is told" with scenarios {
  sheet = """
    name,latitude,longitude,cash,reserve,deposits,withdrawals,opens,closing
    A,-1.28,36.83,90000,30000,,,,
    B,-1.29,36.84,1000,30000,,,6:00,8:15
    """

  expected = """
    New plan (amounts in KSh)
    Stop  Kiosk          Arrive  Leave  Collect  Deliver  Carrying
          Leave depot            08:00                           0
       1  A               08:05  08:15   60,000             60,000
       2  B               08:20  08:30            29,000    31,000
          Back at depot   08:38                             31,000
    0 at the start + 60,000 collected - 29,000 delivered = 31,000 returned

    Old plan (amounts in KSh)
    Stop  Kiosk          Arrive  Leave  Collect  Deliver  Carrying
          Leave depot            08:00                           0
       1  A               08:05  08:15   60,000             60,000
       2  B               08:20  08:30            29,000    31,000
          Back at depot   08:38                             31,000
    0 at the start + 60,000 collected - 29,000 delivered = 31,000 returned

              Stops  Distance (km)  Unmet need  Spare cash left  Lowest cash  Highest cash  Back at
    Old plan      2            5.7           0                0            0        60,000    08:38
    New plan      2            5.7           0                0            0        60,000    08:38

    """

  expect_plans(sheet, "--limit 100000 --shift 8:00-17:00", expected, no_closes)
}

// Early shuts before the courier can get there, and Late opens after the shift.
fn sheet_with_hours(opens: Str, closes: Str) -> Text {
  """
    name,latitude,longitude,cash,reserve,deposits,withdrawals,{closes},{opens}
    Early,-1.28,36.83,90000,30000,,,7:00,
    Late,-1.29,36.84,50000,30000,,,,18:00
    """
}

test "a shift keeps a column's hours or says that it's missing, whatever its heading"
    with scenarios {
  opens = each("opens", "\u{200b}OPENS\u{a0}", "open", "opens at", "")
  closes = each("closes", " Clo\u{ad}ses", "closing", "c1oses", "")
  with_tool(() => {
    result = run_on(sheet_with_hours(opens, closes), "{usual_cash} --shift 8:00-17:00")
    expect result.exit_code == 0
    expect result.stderr
      == (if result.stdout.contains("Late") { no_opens } else { "" })
        + (if result.stdout.contains("Early") { no_closes } else { "" })
  })
}

test "nothing is said of blank hours, or without a shift, or if there are no plans" with scenarios {
  blank = sheet_with_hours("opens", "closes").replace("7:00", "").replace("18:00", "")
  with_tool(() => {
    expect run_on(blank, "{usual_cash} --shift 8:00-17:00").stderr == ""
    expect run_on(two_kiosks) == CommandResult { stdout: two_kiosks_plans }
    expect run_on(two_kiosks, "{usual_cash} --shift 8:00-17:00 --radius 1")
      == too_far(2, "1.850", radius: "1")
  })
}

test "nothing is said of missing hours if the old planner fails" with scenarios {
  legacy.OldPlanner.plan.answer_next(:malformed)
  with_tool(() => {
    expect run_on(two_kiosks, "{usual_cash} --shift 8:00-17:00")
      == CommandResult { exit_code: 1, stderr: "cashrun: the old planner gave no usable answer\n" }
  })
}
