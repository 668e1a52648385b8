// How the command reads a sheet: its headings, its blank rows, its quotes and its names.
import server/scenarios { CommandResult }
import ./main { expect_plans, refused, run_on, two_kiosks, two_kiosks_plans, with_tool }

const plans_for_a_and_b = """
  New plan (amounts in KSh)
  Stop  Kiosk          Collect  Deliver  Carrying
        Leave depot                             0
     1  A               60,000             60,000
     2  B                        29,000    31,000
        Back at depot                      31,000
  0 at the start + 60,000 collected - 29,000 delivered = 31,000 returned

  Old plan (amounts in KSh)
  Stop  Kiosk          Collect  Deliver  Carrying
        Leave depot                             0
     1  A               60,000             60,000
     2  B                        29,000    31,000
        Back at depot                      31,000
  0 at the start + 60,000 collected - 29,000 delivered = 31,000 returned

            Stops  Distance (km)  Unmet need  Spare cash left  Lowest cash  Highest cash
  Old plan      2            5.7           0                0            0        60,000
  New plan      2            5.7           0                0            0        60,000

  """

test "columns that aren't used may have the same heading" with scenarios {
  with_phones = """
    Phone,name,latitude,longitude,cash,reserve,Phone,deposits,withdrawals, phone\u{20}
    0701,Ngara,-1.27,36.82,90000,50000,0702,,,
    0703,Kibera,-1.31,36.79,10000,40000,,,,0704
    """

  with_tool(() => {
    expect run_on(two_kiosks) == CommandResult { stdout: two_kiosks_plans }
    expect run_on(with_phones) == CommandResult { stdout: two_kiosks_plans }
  })
}

test "a good file isn't refused for characters that can't be seen in its headings" with scenarios {
  sheet = """
    name,\u{3000}Latitude,longitude,cash\u{a0},re\u{ad}serve,deposits,withdrawals\u{200e}
    A,-1.28,36.83,90000,30000,,
    B,-1.29,36.84,1000,30000,,
    """

  expect_plans(sheet, "--limit 100000", plans_for_a_and_b)
}

test "a column that's used can't be given twice" with scenarios {
  sheet = """
    name,latitude,longitude,cash,reserve,deposits,withdrawals, Cash
    Ngara,-1.27,36.82,90000,50000,,,70000
    Kibera,-1.31,36.79,10000,40000,,,0
    """

  with_tool(() => {
    expect run_on(sheet) == refused("k.csv: two columns have the same name, on line 1")
  })
}

test "a heading that's repeated with a no-break space is still repeated" with scenarios {
  sheet = """
    name,latitude,longitude,cash,reserve,deposits,withdrawals,cash\u{a0}
    A,-1.28,36.83,90000,30000,,,1000
    """

  with_tool(() => {
    expect run_on(sheet, "--limit 100000")
      == refused("k.csv: two columns have the same name, on line 1")
  })
}

test "a spreadsheet's blank rows are skipped, and a name is printed as it was written"
    with scenarios {
  sheet = "\u{feff},,,,,,\r\n"
    + "Reserve,Cash,Name,Withdrawals,Deposits,Longitude,Latitude\r\n"
    + "30000,90000,Murang\u{2019}a,,,36.83,-1.28\r\n"
    + "\"\",\"\",\"\"\r\n\r\n"
    + "30000,1000,Muranga,,,36.84,-1.29\r\n"

  expected = """
    New plan (amounts in KSh)
    Stop  Kiosk          Collect  Deliver  Carrying
          Leave depot                             0
       1  Murang\u{2019}a        60,000             60,000
       2  Muranga                  29,000    31,000
          Back at depot                      31,000
    0 at the start + 60,000 collected - 29,000 delivered = 31,000 returned

    Old plan (amounts in KSh)
    Stop  Kiosk          Collect  Deliver  Carrying
          Leave depot                             0
       1  Murang\u{2019}a        60,000             60,000
       2  Muranga                  29,000    31,000
          Back at depot                      31,000
    0 at the start + 60,000 collected - 29,000 delivered = 31,000 returned

              Stops  Distance (km)  Unmet need  Spare cash left  Lowest cash  Highest cash
    Old plan      2            5.7           0                0            0        60,000
    New plan      2            5.7           0                0            0        60,000

    """

  expect_plans(sheet, "--limit 100000 --start 0", expected)
}

test "an address may have several lines" with scenarios {
  sheet = """
    name,latitude,longitude,cash,reserve,deposits,withdrawals,address
    A,-1.28,36.83,90000,30000,,,"Stall 4, Ngara Market,
    Ngara Road, Nairobi
    0701234567"
    B,-1.29,36.84,1000,30000,,,"Shop 12,
    Landhies Road"
    """

  expect_plans(sheet, "--limit 100000", plans_for_a_and_b)
}

test "a heading may have a second line of numbers" with scenarios {
  sheet = """
    name,latitude,longitude,cash,reserve,deposits,withdrawals,"Audited in
    2019,2020,2021,2022,2023,2024,2025,2026"
    Ngara,-1.274,36.823,55000,30000,,,yes
    Kibera,-1.3133,36.7878,12000,30000,,,no
    """

  expected = """
    New plan (amounts in KSh)
    Stop  Kiosk          Collect  Deliver  Carrying
          Leave depot                             0
       1  Ngara           25,000             25,000
       2  Kibera                   18,000     7,000
          Back at depot                       7,000
    0 at the start + 25,000 collected - 18,000 delivered = 7,000 returned

    Old plan (amounts in KSh)
    Stop  Kiosk          Collect  Deliver  Carrying
          Leave depot                             0
       1  Ngara           25,000             25,000
       2  Kibera                   18,000     7,000
          Back at depot                       7,000
    0 at the start + 25,000 collected - 18,000 delivered = 7,000 returned

              Stops  Distance (km)  Unmet need  Spare cash left  Lowest cash  Highest cash
    Old plan      2           11.8           0                0            0        25,000
    New plan      2           11.8           0                0            0        25,000

    """

  expect_plans(sheet, "--limit 100000 --start 0", expected)
}

test "ditto marks are refused, though the first of their rows lacks its last cell" with scenarios {
  before_figures = """
    name,area,latitude,longitude,cash,reserve,deposits,withdrawals,phone
    A,Ngara,-1.28,36.83,30000,30000,,,0701
    B,",-1.27,36.83,1000,30000,,
    C,",-1.29,36.84,90000,30000,,,0703
    """

  after_figures = """
    name,latitude,longitude,cash,reserve,deposits,withdrawals,area,phone
    A,-1.28,36.83,90000,30000,,,Ngara,0701
    B,-1.27,36.83,30000,30000,,,"
    C,-1.29,36.84,1000,30000,,,",0703
    """

  with_tool(() => {
    expect run_on(each(before_figures, after_figures), "--limit 100000")
      == refused("k.csv: line 3: a quote on this row takes in a later kiosk's row")
  })
}

test "stray quotes that share their cells with text can't hide a whole row" with scenarios {
  sheet = """
    name,latitude,longitude,cash,reserve,deposits,withdrawals,area
    A,-1.28,36.83,90000,30000,,,Pangani
    B,-1.27,36.83,30000,30000,,,"Ngara
    C,-1.29,36.84,1000,30000,,,Ngara"
    """

  with_tool(() => {
    expect run_on(sheet, "--limit 100000")
      == refused("k.csv: line 3: a quote on this row takes in a later kiosk's row")
  })
}

test "a name that's typed again with a phone's apostrophe is repeated" with scenarios {
  sheet = """
    name,latitude,longitude,cash,reserve,deposits,withdrawals
    Murang'a,-1.28,36.83,90000,30000,,
    Murang\u{2019}a,-1.28,36.83,90000,30000,,
    """

  with_tool(() => {
    expect run_on(sheet, "--limit 100000")
      == refused("k.csv: line 3: an earlier kiosk has the same name")
  })
}
