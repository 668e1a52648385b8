// How the command refuses a kiosk that is too far from the depot.
import server/scenarios { CommandResult, run_command }
import ./main {
  expect_bad_option, refused, run_on, too_far, two_kiosks, two_kiosks_plans, usual_cash, with_tool,
}

test "a slip in a kiosk's place is refused" with scenarios {
  (slip, kilometres) = each(("1.31,36.79", "288.722"), ("36.79,-1.31", "5,776.427"))
  with_tool(() => {
    expect run_on(two_kiosks.replace("-1.31,36.79", slip)) == too_far(3, kilometres)
  })
}

test "a slip in the depot is refused too" with scenarios {
  with_tool(() => {
    scenarios.write_file("k.csv", two_kiosks)
    expect run_command("k.csv --depot 1.2864,36.8172 --limit 250000") == too_far(2, "284.259")
  })
}

test "a kiosk may be 100 km away but not a metre more, even if it needs no visit" with scenarios {
  with_tool(() => {
    expect run_on("{two_kiosks}\nKiriaini,-0.387077,36.8172,30000,30000,,")
      == CommandResult { stdout: two_kiosks_plans }
    expect run_on("{two_kiosks}\nKiriaini,-0.387069,36.8172,30000,30000,,") == too_far(4, "100.001")
  })
}

test "the first kiosk beyond the radius is blamed, and not the furthest" with scenarios {
  sheet = "{two_kiosks}\nKayole,-1.28,36.92,0,20000,,"
  with_tool(() => {
    expect run_on(sheet, "{usual_cash} --radius 1") == too_far(2, "1.850", radius: "1")
    expect run_on(sheet, "{usual_cash} --radius 3") == too_far(3, "4.004", radius: "3")
    expect run_on(sheet, "{usual_cash} --radius 11") == too_far(4, "11.450", radius: "11")
  })
}

test "a distant kiosk's line counts blank rows, and the lines inside a cell" with scenarios {
  sheet = """
    ,,
    name,latitude,longitude,cash,reserve,deposits,withdrawals,"Phone
    (day)",Phone,Phone
    Ngara,-1.27,36.82,90000,50000,,,"0701
    0702",,

    Kibera,1.31,36.79,10000,40000,,,,,
    """

  with_tool(() => { expect run_on(sheet) == too_far(7, "288.722") })
}

test "any other mistake in the file is reported before a distant kiosk" with scenarios {
  sheet = """
    name,latitude,longitude,cash,reserve,deposits,withdrawals
    A,1.28,36.83,90000,30000,,
    B,-1.27,36.83,30000,30000,,
    C,-1.29,36.84,1000,30000,5000;6000,7000
    """

  with_tool(() => {
    expect run_on(sheet, "--limit 100000")
      == refused("k.csv: line 4: deposits and withdrawals must cover the same number of days")
  })
}

test "--radius replaces the 100 km, and changes no plan" with scenarios {
  with_tool(() => {
    expect run_on(two_kiosks, "{usual_cash} --radius {each(5, 100, 25_000)}")
      == CommandResult { stdout: two_kiosks_plans }
    expect run_on(two_kiosks.replace("-1.31", "1.31"), "{usual_cash} --radius 300")
      == CommandResult { stdout: two_kiosks_plans.replace(" 11.4", "577.5") }
  })
}

test "a radius is a whole number from 1 to 25,000" with scenarios {
  radius = each("0", "-1", "25001", "2.5", "1e2", "100km", "99999999999999999999", "")
  with_tool(() => {
    expect_bad_option(run_on(two_kiosks, "{usual_cash} --radius {radius}"), "--radius")
  })
}
