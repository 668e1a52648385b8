// Which quoted cells get a sheet refused.
import ./sample_sheets { as_csv, header, parse_without_lines, quoted, refusal, shuffled_table }
import ./sheets { InvalidRow, parse }

test "ditto marks can't hide a kiosk" {
  text = """
    name,latitude,longitude,cash,reserve,deposits,withdrawals,owner
    Gikomba,-1.28,36.84,90000,20000,,,Ann
    Kibera,-1.31,36.79,0,30000,,,"
    Kayole,-1.28,36.92,0,30000,,,"
    """

  expect refusal(text) == "line 3: a quote on this row takes in a later kiosk's row"
}

// Each way to type this row with a ditto mark in one cell, and any number of later cells left off.
fn with_a_ditto(row: [Text], ditto: Str) -> List<List<Text>> {
  var typed = List<List<Text>>()
  for at in 0..row.size {
    for kept in at + 1..=row.size {
      var cells = copy row[..kept]
      cells[at] = ditto
      typed.push(cells)
    }
  }

  typed
}

test "ditto marks on two rows are refused, whatever their columns and however short the rows" {
  // Each column takes a turn in each position.
  turn = each(0..8)
  rows = shuffled_table("Ann", 0).map(row => row[turn..] + row[..turn])
  (first, second) = each((1, 2), (2, 3), (1, 3))
  (opening, closing) = each(("\"", "\""), ("\" ", "\u{a0}\u{200e}\""))
  for upper in with_a_ditto(rows[first], opening) {
    for lower in with_a_ditto(rows[second], closing) {
      // Rows with nothing but their marks have no kiosk to hide.
      if (upper + lower).count(cell => not cell.is_empty()) == 2 { continue }

      var typed = copy rows
      typed[first] = upper
      typed[second] = lower
      expect refusal(as_csv(typed)).contains("line {first + 1}")
    }
  }
}

test "wherever two stray quotes are, every kiosk is read or the file is refused" (seed: u64) {
  rows = shuffled_table(each("", "Ann"), seed)
  for opened in 0..32 {
    for closed in opened..32 {
      var damaged = copy rows
      damaged[opened / 8][opened % 8].insert(0, "\"")
      damaged[closed / 8][closed % 8].add("\"")
      sheet = parse(as_csv(damaged)) catch _ { continue }
      expect sheet.kiosks.map(kiosk => kiosk.name) == ["Gikomba", "Kibera", "Kayole"]
    }
  }
}

test "a note may have several lines, with commas and numbers" (seed: u64) {
  note = each(
    "Stall 4, Moi Avenue,\nNairobi",
    "Stall 4,\nMoi Avenue,",
    "Stall 4, Moi Avenue\n",
    "\nStall 4, Moi Avenue",
    "Open Mon, Tue, Wed, Thu, Fri, Sat\nAsk for Ann, Joe, Mary, or Otieno",
    "Stalls\n1, 2, 3, 4",
    "1, 2, 3, 4, 5, 6, 7, 8",
  )

  expect parse_without_lines(as_csv(shuffled_table("\"{note}\"", seed)))
    == parse_without_lines(as_csv(shuffled_table("", seed)))
}

test "a ditto mark for a heading doesn't hide a kiosk either" (seed: u64) {
  rows = shuffled_table("Ann", seed)
  for headings in with_a_ditto(["area", "phone"], "\"") {
    for cells in with_a_ditto(["Ngara", "0701"], "\"") {
      text = as_csv([rows[0] + headings, rows[1] + cells, rows[2] + headings.map(_ => "7")])
      expect refusal(text).contains("line 1")
    }
  }
}

test "a heading may have several lines, with commas and numbers" {
  years = quoted("Audited in\n2019,2020,2021,2022,2023,2024,2025,2026")
  expect parse("{header.trim()},{years}\nA,0,0,1,1,,,yes").kiosks.size == 1
}

test "a heading is taken for a kiosk's row just when it has a kiosk's place" (seed: u64) {
  rows = shuffled_table("", seed)
  other_cell = each("2026", "-181", "", "n/a")
  for at, heading in rows[0] {
    // The last heading's second line is Gikomba's row, but for one cell.
    var figures = copy rows[1]
    figures[at] = other_cell
    last_heading = quoted("Figures\n{figures.join(",")},1,2")
    text = "{rows[0].join(",")},{last_heading}\n{rows[2].join(",")},"

    if heading is "latitude" | "longitude" {
      expect parse(text).kiosks.map(kiosk => kiosk.name) == ["Kibera"]
    } else {
      expect parse(text) fails InvalidRow { line: 1, problem: :hidden_row }
    }
  }
}
