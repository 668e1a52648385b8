import ./sample_sheets { header, refusal }

test "a row is read" {
  expect parse("{header} Kibera ,-1.5,36.75,900,200,10; 20,30;40\n").kiosks == [
    Kiosk {
      line: 2,
      name: "Kibera",
      place: Place { latitude: -1.5, longitude: 36.75 },
      cash: 900,
      reserve: 200,
      history: [Trade { deposits: 10, withdrawals: 30 }, Trade { deposits: 20, withdrawals: 40 }],
    },
  ]
}

test "a spreadsheet's headings, extra columns and blank rows are accepted" {
  kiosks = parse(
    "Owner, Name,Cash,Reserve,Latitude,Longitude,Deposits,Withdrawals\r\n,,,,,,,\r\nAnn,A,9,2,0,36,,\r\n"
  ).kiosks
  expect kiosks.map(kiosk => (kiosk.cash, kiosk.reserve, kiosk.history.size)) == [(9, 2, 0)]
}

test "a mistake is refused with its line" {
  expect parse("{header} ,0,0,1,1,,") fails InvalidRow { line: 2, problem: :blank_name }
  expect parse("{header}Ruai,0,0,1,1,,\nRUAI ,1,1,1,1,,") fails InvalidRow {
    line: 3,
    problem: :repeated_name,
  }

  uneven = each("1;2,3", "1,2;3", ",3", "3,")
  expect parse("{header}A,0,0,1,1,{uneven}") fails InvalidRow { line: 2, problem: :uneven_history }

  bad = each("-1", "1.5", "12 000", "1;", "1000000000001")
  expect parse("{header}A,0,0,1,1,{bad},3") fails InvalidRow { line: 2, problem: :bad_deposits }
  expect parse("{header}A,0,0,1,1,3,{bad}") fails InvalidRow { line: 2, problem: :bad_withdrawals }
}

test "a history of spaces is no history" {
  expect parse("{header}A,0,0,1,1, , ").kiosks[0].history.is_empty()
}

test "a row or a heading that could be misread is refused" {
  // A thousands separator would move the rest of the row along by a column.
  expect parse("{header}A,0,0,50,000,1,,") fails csv.ParseError { line: 2, kind: :wrong_cell_count }
  expect parse("Cash,{header}7,A,0,0,1,1,,") fails csv.ParseError {
    line: 1,
    kind: :duplicate_column,
  }
}

test "a number that's out of range is refused with its column" {
  expect parse("{header}A,{each("91", "NaN", "")},0,1,1,,") fails csv.RecordError {
    column: "latitude",
    line: 2,
    ..,
  }

  expect parse("{header}A,0,-181,1,1,,") fails csv.RecordError { column: "longitude", line: 2, .. }
  expect parse("{header}A,0,0,{each("-1", "0.5", "1000000000001")},1,,") fails csv.RecordError {
    column: "cash",
    line: 2,
    ..,
  }

  expect parse("{header}A,0,0,1,,,") fails csv.RecordError { column: "reserve", line: 2, .. }
}

test "a file with no kiosks is refused" {
  expect parse(each("", header, "something else\n")) fails NoKiosks {}
}

test "a damaged file is read or refused, and never causes a panic" (position: u16, byte: u8?) {
  var bytes = concat([header, "\"A, B\",-1.5,36.75,900,200,10;20,30;40\nC,0,0,1,1,,\n"])
  at = Int(position) % bytes.size
  if byte is some(new_byte) { bytes[at] = new_byte } else { bytes.truncate(at) }
  _ = refusal(bytes.utf8_lossy())
}

// A file of one kiosk, with more columns after the usual ones.
fn with_columns(headings: Str, cells: Str) -> Text {
  "{header.trim()},{headings}\nA,0,0,1,1,,,{cells}"
}

fn hours_read(headings: Str, cells: Str) -> Text {
  "{parse(with_columns(headings, cells), uses_hours: true).kiosks[0].hours}"
}

test hours_read {
  "opens,closes", "7:00,18:30"       => "07:00-18:30"
  " CLOSES ,Opens", " 18:30 ,07:00"  => "07:00-18:30"
  "opens,closes", "23:59,"           => "23:59-24:00"
  "opens,closes", " ,0:01"           => "00:00-00:01"
  "opens", "9:30"                    => "09:30-24:00"
  "closes", "9:30"                   => "00:00-09:30"
  "Phone,Phone,opens on", "7,8,9:00" => "00:00-24:00"
}

test "bad hours are refused with their line, but only if hours are used" {
  (cells, expected) = each(
    ("dawn,17:00", Problem.bad_opens),
    ("8,", Problem.bad_opens),
    ("8:00,24:01", Problem.bad_closes),
    ("18:00,08:00", Problem.never_open),
    ("8:00,08:00", Problem.never_open),
    ("24:00,", Problem.never_open),
    (",0:00", Problem.never_open),
  )

  text = with_columns("opens,closes", ",") + "\n\nB,0,0,1,1,,,{cells}"
  expect parse(text, uses_hours: true) fails InvalidRow(row)
    and row.line == 4
    and row.problem == expected
  expect parse(text) == parse("{header}A,0,0,1,1,,\n\nB,0,0,1,1,,")
}

test "opens or closes can't be given twice, unless hours aren't used" {
  text = with_columns(each("opens, Opens", "CLOSES,closes"), "9:00,9:00")
  expect parse(text, uses_hours: true) fails csv.ParseError { line: 1, kind: :duplicate_column }
  expect parse(text) == parse("{header}A,0,0,1,1,,")
}
