// Which rows are skipped, as a sheet is read.
import ./sample_sheets { header, parse_without_lines, refusal }
import ./sheets { InvalidRow, parse }

test "a blank row is ignored wherever it is, and still counts as a line" {
  blank = each("", "  ", ",,", ",,,,,,", " ,\t,,,,,,,,")
  text = "{each("", "\u{feff}")}{blank}\r\n{header}{blank}\nA,0,0,1,1,,\n{blank}"
  expect parse(text).kiosks.map(kiosk => kiosk.name) == ["A"]
  expect parse("{text}\na,0,0,1,1,,") fails InvalidRow { line: 6, problem: :repeated_name }
}

test "a blank row may have quotes" {
  expect parse(header + `"","","","","",""," "` + "\nA,0,0,1,1,,").kiosks.size == 1
  expect parse(`"","","","","","",""` + "\n{header}A,0,0,1,1,,").kiosks.size == 1
}

const blank_cells: List<Text> = ["", " ", "\t", "\u{a0}", `""`, `" "`, "\"\n\"", "\" \r\n\r\n\""]

test "blank rows of any width and spelling change nothing but the line numbers" (
  blanks: List<(u8, List<u8>)>,
  has_crlf: Bool,
) {
  ending = if has_crlf { "\r\n" } else { "\n" }
  rows = [header.trim(), "A,0,0,9,5,,", "B,1,1,0,5,2,3"]

  // Each blank row goes before one of the rows, or at the end.
  var text = ""
  for at in 0..=rows.size {
    for (position, cells) in blanks {
      if position % 4 != at { continue }

      text.add(cells.map(cell => blank_cells[cell % blank_cells.size]).join(",") + ending)
    }

    if rows.get(at) is some(row) { text.add("{row}{ending}") }
  }

  expect parse_without_lines(text) == parse_without_lines(rows.join("\n"))
  expect refusal("{text}a,0,0,1,1,,")
    == "line {text.count("\n") + 1}: an earlier kiosk has the same name"
}
