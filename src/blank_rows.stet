// A spreadsheet saves a blank row as commas, perhaps with quotes. The named reader skips an empty
// line, but it would take such a row at the top for the headings, and would refuse one that's
// short.
import csv

// The lines are emptied and not removed, so the later ones keep their numbers.
pub fn with_blank_rows_emptied(text: Str) -> Text {
  var lines = text.lines(), reader = csv.reader(text, ',')
  while reader.next() {
    if not reader.row.all(cell => cell.is_blank()) { continue }

    line_breaks = reader.row.sum(cell => cell.count("\n"))
    for line in reader.line..=reader.line + line_breaks { lines[line - 1] = "" }
  }

  lines.join("\n")
}
