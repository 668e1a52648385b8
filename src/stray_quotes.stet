// Two stray quotes, such as ditto marks, are valid CSV. They make one cell of all that's between
// them, which joins their rows, and a kiosk is lost. A file can't always show whether such a cell
// is an honest note, so these rules refuse it when in doubt. README.md gives their limits.
import csv
import ./headings { column_name }
import ./names { as_seen }
import ./places { Place }

// The line of the first row whose quotes may have taken in a later kiosk's row.
pub fn first_suspect_line(text: Str) -> Int? {
  var reader = csv.reader(text, ',')
  if not reader.next() { return none }
  if are_headings_suspect(reader.row) { return reader.line }

  while reader.next() {
    if reader.row.any(cell => may_hold_rows(cell, reader.row.size)) { return reader.line }
  }

  none
}

// An unused column's heading shouldn't get a file refused, so it takes more to suspect one.
fn are_headings_suspect(headings: [Text]) -> Bool {
  headings.any(
    heading => may_hold_rows(heading, headings.size) and may_hide_a_place(heading, headings)
  )
}

// Each test catches what the other misses. The first needs no count of cells, so it catches ditto
// marks on rows that were left short, but not a quote that shares its cell with text, as in
// `"Ngara`. The second catches quotes wherever they are in their cells, but can miss them if the
// first row is short.
fn may_hold_rows(cell: Str, columns: Size) -> Bool {
  cell.has('\n') and (is_between_ditto_marks(cell) or holds_a_whole_row(cell, columns))
}

const cell_ends = ascii_set(",\n")

// A ditto mark has a cell to itself. So what's between two of them begins and ends with a comma or
// a line break, however little of their rows was typed.
fn is_between_ditto_marks(cell: Str) -> Bool {
  parts = cell.split_in(cell_ends)
  as_seen(parts[0]).is_empty() and as_seen(parts[parts.size - 1]).is_empty()
}

// A row has a comma between every two columns, and numbers for a latitude, a longitude, cash and a
// reserve, which a real note is unlikely to have.
fn holds_a_whole_row(cell: Str, columns: Size) -> Bool {
  cell.count(",") >= columns - 1
    and cell.split_in(cell_ends).count(part => part.trim().to_float() is not none) >= 4
}

// A heading may say anything, unless a later line of it has a place just where a kiosk's row would.
// If those columns are missing, the quote may have taken in their headings too.
fn may_hide_a_place(heading: Str, headings: [Text]) -> Bool {
  names = headings.map(column_name)
  north = names.find("latitude") else return true
  east = names.find("longitude") else return true
  heading.lines()[1..].any(line => {
    cells = line.split(',').list()
    max(north, east) < cells.size and Place.read("{cells[north]},{cells[east]}") is not none
  })
}
