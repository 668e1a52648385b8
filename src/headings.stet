// Names a sheet's columns by its headings. Only those that are used have to be there just once.
import csv
import ./names { as_seen }

pub fn column_name(heading: Str) -> Text { as_seen(heading).lower_ascii() }

// The named reader refuses any heading that's repeated, before it can be told which ones matter. So
// it's given "0:Phone" and "8:Phone", and `name_columns` takes the numbers off again.
pub fn with_headings_numbered(text: Str) -> Text {
  var reader = csv.reader(text, ',')
  if not reader.next() { return text }

  var changes = List<csv.Change>()
  for at, heading in reader.row { changes.push(:set(reader.row_number, at, "{at}:{heading}")) }
  csv.with_changes(text, csv.Writer.for_programs(','), changes)
}

// Fails if a heading that's used is repeated. Any other repeat is left without a name, which the
// reader allows.
pub fn name_columns(edit reader: csv.Reader, used: [Text]) {
  var seen = Set<Text>()
  reader.rename_columns(numbered => {
    (_, some(heading)) = numbered.cut(':') else panic("every heading was numbered")
    name = column_name(heading)
    if seen.add(name) or used.has(name) { name } else { "" }
  })
}
