// Reads the kiosks from a CSV file.
import csv
import unicode
import ./blank_rows { with_blank_rows_emptied }
import ./headings { name_columns, with_headings_numbered }
import ./kiosks { Kiosk, Trade }
import ./money { Shillings }
import ./names { name_as_read }
import ./places { Latitude, Longitude, Place }
import ./shifts { Hours, Time, all_day, read_time }
import ./stray_quotes

// Each case's name is its heading. A column that's missing is read as if its cells were blank.
pub table HoursColumn | if_blank: Time | if_bad: Problem | warning: LogLine {
  opens               | all_day.start  | :bad_opens      | "no opens column, so every kiosk is taken to open at 0:00"
  closes              | all_day.end    | :bad_closes     | "no closes column, so every kiosk is taken to close at 24:00"
}

// `missing_hours` has the columns of hours that were looked for, and that the file lacks.
pub data Sheet { kiosks: List<Kiosk>, missing_hours: List<HoursColumn> }

pub data InvalidRow { line: Int, problem: Problem }

pub table Problem | message: LogLine {
  blank_name      | "the name is blank"
  repeated_name   | "an earlier kiosk has the same name"
  bad_deposits    | "deposits must be whole shillings for each day, as in 12000;9500"
  bad_withdrawals | "withdrawals must be whole shillings for each day, as in 12000;9500"
  uneven_history  | "deposits and withdrawals must cover the same number of days"
  hidden_row      | "a quote on this row takes in a later kiosk's row"
  bad_opens       | "opens must be blank, or a time from 0:00 to 24:00, as in 08:30"
  bad_closes      | "closes must be blank, or a time from 0:00 to 24:00, as in 17:30"
  never_open      | "the kiosk must close later than it opens"
}

InvalidRow is Shown {
  fn text(self) -> LogLine { "line {@line}: {@problem.message}" }
}

pub data NoKiosks {}

NoKiosks is Shown {
  fn text(self) -> LogLine { "there are no kiosks" }
}

data Row {
  name: Text,
  latitude: Latitude,
  longitude: Longitude,
  cash: Shillings,
  reserve: Shillings,
  deposits: Text,
  withdrawals: Text,
}

Row is csv.Csv

// Unless `uses_hours` is true, the columns opens and closes are ignored like any others.
pub fn parse(text: Str, uses_hours: Bool = false) -> Sheet {
  numbered = prepared(text)
  var reader = csv.named_reader(numbered, ',')
  hours_columns = HoursColumn.all.filter(_ => uses_hours)
  name_columns(edit reader, csv.column_names<Row>() + hours_columns.map(column => "{column.name}"))

  var kiosks = List<Kiosk>(), names = Set<Text>()
  while reader.next() {
    line = reader.line
    kiosk = read_kiosk(reader, uses_hours) catch Problem(problem) {
      fail InvalidRow { line, problem }
    }

    // One kiosk on two rows could have its spare cash collected twice.
    if not names.add(name_as_read(kiosk.name)) { fail InvalidRow { line, problem: :repeated_name } }

    kiosks.push(kiosk)
  }

  if kiosks.is_empty() { fail NoKiosks {} }

  missing_hours = hours_columns.filter(column => not reader.names.has(column.name))
  Sheet { kiosks, missing_hours }
}

// The passes over the whole text that come before its kiosks are read. None changes a row's line.
// Blank rows go first, since the other two take the first row that's left for the headings.
fn prepared(text: Str) -> Text {
  rows = with_blank_rows_emptied(text)
  if stray_quotes.first_suspect_line(rows) is some(line) {
    fail InvalidRow { line, problem: :hidden_row }
  }

  with_headings_numbered(rows)
}

fn read_kiosk(reader: csv.Reader, uses_hours: Bool) -> Kiosk {
  var kiosk = reader.decode<Row>().kiosk(reader.line)
  if uses_hours { kiosk.hours = read_hours(reader) }
  kiosk
}

fn Row.kiosk(self, line: Int) -> Kiosk {
  name = unicode.trim(@name)
  if name_as_read(name).is_empty() { fail Problem.blank_name }

  deposits = parse_days(@deposits) else fail Problem.bad_deposits
  withdrawals = parse_days(@withdrawals) else fail Problem.bad_withdrawals
  if deposits.size != withdrawals.size { fail Problem.uneven_history }

  Kiosk {
    line,
    name,
    place: Place { latitude: @latitude, longitude: @longitude },
    cash: @cash,
    reserve: @reserve,
    history: List.filled_by(deposits.size, day => Trade {
      deposits: deposits[day],
      withdrawals: withdrawals[day],
    }),
  }
}

// Reads a cell such as "12000;9500". A new kiosk's cell is blank.
fn parse_days(cell: Str) -> List<Shillings>? {
  var amounts = List<Shillings>()
  if cell.is_blank() { return amounts }

  for part in cell.split(';') { amounts.push(try Shillings.of(try part.trim().to_int())) }
  amounts
}

fn read_hours(reader: csv.Reader) -> Hours {
  start = HoursColumn.opens.time_in(reader)
  end = HoursColumn.closes.time_in(reader)
  if end <= start { fail Problem.never_open }
  Hours { start, end }
}

fn HoursColumn.time_in(self, reader: csv.Reader) -> Time {
  cell = reader.get(@name) else ""
  if cell.is_blank() { return @if_blank }
  read_time(unicode.trim(cell)) else fail @if_bad
}
