// Which column is which, as a sheet is read.
import random
import ./sample_sheets {
  as_csv, disguised, header, parse_without_lines, quoted, refusal, shuffled_table,
}
import ./sheets { parse }

test "a missing column is refused" {
  expect refusal("name,latitude,longitude,cash,deposits,withdrawals\nA,0,0,1,,")
    == "reserve: there's no column with this name, on line 2"
}

test "the headings that a missing column might have are listed" {
  expect refusal("name,latitude,longitude,cash,Reserv,deposits,withdrawals\nA,0,0,1,1,,")
    == "reserve: there's no column with this name (no field matches 'reserv'), on line 2"
}

const used_headings: List<Text> = [
  "name", "latitude", "longitude", "cash", "reserve", "deposits", "withdrawals",
]

// There are only a few, so that they often repeat.
const other_headings: List<Text> = [
  "Phone",
  " phone ",
  "PHONE",
  "",
  " ",
  "Cash 2",
  "1:cash",
  "Phone,\r\n\"home\"",
  "\n",
]

// Puts a column anywhere in the table. Its cells would pass for any of a kiosk's, but aren't right.
fn add_column(edit rows: List<List<Text>>, heading: Str, edit rng: random.Rng) {
  at = rng.below(rows[0].size + 1)
  for number, edit row in rows {
    row.insert(at, if number == 0 { quoted(heading) } else { "7" })
  }
}

test "columns that aren't used change nothing, whatever their headings" (
  picks: List<u8>,
  any_heading: Text,
  seed: u64,
) {
  var rows = shuffled_table("", seed), rng = random.new(seed)
  expected = parse_without_lines(as_csv(rows))
  for pick in picks {
    add_column(edit rows, other_headings[pick % other_headings.size], edit rng)
  }

  for _ in 0..2 { add_column(edit rows, "#{any_heading}", edit rng) }

  text = each("", "\u{feff}", "\n,,\n") + as_csv(rows)
  expect parse_without_lines(text) == expected

  // A refusal still has the right line.
  expect refusal("{text}\n{as_csv(rows[1..])}")
    == "line {text.count("\n") + 2}: an earlier kiosk has the same name"
}

test "a heading that's used is refused if it's given twice, in any case or spacing" (seed: u64) {
  var rng = random.new(seed)
  for heading in used_headings {
    for again in [heading, heading.upper_ascii(), " {heading}\t", "{heading}\n"] {
      var rows = shuffled_table("", seed)
      for added in ["Phone", again, "Phone"] { add_column(edit rows, added, edit rng) }
      expect parse("\n{as_csv(rows)}") fails csv.ParseError { line: 2, kind: :duplicate_column }
    }
  }
}

fn table_with_hours(seed: u64) -> List<List<Text>> {
  hours: List<List<Text>> = [["opens", "closes"], ["6:00", "8:15"], ["9:00", ""], ["", "17:00"]]
  rows = shuffled_table("Ann", seed)
  List.filled_by(rows.size, at => hours[at][..1] + rows[at] + hours[at][1..])
}

test "headings are read as a person would read them" (seed: u64, uses_hours: Bool) {
  var rng = random.new(seed), rows = table_with_hours(seed)
  expected = parse_without_lines(as_csv(rows), uses_hours)
  for edit heading in rows[0] {
    heading =
      disguised(if rng.chance(0.5) { heading } else { " {heading.upper_ascii()} " }, edit rng)
  }

  expect parse_without_lines(as_csv(rows), uses_hours) == expected
}

test "two used headings are repeated just when a person would read the same one" (seed: u64) {
  var rng = random.new(seed)
  rows = table_with_hours(seed)
  for heading in used_headings + ["opens", "closes"] {
    for again in [" {heading} ", "{heading[..2]} {heading[2..]}", "{heading}."] {
      var wider = copy rows
      for number, edit row in wider {
        row.push(if number == 0 { disguised(again, edit rng) } else { "7" })
      }

      expect refusal(as_csv(wider), uses_hours: true)
        == if again.trim() == heading {
          "two columns have the same name, on line 1"
        } else {
          "accepted"
        }
    }
  }
}
