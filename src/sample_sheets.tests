// CSV files for the tests of reading a sheet, and short ways to say what became of one.
import random
import ./kiosks { Kiosk }
import ./sheets { parse }

pub const header = "name,latitude,longitude,cash,reserve,deposits,withdrawals\n"

pub fn refusal(text: Str, uses_hours: Bool = false) -> Text {
  _ = parse(text, uses_hours) catch e { return "{e}" }
  "accepted"
}

// What's read, wherever in the file it was.
pub fn parse_without_lines(text: Str, uses_hours: Bool = false) -> List<Kiosk> {
  parse(text, uses_hours).kiosks.map(kiosk => Kiosk { ..kiosk, line: 0 })
}

// Headings and three kiosks, with the columns in any order.
pub fn shuffled_table(note: Str, seed: u64) -> List<List<Text>> {
  var columns: List<List<Text>> = [
    ["name", "Gikomba", "Kibera", "Kayole"],
    ["latitude", "-1.28", "-1.31", "0"],
    ["longitude", "36.84", "36.79", "37"],
    ["cash", "900", "0", "0"],
    ["reserve", "200", "300", "300"],
    ["deposits", "", "5", "1;2"],
    ["withdrawals", "", "6", "3;4"],
    ["note", note, note, note],
  ]

  var rng = random.new(seed)
  rng.shuffle(edit columns)
  List.filled_by(4, row => columns.map(column => column[row]))
}

pub fn as_csv(rows: [List<Text>]) -> Text { rows.map(row => row.join(",")).join("\n") }

pub fn quoted(cell: Str) -> Text { "\"{cell.replace("\"", "\"\"")}\"" }

pub const invisible: List<Text> = [
  "",
  "\u{ad}",
  "\u{61c}",
  "\u{200b}",
  "\u{200d}",
  "\u{200e}",
  "\u{202c}",
  "\u{2060}",
  "\u{fe0f}",
  "\u{feff}",
]

const spaces: List<Text> = [" ", "  ", "\t", "\n", "\u{a0}", "\u{202f}", "\u{3000}", " \u{200e} "]

// A quoted cell that reads as `name`, with invisible marks throughout, and any kind of spaces.
pub fn disguised(name: Str, edit rng: random.Rng) -> Text {
  var cell = ""
  for char in name.chars {
    cell.add(invisible[rng.below(invisible.size)])
    cell.add(if char == ' ' { spaces[rng.below(spaces.size)] } else { "{char}" })
  }

  "\"{cell}{invisible[rng.below(invisible.size)]}\""
}
