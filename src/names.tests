// Which names are the same, as a sheet is read.
import random
import ./sample_sheets { disguised, header, invisible }
import ./sheets { InvalidRow, Problem, parse }

test "names aren't told apart by case or spaces outside ASCII either" {
  expect parse("{header}\u{a0},0,0,1,1,,") fails InvalidRow { line: 2, problem: :blank_name }

  again = each("MŨTHAIGA", "Mũthaiga\u{a0}", "Mu\u{303}thaiga")
  expect parse("{header}Mũthaiga,0,0,1,1,,\n{again},1,1,1,1,,") fails InvalidRow {
    line: 3,
    problem: :repeated_name,
  }
}

test "a name that's pasted with an invisible mark isn't another kiosk" {
  expect parse("{header}South B,0,0,9,5,,\nSouth B\u{200e},0,0,9,5,,") fails InvalidRow {
    line: 3,
    problem: :repeated_name,
  }
}

// The quotes of such a cell can't be told from ditto marks.
fn has_line_breaks_at_both_ends(cell: Str) -> Bool {
  var bare: Text = cell
  for mark in invisible[1..] { bare = bare.replace(mark, "") }
  bare.starts_with("\"\n") and bare.ends_with("\n\"")
}

test "two rows are one kiosk just when a person would read the same name" (seed: u64) {
  var rng = random.new(seed)
  names = ["South B", "SouthB", "South-B", "South C", "B South", "Mũthaiga", "Muthaiga"]
  for first in names {
    for second in names {
      (upper, lower) = (disguised(first, edit rng), disguised(" {second} ", edit rng))
      text = "{header}{upper},0,0,1,1,,\n{lower},0,0,1,1,,"
      if has_line_breaks_at_both_ends(lower) {
        expect parse(text) fails InvalidRow { problem: :hidden_row, .. }
      } else if first == second {
        expect parse(text) fails InvalidRow { problem: :repeated_name, .. }
      } else {
        expect parse(text).kiosks.size == 2
      }
    }
  }
}

test "five marks are the same in a name, which is kept as written, and no others are" (seed: u64) {
  var rng = random.new(seed)
  same: List<Text> = ["'", "`", "\u{2bc}", "\u{2018}", "\u{2019}"]
  marks = same + ["", "-", "''", "\u{b4}", "\u{2bb}", "\u{2032}", "\u{201d}"]
  for first in marks {
    for second in marks {
      // Each of a name's marks may have been typed differently.
      upper = "Ng{same[rng.below(same.size)]}ang{first}a"
      lower = "NG{same[rng.below(same.size)]}ANG{second}A"
      text = "{header}{upper},0,0,1,1,,\n{disguised(lower, edit rng)},0,0,1,1,,"

      if first == second or (same.has(first) and same.has(second)) {
        expect parse(text) fails InvalidRow { line: 3, problem: :repeated_name }
      } else {
        kiosks = parse(text).kiosks
        expect kiosks.size == 2 and kiosks[0].name == upper
      }
    }
  }
}

test "a name that shows nothing is blank" (seed: u64) {
  var rng = random.new(seed)
  name = disguised(each("", " "), edit rng)
  expected: Problem = if has_line_breaks_at_both_ends(name) { :hidden_row } else { :blank_name }
  expect parse("{header}{name},0,0,1,1,,") fails InvalidRow(row)
    and row.line == 2
    and row.problem == expected
}
