// Good files of ratings, cell by cell, for tests to make a hydrographer's slips in.
import random { Rng }
import ./fixtures { pick }
import ./roster { Roster }

pub const header = "station,from_m,to_m,coefficient,offset_m,exponent\n"
pub const number_headings: List<Text> = ["from_m", "to_m", "coefficient", "offset_m", "exponent"]

// Each cell is as it's typed, with any quotes. The header comes first, so row i is on line i + 1.
pub data Sheet { rows: List<List<Text>>, line_break: Text }

const names: List<Text> = [
  "moss",
  "\"ouse\"",
  " s 1 ",
  "\"Usk, lower\"",
  "\"Tâf, 2\"",
  "39001",
  "\u{5229}\u{6839}\u{5ddd}",
]

const notes: List<Text> = ["", "gauged", "\"new, unchecked\"", "\"riffle\"", "\"\"", "\"\"\"\""]

// Makes up a good file with its columns in any order. Half are the usual file, which the quick
// reader takes whole. The others have their stations' rows mixed, and saved ditto marks for notes.
pub fn any_sheet(edit rng: Rng, note_count: Size) -> Sheet {
  (is_usual, is_fitted) = (rng.chance(0.5), rng.chance(0.5))
  own_notes = if is_usual { notes[..notes.size - 1] } else { notes[..] }
  var rows: List<List<Text>> = [["station"] + number_headings + List.filled(note_count, "note")]
  var counts = Map<Text, Int>()
  for name in any_row_names(edit rng, is_usual) {
    edit count = counts.get_or_insert(name, 0)
    numbers = if is_fitted {
      fitted_numbers(edit rng, count)
    } else {
      typed_numbers(edit rng, count)
    }

    rows.push(
      [name]
        + numbers.map(number => if rng.chance(0.05) { quoted(number) } else { number })
        + List.filled_by(note_count, _ => pick(edit rng, own_notes))
    )
    count += 1
  }

  var order = List.filled_by(rows[0].size, i => i)
  if rng.chance(0.8) { rng.shuffle(edit order) }
  sheet = Sheet {
    rows: rows.map(row => order.map(i => row[i])),
    line_break: pick(edit rng, ["\n", "\r\n"]),
  }

  expect Roster(sheet.text()).problems.is_empty()
  sheet
}

// Returns the station of each row, with any station's rows together if that's asked for.
fn any_row_names(edit rng: Rng, are_together: Bool) -> List<Text> {
  var choices = copy names
  rng.shuffle(edit choices)
  choices.truncate(rng.between(1, 5))
  drawn = List.filled_by(rng.between(1, 9), _ => pick(edit rng, choices))
  if are_together {
    choices.flat_map(choice => drawn.filter(name => name == choice))
  } else {
    drawn
  }
}

// The numbers of a station's nth segment, as someone might type them.
fn typed_numbers(edit rng: Rng, n: Int) -> List<Text> {
  ["0.00{n}", "0.00{n + 1}", "1e2", pick(edit rng, ["0", "-0"]), "1.5"]
}

// The same as a fit might leave them, with any number of digits, and from below the datum.
fn fitted_numbers(edit rng: Rng, n: Int) -> List<Text> {
  coefficient = (F64(n + 1) + rng.float()).to_fixed(u8(rng.below(18)))
  offset = (-1.0 - F64(n) - rng.float()).to_fixed(u8(rng.below(18)))
  ["{n - 1}.25", "{n}.250", coefficient, offset, "1.5"]
}

pub fn Sheet.text(self, last_line_breaks: Size = 1) -> Text {
  @rows.map(row => row.join(",")).join(@line_break) + @line_break.repeat(last_line_breaks)
}

pub fn Sheet.column(self, heading: Str) -> Size {
  @rows[0].find_where(cell => cell == heading) else panic("the header has that column")
}

pub fn quoted(cell: Str) -> Text { "\"{cell.replace("\"", "\"\"")}\"" }

pub const spaces = " \t\u{a0}\u{1680}\u{2002}\u{2003}\u{2007}\u{2009}\u{202f}\u{205f}\u{3000}"

// Puts some of these characters on either side of the text, or none.
pub fn padded(text: Str, choices: Str, edit rng: Rng) -> Text {
  var longer = copy text
  chars = choices.char_list()
  while rng.chance(0.3) { longer.insert(0, "{chars[rng.below(chars.size)]}") }
  while rng.chance(0.3) { longer.push_char(chars[rng.below(chars.size)]) }
  longer
}

// Gives a row one fault.
pub fn damage(edit cells: List<Text>, edit rng: Rng) {
  at = rng.below(cells.size)
  match rng.below(7) {
    0 => _ = cells.remove(at)
    1 => cells.insert(at, "1")
    2 => cells[at] = ""
    3 => cells[at] = "1\"1"
    4 => cells[at] = "\"1\"1"
    5 => cells[at] = "\"1"
    else => cells[at] = "1\r1"
  }
}
