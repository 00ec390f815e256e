// Good files of ratings, cell by cell, for tests to make a hydrographer's slips in.
import random { Rng }
import ./fixtures { pick }
import ./problems { Invalid, Problem }
import ./quick_reader { QuickReader }
import ./roster { Roster }

pub const header = "station,from_m,to_m,coefficient,offset_m,exponent\n"
pub const number_headings: List<Text> = ["from_m", "to_m", "coefficient", "offset_m", "exponent"]

// Each cell is as it's typed, with any quotes. The header comes first, so row i is on line i + 1.
pub data Sheet { rows: List<List<Text>>, line_break: Text }

const names: List<Text> = [
  "moss",
  "\"ouse\"",
  " s 1 ",
  "\"Usk, lower\"",
  "\"Tâf, 2\"",
  "39001",
  "\u{5229}\u{6839}\u{5ddd}",
]

const notes: List<Text> = ["", "gauged", "\"new, unchecked\"", "\"riffle\"", "\"\"", "\"\"\"\""]

// Makes up a good file with its columns in any order. Half are the usual file, which the quick
// reader takes whole. The others have their stations' rows mixed, and saved ditto marks for notes.
pub fn any_sheet(edit rng: Rng, note_count: Size) -> Sheet {
  (is_usual, is_fitted) = (rng.chance(0.5), rng.chance(0.5))
  own_notes = if is_usual { notes[..notes.size - 1] } else { notes[..] }
  var rows: List<List<Text>> = [["station"] + number_headings + List.filled(note_count, "note")]
  var counts = Map<Text, Int>()
  for name in any_row_names(edit rng, is_usual) {
    edit count = counts.get_or_insert(name, 0)
    numbers = if is_fitted {
      fitted_numbers(edit rng, count)
    } else {
      typed_numbers(edit rng, count)
    }

    rows.push(
      [name]
        + numbers.map(number => if rng.chance(0.05) { quoted(number) } else { number })
        + List.filled_by(note_count, _ => pick(edit rng, own_notes))
    )
    count += 1
  }

  var order = List.filled_by(rows[0].size, i => i)
  if rng.chance(0.8) { rng.shuffle(edit order) }
  sheet = Sheet {
    rows: rows.map(row => order.map(i => row[i])),
    line_break: pick(edit rng, ["\n", "\r\n"]),
  }

  expect Roster(sheet.text()).problems.is_empty()
  sheet
}

// Returns the station of each row, with any station's rows together if that's asked for.
fn any_row_names(edit rng: Rng, are_together: Bool) -> List<Text> {
  var choices = copy names
  rng.shuffle(edit choices)
  choices.truncate(rng.between(1, 5))
  drawn = List.filled_by(rng.between(1, 9), _ => pick(edit rng, choices))
  if are_together {
    choices.flat_map(choice => drawn.filter(name => name == choice))
  } else {
    drawn
  }
}

// The numbers of a station's nth segment, as someone might type them.
fn typed_numbers(edit rng: Rng, n: Int) -> List<Text> {
  ["0.00{n}", "0.00{n + 1}", "1e2", pick(edit rng, ["0", "-0"]), "1.5"]
}

// The same as a fit might leave them, with any number of digits, and from below the datum.
fn fitted_numbers(edit rng: Rng, n: Int) -> List<Text> {
  coefficient = (F64(n + 1) + rng.float()).to_fixed(u8(rng.below(18)))
  offset = (-1.0 - F64(n) - rng.float()).to_fixed(u8(rng.below(18)))
  ["{n - 1}.25", "{n}.250", coefficient, offset, "1.5"]
}

pub fn Sheet.text(self, last_line_breaks: Size = 1) -> Text {
  @rows.map(row => row.join(",")).join(@line_break) + @line_break.repeat(last_line_breaks)
}

pub fn Sheet.column(self, heading: Str) -> Size {
  @rows[0].find_where(cell => cell == heading) else panic("the header has that column")
}

// Expects that no station gets a logger's file or a table, and returns what's reported.
pub fn problems_that_stop(text: Str) -> List<Problem> {
  expect Roster(text) fails Invalid { .. }
  _ = Roster(text) catch e {
    var reader = QuickReader()
    reader.add(text)
    expect reader.finish() fails Invalid { problems } and problems == e.problems
    return e.problems
  }

  []
}

pub fn quoted(cell: Str) -> Text { "\"{cell.replace("\"", "\"\"")}\"" }
