// Good files of ratings, cell by cell, for tests to make a hydrographer's slips in.
import random { Rng }
import ./fixtures { pick }
import ./problems { Invalid, Problem }
import ./quick_reader { QuickReader }
import ./roster { Roster }

pub const header = "station,from_m,to_m,coefficient,offset_m,exponent\n"
pub const number_headings: List<Text> = ["from_m", "to_m", "coefficient", "offset_m", "exponent"]

// Each cell is as it's typed, with any quotes. The header comes first, so row i is on line i + 1.
pub data Sheet { rows: List<List<Text>>, line_break: Text }

// Makes up a good file with its columns in any order, and its stations' rows mixed.
pub fn any_sheet(edit rng: Rng, note_count: Size) -> Sheet {
  names: List<Text> = ["mill", "\"ford\"", "\"Usk, lower\"", "39001", "\u{5229}\u{6839}\u{5ddd}"]
  notes: List<Text> = ["", "gauged", "\"new, unchecked\"", "\"riffle\"", "\"\"\"\"", "\"\""]
  var rows: List<List<Text>> = [["station"] + number_headings + List.filled(note_count, "note")]
  var tops = Map<Text, Int>()
  for _ in 0..rng.between(2, 6) {
    name = pick(edit rng, names)
    edit top = tops.get_or_insert(name, 0)
    numbers: List<Text> = ["0.00{top}", "0.00{top + 1}", "1e2", pick(edit rng, ["0", "-0"]), "1.5"]
    rows.push(
      [name]
        + numbers.map(number => if rng.chance(0.05) { "\"{number}\"" } else { number })
        + List.filled_by(note_count, _ => pick(edit rng, notes))
    )
    top += 1
  }

  var order = List.filled_by(rows[0].size, i => i)
  if rng.chance(0.7) { rng.shuffle(edit order) }
  sheet = Sheet {
    rows: rows.map(row => order.map(i => row[i])),
    line_break: pick(edit rng, ["\n", "\r\n"]),
  }

  expect Roster(sheet.text()).problems.is_empty()
  sheet
}

pub fn Sheet.text(self) -> Text { @rows.map(row => row.join(",") + @line_break).join("") }

pub fn Sheet.column(self, heading: Str) -> Size {
  @rows[0].find_where(cell => cell == heading) else panic("the header has that column")
}

// Expects that no station gets a logger's file or a table, and returns what's reported.
pub fn problems_that_stop(text: Str) -> List<Problem> {
  expect Roster(text) fails Invalid { .. }
  _ = Roster(text) catch e {
    var reader = QuickReader()
    reader.add(text)
    expect reader.finish() fails Invalid { problems } and problems == e.problems
    return e.problems
  }

  []
}
