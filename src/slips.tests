import random { Rng }
import ./fixtures { pick }
import ./problems { Invalid, Problem }
import ./readers { names_on, problem_with, problems_in, problems_that_stop }
import ./roster { Roster }
import ./sheets { any_sheet, header, number_headings, quoted }

const merged = "quotes have run several rows into this one, as two ditto marks do"

fn problem_with_notes(rows: Str) -> Text { problems_in("{header.trim()},note\n{rows}").join("; ") }

test problem_with_notes {
  "a,0,1,1,0,1,\"weir\nb,0,1,1,0,1,6\""            => "2: {merged}"
  "a,0,1,1,0,1,\"\nb,0,1,1,0,1,\nc,0,1,1,0,1,\""   => "2: {merged}"
  "\"a, b\",0,1,1,0,1,\"\nc,0,1,1,0,1,\""          => "2: {merged}"
  "a,0,1,1,0,1,\"\nb,0,1,x,0,1,\""                 => "2: {merged}"
  "a,0,1,1,0,1,\"\na,1,2,1,0,1,\"\na,2,3,1,0,1,\n" => "2: {merged}"
  "a,0,1,1,0,1,\"was\na,0,1,x,0,1,before\""        => ""
  "\"a, b\",0,1,1,0,1,\"was\na,0,1,2,0,1,before\"" => ""
  "a,0,1,1,0,1,\"\n1,2,3,4,5\n\""                  => ""
}

test "a header can't take in rows either" {
  expect problems_in("{header.trim()},\"\na,0,1,1,0,1,\"\na,1,2,1,0,1,\n") == ["1: {merged}"]
}

test "a station isn't cut short by a row that stray quotes have taken into another station's" {
  stray = each("\"", "1\"")
  expect Roster(header + "b,0,1,1,0,1\na,0,1,1,0,\"\nb,1,2,1,0,{stray}\n") fails Invalid {
    problems: [Problem { line: 3, .. }],
  }
}

test "a note of several lines doesn't hide which station a bad row belongs to" {
  roster = Roster("{header.trim()},note\nb,0,1,1,0,1,\na,0,1,\"1,5\",0,1,\"new,\nunchecked\"\n")
  expect names_on(roster) == ["b"]
}

test "bare ditto marks in any cells stop everything, and the first is reported" (seed: Int) {
  var rng = random.new(seed)
  for _ in 0..10 {
    var sheet = any_sheet(edit rng, rng.below(3)), column = rng.below(sheet.rows[0].size)
    first = rng.between(1, sheet.rows.size - 1)
    for row in first..sheet.rows.size {
      // A mistyped number mustn't help the marks to get through.
      if rng.chance(0.1) {
        sheet.rows[row][sheet.column(pick(edit rng, number_headings))] = "x"
      }

      if row == first or rng.chance(0.6) {
        sheet.rows[row][column] = pick(edit rng, ["\"", " \" "])
      }

      if rng.chance(0.1) { column = rng.below(sheet.rows[0].size) }
    }

    expect problems_that_stop(sheet.text())[0].line == first + 1
  }
}

// Makes up a line that has a number in each number's column.
fn row_of_numbers(edit rng: Rng, headings: [Text]) -> List<Text> {
  headings.map(heading => {
    if number_headings.has(heading) { pick(edit rng, ["1", " -0.5 ", "2e3"]) } else { "x" }
  })
}

test "quotes around two rows stop everything, whichever cell they make" (seed: Int) {
  var rng = random.new(seed), sheet = any_sheet(edit rng, rng.below(3))
  (row, column) = (rng.between(1, sheet.rows.size - 1), rng.below(sheet.rows[0].size))
  lines = List.filled_by(2, _ => row_of_numbers(edit rng, sheet.rows[0]).join(","))
  sheet.rows[row][column] = quoted(["was", lines[0], "", lines[1], "end"].join(sheet.line_break))
  expect problems_that_stop(sheet.text()).map(problem => problem.line) == [row + 1]
}

test "any other note of several lines changes nothing" (seed: Int) {
  var rng = random.new(seed), sheet = any_sheet(edit rng, 1)
  stations = Roster(sheet.text()).stations
  prose: List<Text> = ["", ",,", "gauged 3, 4, 9 May,", "a 6\" pipe"]
  for row in 1..sheet.rows.size {
    var lines = List.filled_by(2, _ => pick(edit rng, prose))
    for _ in 0..rng.below(3) {
      var cells = row_of_numbers(edit rng, sheet.rows[0])
      cells[sheet.column(pick(edit rng, number_headings))] = pick(edit rng, ["", "5 June", "1\""])
      lines.insert(1, cells.join(","))
    }

    sheet.rows[row][sheet.column("note")] = quoted(lines.join(sheet.line_break))
  }

  roster = Roster(sheet.text())
  expect roster.problems.is_empty() and roster.stations == stations
}

test "a second header may repeat a name, but has to have all six" {
  expect problem_with("a,0,1,1,0,1\nto_m,{header}").starts_with("3: this is a second header")
  expect problem_with("a,0,1,1,0,1\n{header.replace("to_m", "to_mm")}")
    == "3: from_m has to be a number from -10000 to 10000, in whole millimetres"
}

test "a note that lists the columns isn't a header" {
  expect problem_with_notes("station,0,1,1,0,1,\"{header.trim()}\"") == ""
}

test "joining any two good files stops everything, with a warning at the second header" (
  seed: Int,
) {
  var rng = random.new(seed)
  first = any_sheet(edit rng, rng.below(3))
  var second = if rng.chance(0.2) { copy first } else { any_sheet(edit rng, rng.below(3)) }
  for edit heading in second.rows[0] {
    if heading == "note" {
      heading = pick(edit rng, ["note", "", "\"a, b\"", "\"two\nlines\""])
    }

    if not heading.has('"') {
      heading = pick(edit rng, [heading, " {heading} ", quoted(heading)])
    }
  }

  problems = problems_that_stop(first.text() + pick(edit rng, ["", "\u{feff}"]) + second.text())
  expect problems[0].line == first.rows.size + 1
  expect problems[0].message.contains("header") and problems[0].message.contains("another order")
}
