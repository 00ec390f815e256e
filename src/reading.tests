// Whose a bad row may be, and what follows from that.
import random
import ./fixtures { pick }
import ./readers { names_on, problem_with, problems_that_stop }
import ./roster { Roster }
import ./sheets { any_sheet, header, number_headings }

test "there's no roster if a bad row's station can't be told" {
  row = each(",1,2,1,0,1", "a,1,2,1,0", "a,1,2,1,0,1,1", "a,1\",2,1,0,1", "a\u{200e},1,2,1,0,1")
  expect Roster(header + "a,0,1,1,0,1\n{row}\n") fails Invalid {
    problems: [Problem { line: 3, .. }],
  }
}

test "a row that has lost its name isn't reported as a gap too" {
  expect problem_with("a,0,1,1,0,1\n,1,2,1,0,1\na,2,3,1,0,1")
    == "3: station has to be a name, with no control characters"
}

test "a gap is reported across a row that may only hide another" {
  expect problem_with("a,0,1,1,0,1\nb,0,1,1,0,\"\na,1,2,1,0,1\"\na,2,3,1,0,1")
    == "3: exponent has to be a number above 0; "
      + "5: station a: this segment starts at 2.000 m, but the one before it ends at 1.000 m"
}

test "a good row vouches for a number as a name, even if its rating is refused" {
  expect names_on(Roster(header + "7,0,1,x,0,1\n7,0,10,1,0,7\na,0,1,1,0,1\n")) == ["a"]
  expect Roster(header + "7,0,1,x,0,1\n7.0,0,1,1,0,1\na,0,1,1,0,1\n") fails Invalid { .. }
}

test "any rows whose numbers have shifted over their names stop everything, and leave no gap" (
  seed: Int,
) {
  var rng = random.new(seed), sheet = any_sheet(edit rng, rng.below(3)), lines = List<Int>()
  (first, column) = (rng.between(1, sheet.rows.size - 1), sheet.column("station"))
  if not number_headings.has(sheet.rows[0].get(column + 1) else "") { return }
  for row in first..sheet.rows.size {
    if row > first and rng.chance(0.5) { continue }
    _ = sheet.rows[row].remove(column)
    sheet.rows[row].push("")
    lines.push(row + 1)
  }

  expect problems_that_stop(sheet.text()).map(problem => problem.line) == lines
}

test "any other bad row withholds just its own station, even if that's named by a number" (
  seed: Int,
) {
  var rng = random.new(seed), sheet = any_sheet(edit rng, rng.below(3))
  (names, column) = (names_on(Roster(sheet.text())), sheet.column("station"))
  var bad = copy sheet.rows[rng.between(1, sheet.rows.size - 1)]
  if rng.chance(0.3) {
    bad[column] = pick(edit rng, ["bridge", "39001a", "Nan", "1 2"])
  }

  bad[sheet.column(pick(edit rng, number_headings))] = pick(edit rng, ["", "x"])
  at = rng.between(1, sheet.rows.size)
  sheet.rows.insert(at, bad)

  roster = Roster(sheet.text())
  expect names_on(roster) == names.filter(name => name != bad[column].trim_chars("\"").trim())
  expect roster.problems.map(problem => problem.line) == [at + 1]
}
