// Blank rows, and spaces around cells.
import random { Rng }
import ./fixtures { pick }
import ./network
import ./packed_network { PackedNetwork }
import ./problems { Problem }
import ./readers { Outcome, expect_same, lines_reported, problem_with, read_plainly }
import ./reading { Reading }
import ./sheets { any_sheet, damage, header, padded, quoted, spaces }

test "a blank row after a quote that isn't closed adds no fault, and changes none" {
  blank = each("", ",,", "\"\",\"\"", "\" \",\" \"", "\"\", \"\"", " \"\" \r")
  expect problem_with("\"a,0,1,1,0,1\n{blank}\nb,0,1,0,0,1")
    == "2: a quote isn't closed; 4: coefficient has to be a number above 0"
}

test "a blank row's cell may hold a line break" {
  expect problem_with("a,0,1,1,0,1\n\"\n \n\",,\nb,0,1,0,0,1")
    == "6: coefficient has to be a number above 0"
}

test "a line inside a quoted cell isn't a row, however blank it looks" {
  expect problem_with("\"a\n{each(",,", "\"\"")}\n\",0,1,1,0,1")
    == "2: station has to be a name, with no control characters"
}

fn blank_row(edit rng: Rng) -> Text {
  cells = List.filled_by(rng.between(1, 9), _ => {
    inner = padded("", spaces, edit rng)
    if rng.chance(0.2) { padded("\"{inner}\"", " \t", edit rng) } else { inner }
  })

  cells.join(",") + if rng.chance(0.5) { "\n" } else { "\r\n" }
}

// Half of the files have faults: a gap, a name that looks like another, or a stray character.
test "blank rows anywhere in any file change nothing but the line numbers" (seed: Int) {
  // Quotes on two empty lines would make an empty cell, and what's put between them isn't a row.
  var rng = random.new(seed), lines = any_sheet(edit rng, 1).text().lines().map(line => "{line}\n")
  while rng.chance(0.5) and not lines.is_empty() {
    at = rng.below(lines.size)
    match rng.below(4) {
      0 => _ = lines.remove(at)
      1 => lines.insert(at, lines[at].replace("s", "s\u{200b}"))
      2 => lines[at].insert(0, "\"")
      else => lines[at].insert(lines[at].find_last(',') else 0, ["\"", ",", "x"][rng.below(3)])
    }
  }

  var with_blanks = "", with_empties = ""
  for line in lines + [""] {
    while rng.chance(0.4) {
      with_blanks.add(blank_row(edit rng))
      with_empties.add("\n")
    }

    with_blanks.add(line)
    with_empties.add(line)
  }

  expect read_plainly(with_blanks) == read_plainly(with_empties)
  expect unnumbered(read_plainly(with_blanks)) == unnumbered(read_plainly(lines.join("")))
  expect_same(with_blanks)
}

fn unnumbered(outcome: Outcome) -> Outcome {
  :refused(problems) = outcome else return outcome
  :refused(problems.map(each => Problem { line: 0, message: each.message.cut_text(" on line ").0 }))
}

test "a quoted cell may have spaces around it" {
  stations = network.read(header + " \"Usk, lower\" , \"0\",1,1,0,1\n")
  expect stations.map(station => station.name) == ["Usk, lower"]
}

test "spaces around any cell, or around its quotes, change nothing that's read" (seed: Int) {
  var rng = random.new(seed), spaced = ""
  text = any_sheet(edit rng, 1).text(rng.below(3))
  for row in csv.rows(text, ',') {
    var cells = List<Text>()
    for cell in row {
      inner = padded(cell, spaces, edit rng)
      is_quoted = cell.has(',') or cell.has('"') or rng.chance(0.05)
      cells.push(if is_quoted { padded(quoted(inner), " \t", edit rng) } else { inner })
    }

    spaced.add(cells.join(",") + "\n")
  }

  expect read_plainly(spaced) == read_plainly(text)
  expect_same(spaced)
}

fn names_in(text: Str) -> List<Text> { Reading(text, PackedNetwork()).drafts.keys() }

test "plain spaces around any cells don't change which lines are reported" (seed: Int) {
  var rng = random.new(seed)
  for _ in 0..10 {
    var sheet = any_sheet(edit rng, rng.below(3))
    good_names = names_in(sheet.text())
    for edit row in sheet.rows[1..] {
      if rng.chance(0.3) {
        row[rng.below(row.size)] = pick(edit rng, ["\"", "6\"", "\"a,\nb\""])
      }

      if rng.chance(0.3) { damage(edit row, edit rng) }
    }

    lines = lines_reported(sheet.text())

    // Stray quotes can make one name of several cells. A tab would then be inside it, as below.
    is_run_on = names_in(sheet.text()).any(name => name.has(',') and not good_names.has(name))
    tab = if is_run_on { " " } else { "\t" }
    paddings: List<Text> = ["", "", " ", tab, " {tab} "]
    for edit row in sheet.rows {
      for edit cell in row {
        cell = pick(edit rng, paddings) + cell + pick(edit rng, paddings)
      }
    }

    expect lines_reported(sheet.text()) == lines
  }
}

test "a tab isn't around a cell if stray quotes have put it inside a name" {
  expect problem_with("\"1, 0,1,1,0,1\n\",\"1\",2,1,0,1") == ""
  expect problem_with("\"1,\t0,1,1,0,1\n\",\"1\",2,1,0,1")
    == "2: station has to be a name, with no control characters"
}
