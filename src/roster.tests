import random { Rng }
import unicode
import ./fixtures { pick }
import ./sheets { any_sheet, header, number_headings, problems_that_stop, quoted }

test file_name {
  "weir_2-A"          => "weir_2-A.dtb"
  "Ch\u{e2}teau, Old" => "Ch%C3%A2teau%2C%20Old.dtb"
  "../up"             => "%2E%2E%2Fup.dtb"
  "~a%41+\\"          => "%7Ea%2541%2B%5C.dtb"
}

fn roster_of(names: [Text]) -> Roster {
  Roster(header + names.map(name => "{name},0,1,1,0,1\n").join(""))
}

fn Roster.names(self) -> List<Text> { @stations.map(station => station.name) }
fn Roster.messages(self) -> List<Text> { @problems.map(each => "{each.line}: {each.message}") }

test "a file's name may have 200 bytes, counting its escapes and its ending" {
  fits = each("n".repeat(196), "n" + ".".repeat(65), "nnnn" + "\u{e9}".repeat(32))
  roster = roster_of([fits + "n", fits])
  expect roster.names() == [fits]
  expect roster.messages() == ["2: station {fits}n: its file's name would be over 200 bytes"]
}

test "every station is withheld whose file's name differs only in case from another's" {
  roster = roster_of(["Ford", "\u{c9}", "ford", "\u{e9}", "FORD"])
  clash = "its file's name would differ only in case from that of the station on line"
  expect roster.names() == ["\u{c9}", "\u{e9}"]
  expect roster.messages()
    == ["2: station Ford: {clash} 4", "4: station ford: {clash} 2", "6: station FORD: {clash} 2"]
}

test "a station that's withheld already still counts as another" {
  roster = Roster(header + "Ford,0,1,1,0,1\nford,0,1,0,0,1\n")
  expect roster.names().is_empty()
  expect roster.problems.map(problem => problem.line) == [2, 3, 3]
  expect roster.messages()[1] == "3: coefficient has to be a number above 0"
}

test "there's no roster if a bad row's station can't be told" {
  row = each(",1,2,1,0,1", "a,1,2,1,0", "a,1,2,1,0,1,1", "a,1\",2,1,0,1", "a\u{200e},1,2,1,0,1")
  expect Roster(header + "a,0,1,1,0,1\n{row}\n") fails Invalid {
    problems: [Problem { line: 3, .. }],
  }
}

test "a station isn't cut short by a row that stray quotes have taken into another station's" {
  stray = each("\"", "1\"")
  expect Roster(header + "b,0,1,1,0,1\na,0,1,1,0,\"\nb,1,2,1,0,{stray}\n") fails Invalid {
    problems: [Problem { line: 3, .. }],
  }
}

test "a note of several lines doesn't hide which station a bad row belongs to" {
  roster = Roster("{header.trim()},note\nb,0,1,1,0,1,\na,0,1,\"1,5\",0,1,\"new,\nunchecked\"\n")
  expect roster.names() == ["b"]
}

test "a good row vouches for a number as a name, even if its rating is refused" {
  expect Roster(header + "7,0,1,x,0,1\n7,0,10,1,0,7\na,0,1,1,0,1\n").names() == ["a"]
  expect Roster(header + "7,0,1,x,0,1\n7.0,0,1,1,0,1\na,0,1,1,0,1\n") fails Invalid { .. }
}

test "there's no roster without a good header and a segment" {
  expect Roster(each("", "station\na\n", header, header + ",,,\n")) fails Invalid {
    problems: [Problem { line: 1, .. }],
  }
}

test "just the stations with a fault are withheld, and the others have all their rows" (seed: Int) {
  // Each name, and the one that it can't be in a file with.
  names: List<(Text, Text?)> = [
    ("a", "A"),
    ("A", "a"),
    ("m w", "m  w"),
    ("m  w", "m w"),
    ("b", none),
    ("c", none),
    ("n".repeat(197), "n".repeat(197)),
  ]
  var rng = random.new(seed), text: Text = header, tops = Map<Text, Int>(), faulty = Set<Text>()
  for _ in 0..=rng.below(10) {
    name = names[rng.below(names.size)].0
    edit top = tops.get_or_insert(name, 0)
    (has_gap, is_bad) = (top > 0 and rng.chance(0.1), rng.chance(0.1))
    text.add("{name},{top + Int(has_gap)},{top + 2},{if is_bad { "x" } else { "1" }},0,1\n")
    if rng.chance(0.1) { text.add(",,,,,\n") }
    if has_gap or is_bad { faulty.add(name) }
    top += 2
  }

  for (name, rival) in names {
    if rival is some(other) and tops.has(other) and tops.has(name) { faulty.add(name) }
  }

  roster = Roster(text)
  expect roster.names() == tops.keys().filter(name => not faulty.has(name))
  expect roster.problems.is_empty() == faulty.is_empty()
  expect roster.problems.map(problem => problem.line).is_sorted()
  for Station { name, rating } in roster.stations {
    expect rating.bottom() == 0 and rating.top() == 1000 * tops[name]
  }
}

// Draws a character from one of Unicode's general categories.
fn any_char(edit rng: Rng, categories: [Text]) -> Char {
  ranges = unicode.category_ranges(pick(edit rng, categories)) else panic("it's a category")
  at = 2 * rng.below(ranges.size / 2)
  Char.of(u32(rng.between(ranges[at], ranges[at + 1]))) else panic("it's a character")
}

// Makes up punctuation, symbols, accents and modifiers, of any script.
fn any_marks(edit rng: Rng) -> Text {
  dittos: List<Text> = [
    "\"",
    "''",
    ",,",
    "-",
    "\u{3003}",
    "\u{201d}",
    "\u{2033}",
    "\u{2ba}",
    "\u{3164}",
  ]
  List
    .filled_by(rng.between(1, 3), _ => {
      if rng.chance(0.5) {
        pick(edit rng, dittos)
      } else {
        "{any_char(edit rng, ["P", "S", "M", "Lm"])}"
      }
    })
    .join(pick(edit rng, ["", " "]))
}

test "any marks in place of names are reported, and no station is saved without those rows" (
  seed: Int,
) {
  var rng = random.new(seed), sheet = any_sheet(edit rng, rng.below(3)), lines = List<Int>()
  (first, column) = (rng.between(1, sheet.rows.size - 1), sheet.column("station"))
  for row in first..sheet.rows.size {
    if row > first and rng.chance(0.5) { continue }
    sheet.rows[row][column] = quoted(any_marks(edit rng))
    lines.push(row + 1)
  }

  expect problems_that_stop(sheet.text()).map(problem => problem.line) == lines
}

test "one letter or digit of any script makes a name, whatever marks it has" (seed: Int) {
  var rng = random.new(seed)
  letter = any_char(edit rng, ["LC", "Lo", "N"])

  // It can't be seen, so it's no better than none.
  if unicode.is_default_ignorable(letter) { return }
  name = pick(edit rng, ["", any_marks(edit rng)]) + "{letter}" + pick(edit rng, ["", "\""])
  expect roster_of([quoted(name)]).names() == [name]
}

test "bare ditto marks in any cells stop everything, and the first is reported" (seed: Int) {
  var rng = random.new(seed)
  for _ in 0..10 {
    var sheet = any_sheet(edit rng, rng.below(3)), column = rng.below(sheet.rows[0].size)
    first = rng.between(1, sheet.rows.size - 1)
    for row in first..sheet.rows.size {
      // A mistyped number mustn't help the marks to get through.
      if rng.chance(0.1) {
        sheet.rows[row][sheet.column(pick(edit rng, number_headings))] = "x"
      }

      if row == first or rng.chance(0.6) {
        sheet.rows[row][column] = pick(edit rng, ["\"", " \" "])
      }

      if rng.chance(0.1) { column = rng.below(sheet.rows[0].size) }
    }

    expect problems_that_stop(sheet.text())[0].line == first + 1
  }
}

// Makes up a line that has a number in each number's column.
fn row_of_numbers(edit rng: Rng, headings: [Text]) -> List<Text> {
  headings.map(heading => {
    if number_headings.has(heading) { pick(edit rng, ["1", " -0.5 ", "2e3"]) } else { "x" }
  })
}

test "quotes around two rows stop everything, whichever cell they make" (seed: Int) {
  var rng = random.new(seed), sheet = any_sheet(edit rng, rng.below(3))
  (row, column) = (rng.between(1, sheet.rows.size - 1), rng.below(sheet.rows[0].size))
  lines = List.filled_by(2, _ => row_of_numbers(edit rng, sheet.rows[0]).join(","))
  sheet.rows[row][column] = quoted(["was", lines[0], "", lines[1], "end"].join(sheet.line_break))
  expect problems_that_stop(sheet.text()).map(problem => problem.line) == [row + 1]
}

test "any other note of several lines changes nothing" (seed: Int) {
  var rng = random.new(seed), sheet = any_sheet(edit rng, 1)
  stations = Roster(sheet.text()).stations
  prose: List<Text> = ["", ",,", "gauged 3, 4, 9 May,", "a 6\" pipe"]
  for row in 1..sheet.rows.size {
    var lines = List.filled_by(2, _ => pick(edit rng, prose))
    for _ in 0..rng.below(3) {
      var cells = row_of_numbers(edit rng, sheet.rows[0])
      cells[sheet.column(pick(edit rng, number_headings))] = pick(edit rng, ["", "5 June", "1\""])
      lines.insert(1, cells.join(","))
    }

    sheet.rows[row][sheet.column("note")] = quoted(lines.join(sheet.line_break))
  }

  roster = Roster(sheet.text())
  expect roster.problems.is_empty() and roster.stations == stations
}

test "joining any two good files stops everything, with a warning at the second header" (
  seed: Int,
) {
  var rng = random.new(seed)
  first = any_sheet(edit rng, rng.below(3))
  var second = if rng.chance(0.2) { copy first } else { any_sheet(edit rng, rng.below(3)) }
  for edit heading in second.rows[0] {
    if heading == "note" {
      heading = pick(edit rng, ["note", "", "\"a, b\"", "\"two\nlines\""])
    }

    if not heading.has('"') {
      heading = pick(edit rng, [heading, " {heading} ", quoted(heading)])
    }
  }

  problems = problems_that_stop(first.text() + pick(edit rng, ["", "\u{feff}"]) + second.text())
  expect problems[0].line == first.rows.size + 1
  expect problems[0].message.contains("header") and problems[0].message.contains("another order")
}

test "any rows whose numbers have shifted over their names stop everything, and leave no gap" (
  seed: Int,
) {
  var rng = random.new(seed), sheet = any_sheet(edit rng, rng.below(3)), lines = List<Int>()
  (first, column) = (rng.between(1, sheet.rows.size - 1), sheet.column("station"))
  if not number_headings.has(sheet.rows[0].get(column + 1) else "") { return }
  for row in first..sheet.rows.size {
    if row > first and rng.chance(0.5) { continue }
    _ = sheet.rows[row].remove(column)
    sheet.rows[row].push("")
    lines.push(row + 1)
  }

  expect problems_that_stop(sheet.text()).map(problem => problem.line) == lines
}

test "any other bad row withholds just its own station, even if that's named by a number" (
  seed: Int,
) {
  var rng = random.new(seed), sheet = any_sheet(edit rng, rng.below(3))
  (names, column) = (Roster(sheet.text()).names(), sheet.column("station"))
  var bad = copy sheet.rows[rng.between(1, sheet.rows.size - 1)]
  if rng.chance(0.3) {
    bad[column] = pick(edit rng, ["bridge", "39001a", "Nan", "1 2"])
  }

  bad[sheet.column(pick(edit rng, number_headings))] = pick(edit rng, ["", "x"])
  at = rng.between(1, sheet.rows.size)
  sheet.rows.insert(at, bad)

  roster = Roster(sheet.text())
  expect roster.names() == names.filter(name => name != bad[column].trim_chars("\"").trim())
  expect roster.problems.map(problem => problem.line) == [at + 1]
}
