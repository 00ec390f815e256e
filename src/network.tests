import random
import ./curve { Curve }
import ./fixtures { pick }
import ./rating { Segment }
import ./sheets { any_sheet, header }

fn problems_in(text: Str) -> List<Text> {
  _ = read(text) catch e { return e.problems.map(each => "{each.line}: {each.message}") }
  []
}

test "metres are read exactly, and each station gathers its own rows" {
  stations = read(header + "b,-0.1,1.005,2,-0.25,1.5\na,0,1,1,0,1\nb,1.005,2,3,-0.25,1.5\n")
  expect stations.map(station => station.name) == ["b", "a"]

  curve = Curve { coefficient: 2.0, offset: -250_000_000, exponent: 1.5 }
  expect stations[0].rating.segments == [
    Segment { from: -100, to: 1005, curve },
    Segment { from: 1005, to: 2000, curve: Curve { ..curve, coefficient: 3.0 } },
  ]
}

test "a name's case matters, but the spaces around it don't" {
  stations = read(header + "usk,0,1,1,0,1\nUsk,0,1,1,0,1\n usk ,1,2,1,0,1\n")
  expect stations.map(station => "{station.name} {station.rating.top()}")
    == ["usk 2000", "Usk 1000"]
}

test "a no-break space after a name doesn't cut a station in two" {
  stations = read(header + "usk,0,1,1,0,1\nusk\u{a0},1,2,1,0,1\n")
  expect stations.map(station => "{station.name} {station.rating.top()}") == ["usk 2000"]
}

test "a name that can't be seen is blank" {
  expect problem_with("{each("\u{a0}", "\u{3000}", "\u{200b}")},0,1,1,0,1")
    == "2: station has to be a name, with no control characters"
}

test "a quoted cell may have spaces around it" {
  stations = read(header + " \"Usk, lower\" , \"0\",1,1,0,1\n")
  expect stations.map(station => station.name) == ["Usk, lower"]
}

test "a spreadsheet's export is read, whatever its other columns" {
  text = "\u{feff}exponent, note ,station, to_m,from_m,offset_m,coefficient\r\n"
    + "2,new,\"Usk, lower\", 1.5000 ,0,0.29999999999999993,1e1\r\n"
  [station] = read(text) else panic("there's one station")
  curve = Curve { coefficient: 10.0, offset: 300_000_000, exponent: 2.0 }
  expect station.name == "Usk, lower"
  expect station.rating.segments == [Segment { from: 0, to: 1500, curve }]
}

test "a column that's ignored may have the same name as another" {
  expect problems_in("note,note," + header + "x,y,a,0,1,1,0,1\n").is_empty()
}

test "a column that's needed can't come twice" {
  expect problems_in("{each("to_m", " to_m ", "station")}," + header + "2,a,0,1,1,0,1\n")
    == ["1: two columns have the same name"]
}

fn problem_with(row: Str) -> Text { problems_in(header + row).join("; ") }

test problem_with {
  ""                   => "1: there are no segments"
  " ,0,1,1,0,1"        => "2: station has to be a name, with no control characters"
  "\"a\nb\",0,1,1,0,1" => "2: station has to be a name, with no control characters"
  "a,1,1,1,0,1"        => "2: to_m has to be above from_m"
  "a,0,1,0,0,1"        => "2: coefficient has to be a number above 0"
  "a,0,1,nan,0,1"      => "2: coefficient has to be a number above 0"
  "a,0,1,1,0,-1.5"     => "2: exponent has to be a number above 0"
  "a,0,1,1,,1"         => "2: offset_m has to be a number from -10000 to 10000"
  "a,0,1,1,1e5,1"      => "2: offset_m has to be a number from -10000 to 10000"
  "a,0,10,1,0,7"       => "2: station a: this segment's discharge goes over 4000000 m3/s"
}

test "a stage has to be a whole number of millimetres, within 10 km" {
  expect problem_with("a,0,{each("0.0005", "10000.001", "1e300", "x", "")},1,0,1")
    == "2: to_m has to be a number from -10000 to 10000, in whole millimetres"
}

test "a file that isn't the right CSV is refused" {
  expect problems_in("station,from_m,to_m,exponent\n")
    == ["1: the header lacks coefficient, offset_m"]
  expect problems_in("").size == 1
  expect problem_with("a,0,1,1,0\n").starts_with("2: ")
}

test "every station's problem is reported, in the order of the lines" {
  rows = [
    "gap,0,1,1,0,1",
    "gap,1.1,2,1,0,1",
    "typo,0,1,1,0,1",
    "typo,1,2,l,0,1",
    "typo,2,3,1,0,1",
    "fine,0,1,1,0,1",
    "drop,0,1,1,0,1",
    "drop,1,2,0.9,0,1",
  ]
  expect problems_in(header + rows.join("\n")) == [
    "3: station gap: this segment starts at 1.100 m, but the one before it ends at 1.000 m",
    "5: coefficient has to be a number above 0",
    "9: station drop: discharge drops from 999.0 L/s to 900.0 L/s at 1.000 m, "
      + "which is too far for a table that never decreases",
  ]
}

test "a row with a cell missing, or a stray quote, doesn't hide the other problems" {
  rows = [
    "gap,0,1,1,0,1",
    "gap,1.1,2,1,0,1",
    "short,0,1,1,0",
    "6\" weir,0,1,1,0,1",
    "typo,0,1,l,0,1",
  ]
  expect problems_in(header + rows.join("\n")) == [
    "3: station gap: this segment starts at 1.100 m, but the one before it ends at 1.000 m",
    "4: a row has a different number of cells than the header",
    "5: an unquoted cell contains a quote",
    "6: coefficient has to be a number above 0",
  ]
}

test "a blank row after a quote that isn't closed adds no fault, and changes none" {
  blank = each("", ",,", "\"\",\"\"", "\" \",\" \"", "\"\", \"\"", " \"\" \r")
  expect problem_with("\"a,0,1,1,0,1\n{blank}\nb,0,1,0,0,1")
    == "2: a quote isn't closed; 4: coefficient has to be a number above 0"
}

test "a blank row's cell may hold a line break" {
  expect problem_with("a,0,1,1,0,1\n\"\n \n\",,\nb,0,1,0,0,1")
    == "6: coefficient has to be a number above 0"
}

test "a line inside a quoted cell isn't a row, however blank it looks" {
  expect problem_with("\"a\n{each(",,", "\"\"")}\n\",0,1,1,0,1")
    == "2: station has to be a name, with no control characters"
}

test "a row that has lost its name isn't reported as a gap too" {
  expect problem_with("a,0,1,1,0,1\n,1,2,1,0,1\na,2,3,1,0,1")
    == "3: station has to be a name, with no control characters"
}

test "a gap is reported across a row that may only hide another" {
  expect problem_with("a,0,1,1,0,1\nb,0,1,1,0,\"\na,1,2,1,0,1\"\na,2,3,1,0,1")
    == "3: exponent has to be a number above 0; "
      + "5: station a: this segment starts at 2.000 m, but the one before it ends at 1.000 m"
}

test "the lines that are reported are exactly those with a fault, whatever the mix" (seed: Int) {
  var rng = random.new(seed), lines: List<Text> = [header.trim()], faulty = List<Int>()
  for station in 0..=rng.below(6) {
    if rng.chance(0.2) {
      lines.append(["s{station},0,1,1,0,1", "s{station},2,3,1,0,1"])
      faulty.push(lines.size)
      continue
    }

    for from in 0..=rng.below(4) {
      var cells: List<Text> = ["s{station}", "{from}", "{from + 1}", "1", "0", "1"]
      if rng.chance(0.3) {
        damage(edit cells, edit rng)
        faulty.push(lines.size + 1)
      }

      lines.push(cells.join(","))
      if rng.chance(0.1) { lines.push("") }
    }
  }

  text = lines.join(if rng.chance(0.5) { "\n" } else { "\r\n" })
  expect lines_reported(text) == faulty
}

fn lines_reported(text: Str) -> List<Int> {
  problems_in(text).filter_map(problem => problem.cut(':').0.to_int())
}

fn names_in(text: Str) -> List<Text> { Reading(text, PackedNetwork()).drafts.keys() }

test "plain spaces around any cells don't change which lines are reported" (seed: Int) {
  var rng = random.new(seed)
  for _ in 0..10 {
    var sheet = any_sheet(edit rng, rng.below(3))
    good_names = names_in(sheet.text())
    for edit row in sheet.rows[1..] {
      if rng.chance(0.3) {
        row[rng.below(row.size)] = pick(edit rng, ["\"", "6\"", "\"a,\nb\""])
      }

      if rng.chance(0.3) { damage(edit row, edit rng) }
    }

    lines = lines_reported(sheet.text())

    // Stray quotes can make one name of several cells. A tab would then be inside it, as below.
    is_run_on = names_in(sheet.text()).any(name => name.has(',') and not good_names.has(name))
    tab = if is_run_on { " " } else { "\t" }
    spaces: List<Text> = ["", "", " ", tab, " {tab} "]
    for edit row in sheet.rows {
      for edit cell in row {
        cell = pick(edit rng, spaces) + cell + pick(edit rng, spaces)
      }
    }

    expect lines_reported(sheet.text()) == lines
  }
}

test "a tab isn't around a cell if stray quotes have put it inside a name" {
  expect problem_with("\"1, 0,1,1,0,1\n\",\"1\",2,1,0,1") == ""
  expect problem_with("\"1,\t0,1,1,0,1\n\",\"1\",2,1,0,1")
    == "2: station has to be a name, with no control characters"
}

fn damage(edit cells: List<Text>, edit rng: random.Rng) {
  at = rng.below(cells.size)
  match rng.below(7) {
    0 => _ = cells.remove(at)
    1 => cells.insert(at, "1")
    2 => cells[at] = ""
    3 => cells[at] = "1\"1"
    4 => cells[at] = "\"1\"1"
    5 => cells[at] = "\"1"
    else => cells[at] = "1\r1"
  }
}

const merged = "quotes have run several rows into this one, as two ditto marks do"

fn problem_with_notes(rows: Str) -> Text { problems_in("{header.trim()},note\n{rows}").join("; ") }

test problem_with_notes {
  "a,0,1,1,0,1,\"weir\nb,0,1,1,0,1,6\""            => "2: {merged}"
  "a,0,1,1,0,1,\"\nb,0,1,1,0,1,\nc,0,1,1,0,1,\""   => "2: {merged}"
  "\"a, b\",0,1,1,0,1,\"\nc,0,1,1,0,1,\""          => "2: {merged}"
  "a,0,1,1,0,1,\"\nb,0,1,x,0,1,\""                 => "2: {merged}"
  "a,0,1,1,0,1,\"\na,1,2,1,0,1,\"\na,2,3,1,0,1,\n" => "2: {merged}"
  "a,0,1,1,0,1,\"was\na,0,1,x,0,1,before\""        => ""
  "\"a, b\",0,1,1,0,1,\"was\na,0,1,2,0,1,before\"" => ""
  "a,0,1,1,0,1,\"\n1,2,3,4,5\n\""                  => ""
}

test "a header can't take in rows either" {
  expect problems_in("{header.trim()},\"\na,0,1,1,0,1,\"\na,1,2,1,0,1,\n") == ["1: {merged}"]
}

test "a second header may repeat a name, but has to have all six" {
  expect problem_with("a,0,1,1,0,1\nto_m,{header}").starts_with("3: this is a second header")
  expect problem_with("a,0,1,1,0,1\n{header.replace("to_m", "to_mm")}")
    == "3: from_m has to be a number from -10000 to 10000, in whole millimetres"
}

test "a note that lists the columns isn't a header" {
  expect problem_with_notes("station,0,1,1,0,1,\"{header.trim()}\"") == ""
}
