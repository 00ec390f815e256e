import csv
import random
import ./curve { Curve }
import ./network
import ./rating { Segment }
import ./readers { expect_same, problems_in, read_plainly }
import ./sheets { any_sheet, header }

test "a spreadsheet's export is read, whatever its other columns" {
  text = "\u{feff}exponent, note ,station, to_m,from_m,offset_m,coefficient\r\n"
    + "2,new,\"Usk, lower\", 1.5000 ,0,0.29999999999999993,1e1\r\n"
  [station] = network.read(text) else panic("there's one station")
  curve = Curve { coefficient: 10.0, offset: 300_000_000, exponent: 2.0 }
  expect station.name == "Usk, lower"
  expect station.rating.segments == [Segment { from: 0, to: 1500, curve }]
}

test "a column that's ignored may have the same name as another" {
  expect problems_in("note,note," + header + "x,y,a,0,1,1,0,1\n").is_empty()
}

test "a column that's needed can't come twice" {
  expect problems_in("{each("to_m", " to_m ", "station")}," + header + "2,a,0,1,1,0,1\n")
    == ["1: two columns have the same name"]
}

test "other columns change nothing that's read, whatever they're called and hold" (
  seed: Int,
  note: Text,
) {
  var rng = random.new(seed)
  text = any_sheet(edit rng, 1).text(rng.below(3))
  var rows = csv.rows(text, ','), writer = csv.Writer.for_programs(',')
  headings = ["note", " note", "other", "", " ", "Station", "to, m", "two\nlines"]
  for _ in 0..=rng.below(5) {
    at = rng.below(rows[0].size + 1)
    rows[0].insert(at, headings[rng.below(headings.size)])
    for edit row in rows[1..] {
      row.insert(at, if rng.chance(0.2) { note } else { "1" })
    }
  }

  for row in rows { writer.write_row(row) }
  wider = writer.take_text()
  expect read_plainly(wider) == read_plainly(text)
  expect_same(wider)
}
