import random
import ./curve { Curve }
import ./rating { Segment }
import ./readers { lines_reported, problem_with, problems_in }
import ./sheets { damage, header }

test "metres are read exactly, and each station gathers its own rows" {
  stations = read(header + "b,-0.1,1.005,2,-0.25,1.5\na,0,1,1,0,1\nb,1.005,2,3,-0.25,1.5\n")
  expect stations.map(station => station.name) == ["b", "a"]

  curve = Curve { coefficient: 2.0, offset: -250_000_000, exponent: 1.5 }
  expect stations[0].rating.segments == [
    Segment { from: -100, to: 1005, curve },
    Segment { from: 1005, to: 2000, curve: Curve { ..curve, coefficient: 3.0 } },
  ]
}

test problem_with {
  ""                   => "1: there are no segments"
  " ,0,1,1,0,1"        => "2: station has to be a name, with no control characters"
  "\"a\nb\",0,1,1,0,1" => "2: station has to be a name, with no control characters"
  "a,1,1,1,0,1"        => "2: to_m has to be above from_m"
  "a,0,1,0,0,1"        => "2: coefficient has to be a number above 0"
  "a,0,1,nan,0,1"      => "2: coefficient has to be a number above 0"
  "a,0,1,1,0,-1.5"     => "2: exponent has to be a number above 0"
  "a,0,1,1,,1"         => "2: offset_m has to be a number from -10000 to 10000"
  "a,0,1,1,1e5,1"      => "2: offset_m has to be a number from -10000 to 10000"
  "a,0,10,1,0,7"       => "2: station a: this segment's discharge goes over 4000000 m3/s"
}

test "a stage has to be a whole number of millimetres, within 10 km" {
  expect problem_with("a,0,{each("0.0005", "10000.001", "1e300", "x", "")},1,0,1")
    == "2: to_m has to be a number from -10000 to 10000, in whole millimetres"
}

test "a file that isn't the right CSV is refused" {
  expect problems_in("station,from_m,to_m,exponent\n")
    == ["1: the header lacks coefficient, offset_m"]
  expect problems_in("").size == 1
  expect problem_with("a,0,1,1,0\n").starts_with("2: ")
}

test "every station's problem is reported, in the order of the lines" {
  rows = [
    "gap,0,1,1,0,1",
    "gap,1.1,2,1,0,1",
    "typo,0,1,1,0,1",
    "typo,1,2,l,0,1",
    "typo,2,3,1,0,1",
    "fine,0,1,1,0,1",
    "drop,0,1,1,0,1",
    "drop,1,2,0.9,0,1",
  ]
  expect problems_in(header + rows.join("\n")) == [
    "3: station gap: this segment starts at 1.100 m, but the one before it ends at 1.000 m",
    "5: coefficient has to be a number above 0",
    "9: station drop: discharge drops from 999.0 L/s to 900.0 L/s at 1.000 m, "
      + "which is too far for a table that never decreases",
  ]
}

test "a row with a cell missing, or a stray quote, doesn't hide the other problems" {
  rows = [
    "gap,0,1,1,0,1",
    "gap,1.1,2,1,0,1",
    "short,0,1,1,0",
    "6\" weir,0,1,1,0,1",
    "typo,0,1,l,0,1",
  ]
  expect problems_in(header + rows.join("\n")) == [
    "3: station gap: this segment starts at 1.100 m, but the one before it ends at 1.000 m",
    "4: a row has a different number of cells than the header",
    "5: an unquoted cell contains a quote",
    "6: coefficient has to be a number above 0",
  ]
}

test "the lines that are reported are exactly those with a fault, whatever the mix" (seed: Int) {
  var rng = random.new(seed), lines: List<Text> = [header.trim()], faulty = List<Int>()
  for station in 0..=rng.below(6) {
    if rng.chance(0.2) {
      lines.append(["s{station},0,1,1,0,1", "s{station},2,3,1,0,1"])
      faulty.push(lines.size)
      continue
    }

    for from in 0..=rng.below(4) {
      var cells: List<Text> = ["s{station}", "{from}", "{from + 1}", "1", "0", "1"]
      if rng.chance(0.3) {
        damage(edit cells, edit rng)
        faulty.push(lines.size + 1)
      }

      lines.push(cells.join(","))
      if rng.chance(0.1) { lines.push("") }
    }
  }

  text = lines.join(if rng.chance(0.5) { "\n" } else { "\r\n" })
  expect lines_reported(text) == faulty
}
