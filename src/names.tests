import random { Rng }
import ./fixtures { pick }
import ./network
import ./problems { Problem }
import ./readers {
  expect_same, names_on, problem_with, problems_that_stop, read_plainly, roster_of,
}
import ./sheets { any_sheet, header, padded, quoted }

test "a name's case matters, but the spaces around it don't" {
  stations = network.read(header + "usk,0,1,1,0,1\nUsk,0,1,1,0,1\n usk ,1,2,1,0,1\n")
  expect stations.map(station => "{station.name} {station.rating.top()}")
    == ["usk 2000", "Usk 1000"]
}

test "a no-break space after a name doesn't cut a station in two" {
  stations = network.read(header + "usk,0,1,1,0,1\nusk\u{a0},1,2,1,0,1\n")
  expect stations.map(station => "{station.name} {station.rating.top()}") == ["usk 2000"]
}

test "a name that can't be seen is blank" {
  expect problem_with("{each("\u{a0}", "\u{3000}", "\u{200b}")},0,1,1,0,1")
    == "2: station has to be a name, with no control characters"
}

// Draws a character from one of Unicode's general categories.
fn any_char(edit rng: Rng, categories: [Text]) -> Char {
  ranges = unicode.category_ranges(pick(edit rng, categories)) else panic("it's a category")
  at = 2 * rng.below(ranges.size / 2)
  Char.of(u32(rng.between(ranges[at], ranges[at + 1]))) else panic("it's a character")
}

// Makes up punctuation, symbols, accents and modifiers, of any script.
fn any_marks(edit rng: Rng) -> Text {
  dittos: List<Text> = [
    "\"",
    "''",
    ",,",
    "-",
    "\u{3003}",
    "\u{201d}",
    "\u{2033}",
    "\u{2ba}",
    "\u{3164}",
  ]
  List
    .filled_by(rng.between(1, 3), _ => {
      if rng.chance(0.5) {
        pick(edit rng, dittos)
      } else {
        "{any_char(edit rng, ["P", "S", "M", "Lm"])}"
      }
    })
    .join(pick(edit rng, ["", " "]))
}

test "any marks in place of names are reported, and no station is saved without those rows" (
  seed: Int,
) {
  var rng = random.new(seed), sheet = any_sheet(edit rng, rng.below(3)), lines = List<Int>()
  (first, column) = (rng.between(1, sheet.rows.size - 1), sheet.column("station"))
  for row in first..sheet.rows.size {
    if row > first and rng.chance(0.5) { continue }
    sheet.rows[row][column] = quoted(any_marks(edit rng))
    lines.push(row + 1)
  }

  expect problems_that_stop(sheet.text()).map(problem => problem.line) == lines
}

test "one letter or digit of any script makes a name, whatever marks it has" (seed: Int) {
  var rng = random.new(seed)
  letter = any_char(edit rng, ["LC", "Lo", "N"])

  // It can't be seen, so it's no better than none.
  if unicode.is_default_ignorable(letter) { return }
  name = pick(edit rng, ["", any_marks(edit rng)]) + "{letter}" + pick(edit rng, ["", "\""])
  expect names_on(roster_of([quoted(name)])) == [name]
}

test appearance {
  "Mill Weir"                   => "Mill Weir"
  "Mill\u{a0}Weir"              => "Mill Weir"
  " Mill \u{2003} Weir\u{3000}" => "Mill Weir"
  "Mill \u{200b} We\u{ad}ir"    => "Mill Weir"
  "\u{feff} Mill Weir \u{3164}" => "Mill Weir"
  "Mill\u{200b}Weir"            => "MillWeir"
  "Cha\u{302}teau"              => "Ch\u{e2}teau"
  "Cha\u{34f}\u{302}teau"       => "Ch\u{e2}teau"
  "Ha\u{302}\u{323}u"           => "H\u{1ead}u"
  "\u{ad}"                      => ""
}

test "case, an accent, another alphabet and a ligature all make another name" {
  expect appearance(each("Fife", "f\u{ec}fe", "fif\u{435}", "\u{fb01}fe")) != appearance("fife")
}

test "skipping the steps for a plain name changes nothing" (name: Text) {
  expect appearance(name) == normalize(name)
}

test "nor does it for any short name, with any ASCII character in it" {
  var names: List<Text> = [""]
  for _ in 0..4 {
    names = names.flat_map(name => "a \t\u{a0}\u{ad}\u{302}".chars.map(c => "{name}{c}"))
    for name in names { expect appearance(name) == normalize(name) }
  }

  for byte in 0..128 {
    name = "a{Char(u8(byte))}b"
    expect appearance(name) == normalize(name)
  }
}

test "each later name clashes with the earliest that has its key" {
  named = Map.of(["b", "Ab", "B", "c", "aB", "ab"], name => (copy name, 0))
  expect find_clashes(named, name => name.lower_ascii()) == [
    Clash { earliest: "b", later: "B" },
    Clash { earliest: "Ab", later: "aB" },
    Clash { earliest: "Ab", later: "ab" },
  ]
}

const invisibles = "\u{ad}\u{34f}\u{180e}\u{200b}\u{200d}\u{2060}\u{3164}\u{fe0f}\u{feff}\u{e0020}"

// Spells a name in one of the many ways that look the same.
fn disguised(name: Str, edit rng: Rng) -> Text {
  var spelling = ""
  for c in (if rng.chance(0.5) { unicode.nfd(name) } else { copy name }).chars {
    if rng.chance(0.1) { spelling.add(padded("", invisibles, edit rng)) }
    if c == ' ' {
      spelling.add(
        padded(if rng.chance(0.5) { " " } else { "\u{a0}" }, " \u{2009}\u{3000}", edit rng)
      )
    } else {
      spelling.push_char(c)
    }
  }

  unicode.trim(padded(spelling, " \u{200b}", edit rng))
}

test "each later spelling of a name is reported once, along with just the other problems" (
  seed: Int,
) {
  titles = ["Mill Weir", "mill weir", "MillWeir", "Le Ch\u{e2}teau", "Le Chateau", "H\u{1ead}u"]
  var rng = random.new(seed), text: Text = header, expected = List<Problem>()

  // For each station, its spellings with their first lines, its top in metres, and its first gap.
  var spellings = List.filled(titles.size, Map<Text, Int>()), tops = List.filled(titles.size, 0)
  var gaps = Map<Int, Problem>(), has_bad_row = Set<Int>(), station = 0
  for line in 2..=2 + rng.below(10) {
    if rng.chance(0.6) { station = rng.below(titles.size) }
    name = if rng.chance(0.3) { disguised(titles[station], edit rng) } else { copy titles[station] }
    from = tops[station] + Int(tops[station] > 0 and rng.chance(0.2))
    is_bad = rng.chance(0.1)
    text.add("{name},{from},{from + 1},{if is_bad { 0 } else { 1 }},0,1\n")
    if is_bad {
      expected.push(Problem { line, message: "coefficient has to be a number above 0" })
      has_bad_row.add(station)
    }

    if from > tops[station] and not gaps.has(station) {
      message = "station {name}: this segment starts at {from}.000 m, "
        + "but the one before it ends at {tops[station]}.000 m"
      gaps[station] = Problem { line, message }
    }

    if not spellings[station].has(name) and spellings[station].values().first() is some(earliest) {
      message = "station {name}: this name and the one on line {earliest} look alike"
      expected.push(Problem { line, message })
    }

    _ = spellings[station].get_or_insert(name, line)
    tops[station] = from + 1
  }

  for gapped, problem in gaps {
    if spellings[gapped].size == 1 and not has_bad_row.has(gapped) { expected.push(problem) }
  }

  match read_plainly(text) {
    :stations(stations) => {
      expect expected.is_empty()
      expect Set.of(stations.map(each => each.0)) == Set.of(spellings.flat_map(each => each.keys()))
    }
    outcome => expect outcome == :refused(expected.sorted_by(problem => problem.line))
  }

  expect_same(text)
}
