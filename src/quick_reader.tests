import random { Rng }
import ./checked_network { ratings_per_check }
import ./problems { Invalid, Problem }
import ./sheets { any_sheet, header, quoted }

type Outcome = stations(List<(Text, List<Segment>)>) | refused(List<Problem>) | not_utf8

fn read_plainly(bytes: [u8]) -> Outcome {
  text = bytes.utf8() else return :not_utf8
  stations = network.read(text) catch e { return :refused(e.problems) }
  :stations(stations.map(station => (station.name, station.rating.segments)))
}

fn reader_of(bytes: [u8], chunk_size: Size) -> QuickReader {
  var reader = QuickReader(part_bytes: chunk_size / 4)
  for chunk in bytes.chunks(chunk_size) { reader.add(chunk) }
  reader
}

fn read_quickly(bytes: [u8], chunk_size: Size) -> Outcome {
  packed = reader_of(bytes, chunk_size).finish() catch failure {
    return match failure {
      NotUtf8(_) => :not_utf8
      Invalid(e) => :refused(e.problems)
    }
  }

  :stations(packed.stations().map(station => (station.name, station.rating.segments)))
}

fn expect_same(bytes: [u8]) {
  for chunk_size in [1, 37, 100_000] {
    expect read_quickly(bytes, chunk_size) == read_plainly(bytes)
  }
}

test "any file is read as the plain reader reads it, and so is a damaged one" (seed: Int) {
  var rng = random.new(seed), bytes = any_sheet(edit rng, 1).text(rng.below(3)).into_bytes()
  expect_same(bytes)
  damage = concat([",\"\r\n\n -+.e0159s\t", [0, 0xff]])
  for _ in 0..3 {
    at = rng.below(bytes.size)
    if rng.chance(0.5) { _ = bytes.remove(at) }
    if rng.chance(0.7) { bytes.insert(at, damage[rng.below(damage.size)]) }
    expect_same(bytes)
  }
}

const spaces = " \t\u{a0}\u{1680}\u{2002}\u{2003}\u{2007}\u{2009}\u{202f}\u{205f}\u{3000}"

fn padded(text: Str, choices: Str, edit rng: Rng) -> Text {
  var longer = copy text
  chars = choices.char_list()
  while rng.chance(0.3) { longer.insert(0, "{chars[rng.below(chars.size)]}") }
  while rng.chance(0.3) { longer.push_char(chars[rng.below(chars.size)]) }
  longer
}

test "spaces around any cell, or around its quotes, change nothing that's read" (seed: Int) {
  var rng = random.new(seed), spaced = ""
  text = any_sheet(edit rng, 1).text(rng.below(3))
  for row in csv.rows(text, ',') {
    var cells = List<Text>()
    for cell in row {
      inner = padded(cell, spaces, edit rng)
      is_quoted = cell.has(',') or cell.has('"') or rng.chance(0.05)
      cells.push(if is_quoted { padded(quoted(inner), " \t", edit rng) } else { inner })
    }

    spaced.add(cells.join(",") + "\n")
  }

  expect read_plainly(spaced) == read_plainly(text)
  expect_same(spaced)
}

test "other columns change nothing that's read, whatever they're called and hold" (
  seed: Int,
  note: Text,
) {
  var rng = random.new(seed)
  text = any_sheet(edit rng, 1).text(rng.below(3))
  var rows = csv.rows(text, ','), writer = csv.Writer.for_programs(',')
  headings = ["note", " note", "other", "", " ", "Station", "to, m", "two\nlines"]
  for _ in 0..=rng.below(5) {
    at = rng.below(rows[0].size + 1)
    rows[0].insert(at, headings[rng.below(headings.size)])
    for edit row in rows[1..] {
      row.insert(at, if rng.chance(0.2) { note } else { "1" })
    }
  }

  for row in rows { writer.write_row(row) }
  wider = writer.take_text()
  expect read_plainly(wider) == read_plainly(text)
  expect_same(wider)
}

const invisibles = "\u{ad}\u{34f}\u{180e}\u{200b}\u{200d}\u{2060}\u{3164}\u{fe0f}\u{feff}\u{e0020}"

// Spells a name in one of the many ways that look the same.
fn disguised(name: Str, edit rng: Rng) -> Text {
  var spelling = ""
  for c in (if rng.chance(0.5) { unicode.nfd(name) } else { copy name }).chars {
    if rng.chance(0.1) { spelling.add(padded("", invisibles, edit rng)) }
    if c == ' ' {
      spelling.add(
        padded(if rng.chance(0.5) { " " } else { "\u{a0}" }, " \u{2009}\u{3000}", edit rng)
      )
    } else {
      spelling.push_char(c)
    }
  }

  unicode.trim(padded(spelling, " \u{200b}", edit rng))
}

test "each later spelling of a name is reported once, along with just the other problems" (
  seed: Int,
) {
  titles = ["Mill Weir", "mill weir", "MillWeir", "Le Ch\u{e2}teau", "Le Chateau", "H\u{1ead}u"]
  var rng = random.new(seed), text: Text = header, expected = List<Problem>()

  // For each station, its spellings with their first lines, its top in metres, and its first gap.
  var spellings = List.filled(titles.size, Map<Text, Int>()), tops = List.filled(titles.size, 0)
  var gaps = Map<Int, Problem>(), has_bad_row = Set<Int>(), station = 0
  for line in 2..=2 + rng.below(10) {
    if rng.chance(0.6) { station = rng.below(titles.size) }
    name = if rng.chance(0.3) { disguised(titles[station], edit rng) } else { copy titles[station] }
    from = tops[station] + Int(tops[station] > 0 and rng.chance(0.2))
    is_bad = rng.chance(0.1)
    text.add("{name},{from},{from + 1},{if is_bad { 0 } else { 1 }},0,1\n")
    if is_bad {
      expected.push(Problem { line, message: "coefficient has to be a number above 0" })
      has_bad_row.add(station)
    }

    if from > tops[station] and not gaps.has(station) {
      message = "station {name}: this segment starts at {from}.000 m, "
        + "but the one before it ends at {tops[station]}.000 m"
      gaps[station] = Problem { line, message }
    }

    if not spellings[station].has(name) and spellings[station].values().first() is some(earliest) {
      message = "station {name}: this name and the one on line {earliest} look alike"
      expected.push(Problem { line, message })
    }

    _ = spellings[station].get_or_insert(name, line)
    tops[station] = from + 1
  }

  for gapped, problem in gaps {
    if spellings[gapped].size == 1 and not has_bad_row.has(gapped) { expected.push(problem) }
  }

  match read_plainly(text) {
    :stations(stations) => {
      expect expected.is_empty()
      expect Set.of(stations.map(each => each.0)) == Set.of(spellings.flat_map(each => each.keys()))
    }
    outcome => expect outcome == :refused(expected.sorted_by(problem => problem.line))
  }

  expect_same(text)
}

fn blank_row(edit rng: Rng) -> Text {
  cells = List.filled_by(rng.between(1, 9), _ => {
    inner = padded("", spaces, edit rng)
    if rng.chance(0.2) { padded("\"{inner}\"", " \t", edit rng) } else { inner }
  })

  cells.join(",") + if rng.chance(0.5) { "\n" } else { "\r\n" }
}

// Half of the files have faults: a gap, a name that looks like another, or a stray character.
test "blank rows anywhere in any file change nothing but the line numbers" (seed: Int) {
  // Quotes on two empty lines would make an empty cell, and what's put between them isn't a row.
  var rng = random.new(seed), lines = any_sheet(edit rng, 1).text().lines().map(line => "{line}\n")
  while rng.chance(0.5) and not lines.is_empty() {
    at = rng.below(lines.size)
    match rng.below(4) {
      0 => _ = lines.remove(at)
      1 => lines.insert(at, lines[at].replace("s", "s\u{200b}"))
      2 => lines[at].insert(0, "\"")
      else => lines[at].insert(lines[at].find_last(',') else 0, ["\"", ",", "x"][rng.below(3)])
    }
  }

  var with_blanks = "", with_empties = ""
  for line in lines + [""] {
    while rng.chance(0.4) {
      with_blanks.add(blank_row(edit rng))
      with_empties.add("\n")
    }

    with_blanks.add(line)
    with_empties.add(line)
  }

  expect read_plainly(with_blanks) == read_plainly(with_empties)
  expect unnumbered(read_plainly(with_blanks)) == unnumbered(read_plainly(lines.join("")))
  expect_same(with_blanks)
}

fn unnumbered(outcome: Outcome) -> Outcome {
  :refused(problems) = outcome else return outcome
  :refused(problems.map(each => Problem { line: 0, message: each.message.cut_text(" on line ").0 }))
}

test "a number is read alike however it's spelled" {
  var cells: List<Text> = ["a", "-20", "20", "1", "0", "1"]
  cells[each(1..6)] = each(
    "",
    "-",
    ".",
    "-0",
    "1.",
    ".5",
    "-.5",
    "+1",
    "1.2.3",
    "--1",
    "1e0",
    " 1",
    "1 ",
    "\"1\"",
    "1.0005",
    "1.0000",
    "0.0000000005",
    "0.0000000015",
    "10000",
    "10000.001",
    "-10000.000000001",
    "999999999999999",
    "1.00000000000001",
    "1.000000000000001",
    "0000000000000001",
    ".000000000000001",
  )
  expect_same(header + cells.join(","))
}

fn expect_same_number(cell: Str) {
  line = "{cell},\n"
  var cursor = Cursor { text: line }
  expect cursor.stage() == parse_stage(cell.trim()) and cursor.at == cell.size
  cursor.at = 0
  expect cursor.offset() == parse_offset(cell.trim()) and cursor.at == cell.size
  cursor.at = 0
  expect cursor.positive() == parse_positive(cell.trim()) and cursor.at == cell.size
}

test "every short cell is read as the same number, or refused alike" {
  var cells: List<Text> = [""]
  for _ in 0..5 {
    cells = cells.flat_map(cell => "019.-+e ".chars.map(c => "{cell}{c}"))
    for cell in cells { expect_same_number(cell) }
  }
}

test "any digits are read as the same number, wherever the point is" (seed: Int) {
  var rng = random.new(seed)
  for size in 1..=max_digits + 2 {
    // Leading zeros keep a long number within range.
    zeros = if rng.chance(0.5) { rng.below(size) } else { 0 }
    digits = "0".repeat(zeros) + List.filled_by(size - zeros, _ => "{rng.below(10)}").join("")
    sign = if rng.chance(0.3) { "-" } else { "" }
    expect_same_number(sign + digits)
    for point in 0..=size {
      expect_same_number("{sign}{digits[..point]}.{digits[point..]}")
    }
  }
}

test "two names that share a hash are still two stations" {
  (first, second) = ("8yn0iYCKYHlIj4-BwPqk", "GReLUrM4wMqfg9yzV3KQ")
  expect fnv_hash(first) == fnv_hash(second)
  expect read_quickly(header + "{first},0,1,1,0,1\n{second},1,2,1,0,1\n", 37) is :stations([_, _])
}

test "the plain reader takes over with the right line numbers" {
  rest = each(
    "",
    "\n\r\n",
    "\r",
    "\n\r",
    "c,0,1,1,0,1\r",
    "a,2,3,1,0,1\n",
    "a,2.5,3,1,0,1\n",
    "b,1,2,0.5,0,1\n",
    "\nb,1,2,0.5,0,1\n",
    "\"c\"\"\",0,1,1,0,1\nb,1,2,1,0,1\n",
    "\"c\nd\",0,1,1,0,1\ne,0,1,1,0,0\n",
    "\u{feff}c,0,1,1,0,1\n",
    "c,0,1,1,0,1,1\n",
    "c,0,1,0,0,1\n\"c",
  )
  expect_same(
    each("", "\u{feff}", "\n") + header + "a,0,1,1,0,1\na,1,2,1,0,1\nb,0,1,1,0,1\n" + rest
  )
}

test "a file with no rows, or no good header, is refused alike" {
  expect_same(each("", "\n", "station", header, header.trim(), "to_m," + header, "to_m ," + header))
}

test "a row with the six names is a second header, even if it has a segment too" {
  text = "{header.trim()},,,,,\nstation,0,1,1,0,1,from_m,to_m,coefficient,offset_m,exponent\n"
  expect read_plainly(text) is :refused([Problem { line: 2, .. }])
  expect_same(text)
}

test "a refused rating is found among many" {
  var text: Text = header
  refused = each(0, ratings_per_check - 1, ratings_per_check)
  for i in 0..=ratings_per_check {
    text.add("s{i},0,10,1,0,{if i == refused { 7 } else { 1 }}\n")
  }

  expect read_quickly(text, 4096) is :refused([Problem { line, .. }]) and line == refused + 2
}

test "the usual file doesn't need the plain reader" {
  reader = reader_of(header + "a,0,1,1,0,1\r\n\"Usk, lower\", -1.5 ,1e0,1.25,0.1234567891,2\n", 7)
  expect reader.unread.is_empty() and reader.packed.station_count() == 2
  expect has_distinct_names(reader.packed) and check_ratings(reader.packed)
}
