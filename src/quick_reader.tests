import random
import ./checked_network { ratings_per_check }
import ./problems { Problem }
import ./readers { expect_same, read_plainly, read_quickly, reader_of }
import ./sheets { any_sheet, header }

test "any file is read as the plain reader reads it, and so is a damaged one" (seed: Int) {
  var rng = random.new(seed), bytes = any_sheet(edit rng, 1).text(rng.below(3)).into_bytes()
  expect_same(bytes)
  damage = concat([",\"\r\n\n -+.e0159s\t", [0, 0xff]])
  for _ in 0..3 {
    at = rng.below(bytes.size)
    if rng.chance(0.5) { _ = bytes.remove(at) }
    if rng.chance(0.7) { bytes.insert(at, damage[rng.below(damage.size)]) }
    expect_same(bytes)
  }
}

test "a number is read alike however it's spelled" {
  var cells: List<Text> = ["a", "-20", "20", "1", "0", "1"]
  cells[each(1..6)] = each(
    "",
    "-",
    ".",
    "-0",
    "1.",
    ".5",
    "-.5",
    "+1",
    "1.2.3",
    "--1",
    "1e0",
    " 1",
    "1 ",
    "\"1\"",
    "1.0005",
    "1.0000",
    "0.0000000005",
    "0.0000000015",
    "10000",
    "10000.001",
    "-10000.000000001",
    "999999999999999",
    "1.00000000000001",
    "1.000000000000001",
    "0000000000000001",
    ".000000000000001",
  )
  expect_same(header + cells.join(","))
}

fn expect_same_number(cell: Str) {
  line = "{cell},\n"
  var cursor = Cursor { text: line }
  expect cursor.stage() == parse_stage(cell.trim()) and cursor.at == cell.size
  cursor.at = 0
  expect cursor.offset() == parse_offset(cell.trim()) and cursor.at == cell.size
  cursor.at = 0
  expect cursor.positive() == parse_positive(cell.trim()) and cursor.at == cell.size
}

test "every short cell is read as the same number, or refused alike" {
  var cells: List<Text> = [""]
  for _ in 0..5 {
    cells = cells.flat_map(cell => "019.-+e ".chars.map(c => "{cell}{c}"))
    for cell in cells { expect_same_number(cell) }
  }
}

test "any digits are read as the same number, wherever the point is" (seed: Int) {
  var rng = random.new(seed)
  for size in 1..=max_digits + 2 {
    // Leading zeros keep a long number within range.
    zeros = if rng.chance(0.5) { rng.below(size) } else { 0 }
    digits = "0".repeat(zeros) + List.filled_by(size - zeros, _ => "{rng.below(10)}").join("")
    sign = if rng.chance(0.3) { "-" } else { "" }
    expect_same_number(sign + digits)
    for point in 0..=size {
      expect_same_number("{sign}{digits[..point]}.{digits[point..]}")
    }
  }
}

test "two names that share a hash are still two stations" {
  (first, second) = ("8yn0iYCKYHlIj4-BwPqk", "GReLUrM4wMqfg9yzV3KQ")
  expect fnv_hash(first) == fnv_hash(second)
  expect read_quickly(header + "{first},0,1,1,0,1\n{second},1,2,1,0,1\n", 37) is :stations([_, _])
}

test "the plain reader takes over with the right line numbers" {
  rest = each(
    "",
    "\n\r\n",
    "\r",
    "\n\r",
    "c,0,1,1,0,1\r",
    "a,2,3,1,0,1\n",
    "a,2.5,3,1,0,1\n",
    "b,1,2,0.5,0,1\n",
    "\nb,1,2,0.5,0,1\n",
    "\"c\"\"\",0,1,1,0,1\nb,1,2,1,0,1\n",
    "\"c\nd\",0,1,1,0,1\ne,0,1,1,0,0\n",
    "\u{feff}c,0,1,1,0,1\n",
    "c,0,1,1,0,1,1\n",
    "c,0,1,0,0,1\n\"c",
  )
  expect_same(
    each("", "\u{feff}", "\n") + header + "a,0,1,1,0,1\na,1,2,1,0,1\nb,0,1,1,0,1\n" + rest
  )
}

test "a file with no rows, or no good header, is refused alike" {
  expect_same(each("", "\n", "station", header, header.trim(), "to_m," + header, "to_m ," + header))
}

test "a row with the six names is a second header, even if it has a segment too" {
  text = "{header.trim()},,,,,\nstation,0,1,1,0,1,from_m,to_m,coefficient,offset_m,exponent\n"
  expect read_plainly(text) is :refused([Problem { line: 2, .. }])
  expect_same(text)
}

test "a refused rating is found among many" {
  var text: Text = header
  refused = each(0, ratings_per_check - 1, ratings_per_check)
  for i in 0..=ratings_per_check {
    text.add("s{i},0,10,1,0,{if i == refused { 7 } else { 1 }}\n")
  }

  expect read_quickly(text, 4096) is :refused([Problem { line, .. }]) and line == refused + 2
}

test "the usual file doesn't need the plain reader" {
  reader = reader_of(header + "a,0,1,1,0,1\r\n\"Usk, lower\", -1.5 ,1e0,1.25,0.1234567891,2\n", 7)
  expect reader.unread.is_empty() and reader.packed.station_count() == 2
  expect has_distinct_names(reader.packed) and check_ratings(reader.packed)
}
