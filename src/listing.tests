import ./curve
import ./fixtures { line, odd_segments }
import ./names
import ./rating { Rating }

fn written_in_pieces(name: Str, table: Table) -> List<u8> {
  var page = Page(), written = List<u8>(), sent = Sent()
  page.write_table(name, table, edit sent, piece => written.extend(piece))
  written
}

fn plain_rows(name: Str, table: Table) -> Text {
  var text = ""
  for i, entry in table.entries {
    mark = if table.starts.find(i) is some(segment) { "{segment + 1}" } else { "" }
    text.add("{name},{table.bottom + i},{entry},{mark}\n")
  }

  text
}

fn expect_plain_rows(name: Str, rating: Rating) {
  table = discharge_table.compile(rating, :incremental)
  rows = plain_rows(name, table)
  var page = Page()
  for _ in 0..2 { page.add_table(name, table) }
  expect page.text().utf8_lossy() == rows + rows
  expect written_in_pieces(name, table).utf8_lossy() == rows
}

fn name_of_size(size: Size) -> Text { "abcdefghijklmnopqrstuvwxyz".repeat(size).first_bytes(size) }

test "stamped rows are the same as plain ones" (seed: Int, name_size: u8) {
  rating = Rating(odd_segments(seed)) catch _ { return }
  expect_plain_rows(name_of_size(name_size % 80 + 1), rating)
}

test "a run ends where a stage's sign, length or leading digits change" {
  stage = each(1, -1) * each(0, 100, 1000, 10_000, 20_000, 100_000, 1_000_000, 9_990_000)
  rating = Rating([line(stage - 40, stage + 40, 12_345.0, 7.0)])
  expect_plain_rows(name_of_size(each(1, 12, 40)), rating)
}

test "a run ends where a discharge's length or leading digits change" {
  flow = each(1e2, 1e3, 1e4, 1e5, 1e6, 1e7, 1e8, 2e8, 1e9, 3.9e9)
  slope = max(flow / each(1e6, 100.0), 1.0)
  rating = Rating([line(5000, 5082, flow - 80.0 * slope - each(0.0, 1.0), slope)])
  expect_plain_rows(name_of_size(each(1, 12, 40)), rating)
}

test "rows of any width are stamped, across the end of a block" {
  expect_plain_rows(name_of_size(each(1..100)), Rating([line(1000, 1300, 1e5, 13.0)]))
}

test "a table of many pieces reads back, with a mark at each breakpoint" {
  name = "Usk, \"lower\""
  table = discharge_table.compile(
    Rating([line(-5, -4, 0.0, 1.0), line(-4, 3000, 9.0, 7.0), line(3000, 24_000, 30_000.0, 9.0)]),
    :direct,
  )
  written = written_in_pieces(name, table)
  expect written.size > 2 * piece_bytes
  rows = csv.rows(written.utf8_lossy(), ',')
  expect rows.size == 24_006
  for i, row in rows {
    mark = match i - 5 {
      -5 => "1"
      -4 => "2"
      3000 => "3"
      else => ""
    }

    expect row.join("|") == "{name}|{i - 5}|{table.entries[i]}|{mark}"
  }
}

test "any name reads back from its rows" (name: Text, parts: List<u8>) {
  station = name + parts.map(part => [",", "\"", "=", " ", "â", "'"][part % 6]).join("")
  if names.unmet_rule(station) is not none { return }
  table = discharge_table.compile(Rating([line(100, 140, 1000.0, 1.0)]), :direct)
  rows = csv.rows(written_in_pieces(station, table).utf8_lossy(), ',')
  expect rows.size == 41 and rows.all(row => row.size == 4 and row[0] == station)
}

fn number_text(number: Int) -> Text {
  var row = List.filled(20, u8(0))
  end = put_number(edit row, 2, number)
  row[2..end].utf8_lossy()
}

test "a number is written as usual on both sides of each power of ten" {
  number = each(1, -1) * ((10).pow(each(0..12)) + each(-1, 0, 1))
  expect number_text(number) == "{number}"
}

test "any entry or stage is written as usual" (entry: u32, stage: curve.Stage) {
  expect number_text(entry) == "{entry}"
  expect number_text(stage) == "{stage}"
}

test "the longest rows fit, whatever the length of the name" {
  name = "n".repeat(each(1, 100, piece_bytes - 23, piece_bytes + 1))
  table = discharge_table.compile(Rating([line(-10_000_000, -9_999_998, 0.0, 1.5e9)]), :direct)
  written = written_in_pieces(name, table)
  expect written.utf8_lossy().replace(name, "n")
    == "n,-10000000,0,1\nn,-9999999,1500000000,\nn,-9999998,3000000000,\n"
}
