import ./curve
import ./fixtures { line }
import ./rating { Rating }

test "a table of many pieces reads back, with a mark at each breakpoint" {
  name = "Usk, \"lower\""
  table = discharge_table.compile(
    Rating([line(-5, -4, 0.0, 1.0), line(-4, 3000, 9.0, 7.0), line(3000, 6000, 30_000.0, 9.0)]),
    :direct,
  )
  var written = List<u8>()
  write(name, table, piece => written.extend(piece))

  expect written.size > 2 * piece_bytes
  rows = csv.rows(written.utf8_lossy(), ',')
  expect rows.size == 6006
  for i, row in rows {
    mark = match i - 5 {
      -5 => "1"
      -4 => "2"
      3000 => "3"
      else => ""
    }

    expect row.join("|") == "{name}|{i - 5}|{table.entries[i]}|{mark}"
  }
}

fn number_text(number: Int) -> Text {
  var row = List.filled(20, u8(0))
  end = put_number(edit row, 2, number)
  row[2..end].utf8_lossy()
}

test "a number is written as usual on both sides of each power of ten" {
  number = each(1, -1) * ((10).pow(each(0..12)) + each(-1, 0, 1))
  expect number_text(number) == "{number}"
}

test "any entry or stage is written as usual" (entry: u32, stage: curve.Stage) {
  expect number_text(entry) == "{entry}"
  expect number_text(stage) == "{stage}"
}

test "the longest rows fit, whatever the length of the name" {
  name = "n".repeat(each(1, 100, piece_bytes - 23, piece_bytes + 1))
  table = discharge_table.compile(Rating([line(-10_000_000, -9_999_998, 0.0, 1.5e9)]), :direct)
  var written = List<u8>()
  write(name, table, piece => written.extend(piece))
  expect written.utf8_lossy().replace(name, "n")
    == "n,-10000000,0,1\nn,-9999999,1500000000,\nn,-9999998,3000000000,\n"
}
