import ./fixtures { line }
import ./rating { Rating }

test "a table of many pieces reads back, with a mark at each breakpoint" {
  name = "Usk, \"lower\""
  table = discharge_table.compile(
    Rating([line(-5, -4, 0.0, 1.0), line(-4, 3000, 9.0, 7.0), line(3000, 6000, 30_000.0, 9.0)]),
    :direct,
  )
  var written = List<u8>()
  write(name, table, piece => written.extend(piece))

  expect written.size > 2 * piece_bytes
  rows = csv.rows(written.utf8_lossy(), ',')
  expect rows.size == 6006
  for i, row in rows {
    mark = match i - 5 {
      -5 => "1"
      -4 => "2"
      3000 => "3"
      else => ""
    }

    expect row.join("|") == "{name}|{i - 5}|{table.entries[i]}|{mark}"
  }
}
