// Writes tables as CSV.
import csv
import ./discharge_table { Table }

pub const header = "station,stage_mm,discharge_lps,starts_segment\n"

const piece_bytes = 1 << 16

// Passes the table's rows to `add`, a piece at a time. The last cell has the segment's number in
// the row where a segment starts, and is empty elsewhere.
pub fn write<E>(station: Str, table: Table, add: fn([u8]) fails E) {
  prefix = first_cell(station)
  var piece = List<u8>(), started = 0
  for i, entry in table.entries {
    piece.extend(prefix)
    piece.extend_number(table.bottom + i, 10)
    piece.push(',')
    piece.extend_number(entry, 10)
    piece.push(',')
    if table.starts.get(started) == i {
      started += 1
      piece.extend_number(started, 10)
    }

    piece.push('\n')
    if piece.size >= piece_bytes {
      add(piece)
      piece.clear()
    }
  }

  add(piece)
}

// Returns the name, quoted if it has to be, and the comma after it.
fn first_cell(station: Str) -> Text {
  var writer = csv.Writer.for_programs(',', line_ending: :lf)
  writer.write_row([station, ""])
  writer.take_text().trim_suffix("\n")
}
