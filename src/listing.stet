// Writes tables as CSV.
import csv
import ./discharge_table { Table }

pub const header = "station,stage_mm,discharge_lps,starts_segment\n"

const piece_bytes = 1 << 16

// The most that a row takes after its first cell, with room for a store that runs past its end.
const row_bytes = 48

// The four digits of each number below 10,000, in the order that a little-endian store needs.
const digit_groups: List<u32> = List.filled_by(10_000, n => n.zero_pad(4).bytes.load_le32(0))

// Passes the table's rows to `add`, a piece at a time. The last cell has the segment's number in
// the row where a segment starts, and is empty elsewhere.
pub fn write<E>(station: Str, table: Table, add: fn([u8]) fails E) {
  prefix = first_cell(station)
  var piece = List.filled(piece_bytes + prefix.size + row_bytes, u8(0)), size = 0, started = 0
  for i, entry in table.entries {
    edit row = piece[size..]
    row[..prefix.size].copy_from(prefix.bytes)
    var at = put_number(edit row, prefix.size, table.bottom + i)
    row[at] = ','
    at = put_number(edit row, at + 1, entry)
    row[at] = ','
    at += 1
    if table.starts.get(started) == i {
      started += 1
      at = put_number(edit row, at, started)
    }

    row[at] = '\n'
    size += at + 1
    if size >= piece_bytes {
      add(piece[..size])
      size = 0
    }
  }

  add(piece[..size])
}

// Writes a number at `start`, and returns where it ends. It may overwrite three bytes after that.
// Neighbouring rows have numbers of the same length, so these branches are well predicted, which
// makes this over twice as fast as `extend_number`.
inline fn put_number(edit row: [u8], start: Int, number: Int) -> Int {
  require -1_000_000_000_000 < number < 1_000_000_000_000

  if number < 0 { row[start] = '-' }
  at = start + Int(number < 0)
  n = number.abs()
  if n < 10_000 { return put_first_group(edit row, at, n) }
  end = if n < 100_000_000 {
    put_first_group(edit row, at, n / 10_000)
  } else {
    middle = put_first_group(edit row, at, n / 100_000_000)
    row.store_le32(middle, digit_groups[n / 10_000 % 10_000])
    middle + 4
  }

  row.store_le32(end, digit_groups[n % 10_000])
  end + 4
}

inline fn put_first_group(edit row: [u8], at: Int, n: Int) -> Int {
  zeros = if n >= 1000 { 0 } else if n >= 100 { 1 } else if n >= 10 { 2 } else { 3 }
  row.store_le32(at, digit_groups[n] >> (8 * zeros))
  at + 4 - zeros
}

// Returns the name, quoted if it has to be, and the comma after it.
fn first_cell(station: Str) -> Text {
  var writer = csv.Writer.for_programs(',', line_ending: :lf)
  writer.write_row([station, ""])
  writer.take_text().trim_suffix("\n")
}
