// What a table's text is. The rest of the module is proved to write exactly this.
part of listing

pub const header = "station,stage_mm,discharge_lps,starts_segment\n"

// What a table's text has to be: a row for each of its entries, in order, and nothing else.
pub spec fn table_text(station: Str, table: Table) -> [u8] {
  rows_text(first_cell(station), table, 0, table.entries.size)
}

spec fn rows_text(prefix: [u8], table: Table, from: Int, to: Int) -> [u8] {
  range_list(from, to).flat_map(at => entry_text(prefix, table, at))
}

spec fn entry_text(prefix: [u8], table: Table, at: Int) -> [u8] {
  entry = table.entries.get(at) else return []
  mark = if table.starts.find_where(start => start == at) is some(segment) {
    signed_decimal(segment + 1)
  } else {
    []
  }

  row_text(prefix, table.bottom + at, entry, mark)
}

// `prefix` is the station's cell and its comma.
spec fn row_text(prefix: [u8], stage: Int, entry: Int, mark: [u8]) -> [u8] {
  prefix + signed_decimal(stage) + "," + signed_decimal(entry) + "," + mark + "\n"
}

spec fn mark_text(mark: Int?) -> [u8] {
  if mark is some(number) { signed_decimal(number) } else { [] }
}
