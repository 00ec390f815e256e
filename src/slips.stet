// Spots rows inside quotes, and second headers. README.md gives the limits of both. Of its other
// slips, names.stet spots a mark for a name, and reading.stet a row that has shifted.
import ./cells { is_number }
import ./columns { Column, has_column_names }
import ./csv_rows { CsvRows, rows_of }
import ./problems { BadRow }

// How much of other rows a row's quotes seem to have taken in.
pub type Swallowed = nothing | part_of_row | whole_rows

pub const rows_run_together = BadRow {
  message: "quotes have run several rows into this one, as two ditto marks do",
}

// Two stray quotes, such as ditto marks, make one cell of all that's between them. That's valid
// CSV, so only its look can tell it from a note of several lines.
pub fn find_swallowed(row: CsvRows, columns: [Column]) -> Swallowed {
  lines = row.source()
  if lines.size < 2 { return :nothing }

  // This finds rows between any stray quotes, even one in `6" pipe`, if their numbers are in place.
  if lines.count(line => has_every_number(line, columns)) >= 2 { return :whole_rows }

  // This needs bare marks, but also finds rows whose numbers are mistyped, quoted, or out of place
  // after a quoted comma.
  if lines.count(line => is_row_with_ditto_mark(line, columns)) >= 2 { return :whole_rows }

  // Those need two lines that look whole. This doesn't, but it can't see into a note, and it only
  // counts against a row that has a bad number.
  if has_row_in_needed_cell(row.cells(), columns) { :part_of_row } else { :nothing }
}

fn has_every_number(line: Str, columns: [Column]) -> Bool {
  cells = line.split(',').list()
  every i, column in columns {
    column is :station | :other or (cells.get(i) is some(cell) and is_number(cell))
  }
}

fn is_row_with_ditto_mark(line: Str, columns: [Column]) -> Bool {
  if not line.split(',').any(cell => is_bare_mark(cell)) { return false }
  unmarked = line.split(',').map(cell => if is_bare_mark(cell) { "" } else { cell }).join(",")
  rows_of(unmarked) is some([cells]) and cells.size == columns.size
}

fn is_bare_mark(cell: Str) -> Bool { cell.trim() == "\"" }

// A line break and a comma are what one row's end and the next one's start would leave.
fn has_row_in_needed_cell(cells: [Text], columns: [Column]) -> Bool {
  cells.size == columns.size and any i, cell in cells {
    columns[i] is not :other and cell.has('\n') and cell.has(',')
  }
}

pub fn refuse_second_header(lines: [Str]) {
  if not has_column_names(lines.join("")) { return }
  fail BadRow {
    message: "this is a second header, and the rows below may have their columns in another order",
  }
}
