// Gathers a file's rows by station, and says whose each bad row may be.
import ./cells { is_number }
import ./columns { Column, read_header }
import ./csv_rows { CsvRows }
import ./packed_network { PackedNetwork }
import ./problems { BadRow, Invalid, Problem }
import ./rating { Segment }
import ./row { Row }
import ./slips { Swallowed, find_swallowed, refuse_second_header, rows_run_together }

// Both parts are in the order of the lines.
pub data Reading { drafts: Map<Text, Draft>, faults: List<Fault> = [] }

// What has been read of one station. `lines` has the line that each segment came from.
pub data Draft {
  first_line: Int,
  segments: List<Segment> = [],
  lines: List<Int> = [],
  has_bad_row: Bool = false,
}

// A bad row. It has no name if it couldn't be read that far.
pub data Fault { problem: Problem, name: Text? = none, swallowed: Swallowed = :nothing }

// Whose segments a bad row may hold. If that can't be told, any station may lack one. But only a
// row that may be anyone's is taken to fill a gap, and a gap is reported across any other.
pub table Owner  | can_be_told: Bool | may_fill_gap: Bool {
  named          | true              | false
  named_and_more | false             | false
  anyone         | false             | true
}

// Only fails if the header is bad. `earlier` is as for `network.read`.
pub fn Reading.new(text: Str, earlier: PackedNetwork) -> Reading {
  var reading = Reading { drafts: drafts_of(earlier) }, rows = CsvRows(text)
  columns = read_first_row(edit rows) catch e {
    fail Invalid { problems: [Problem { line: rows.line(), message: e.message }] }
  }

  loop {
    {
      if not next_later_row(edit rows) { return reading }
      reading.add_row(rows, columns)
    } catch e {
      reading.faults.push(Fault { problem: Problem { line: rows.line(), message: e.message } })
    }
  }
}

// `drafts` has to be of the whole file.
pub fn Fault.owner(self, drafts: Map<Text, Draft>) -> Owner {
  name = @name else return :anyone

  // Deleting a name in a spreadsheet shifts a number into its place. Only a good row can show that
  // a number really is a station's name.
  if is_number(name) and drafts[name].segments.is_empty() { return :anyone }
  if @swallowed is :nothing { :named } else { :named_and_more }
}

// Fails if the row names no station.
fn Reading.add_row(edit self, rows: CsvRows, columns: [Column]) {
  swallowed = find_swallowed(rows, columns)
  if swallowed is :whole_rows { fail rows_run_together }
  (row, line) = (Row(rows.cells(), columns), rows.line())
  name = row.station()
  edit draft = @drafts.get_or_insert(name, Draft { first_line: line })
  segment = row.segment() catch e {
    @faults.push(Fault { problem: Problem { line, message: e.message }, name, swallowed })
    draft.has_bad_row = true
    return
  }

  draft.segments.push(segment)
  draft.lines.push(line)
}

fn drafts_of(earlier: PackedNetwork) -> Map<Text, Draft> {
  var drafts = Map<Text, Draft>(), line = 1
  for station in 0..earlier.station_count() {
    edit draft = drafts.get_or_insert(earlier.name(station), Draft { first_line: line + 1 })
    for segment in earlier.segments(station) {
      line += 1
      draft.segments.push(segment)
      draft.lines.push(line)
    }
  }

  drafts
}

fn read_first_row(edit rows: CsvRows) -> List<Column> {
  columns = read_header(if next_row(edit rows) { rows.cells() } else { [] })
  if find_swallowed(rows, columns) is :whole_rows { fail rows_run_together }
  columns
}

// Fails at a second header, even one that isn't valid CSV for its byte-order mark.
fn next_later_row(edit rows: CsvRows) -> Bool {
  is_row = next_row(edit rows) catch e {
    refuse_second_header(rows.intended_source())
    fail e
  }

  if is_row { refuse_second_header(rows.source()) }
  is_row
}

fn next_row(edit rows: CsvRows) -> Bool {
  rows.next() catch kind { fail BadRow { message: "{kind.message()}" } }
}
