// Splits CSV text into rows, and carries on after one that isn't valid CSV.
import csv
import system

pub unique type CsvRows { text: Text, at: Size = 0, reader: csv.LineReader }

pub fn CsvRows.new(text: Str) -> CsvRows {
  // With this, a misplaced quote costs only the line that its row starts on.
  var reader = csv.line_reader(',')
  (reader.reread_after_error, reader.max_row_bytes) = (true, system.no_limit)
  CsvRows { text: csv.repair(text, ',', csv.Leniency { trim_around_quotes: true }), reader }
}

// Moves on to the next row, or returns false at the end. It fails if that row isn't valid CSV, and
// can then be called again.
pub fn CsvRows.next(edit self) -> Bool {
  loop {
    outcome = @read_line() else return false
    match outcome {
      :row => return true
      :invalid(kind) => fail kind
      :need_input => {}
    }
  }
}

pub fn CsvRows.cells(self) -> [Text] { @reader.row }

// The line that the row starts on.
pub fn CsvRows.line(self) -> Int { @reader.line }

fn CsvRows.read_line(edit self) -> csv.LineResult? {
  if @reader.reread_next() is some(outcome) { return outcome }
  rest = @text.bytes[@at..]
  if rest.is_empty() {
    return if @reader.is_mid_row() { @reader.end() } else { none }
  }

  line = rest.first_items(rest.find_or_end('\n') + 1)
  @at += line.size
  @reader.add_line(line)
}
