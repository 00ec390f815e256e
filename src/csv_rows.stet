// Splits CSV text into rows, skips the blank ones, and carries on after one that isn't valid CSV.
import csv
import system
import unicode

pub unique type CsvRows { text: Text, at: Size = 0, reader: csv.LineReader }

pub fn CsvRows.new(text: Str) -> CsvRows {
  // With this, a misplaced quote costs only the line that its row starts on.
  var reader = csv.line_reader(',')
  (reader.reread_after_error, reader.max_row_bytes) = (true, system.no_limit)

  // After a quote that isn't closed, a blank row's own quotes would be taken for more faults. But
  // in valid CSV, a line that looks like such a row may be part of a cell.
  lines = text.split('\n').list()
  if lines.any(line => is_quoted_blank_row(line)) and rows_of(text) is none {
    emptied = lines.map(line => if is_quoted_blank_row(line) { "" } else { line })
    return CsvRows { text: repaired(emptied.join("\n")), reader }
  }

  CsvRows { text: repaired(text), reader }
}

// Moves on to the next row, or returns false at the end. It fails if that row isn't valid CSV, and
// can then be called again.
pub fn CsvRows.next(edit self) -> Bool {
  loop {
    outcome = @read_line() else return false
    match outcome {
      :row => if not is_blank_row(@reader.row) { return true }
      :invalid(kind) => fail kind
      :need_input => {}
    }
  }
}

pub fn CsvRows.cells(self) -> [Text] { @reader.row }

// The row's lines, with their commas and quotes.
pub fn CsvRows.source(self) -> Str { @reader.raw_lines().utf8() else panic("the text is UTF-8") }

// The line that the row starts on.
pub fn CsvRows.line(self) -> Int { @reader.line }

// `Str.is_blank` won't do, since a zero-width character isn't a space.
fn is_blank_row(cells: [Text]) -> Bool { cells.all(cell => unicode.trim(cell).is_empty()) }

// Most lines have something else in them, and needn't be parsed to tell.
fn is_quoted_blank_row(line: Str) -> Bool {
  line.chars.all(c => c is ',' | '"' or c.is_space())
    and line.has('"')
    and rows_of("{line}\n") is some([cells])
    and is_blank_row(cells)
}

// Returns none if the text isn't valid CSV.
pub fn rows_of(text: Str) -> List<List<Text>>? {
  csv.rows(repaired(text), ',') catch _ { return none }
}

fn repaired(text: Str) -> Text {
  csv.repair(text, ',', csv.Leniency { trim_around_quotes: true })
}

fn CsvRows.read_line(edit self) -> csv.LineResult? {
  if @reader.reread_next() is some(outcome) { return outcome }
  rest = @text.bytes[@at..]
  if rest.is_empty() {
    return if @reader.is_mid_row() { @reader.end() } else { none }
  }

  line = rest.first_items(rest.find_or_end('\n') + 1)
  @at += line.size
  @reader.add_line(line)
}
