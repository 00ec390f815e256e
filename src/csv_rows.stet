// Splits CSV text into rows, skips the blank ones, and carries on after one that isn't valid CSV.
//
// It takes two steps, and each makes one allowance that the library's strict reader doesn't.
// 1. The text is cut into lines. Whether a line of quotes and commas is a blank row turns on the
//    whole file, so that's settled here, once for every row that may take the line in.
// 2. Rows are read from those lines. Whether a space is outside quotes turns on where its row
//    starts, so that's settled each time that a line is read.
import csv
import system
import unicode

// The current row is `lines[first..end]`.
pub unique type CsvRows { lines: List<Str>, reader: csv.LineReader, first: Size = 0, end: Size = 0 }

pub fn CsvRows.new(text: Str) -> CsvRows {
  // With this, a misplaced quote costs only the line that its row starts on.
  var reader = csv.line_reader(',')
  (reader.reread_after_error, reader.max_row_bytes) = (true, system.no_limit)
  CsvRows { lines: lines_of(text), reader }
}

// Moves on to the next row, or returns false at the end. It fails if that row isn't valid CSV, and
// can then be called again.
pub fn CsvRows.next(edit self) -> Bool {
  while @end < @lines.size {
    match @read_row() {
      :row => if not is_blank_row(@reader.row) { return true }
      :invalid(kind) => fail kind
      :need_input => {}
    }
  }

  false
}

pub fn CsvRows.cells(self) -> [Text] { @reader.row }

// The line that the row starts on.
pub fn CsvRows.line(self) -> Int { @first + 1 }

// The row's lines as they're written, each with its line break.
pub fn CsvRows.source(self) -> [Str] { @lines[@first..@end] }

// The lines that a row which isn't valid CSV was probably meant to have. The reader gives up at a
// misplaced quote, so its position can't tell, and this goes on to where the quotes pair up.
pub fn CsvRows.intended_source(self) -> [Str] {
  var quotes = 0
  for last in @first..@lines.size {
    quotes += @lines[last].count("\"")
    if quotes % 2 == 0 { return @lines[@first..last + 1] }
  }

  @lines[@first..]
}

// Returns none if the text isn't valid CSV.
pub fn rows_of(text: Str) -> List<List<Text>>? {
  csv.rows(without_spaces_around_quotes(text), ',') catch _ { return none }
}

// After a quote that isn't closed, a blank row's own quotes would be taken for more faults, so its
// line is emptied. But in valid CSV, a line that looks like such a row may be part of a cell.
fn lines_of(text: Str) -> List<Str> {
  lines = text.split_inclusive('\n')
  if not lines.any(line => is_quoted_blank_row(line)) or rows_of(text) is not none { return lines }
  lines.filter_map(line => {
    if not is_quoted_blank_row(line) { line } else if line.ends_with("\n") { "\n" } else { none }
  })
}

// Most lines have something else in them, and needn't be parsed to tell.
fn is_quoted_blank_row(line: Str) -> Bool {
  line.chars.all(c => c is ',' | '"' or c.is_space())
    and line.has('"')
    and rows_of("{line.trim_suffix("\n")}\n") is some([cells])
    and is_blank_row(cells)
}

// `Str.is_blank` won't do, since a zero-width character isn't a space.
fn is_blank_row(cells: [Text]) -> Bool { cells.all(cell => unicode.trim(cell).is_empty()) }

fn CsvRows.read_row(edit self) -> csv.LineResult {
  @first = @end
  var outcome = @read_line()
  while outcome is :need_input and @reader.is_mid_row() { outcome = @read_line() }

  // After a misplaced quote, the reader holds the row's later lines to read again. They're taken
  // from `lines` instead, since they now start another row.
  if @reader.is_mid_row() { @end = @first + 1 }
  while @reader.is_mid_row() { _ = @reader.end() }
  outcome
}

fn CsvRows.read_line(edit self) -> csv.LineResult {
  if @end == @lines.size { return @reader.end() }
  line = @lines[@end]
  @end += 1

  // Dropping spaces is slow, and few lines have any beside a quote.
  if not has_space_by_quote(line) { return @reader.add_line(line) }

  // A line that starts inside a cell borrows that cell's opening quote.
  opening = if @reader.is_mid_row() { "\"" } else { "" }
  @reader.add_line(without_spaces_around_quotes(opening + line)[opening.size..])
}

fn has_space_by_quote(line: Str) -> Bool {
  line.has('"') and [" \"", "\" ", "\t\"", "\"\t"].any(pair => line.contains(pair))
}

fn without_spaces_around_quotes(text: Str) -> Text {
  csv.repair(text, ',', csv.Leniency { trim_around_quotes: true })
}
