// Splits CSV text into rows, skips the blank ones, and carries on after one that isn't valid CSV.
import csv
import system
import unicode

pub unique type CsvRows {
  text: Text,
  reader: csv.LineReader,
  // Where the row starts, and on which line.
  start: Size = 0,
  line: Int = 1,
  at: Size = 0,
}

pub fn CsvRows.new(text: Str) -> CsvRows {
  // With this, a misplaced quote costs only the line that its row starts on.
  var reader = csv.line_reader(',')
  (reader.reread_after_error, reader.max_row_bytes) = (true, system.no_limit)

  // After a quote that isn't closed, a blank row's own quotes would be taken for more faults. But
  // in valid CSV, a line that looks like such a row may be part of a cell.
  lines = text.split('\n').list()
  if lines.any(line => is_quoted_blank_row(line)) and rows_of(text) is none {
    emptied = lines.map(line => if is_quoted_blank_row(line) { "" } else { line })
    return CsvRows { text: emptied.join("\n"), reader }
  }

  CsvRows { text, reader }
}

// Moves on to the next row, or returns false at the end. It fails if that row isn't valid CSV, and
// can then be called again.
pub fn CsvRows.next(edit self) -> Bool {
  while @at < @text.size {
    match @read_row() {
      :row => if not is_blank_row(@reader.row) { return true }
      :invalid(kind) => fail kind
      :need_input => {}
    }
  }

  false
}

pub fn CsvRows.cells(self) -> [Text] { @reader.row }

// The line that the row starts on.
pub fn CsvRows.line(self) -> Int { @line }

// The row's lines as they're written, up to where its quotes pair up, even if it isn't valid CSV.
pub fn CsvRows.source(self) -> Str {
  var end = @start, quotes = 0
  loop {
    line = line_at(@text, end)
    end += line.size
    quotes += line.count("\"")
    if quotes % 2 == 0 or end == @text.size { return @text[@start..end] }
  }
}

fn CsvRows.read_row(edit self) -> csv.LineResult {
  @line += @text[@start..@at].count("\n")
  @start = @at
  var outcome = @read_line()
  while outcome is :need_input and @reader.is_mid_row() { outcome = @read_line() }

  // After a misplaced quote, the reader has put back the row's later lines.
  if @reader.is_mid_row() { @at = @start + line_at(@text, @start).size }
  while @reader.is_mid_row() { _ = @reader.end() }
  outcome
}

fn CsvRows.read_line(edit self) -> csv.LineResult {
  line = line_at(@text, @at)
  if line.is_empty() { return @reader.end() }
  @at += line.size
  if not has_space_by_quote(line) { return @reader.add_line(line) }

  // Which spaces are outside quotes depends on where the row starts. A stray quote changes that, so
  // each line is repaired as it's read, and not the whole text beforehand.
  opening = if @reader.is_mid_row() { "\"" } else { "" }
  @reader.add_line(repaired(opening + line)[opening.size..])
}

// Most lines don't, and needn't be repaired.
fn has_space_by_quote(line: Str) -> Bool {
  line.has('"') and [" \"", "\" ", "\t\"", "\"\t"].any(pair => line.contains(pair))
}

fn line_at(text: Str, start: Size) -> Str {
  rest = text[start..]
  rest.first_bytes(rest.bytes.find_or_end('\n') + 1)
}

// `Str.is_blank` won't do, since a zero-width character isn't a space.
fn is_blank_row(cells: [Text]) -> Bool { cells.all(cell => unicode.trim(cell).is_empty()) }

// Most lines have something else in them, and needn't be parsed to tell.
fn is_quoted_blank_row(line: Str) -> Bool {
  line.chars.all(c => c is ',' | '"' or c.is_space())
    and line.has('"')
    and rows_of("{line}\n") is some([cells])
    and is_blank_row(cells)
}

// Returns none if the text isn't valid CSV.
pub fn rows_of(text: Str) -> List<List<Text>>? {
  csv.rows(repaired(text), ',') catch _ { return none }
}

fn repaired(text: Str) -> Text {
  csv.repair(text, ',', csv.Leniency { trim_around_quotes: true })
}
