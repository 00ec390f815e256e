// Reads a network as its bytes arrive, and keeps only what it has packed.
//
// It handles the usual file itself, in which each line is a good row and a station's rows come
// together. At anything else it hands over to `network.read`, which alone reports problems.
import csv
import parallel
import ./curve { Curve, Offset, Positive, Stage }
import ./network
import ./packed_network { PackedNetwork }
import ./rating { Rating, Segment }

// A float holds a number of this many digits exactly, and each of these powers.
const max_digits = 15
const powers_of_ten: List<Int> = List.filled_by(max_digits + 1, n => (10).pow(n))

const line_breaks = ascii_set("\r\n")
const cell_ends = ascii_set(",\"\r\n")
const quoted_cell_ends = ascii_set("\"\r\n")

// This many ratings are worth a thread's while to check.
const ratings_per_check = 512

pub data NotUtf8 {}

type Column = station | from_m | to_m | coefficient | offset_m | exponent | other

pub type QuickReader {
  // The first line, and what each column holds. Both are empty until that line has been read.
  header: Text = "",
  columns: List<Column> = [],
  // This has a segment for each line that was read after the header.
  packed: PackedNetwork = PackedNetwork(),
  unread: List<u8> = [],
  is_stuck: Bool = false,
}

pub fn QuickReader.new() -> QuickReader { QuickReader {} }

pub fn QuickReader.add(edit self, chunk: [u8]) {
  @unread.extend(chunk)
  if @is_stuck { return }
  last_line_break = chunk.find_last('\n') else return
  end = @unread.size - chunk.size + last_line_break + 1
  done = @read_lines(copy @unread[..end])
  @unread.remove_range(0, done)
  @is_stuck = done < end
}

// Returns the stations in the order that they first appear, or fails as `network.read` does.
pub fn QuickReader.finish(take self) -> PackedNetwork {
  // The last line needn't have a line break, but a CR mustn't be made into one.
  if not @is_stuck and not @unread.ends_with("\r") and @read_lines(concat([@unread, "\n"])) > 0 {
    @unread.clear()
  }

  rest = @unread.utf8() else fail NotUtf8 {}
  if are_blank_lines(rest) and is_acceptable(@packed) { return @packed }

  // Blank lines stand in for the rows that were read, so that the rest keep their line numbers.
  text = @header + "\n".repeat(@packed.segment_count()) + rest
  PackedNetwork.of(network.read(text, @packed))
}

// Reads whole lines up to the first that it can't handle, and returns where it stopped.
fn QuickReader.read_lines(edit self, lines: [u8]) -> Size {
  var cursor = Cursor { text: lines.utf8() else return 0 }
  if @columns.is_empty() {
    header = cursor.text[..cursor.text.find_or_end('\n') + 1]
    @columns = read_columns(header) else return 0
    @header = header
    cursor.at = header.size
  }

  while cursor.at < lines.size {
    start = cursor.at
    (name, segment) = cursor.row(@columns) else return start
    count = @packed.station_count()
    if count == 0 or name != @packed.name(count - 1) {
      if not network.is_name(name) { return start }
      @packed.add_station(name)
    }

    @packed.add_segment(segment)
  }

  lines.size
}

fn read_columns(header: Str) -> List<Column>? {
  var reader = csv.named_reader(header, ',') catch _ { return none }
  reader.rename_columns(name => name.trim()) catch _ { return none }
  columns = reader.names.map(name => Column.from_name(name) else :other)
  if Column.all.all(column => column is :other or columns.has(column)) { columns } else { none }
}

fn are_blank_lines(text: Str) -> Bool {
  text.bytes.trim_chars(line_breaks).is_empty() and text.count("\r") == text.count("\r\n")
}

// Returns true if there are stations, no two have the same name, and no rating is refused.
fn is_acceptable(packed: PackedNetwork) -> Bool {
  count = packed.station_count()
  var names = Set<Str>()
  for i in 0..count {
    if not names.add(packed.name(i)) { return false }
  }

  _ = parallel.filled_by(count.ceil_div(ratings_per_check), check => {
    first = check * ratings_per_check
    for i in first..min(first + ratings_per_check, count) { _ = Rating(packed.segments(i)) }
  }) catch _ {
    return false
  }

  count > 0
}

// A place in a text that ends with a line break. A method that returns none has met something
// that's wrong, or just unusual.
type Cursor { text: Str, at: Size = 0 }

fn Cursor.row(edit self, columns: [Column]) -> (Str, Segment)? {
  var name: Str = "", from: Stage = 0, to: Stage = 0
  var curve = Curve { coefficient: 1.0, offset: 0, exponent: 1.0 }
  for i, column in columns {
    if i > 0 and not @skip(',') { return none }
    match column {
      :station => name = try @cell()
      :from_m => from = try @stage()
      :to_m => to = try @stage()
      :coefficient => curve.coefficient = try @positive()
      :offset_m => curve.offset = try @offset()
      :exponent => curve.exponent = try @positive()
      :other => _ = try @cell()
    }
  }

  _ = @skip('\r')
  if @skip('\n') and from < to { (name, Segment { from, to, curve }) } else { none }
}

inline fn Cursor.skip(edit self, byte: u8) -> Bool {
  if @text[@at] != byte { return false }
  @at += 1
  true
}

fn Cursor.cell(edit self) -> Str? {
  is_quoted = @skip('"')
  start = @at
  rest = @text.bytes[start..]
  @at += if is_quoted {
    rest.find_in_or_end(quoted_cell_ends)
  } else {
    rest.find_in_or_end(cell_ends)
  }

  cell = @text[start..@at].trim()
  if is_quoted and not @skip('"') { none } else { cell }
}

inline fn Cursor.stage(edit self) -> Stage? {
  (digits, places) = @decimal(3) else return network.parse_stage(try @cell())
  Stage.of(digits * powers_of_ten[3 - places])
}

inline fn Cursor.offset(edit self) -> Offset? {
  (digits, places) = @decimal(9) else return network.parse_offset(try @cell())
  Offset.of(try digits.checked_mul(powers_of_ten[9 - places]))
}

// Both sides of the division are exact, so it gives the nearest float.
inline fn Cursor.positive(edit self) -> Positive? {
  (digits, places) = @decimal(max_digits) else return network.parse_positive(try @cell())
  Positive.of(F64(digits) / F64(powers_of_ten[places]))
}

// Reads a cell such as -1.25 as its digits, -125, and how many of them follow the point. For any
// other cell, it returns none and doesn't move.
inline fn Cursor.decimal(edit self, max_places: Int) -> (Int, Int)? {
  bytes = @text.bytes
  is_negative = bytes[@at] == '-'
  var at = @at + Int(is_negative), digits = 0, count = 0, point = -1
  loop {
    byte = bytes[at]
    if byte.is_digit() and count < max_digits {
      digits = digits * 10 + (byte - '0')
      count += 1
    } else if byte == '.' and point < 0 {
      point = count
    } else {
      break
    }

    at += 1
  }

  places = if point < 0 { 0 } else { count - point }
  if count == 0 or places > max_places or bytes[at] is not (',' | '\r' | '\n') { return none }
  @at = at
  (if is_negative { -digits } else { digits }, places)
}
