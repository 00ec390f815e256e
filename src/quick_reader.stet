// Reads a network as its bytes arrive, and keeps only what it has packed.
//
// It handles the usual file itself, in which each line is a good row and a station's rows come
// together. At anything else it hands over to `network.read`, which alone reports problems.
import csv
import parallel
import unicode
import sorted/numbers
import ./cells { parse_offset, parse_positive, parse_stage }
import ./checked_network { CheckedNetwork, are_distinct, check_ratings }
import ./columns { Column, has_column_names, read_header }
import ./curve { Curve, Offset, Positive, Stage }
import ./figures { Figures }
import ./names { appearance, is_name }
import ./network
import ./packed_network { PackedNetwork }
import ./rating { Segment }

// A float holds a number of this many digits exactly, and each of these powers.
const max_digits = 15
const powers_of_ten: List<Int> = List.filled_by(max_digits + 1, n => (10).pow(n))

const line_breaks = ascii_set("\r\n")
const cell_ends = ascii_set(",\"\r\n")
const quoted_cell_ends = ascii_set("\"\r\n")

const parts_per_round = 8

pub data NotUtf8 {}

pub type QuickReader {
  part_bytes: Size,
  // The first line, and what each column holds. Both are empty until that line has been read.
  header: Text = "",
  columns: List<Column> = [],
  // This has a segment for each line that was read after the header.
  packed: PackedNetwork = PackedNetwork(),
  unread: List<u8> = [],
  is_stuck: Bool = false,
  // All that has been added, less what's still unread.
  passed: ProofOnly<List<u8>> = proof_only([]),
}
  // No line is skipped or read twice, so the plain reader can carry on with the right line numbers.
  claim line_count(@passed) == if @columns.is_empty() { 0 } else { 1 + @packed.segment_count() }
  claim if @columns.is_empty() { @packed.segment_count() == 0 }

spec fn line_count(bytes: [u8]) -> Int { bytes.count(byte => byte == '\n') }

// Each thread reads about `part_bytes` of lines at a time.
pub fn QuickReader.new(part_bytes: Size = 16 << 10) -> QuickReader { QuickReader { part_bytes } }

pub fn QuickReader.add(edit self, chunk: [u8]) {
  claim @passed + @unread == old @passed + old @unread + chunk

  @unread.extend(chunk)
  if @unread.size >= parts_per_round * @part_bytes and chunk.has('\n') { @read_lines() }
}

// Returns the stations in the order that they first appear, or fails as `network.read` does.
pub fn QuickReader.finish(take self, figures: Figures = :all) -> CheckedNetwork {
  claim if succeeds { result.figures == figures }

  // The last line needn't have a line break, but a CR mustn't be made into one.
  lacks_line_break = @unread.last() is some(last) and not line_breaks.has(last)
  if lacks_line_break { @unread.push('\n') }
  @read_lines()
  if lacks_line_break { _ = @unread.pop() }

  rest = @unread.utf8() else fail NotUtf8 {}
  if are_blank_lines(rest) and has_distinct_names(@packed) and check_ratings(@packed, figures) {
    return CheckedNetwork(take @packed, figures)
  }

  // Blank lines stand in for the rows that were read, so that the rest keep their line numbers.
  text = @header + "\n".repeat(@packed.segment_count()) + rest
  CheckedNetwork.of(network.read(text, figures, @packed), figures)
}

// Takes whole lines from `unread`, and is stuck for good at the first that it can't handle.
fn QuickReader.read_lines(edit self) {
  claim @passed + @unread == old @passed + old @unread

  if @is_stuck { return }
  end = (@unread.find_last('\n') else return) + 1
  var done: Size = 0
  if @columns.is_empty() {
    first_line = @unread[..@unread.find_or_end('\n') + 1]
    if first_line.utf8() is some(header) and read_columns(header) is some(columns) {
      (@header, @columns, done) = (header, columns, header.size)
    } else {
      @is_stuck = true
      return
    }
  }

  done += read_parts(@unread[done..end], @columns, @part_bytes, edit @packed)
  @passed = proof_only(@passed + @unread[..done])
  @unread.remove_range(0, done)
  @is_stuck = done < end
}

// Does what `read_rows` does on several threads, and adds the rows to `packed`.
fn read_parts(
  lines: [u8],
  columns: [Column],
  part_bytes: Size,
  edit packed: PackedNetwork,
) -> Size {
  claim result <= lines.size
  claim packed.segment_count() == (old packed).segment_count() + line_count(lines[..result])

  bounds = cut_between_lines(lines, part_bytes)
  parts =
    parallel.filled_by(bounds.size - 1, i => read_rows(lines[bounds[i]..bounds[i + 1]], columns))
  for i, (rows, size) in parts {
    invariant packed.segment_count()
      == (old packed).segment_count() + line_count(lines[..bounds[i]])

    prove rows.segment_count() == line_count(lines[bounds[i]..bounds[i] + size])
    packed.append(rows)
    if bounds[i] + size < bounds[i + 1] { return bounds[i] + size }
  }

  lines.size
}

// Returns where each part starts, and then where the last one ends.
fn cut_between_lines(lines: [u8], part_bytes: Size) -> List<Size> {
  claim result.first() == 0 and result.last() == lines.size
  claim every i in 1..result.size { result[i - 1] < result[i] <= lines.size }

  var bounds: List<Size> = [0], start: Size = 0
  while start < lines.size {
    least = min(start + part_bytes, lines.size - 1)
    start = least + (lines[least..].find('\n') else panic("the lines are whole")) + 1
    bounds.push(start)
  }

  bounds
}

// Returns the rows up to the first line that it can't handle, and the size of their lines.
fn read_rows(lines: [u8], columns: [Column]) -> (PackedNetwork, Size) {
  claim result.1 <= lines.size and result.0.segment_count() == line_count(lines[..result.1])

  var packed = PackedNetwork(), latest: Str? = none
  var cursor = Cursor { text: lines.utf8() else return (packed, 0) }
  while cursor.at < lines.size {
    start = cursor.at
    (name, segment) = cursor.row(columns) else return (packed, start)
    if has_column_names(cursor.text[start..cursor.at]) { return (packed, start) }
    if latest != name {
      if not is_name(name) { return (packed, start) }
      packed.add_station(name)
      latest = name
    }

    packed.add_segment(segment)
  }

  (packed, lines.size)
}

fn read_columns(header: Str) -> List<Column>? {
  claim if result is some(found) { not found.is_empty() }

  var reader = csv.reader(header, ',')
  _ = reader.next() catch _ { return none }
  read_header(reader.row) catch _ { return none }
}

fn are_blank_lines(text: Str) -> Bool {
  text.bytes.trim_chars(line_breaks).is_empty() and text.count("\r") == text.count("\r\n")
}

// Returns true only if there are stations, and no two names have the same appearance. If two only
// share a hash, the plain reader will find that they differ.
fn has_distinct_names(packed: PackedNetwork) -> Bool {
  claim if result { are_distinct(packed) }

  var hashes =
    List.filled_by(packed.station_count(), station => fnv_hash(appearance(packed.name(station))))
  spec unsorted = hashes
  numbers.sort_u64s(edit hashes)
  are_rising = every i in 1..hashes.size { hashes[i - 1] < hashes[i] }
  proof if are_rising {
    prove every j in 0..hashes.size {
      every i in 0..j { hashes[i] < hashes[j] }
    }

    permutation_distinct(hashes, unsorted, hash => hash)
    prove every j in 0..hashes.size {
      every i in 0..j { unsorted[i] != unsorted[j] }
    }

    prove every i in 0..hashes.size { unsorted[i] == fnv_hash(appearance(packed.name(i))) }
  }

  are_rising and not hashes.is_empty()
}

fn fnv_hash(bytes: [u8]) -> u64 {
  var hash: u64 = 0xcbf2_9ce4_8422_2325
  for byte in bytes { hash = (hash ^ u64(byte)) *% 0x100_0000_01b3 }
  hash
}

// A place in a text that ends with a line break. A method that returns none has met something
// that's wrong, or just unusual.
type Cursor { text: Str, at: Size = 0 }

fn Cursor.row(edit self, columns: [Column]) -> (Str, Segment)? {
  claim @text == old @text
  claim if result is not none {
    old @at < @at <= @text.size and line_count(@text.bytes[old @at..@at]) == 1
  }

  var name: Str = "", from: Stage = 0, to: Stage = 0
  var curve = Curve { coefficient: 1.0, offset: 0, exponent: 1.0 }
  for i, column in columns {
    invariant @is_on_line_of(old self)

    if i > 0 and not @skip(',') { return none }
    match column {
      :station => name = try @cell()
      :from_m => from = try @stage()
      :to_m => to = try @stage()
      :coefficient => curve.coefficient = try @positive()
      :offset_m => curve.offset = try @offset()
      :exponent => curve.exponent = try @positive()
      :other => _ = try @cell()
    }
  }

  _ = @skip('\r')
  if @skip('\n') and from < to { (name, Segment { from, to, curve }) } else { none }
}

// Says that the cursor has moved on without passing a line break.
spec fn Cursor.is_on_line_of(self, earlier: Cursor) -> Bool {
  @text == earlier.text
    and earlier.at <= @at
    and every at in earlier.at..@at { @text.bytes.get(at) is some(byte) and byte != '\n' }
}

inline fn Cursor.skip(edit self, byte: u8) -> Bool {
  if @text[@at] != byte { return false }
  @at += 1
  true
}

fn Cursor.cell(edit self) -> Str? {
  claim @is_on_line_of(old self)

  is_quoted = @skip('"')
  start = @at
  rest = @text.bytes[start..]
  @at += if is_quoted {
    rest.find_in_or_end(quoted_cell_ends)
  } else {
    rest.find_in_or_end(cell_ends)
  }

  cell = unicode.trim(@text[start..@at])
  if is_quoted and not @skip('"') { none } else { cell }
}

inline fn Cursor.stage(edit self) -> Stage? {
  claim @is_on_line_of(old self)

  (digits, places) = @decimal(3) else return parse_stage(try @cell())
  Stage.of(digits * powers_of_ten[3 - places])
}

inline fn Cursor.offset(edit self) -> Offset? {
  claim @is_on_line_of(old self)

  (digits, places) = @decimal(9) else return parse_offset(try @cell())
  Offset.of(try digits.checked_mul(powers_of_ten[9 - places]))
}

// Both sides of the division are exact, so it gives the nearest float.
inline fn Cursor.positive(edit self) -> Positive? {
  claim @is_on_line_of(old self)

  (digits, places) = @decimal(max_digits) else return parse_positive(try @cell())
  Positive.of(F64(digits) / F64(powers_of_ten[places]))
}

// Reads a cell such as -1.25 as its digits, -125, and how many of them follow the point. For any
// other cell, it returns none and doesn't move.
inline fn Cursor.decimal(edit self, max_places: Int) -> (Int, Int)? {
  claim @is_on_line_of(old self)

  bytes = @text.bytes
  is_negative = bytes[@at] == '-'
  var at = @at + Int(is_negative), digits = 0, count = 0, point = -1
  loop {
    byte = bytes[at]
    if byte.is_digit() and count < max_digits {
      digits = digits * 10 + (byte - '0')
      count += 1
    } else if byte == '.' and point < 0 {
      point = count
    } else {
      break
    }

    at += 1
  }

  places = if point < 0 { 0 } else { count - point }
  if count == 0 or places > max_places or bytes[at] is not (',' | '\r' | '\n') { return none }
  @at = at
  (if is_negative { -digits } else { digits }, places)
}
