// The file that a logger gets, which has one station's table. README.md gives its layout.
import crc
import unicode
import ./curve { Stage, max_stage }
import ./discharge_table { Table }
import ./network

const magic = "DTB1"
const head_bytes = 20
const checksum_bytes = 4

// A larger file is damaged whatever it holds, so it needn't be read.
pub const max_bytes = file_size(2 * max_stage + 1, 2 * max_stage, u32.max_value())

pub data Contents { name: Text, table: Table }

pub fn encode(name: Str, table: Table) -> List<u8> {
  require name.size <= u32.max_value()

  var bytes = List<u8>()
  bytes.reserve(file_size(table.entries.size, table.starts.size, name.size))
  bytes.extend(magic)
  bytes.put_le32(u32.wrap(table.bottom))
  bytes.put_le32(u32(table.entries.size))
  bytes.put_le32(u32(table.starts.size))
  bytes.put_le32(u32(name.size))
  for entry in table.entries { bytes.put_le32(entry) }
  for start in table.starts { bytes.put_le32(u32.wrap(table.bottom + start)) }
  bytes.extend(name)
  bytes.put_le32(crc.crc32(0, bytes))
  bytes
}

// Returns none if the file is damaged.
pub fn decode(bytes: [u8]) -> Contents? {
  if not is_whole(bytes) { return none }
  bottom = try Stage.of(stage_at(bytes, 4))
  entries = List.filled_by(bytes.load_le32(8), i => bytes.load_le32(head_bytes + 4 * i))
  starts_at = head_bytes + 4 * entries.size
  starts = List.filled_by(bytes.load_le32(12), i => stage_at(bytes, starts_at + 4 * i) - bottom)
  name = try bytes[starts_at + 4 * starts.size..bytes.size - checksum_bytes].utf8()
  if not is_possible_name(name) { return none }
  Contents { name, table: try Table.of(bottom, entries, starts) }
}

// Returns the checksum that a file ends with.
pub fn checksum(bytes: [u8]) -> u32 {
  require bytes.size >= checksum_bytes

  bytes.load_le32(bytes.size - checksum_bytes)
}

// Returns true if the file has the right letters, the size that its counts give, and its checksum.
fn is_whole(bytes: [u8]) -> Bool {
  bytes.size >= head_bytes
    and bytes.starts_with(magic)
    and bytes.size == file_size(bytes.load_le32(8), bytes.load_le32(12), bytes.load_le32(16))
    and checksum(bytes) == crc.crc32(0, bytes[..bytes.size - checksum_bytes])
}

fn file_size(entries: Size, segments: Size, name_bytes: Size) -> Int {
  head_bytes + 4 * (entries + segments) + name_bytes + checksum_bytes
}

fn stage_at(bytes: [u8], at: Int) -> Int { i32.wrap(bytes.load_le32(at)) }

// A rating's name is read without the spaces around it.
fn is_possible_name(name: Str) -> Bool { network.is_name(name) and unicode.trim(name) == name }
