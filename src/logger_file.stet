// The file that a logger gets, which has one station's table. README.md gives its layout.
part proofs/logger_files

import crc
import ./curve { Stage, max_stage }
import ./discharge_table { Table }
import ./names { is_name }

const magic = "DTB1"
const head_bytes = 20
const checksum_bytes = 4

// A larger file is damaged whatever it holds, so it needn't be read.
pub const max_bytes = file_size(2 * max_stage + 1, 2 * max_stage, u32.max_value())

pub data Contents { name: Text, table: Table }

pub fn encode(name: Str, table: Table) -> List<u8> {
  require name.size <= u32.max_value()

  claim holds(result, name, table)

  var bytes = List<u8>()
  bytes.reserve(file_size(table.entries.size, table.starts.size, name.size))
  bytes.extend(magic)
  put_numbers(edit bytes, [
    u32.wrap(table.bottom),
    u32(table.entries.size),
    u32(table.starts.size),
    u32(name.size),
  ])
  put_numbers(edit bytes, table.entries)
  stages = table.starts.map(start => u32.wrap(table.bottom + start))
  prove every i, start in table.starts { i32.wrap(stages[i]) == table.bottom + start }
  put_numbers(edit bytes, stages)
  bytes.extend(name)
  put_numbers(edit bytes, [crc.crc32(0, bytes)])
  bytes
}

fn put_numbers(edit bytes: List<u8>, numbers: [u32]) {
  spec start = (old bytes).size
  claim bytes.size == start + 4 * numbers.size and bytes[..start] == old bytes
  claim every at in 0..start - 3 { bytes.load_le32(at) == (old bytes).load_le32(at) }
  claim every i, number in numbers { bytes.load_le32(start + 4 * i) == number }

  for number in numbers { bytes.put_le32(number) }
}

// Returns none if the file is damaged.
pub fn decode(bytes: [u8]) -> Contents? {
  claim never panics
  claim if result is some(contents) {
    holds(bytes, contents.name, contents.table) and is_name(contents.name)
  }

  // No good file is called damaged, or read as anything else.
  claim every name: Text {
    every table: Table {
      if holds(bytes, name, table) and is_name(name) {
        result is some(contents) and contents.name == name and identical(contents.table, table)
      }
    }
  }

  if not is_whole(bytes) { return none }
  bottom = try Stage.of(stage_at(bytes, 4))
  entries = List.filled_by(bytes.load_le32(8), i => bytes.load_le32(head_bytes + 4 * i))
  starts_at = head_bytes + 4 * entries.size
  starts = List.filled_by(bytes.load_le32(12), i => stage_at(bytes, starts_at + 4 * i) - bottom)
  name = try bytes[starts_at + 4 * starts.size..bytes.size - checksum_bytes].utf8()
  if not is_name(name) { return none }
  Contents { name, table: try Table.of(bottom, entries, starts) }
}

// Says that these bytes are exactly the file of this name and table.
pub spec fn holds(bytes: [u8], name: Str, table: Table) -> Bool {
  starts_at = 20 + 4 * table.entries.size
  name_at = starts_at + 4 * table.starts.size
  is_sealed(bytes)
    and bytes.size == name_at + name.size + 4
    and i32.wrap(bytes.load_le32(4)) == table.bottom
    and bytes.load_le32(8) == table.entries.size
    and bytes.load_le32(12) == table.starts.size
    and (every i, entry in table.entries { bytes.load_le32(20 + 4 * i) == entry })
    and (every i, start in table.starts {
      i32.wrap(bytes.load_le32(starts_at + 4 * i)) == table.bottom + start
    })
    and bytes[name_at..name_at + name.size] == name.bytes
}

spec fn is_sealed(bytes: [u8]) -> Bool {
  bytes.size >= 24
    and bytes[..4] == "DTB1".bytes
    and bytes.size
      == 24 + 4 * Int(bytes.load_le32(8)) + 4 * Int(bytes.load_le32(12)) + Int(bytes.load_le32(16))
    and bytes.load_le32(bytes.size - 4) == crc.crc32_of(0, bytes[..bytes.size - 4])
}

// Returns the checksum that a file ends with.
pub fn checksum(bytes: [u8]) -> u32 {
  require bytes.size >= checksum_bytes

  bytes.load_le32(bytes.size - checksum_bytes)
}

// Returns true if the file has the right letters, the size that its counts give, and its checksum.
fn is_whole(bytes: [u8]) -> Bool {
  claim result == is_sealed(bytes)

  bytes.size >= head_bytes
    and bytes.starts_with(magic)
    and bytes.size == file_size(bytes.load_le32(8), bytes.load_le32(12), bytes.load_le32(16))
    and checksum(bytes) == crc.crc32(0, bytes[..bytes.size - checksum_bytes])
}

fn file_size(entries: Size, segments: Size, name_bytes: Size) -> Int {
  head_bytes + 4 * (entries + segments) + name_bytes + checksum_bytes
}

fn stage_at(bytes: [u8], at: Int) -> Int { i32.wrap(bytes.load_le32(at)) }
