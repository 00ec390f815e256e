import ./curve { max_stage }
import ./fixtures { odd_segments }
import ./model { file_bytes, with_checksum }
import ./rating { Rating }

test "a file, worked by hand" {
  table = Table.of(-1, [5, 258, 258], [0, 1]) else panic("it's a good table")
  expect encode("\u{e9}", table) == concat([
    "DTB1",
    [0xff, 0xff, 0xff, 0xff, 3, 0, 0, 0, 2, 0, 0, 0, 2, 0, 0, 0],
    [5, 0, 0, 0, 2, 1, 0, 0, 2, 1, 0, 0],
    [0xff, 0xff, 0xff, 0xff, 0, 0, 0, 0],
    [0xc3, 0xa9],
    [0x28, 0x87, 0x4f, 0x86],
  ])
}

test "any table is laid out as the model has it, and is read back" (seed: Int) {
  rating = Rating(odd_segments(seed)) catch _ { return }
  (name, table) = ("T\u{e2}f, \"{seed}\"", discharge_table.compile(rating, :direct))
  bytes = encode(name, table)
  starts = rating.segments.map(segment => Int(segment.from))
  expect bytes == file_bytes(name, starts[0], table.entries.map(entry => Int(entry)), starts)
  expect decode(bytes) is some(contents)
    and contents.name == name
    and contents.table.bottom == table.bottom
    and contents.table.entries == table.entries
    and contents.table.starts == table.starts
}

test "a file that's cut short, added to, or has any one byte changed is damaged" {
  bytes = file_bytes("ford", -1, [0, 5, 5, 9], [-1, 1])
  expect decode(bytes) is not none
  expect decode(bytes + [0]) is none
  for at in 0..bytes.size {
    expect decode(bytes[..at]) is none
    for change in 1..=255 {
      var changed = copy bytes
      changed[at] ^= u8(change)
      expect decode(changed) is none
    }
  }
}

test "the right checksum doesn't excuse the wrong letters, or counts that don't fit the size" {
  bytes = file_bytes("ford", -1, [0, 5, 5, 9], [-1, 1])
  body = copy bytes[..bytes.size - 4]
  expect decode(with_checksum(body + ['s'])) is none
  for size in 0..body.size { expect decode(with_checksum(body[..size])) is none }

  var changed = body
  changed[each(0..head_bytes)] ^= each(1, 0x40, 0xff)
  expect decode(with_checksum(changed)) is none
}

fn is_good(bottom: Int, entries: [Int], starts: [Int]) -> Bool {
  decode(file_bytes("a", bottom, entries, starts)) is not none
}

test "entries may stay level, and be of any size, but can't decrease" {
  expect is_good(0, [7, 7, 0xffff_ffff], [0])
  expect not is_good(0, [7, 8, 7], [0]) and not is_good(0, [0x8000_0000, 1, 2], [0])
}

test "the stages have to be ones that a rating could have" {
  expect is_good(-max_stage, [0, 0], [-max_stage])
  expect is_good(max_stage - 1, [0, 0], [max_stage - 1])
  bottom = each(-max_stage - 1, max_stage, 0x7fff_ffff, -0x8000_0000)
  expect not is_good(bottom, [0, 0], [bottom])
  expect not is_good(0, [], [0]) and not is_good(0, [0], [0]) and not is_good(0, [], [])
}

test "segments start at the lowest stage, rise, and stay below the top" {
  expect is_good(5, [0, 1, 2, 3], [5, 6, 7])
  wrong: List<List<Int>> = [[], [0], [4], [6], [5, 5], [5, 7, 6], [5, 8], [5, 9], [5, -1, 7]]
  for starts in wrong { expect not is_good(5, [0, 1, 2, 3], starts) }
}

test "the name has to be one that a rating could have" {
  for name in ["a b", "a,\"b\"", "7", "\u{5ddd}", "a\u{200b}", "n".repeat(300)] {
    expect decode(file_bytes(name, 0, [0, 0], [0])) is not none
  }

  for name in ["", " ", "\u{200b}", " a", "a\u{a0}", "a\nb", "a\u{0}", "a\u{200e}b"] {
    expect decode(file_bytes(name, 0, [0, 0], [0])) is none
  }

  for name in ["\"", "--", "\u{3003}", "\u{2ba}", "\u{ad}", "\u{3164}"] {
    expect decode(file_bytes(name, 0, [0, 0], [0])) is none
  }

  expect decode(file_bytes(['a', 0xff], 0, [0, 0], [0])) is none
}
