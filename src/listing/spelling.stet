// Turns numbers into digits: one at a time for a row's cells, or a block's at once for stamping.
part of listing

// The four digits of each number from -9,999 to 9,999, with padding for a stamp's loads.
const four_digits: List<u8> = concat([
  [0; stamp_bytes],
  List.filled_by(2 * stage_period - 1, i => (i - stage_period + 1).abs().zero_pad(4)).join(""),
  [0; stamp_bytes],
])

// Writes a number at `start`, and returns where it ends. It may overwrite three bytes after that.
inline fn put_number(edit row: [u8], start: Int, number: Int) -> Int {
  require -1_000_000_000_000 < number < 1_000_000_000_000

  claim 0 <= start <= result <= row.size
  claim row[..result] == (old row)[..start] + signed_decimal(number)

  if number < 0 { row[start] = '-' }
  at = start + Int(number < 0)
  n = number.abs()
  if n < 10_000 { return put_first_group(edit row, at, n) }
  proof last_group(n)
  end = if n < 100_000_000 {
    put_first_group(edit row, at, n / 10_000)
  } else {
    middle = put_first_group(edit row, at, n / 100_000_000)
    put_group(edit row, middle, n / 10_000 % 10_000)
  }

  put_group(edit row, end, n % 10_000)
}

inline fn put_group(edit row: [u8], at: Int, n: Int) -> Int {
  proved require 0 <= n < 10_000

  claim 0 <= at and result == at + 4 <= row.size
  claim row[..result] == (old row)[..at] + group_text(n)

  row.store_le32(at, digit_group(n))
  at + 4
}

inline fn put_first_group(edit row: [u8], at: Int, n: Int) -> Int {
  proved require 0 <= n < 10_000

  claim 0 <= at < result <= row.size
  claim row[..result] == (old row)[..at] + decimal(n)

  proof first_group(n)
  zeros = if n >= 1000 { 0 } else if n >= 100 { 1 } else if n >= 10 { 2 } else { 3 }
  row.store_le32(at, digit_group(n) >> (8 * zeros))
  at + 4 - zeros
}

inline fn digit_group(n: Int) -> u32 {
  proved require 0 <= n < 10_000

  claim result == digit(n, 3) + (digit(n, 2) << 8) + (digit(n, 1) << 16) + (digit(n, 0) << 24)

  proof group_in_table(n)
  four_digits.load_le32(group_start(n))
}

inline fn group_start(n: Int) -> Int { stamp_bytes + 4 * (n + stage_period - 1) }

// Writes the last eight digits of each of a block's entries in its slot.
inline fn spell(entries: [u32], block: Int, edit digits: [u8]) {
  proved require entries.size >= block_rows and block >= 0
  proved require entries[0] >= flow_period or every entry in entries { entry < flow_period }

  claim is_spelled(digits, entries, block)
  claim is_kept(digits, old digits, 0, slot_start(block))
  claim is_kept(digits, old digits, slot_start(block) + slot_bytes, digits.size)

  at = block_start(block, entries.size)
  var numbers = [u32(0); block_rows]
  for k in 0..block_rows { numbers[k] = entries[at + k] }
  if entries[0] >= flow_period {
    for k in 0..block_rows { numbers[k] %= flow_period }
  }

  groups = split_in_groups(numbers)
  spell_groups(groups, edit digits[slot_start(block)..][..slot_bytes])
  prove every k in 0..block_rows {
    has_digits(digits, slot_start(block) + 8 * k, entries[at + k])
  } by {
    two_groups(digits, slot_start(block) + 8 * k, entries[at + k])
  }
}

// Returns the first and the last four digits of each number, as two u16s.
inline fn split_in_groups(numbers: [u32; block_rows]) -> [u8; 4 * block_rows] {
  proved require every number in numbers { number < flow_period }

  claim every k in 0..block_rows {
    group_at(result, 2 * k) == numbers[k] / 10_000
      and group_at(result, 2 * k + 1) == numbers[k] % 10_000
  }

  var groups = [u8(0); 4 * block_rows]
  for k in 0..block_rows {
    groups.store_le32(4 * k, (numbers[k] / 10_000) | ((numbers[k] % 10_000) << 16))
  }

  groups
}

inline fn spell_groups(groups: [u8; 4 * block_rows], edit slot: [u8]) {
  claim every k in 0..2 * block_rows {
    if group_at(groups, k) < 10_000 { has_group(slot, 4 * k, group_at(groups, k)) }
  }

  var first = [u16(0); 2 * block_rows], second = [u16(0); 2 * block_rows]
  for k in 0..2 * block_rows {
    invariant every j in 0..k {
      if group_at(groups, j) < 10_000 {
        first[j] == pair_of(group_at(groups, j) / 100)
          and second[j] == pair_of(group_at(groups, j) % 100)
      }
    }

    group = groups.load_le16(2 * k)
    hundreds = u16((u32(group >> 2) * 5243) >> 16) >> 1  // This divides by 100.
    first[k] = digit_pair(hundreds)
    second[k] = digit_pair(group - hundreds * 100)
  }

  for k in 0..2 * block_rows {
    slot.store_le32(4 * k, u32(first[k]) | (u32(second[k]) << 16))
  }
}

// Returns the two digits of a number below 100. The product divides by ten in one instruction.
inline fn digit_pair(n: u16) -> u16 {
  claim if n < 100 { result == pair_of(n) }

  tens = u16((u32(n) * 6554) >> 16)
  tens | ((n - tens * 10) << 8) | 0x3030
}
