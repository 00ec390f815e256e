// What a stamped row holds, byte by byte.
part of listing

// Says that the cells come in order, and that the digits which change are within a stamp of the
// end.
spec fn Layout.is_valid(self) -> Bool {
  @stage_start < @stage_end
    and @stage_end + 1 < @flow_end <= @stage_end + 11
    and @width == @flow_end + 2
}

spec fn Layout.is_stage_digit(self, at: Int) -> Bool {
  max(@stage_start, @stage_end - 4) <= at < @stage_end
}

spec fn Layout.is_flow_digit(self, at: Int) -> Bool {
  max(@stage_end + 1, @flow_end - 8) <= at < @flow_end
}

// The model row, with the last digits of this stage and this entry in place of its own.
spec fn stamped(model: [u8], layout: Layout, stage: Int, entry: u32) -> [u8] {
  claim result.size == model.size
  claim every at in 0..model.size { result[at] == stamped_byte(model, layout, stage, entry, at) }

  range_list(0, model.size).map(at => u8(stamped_byte(model, layout, stage, entry, at)))
}

spec fn stamped_byte(model: [u8], layout: Layout, stage: Int, entry: u32, at: Int) -> Int {
  claim 0 <= result < 256

  if layout.is_stage_digit(at) { return digit(stage.abs(), layout.stage_end - 1 - at) }
  if layout.is_flow_digit(at) { return digit(entry, layout.flow_end - 1 - at) }
  model.get(at) else 0
}

// Says that the row at `start` has the text's bytes in `from..to`.
spec fn has_bytes(rows: [u8], start: Int, text: [u8], from: Int, to: Int) -> Bool {
  every at in from..to {
    0 <= at < text.size and 0 <= start + at < rows.size and rows[start + at] == text[at]
  }
}

// Says that each entry's row has been stamped, from this byte of it on.
spec fn are_stamped(
  rows: [u8],
  model: [u8],
  layout: Layout,
  first_stage: Int,
  entries: [u32],
  from: Int,
) -> Bool {
  every i, entry in entries {
    has_bytes(
      rows,
      i * layout.width,
      stamped(model, layout, first_stage + i, entry),
      from,
      layout.width,
    )
  }
}

// Says that each row has the part of the model that's left of the stamp.
spec fn have_heads(rows: [u8], model: [u8], count: Int) -> Bool {
  every i in 0..count {
    has_bytes(rows, i * model.size, model, 0, model.size - stamp_bytes)
  }
}

spec fn is_kept(bytes: [u8], before: [u8], from: Int, to: Int) -> Bool {
  bytes.size == before.size
    and every at in max(from, 0)..min(to, bytes.size) { bytes[at] == before[at] }
}

spec fn Stamp.suits(self, model: [u8], layout: Layout, left: Int) -> Bool {
  0 <= left and every k in 0..min(model.size - left, stamp_bytes) {
    @stage_mask[k] == (if layout.is_stage_digit(left + k) { 0xff } else { 0 })
      and @flow_mask[k] == (if layout.is_flow_digit(left + k) { 0xff } else { 0 })
      and @fixed[k]
        == if layout.is_stage_digit(left + k) or layout.is_flow_digit(left + k) {
          0
        } else {
          model[left + k]
        }
  }
}

spec fn Stamp.byte(self, stages: [u8], flows: [u8], row: Int, k: Int) -> u8 {
  require 0 <= row, 0 <= k < stamp_bytes, 4 * row + k < stages.size, 8 * row + k < flows.size

  @fixed[k] | (stages[4 * row + k] & @stage_mask[k]) | (flows[8 * row + k] & @flow_mask[k])
}

// Says that the `size` bytes at `start` are as the stamp leaves them for this row of its block.
spec fn Stamp.is_at(
  self,
  out: [u8],
  start: Int,
  size: Int,
  stages: [u8],
  flows: [u8],
  row: Int,
) -> Bool {
  0 <= start
    and start + size <= out.size
    and size <= stamp_bytes
    and 0 <= row
    and 4 * row + stamp_bytes <= stages.size
    and 8 * row + stamp_bytes <= flows.size
    and every k in 0..size { out[start + k] == @byte(stages, flows, row, k) }
}

// Says that a block has been stamped at `start`, and that no byte outside its stamps has changed.
spec fn is_block_at(
  rows: [u8],
  before: [u8],
  start: Int,
  width: Int,
  stamp: Stamp,
  stages: [u8],
  flows: [u8],
) -> Bool {
  is_kept(rows, before, 0, start)
    and is_kept(rows, before, start + (block_rows - 1) * width + stamp_bytes, rows.size)
    and (every i in 1..block_rows {
      is_kept(rows, before, start + (i - 1) * width + stamp_bytes, start + i * width)
    })
    and every i in 0..block_rows {
      stamp.is_at(rows, start + i * width, min(width, stamp_bytes), stages, flows, i)
    }
}

// Says that the `end` bytes from `start` end with this many of the number's digits, or all that
// fit.
spec fn has_last_digits(bytes: [u8], start: Int, end: Int, n: Int, count: Int) -> Bool {
  n >= 0
    and start >= 0
    and start + end <= bytes.size
    and every k in max(end - count, 0)..end { bytes[start + k] == digit(n, end - 1 - k) }
}

proof fn stage_digits_line_up(stages: [u8], first_stage: Int, stage_end: Int, row: Int) {
  require -stage_period < first_stage <= stage_period - block_rows,
    0 <= row < block_rows,
    0 < stage_end <= stamp_bytes
  require group_start(first_stage) + 4 - stage_end + stages.size <= four_digits.size,
    stages.size == 4 * block_rows + stamp_bytes
  require every k in 0..stages.size {
    stages[k] == four_digits[group_start(first_stage) + 4 - stage_end + k]
  }

  claim has_last_digits(stages, 4 * row, stage_end, (first_stage + row).abs(), 4)

  group_in_table(first_stage + row)
}

proof fn row_is_stamped(
  rows: [u8],
  start: Int,
  model: [u8],
  layout: Layout,
  stage: Int,
  entry: u32,
  stamp: Stamp,
  stages: [u8],
  flows: [u8],
  row: Int,
) {
  left = max(layout.width - stamp_bytes, 0)

  require start >= 0,
    layout.is_valid(),
    model.size == layout.width,
    stamp.suits(model, layout, left)
  require stamp.is_at(rows, left + start, layout.width - left, stages, flows, row)
  require has_last_digits(stages, 4 * row, layout.stage_end - left, stage.abs(), 4)
  require has_last_digits(flows, 8 * row, layout.flow_end - left, entry, 8)

  claim has_bytes(rows, start, stamped(model, layout, stage, entry), left, layout.width)

  prove every at in left..layout.width {
    rows[start + at] == stamped_byte(model, layout, stage, entry, at)
  } by {
    prove rows[start + at] == stamp.byte(stages, flows, row, at - left)
  }
}

proof fn block_keeps_heads(
  rows: [u8],
  before: [u8],
  model: [u8],
  count: Int,
  at: Int,
  stamp: Stamp,
  stages: [u8],
  flows: [u8],
) {
  (width, left) = (model.size, max(model.size - stamp_bytes, 0))

  require at >= 0, have_heads(before, model, count)
  require is_block_at(rows, before, left + at * width, width, stamp, stages, flows)

  claim have_heads(rows, model, count)

  prove every i in 0..count { has_bytes(rows, i * width, model, 0, width - stamp_bytes) } by {
    if left > 0 and at < i < at + block_rows {
      j = i - at
      prove is_kept(
        rows,
        before,
        left + at * width + (j - 1) * width + stamp_bytes,
        left + at * width + j * width,
      )
    }
  }
}

spec fn is_spelled(digits: [u8], entries: [u32], block: Int) -> Bool {
  first = min(block * block_rows, entries.size - block_rows)
  first >= 0 and every k in 0..block_rows {
    has_digits(digits, stamp_bytes + block % 4 * slot_bytes + 8 * k, entries[first + k])
  }
}

spec fn has_digits(bytes: [u8], at: Int, entry: u32) -> Bool {
  0 <= at <= bytes.size - 8 and every k in 0..8 { bytes[at + k] == digit(entry, 7 - k) }
}

spec fn has_group(bytes: [u8], at: Int, n: Int) -> Bool {
  0 <= at <= bytes.size - 4
    and bytes[at] == '0' + n / 1000
    and bytes[at + 1] == '0' + n / 100 % 10
    and bytes[at + 2] == '0' + n / 10 % 10
    and bytes[at + 3] == '0' + n % 10
}

spec fn group_at(groups: [u8], index: Int) -> Int {
  require 0 <= index, 2 * index + 1 < groups.size

  groups[2 * index] + 256 * groups[2 * index + 1]
}

spec fn pair_of(n: Int) -> Int { '0' + n / 10 + 256 * ('0' + n % 10) }

proof fn two_groups(bytes: [u8], at: Int, entry: u32) {
  require has_group(bytes, at, entry % flow_period / 10_000),
    has_group(bytes, at + 4, entry % flow_period % 10_000)

  claim has_digits(bytes, at, entry)
}
