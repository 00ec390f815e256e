// Stamps out a run's rows from its first.
part of listing

// A stamp covers this many bytes. It may run past the end of its row, where the next one goes.
const stamp_bytes = 32

// Rows are stamped this many at a time. A shorter run is written cell by cell.
const block_rows = 16
const slot_bytes = 8 * block_rows

// A page is larger than the nearest cache, so stamping asks for its memory this far ahead. That's
// about one block of the widest rows that a stamp covers, so it can arrive before it's stored to.
const prefetch_bytes = block_rows * stamp_bytes

// Where a row's cells end, counted from its start. The numbers' starts leave out any sign.
data Layout { stage_start: Size, stage_end: Size, flow_end: Size, width: Size }

// The end of a row without the digits that change in its run, and masks of where those go.
data Stamp { fixed: [u8; stamp_bytes], stage_mask: [u8; stamp_bytes], flow_mask: [u8; stamp_bytes] }

// Copies the row at the start of `rows` for each entry, with that entry's own digits.
simd fn stamp_rows(edit rows: [u8], layout: Layout, first_stage: Int, entries: [u32]) {
  require entries.size >= block_rows
  proved require layout.is_valid() and entries.size * layout.width + stamp_bytes <= rows.size
  proved require first_stage % stage_period + entries.size <= stage_period
  proved require layout.stage_end >= 4 or first_stage % stage_period + entries.size <= 1000
  proved require entries[0] >= flow_period or every entry in entries { entry < flow_period }

  spec model = (old rows)[..layout.width]
  spec first_group = first_stage % stage_period
  claim never panics
  claim are_stamped(rows, model, layout, first_group, entries, 0)

  // A long name doesn't fit in the stamp, which then covers the end of the row.
  width = layout.width
  left = max(width - stamp_bytes, 0)
  if left > 0 { copy_heads(edit rows, width, entries.size) }
  stamp = Stamp(rows[left..left + stamp_bytes], layout, left)

  (stage_end, flow_end) = (layout.stage_end - left, layout.flow_end - left)
  run_stages = four_digits[group_start(first_stage % stage_period) + 4 - stage_end..]

  // Discharges are spelled two blocks ahead, in four slots that take turns. That keeps the
  // processor busy while it stores rows, and a load doesn't have to wait for the digits' stores.
  var digits = [u8(0); 4 * slot_bytes + 2 * stamp_bytes]
  spell(entries, 0, edit digits)
  spell(entries, 1, edit digits)
  for block in 0..entries.size.ceil_div(block_rows) {
    // Spelling ahead doesn't disturb a slot that's still needed, nor stamping a long name's start.
    invariant is_spelled(digits, entries, block) and is_spelled(digits, entries, block + 1)
    invariant have_heads(rows, model, entries.size)
    invariant are_stamped(
      rows,
      model,
      layout,
      first_group,
      entries[..min(block * block_rows, entries.size)],
      left,
    )

    spell(entries, block + 2, edit digits)
    prove is_spelled(digits, entries, block) and is_spelled(digits, entries, block + 1)

    // These are lined up so that the digits of the block's first row come under the masks.
    at = block_start(block, entries.size)
    stages = run_stages[4 * at..][..4 * block_rows + stamp_bytes]
    flows = digits[slot_start(block) + 8 - flow_end..][..8 * (block_rows - 1) + stamp_bytes]
    spec before = rows
    edit out = rows[left + at * width..][..(block_rows - 1) * width + stamp_bytes]
    stamp_block(edit out, width, stamp, stages, flows)
    proof block_keeps_heads(rows, before, model, entries.size, at, stamp, stages, flows)
    prove every i in 0..at + block_rows {
      has_bytes(rows, i * width, stamped(model, layout, first_group + i, entries[i]), left, width)
    } by {
      if i >= at {
        prove stamp.is_at(rows, left + i * width, width - left, stages, flows, i - at)
        prove has_digits(digits, slot_start(block) + 8 * (i - at), entries[i])
        stage_digits_line_up(stages, first_group + at, stage_end, i - at)
        row_is_stamped(
          rows,
          i * width,
          model,
          layout,
          first_group + i,
          entries[i],
          stamp,
          stages,
          flows,
          i - at,
        )
      }
    }
  }
}

// Copies what's left of the stamp from the first row to each of the others.
inline fn copy_heads(edit rows: [u8], width: Size, count: Size) {
  proved require width > stamp_bytes and count >= 1 and count * width <= rows.size

  spec model = (old rows)[..width]
  claim rows[..width] == model
  claim have_heads(rows, model, count)

  for i in 1..count {
    invariant rows[..width] == model

    spec before = rows
    for at in 0..width - stamp_bytes by stamp_bytes {
      invariant i * width <= rows.size and rows[..i * width] == before[..i * width]
      invariant has_bytes(rows, i * width, model, 0, at)

      rows.copy32(at, i * width + at)
    }
  }
}

// `cells` is a row from `left` on.
inline fn Stamp.new(cells: [u8], layout: Layout, left: Size) -> Stamp {
  proved require layout.is_valid() and cells.size == stamp_bytes

  claim every k in 0..stamp_bytes {
    result.stage_mask[k] == (if layout.is_stage_digit(left + k) { 0xff } else { 0 })
      and result.flow_mask[k] == (if layout.is_flow_digit(left + k) { 0xff } else { 0 })
      and result.fixed[k]
        == if layout.is_stage_digit(left + k) or layout.is_flow_digit(left + k) {
          0
        } else {
          cells[k]
        }
  }

  (stage_end, flow_end) = (layout.stage_end - left, layout.flow_end - left)
  stage_mask = mask(max(layout.stage_start - left, stage_end - 4), stage_end)
  flow_mask = mask(max(stage_end + 1, flow_end - 8), flow_end)
  var fixed = [u8(0); stamp_bytes]
  for k in 0..stamp_bytes { fixed[k] = cells[k] & ~(stage_mask[k] | flow_mask[k]) }
  Stamp { fixed, stage_mask, flow_mask }
}

// Returns a mask of the bytes in `from..to`.
inline fn mask(from: Int, to: Int) -> [u8; stamp_bytes] {
  claim every k in 0..stamp_bytes {
    result[k] == if from <= k < to { 0xff } else { 0 }
  }

  (low, high) = (u8(from), u8(to))
  var bytes = [u8(0); stamp_bytes]
  for k in 0..stamp_bytes {
    bytes[k] = if low <= u8(k) and u8(k) < high { 0xff } else { 0 }
  }

  bytes
}

// Stamps a block's rows, which are `width` bytes apart.
inline fn stamp_block(edit out: [u8], width: Size, stamp: Stamp, stages: [u8], flows: [u8]) {
  proved require width > 0 and out.size == (block_rows - 1) * width + stamp_bytes
  proved require stages.size == 4 * block_rows + stamp_bytes
    and flows.size == 8 * (block_rows - 1) + stamp_bytes

  claim is_block_at(out, old out, 0, width, stamp, stages, flows)

  for i in 0..block_rows {
    // A stamp may spill into the rows after it, but those are stamped later.
    invariant every j in 0..i {
      stamp.is_at(out, j * width, min(width, stamp_bytes), stages, flows, j)
    }

    out.prefetch(i * width + prefetch_bytes)
    var row = [u8(0); stamp_bytes]
    for k in 0..stamp_bytes {
      row[k] = stamp.fixed[k]
        | (stages[4 * i + k] & stamp.stage_mask[k])
        | (flows[8 * i + k] & stamp.flow_mask[k])
    }

    for k in 0..stamp_bytes { out[i * width + k] = row[k] }
  }
}

// A run's last block overlaps the one before it, so that every block is whole.
inline fn block_start(block: Int, run_size: Size) -> Int {
  min(block * block_rows, run_size - block_rows)
}

inline fn slot_start(block: Int) -> Int { stamp_bytes + (block & 3) * slot_bytes }
