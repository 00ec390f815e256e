// Writes tables as CSV.
//
// Neighbouring rows differ only in a few digits, so a table is cut into runs, whose rows have the
// same layout. A run's first row is written cell by cell. The rest are stamped out from it, with
// their own digits masked in.
part proofs/digits, proofs/runs, proofs/stamps

import csv
import ./curve { Stage, max_stage }
import ./discharge_table { Table }

pub const header = "station,stage_mm,discharge_lps,starts_segment\n"

// About how much text `Page.write_table` passes on at a time.
const piece_bytes = 1 << 18

// A stamp covers this many bytes. It may run past the end of its row, where the next one goes.
const stamp_bytes = 32

// The most that a row takes after its first cell, with room for a store that runs past its end.
const row_bytes = 48

// Within a run, only the last four digits of the stage change, and the last eight of the discharge.
const stage_period = 10_000
const flow_period = 100_000_000

// Rows are stamped this many at a time. A shorter run is written cell by cell.
const block_rows = 16
const slot_bytes = 8 * block_rows

// The four digits of each number from -9,999 to 9,999, with padding for a stamp's loads.
const four_digits: List<u8> = concat([
  [0; stamp_bytes],
  List.filled_by(2 * stage_period - 1, i => (i - stage_period + 1).abs().zero_pad(4)).join(""),
  [0; stamp_bytes],
])

// Text that's waiting to be written. It keeps its memory when it's cleared.
pub type Page { bytes: List<u8> = [], size: Size = 0 } where size <= bytes.size

// A record, for proofs, of the text that has been passed on. It costs nothing at run time, and is
// only complete if every piece goes through `pass`.
pub type Sent { pub readonly text: ProofOnly<List<u8>> }

// Where a row's cells end, counted from its start. The numbers' starts leave out any sign.
data Layout { stage_start: Size, stage_end: Size, flow_end: Size, width: Size }

// The end of a row without the digits that change in its run, and masks of where those go.
data Stamp { fixed: [u8; stamp_bytes], stage_mask: [u8; stamp_bytes], flow_mask: [u8; stamp_bytes] }

// Room that isn't used costs nothing, whereas growing leaves old copies behind.
pub fn Page.new() -> Page {
  var bytes = List<u8>()
  bytes.reserve(2 * piece_bytes)
  Page { bytes }
}

pub fn Sent.new() -> Sent {
  claim result.text.is_empty()

  Sent { text: proof_only([]) }
}

pub fn Sent.pass<E>(edit self, piece: [u8], add: fn([u8]) fails E) {
  claim if succeeds { @text == old @text + piece }

  add(piece)
  @text = proof_only(@text + piece)
}

pub fn Page.text(self) -> [u8] { @bytes[..@size] }
pub fn Page.clear(edit self) { @size = 0 }

// Adds the table's rows. The last cell has the segment's number in the row where a segment starts,
// and is empty elsewhere.
pub fn Page.add_table(edit self, station: Str, table: Table) {
  claim never panics except [rows_end]
  claim @text() == (old self).text() + table_text(station, table)

  @add_rows(first_cell(station), table, 0, table.entries.size)
}

// Passes the table's rows to `add` a piece at a time, so that the page needn't hold them all.
pub fn Page.write_table<E>(
  edit self,
  station: Str,
  table: Table,
  edit sent: Sent,
  add: fn([u8]) fails E,
) {
  claim never panics except [rows_end]
  claim if succeeds { sent.text == old sent.text + table_text(station, table) }

  prefix = first_cell(station)
  rows = piece_bytes.ceil_div(typical_row_bytes(station))
  for from in 0..table.entries.size by rows {
    invariant sent.text
      == old sent.text + rows_text(prefix, table, 0, min(from, table.entries.size))

    to = min(from + rows, table.entries.size)
    proof join_rows(prefix, table, 0, from, to)
    @clear()
    @add_rows(prefix, table, from, to)
    sent.pass(@text(), add)
  }
}

// What a table's text has to be: a row for each of its entries, in order, and nothing else.
pub spec fn table_text(station: Str, table: Table) -> [u8] {
  rows_text(first_cell(station), table, 0, table.entries.size)
}

spec fn rows_text(prefix: [u8], table: Table, from: Int, to: Int) -> [u8] {
  range_list(from, to).flat_map(at => entry_text(prefix, table, at))
}

spec fn entry_text(prefix: [u8], table: Table, at: Int) -> [u8] {
  entry = table.entries.get(at) else return []
  mark = if table.starts.find_where(start => start == at) is some(segment) {
    signed_decimal(segment + 1)
  } else {
    []
  }

  row_text(prefix, table.bottom + at, entry, mark)
}

// `prefix` is the station's cell and its comma.
spec fn row_text(prefix: [u8], stage: Int, entry: Int, mark: [u8]) -> [u8] {
  prefix + signed_decimal(stage) + "," + signed_decimal(entry) + "," + mark + "\n"
}

spec fn mark_text(mark: Int?) -> [u8] {
  if mark is some(number) { signed_decimal(number) } else { [] }
}

// A guess, for sharing out the work.
pub fn typical_row_bytes(station: Str) -> Int { station.size + 14 }

fn Page.add_rows(edit self, prefix: [u8], table: Table, from: Size, to: Size) {
  proved require from <= to <= table.entries.size

  claim never panics except [rows_end]
  claim @text() == (old self).text() + rows_text(prefix, table, from, to)

  var at = from, started = table.starts.partition_point(start => start < from)
  while at < to {
    invariant every k, start in table.starts { (k < started) == (start < at) }
    invariant @text() == (old self).text() + rows_text(prefix, table, from, at)

    next_start = table.starts.get(started) else to
    stage = table.bottom + at
    if at == next_start {
      started += 1
      _ = @add_row(prefix, stage, table.entries[at], started)
      at += 1
      continue
    }

    rest = table.entries[at..min(min(next_start, to), at + stages_alike(stage))]
    run = rest[..flows_alike(rest)]
    proof run_has_no_marks(prefix, table, at, run)
    proof join_rows(prefix, table, from, at, at + run.size)
    @add_run(prefix, stage, run)
    at += run.size
  }
}

fn Page.add_run(edit self, prefix: [u8], first_stage: Stage, entries: [u32]) {
  proved require first_stage + entries.size - 1 <= max_stage
  proved require every i in 0..entries.size { are_stages_alike(first_stage, first_stage + i) }
  proved require every entry in entries { are_alike(entries[0], entry, flow_period) }

  claim never panics except [rows_end]
  claim @text() == (old self).text() + run_text(prefix, first_stage, entries, entries.size)

  if entries.size < block_rows {
    for i, entry in entries { _ = @add_row(prefix, first_stage + i, entry, none) }
    return
  }

  start = @size
  layout = @add_row(prefix, first_stage, entries[0], none)
  prove are_stages_alike(first_stage, first_stage + (entries.size - 1))
  end = rows_end(start, entries.size, layout.width)
  @bytes.grow_to(end + stamp_bytes, 0)
  stamp_rows(edit @bytes[start..], layout, first_stage, entries)
  proof stamped_rows_are_the_run(
    @bytes[start..],
    prefix,
    layout,
    first_stage,
    entries,
    entries.size,
  )
  @size = end
}

// Names have no limit, so this could overflow, but only for more text than any memory holds.
fn rows_end(start: Size, count: Size, width: Size) -> Size { start + count * width }

// Returns how many stages, from this one up, can share a run.
fn stages_alike(stage: Stage) -> Size {
  claim result >= 1 and every i in 0..result { are_stages_alike(stage, stage + i) }

  if stage >= 0 { return next_layout(stage, stage_period) - stage }
  below = -stage
  if below >= stage_period { return below % stage_period + 1 }
  below - next_layout(below, stage_period) / 10 + 1
}

// Returns how many of these sorted entries, from the first on, can share a run.
fn flows_alike(entries: [u32]) -> Size {
  proved require entries.size >= 1 and entries.is_sorted()

  claim 1 <= result <= entries.size
  claim every i in 0..result { are_alike(entries[0], entries[i], flow_period) }

  limit = next_layout(entries[0], flow_period)
  if entries[entries.size - 1] < limit { return entries.size }
  entries.partition_point(entry => entry < limit)
}

// Returns the next number that has more digits than this one, or is a multiple of `period`.
inline fn next_layout(number: Int, period: Int) -> Int {
  proved require number >= 0 and (period == stage_period or period == flow_period)

  claim result
    == if number >= period { (number / period + 1) * period } else { power_of_ten_above(number) }

  if number >= period { return number - number % period + period }
  var limit = 10
  while limit <= number { limit *= 10 }
  limit
}

// Copies the row at the start of `rows` for each entry, with that entry's own digits.
simd fn stamp_rows(edit rows: [u8], layout: Layout, first_stage: Int, entries: [u32]) {
  require entries.size >= block_rows
  proved require layout.is_valid() and entries.size * layout.width + stamp_bytes <= rows.size
  proved require first_stage % stage_period + entries.size <= stage_period
  proved require layout.stage_end >= 4 or first_stage % stage_period + entries.size <= 1000
  proved require entries[0] >= flow_period or every entry in entries { entry < flow_period }

  spec model = (old rows)[..layout.width]
  spec first_group = first_stage % stage_period
  claim never panics
  claim are_stamped(rows, model, layout, first_group, entries, 0)

  // A long name doesn't fit in the stamp, which then covers the end of the row.
  width = layout.width
  left = max(width - stamp_bytes, 0)
  if left > 0 { copy_heads(edit rows, width, entries.size) }
  stamp = Stamp(rows[left..left + stamp_bytes], layout, left)

  (stage_end, flow_end) = (layout.stage_end - left, layout.flow_end - left)
  run_stages = four_digits[group_start(first_stage % stage_period) + 4 - stage_end..]

  // Discharges are spelled two blocks ahead, in four slots that take turns. That keeps the
  // processor busy while it stores rows, and a load doesn't have to wait for the digits' stores.
  var digits = [u8(0); 4 * slot_bytes + 2 * stamp_bytes]
  spell(entries, 0, edit digits)
  spell(entries, 1, edit digits)
  for block in 0..entries.size.ceil_div(block_rows) {
    // Spelling ahead doesn't disturb a slot that's still needed, nor stamping a long name's start.
    invariant is_spelled(digits, entries, block) and is_spelled(digits, entries, block + 1)
    invariant have_heads(rows, model, entries.size)
    invariant are_stamped(
      rows,
      model,
      layout,
      first_group,
      entries[..min(block * block_rows, entries.size)],
      left,
    )

    spell(entries, block + 2, edit digits)
    prove is_spelled(digits, entries, block) and is_spelled(digits, entries, block + 1)

    // These are lined up so that the digits of the block's first row come under the masks.
    at = block_start(block, entries.size)
    stages = run_stages[4 * at..][..4 * block_rows + stamp_bytes]
    flows = digits[slot_start(block) + 8 - flow_end..][..8 * (block_rows - 1) + stamp_bytes]
    spec before = rows
    edit out = rows[left + at * width..][..(block_rows - 1) * width + stamp_bytes]
    stamp_block(edit out, width, stamp, stages, flows)
    proof block_keeps_heads(rows, before, model, entries.size, at, stamp, stages, flows)
    prove every i in 0..at + block_rows {
      has_bytes(rows, i * width, stamped(model, layout, first_group + i, entries[i]), left, width)
    } by {
      if i >= at {
        prove stamp.is_at(rows, left + i * width, width - left, stages, flows, i - at)
        prove has_digits(digits, slot_start(block) + 8 * (i - at), entries[i])
        stage_digits_line_up(stages, first_group + at, stage_end, i - at)
        row_is_stamped(
          rows,
          i * width,
          model,
          layout,
          first_group + i,
          entries[i],
          stamp,
          stages,
          flows,
          i - at,
        )
      }
    }
  }
}

// Copies what's left of the stamp from the first row to each of the others.
inline fn copy_heads(edit rows: [u8], width: Size, count: Size) {
  proved require width > stamp_bytes and count >= 1 and count * width <= rows.size

  spec model = (old rows)[..width]
  claim rows[..width] == model
  claim have_heads(rows, model, count)

  for i in 1..count {
    invariant rows[..width] == model

    spec before = rows
    for at in 0..width - stamp_bytes by stamp_bytes {
      invariant i * width <= rows.size and rows[..i * width] == before[..i * width]
      invariant has_bytes(rows, i * width, model, 0, at)

      rows.copy32(at, i * width + at)
    }
  }
}

// `cells` is a row from `left` on.
inline fn Stamp.new(cells: [u8], layout: Layout, left: Size) -> Stamp {
  proved require layout.is_valid() and cells.size == stamp_bytes

  claim every k in 0..stamp_bytes {
    result.stage_mask[k] == (if layout.is_stage_digit(left + k) { 0xff } else { 0 })
      and result.flow_mask[k] == (if layout.is_flow_digit(left + k) { 0xff } else { 0 })
      and result.fixed[k]
        == if layout.is_stage_digit(left + k) or layout.is_flow_digit(left + k) {
          0
        } else {
          cells[k]
        }
  }

  (stage_end, flow_end) = (layout.stage_end - left, layout.flow_end - left)
  stage_mask = mask(max(layout.stage_start - left, stage_end - 4), stage_end)
  flow_mask = mask(max(stage_end + 1, flow_end - 8), flow_end)
  var fixed = [u8(0); stamp_bytes]
  for k in 0..stamp_bytes { fixed[k] = cells[k] & ~(stage_mask[k] | flow_mask[k]) }
  Stamp { fixed, stage_mask, flow_mask }
}

// Stamps a block's rows, which are `width` bytes apart.
inline fn stamp_block(edit out: [u8], width: Size, stamp: Stamp, stages: [u8], flows: [u8]) {
  proved require width > 0 and out.size == (block_rows - 1) * width + stamp_bytes
  proved require stages.size == 4 * block_rows + stamp_bytes
    and flows.size == 8 * (block_rows - 1) + stamp_bytes

  claim is_block_at(out, old out, 0, width, stamp, stages, flows)

  for i in 0..block_rows {
    // A stamp may spill into the rows after it, but those are stamped later.
    invariant every j in 0..i {
      stamp.is_at(out, j * width, min(width, stamp_bytes), stages, flows, j)
    }

    out.prefetch(i * width + 512)
    var row = [u8(0); stamp_bytes]
    for k in 0..stamp_bytes {
      row[k] = stamp.fixed[k]
        | (stages[4 * i + k] & stamp.stage_mask[k])
        | (flows[8 * i + k] & stamp.flow_mask[k])
    }

    for k in 0..stamp_bytes { out[i * width + k] = row[k] }
  }
}

// A run's last block overlaps the one before it, so that every block is whole.
inline fn block_start(block: Int, run_size: Size) -> Int {
  min(block * block_rows, run_size - block_rows)
}

inline fn slot_start(block: Int) -> Int { stamp_bytes + (block & 3) * slot_bytes }

// Returns a mask of the bytes in `from..to`.
inline fn mask(from: Int, to: Int) -> [u8; stamp_bytes] {
  claim every k in 0..stamp_bytes {
    result[k] == if from <= k < to { 0xff } else { 0 }
  }

  (low, high) = (u8(from), u8(to))
  var bytes = [u8(0); stamp_bytes]
  for k in 0..stamp_bytes {
    bytes[k] = if low <= u8(k) and u8(k) < high { 0xff } else { 0 }
  }

  bytes
}

// Writes the last eight digits of each of a block's entries in its slot.
inline fn spell(entries: [u32], block: Int, edit digits: [u8]) {
  proved require entries.size >= block_rows and block >= 0
  proved require entries[0] >= flow_period or every entry in entries { entry < flow_period }

  claim is_spelled(digits, entries, block)
  claim is_kept(digits, old digits, 0, slot_start(block))
  claim is_kept(digits, old digits, slot_start(block) + slot_bytes, digits.size)

  at = block_start(block, entries.size)
  var numbers = [u32(0); block_rows]
  for k in 0..block_rows { numbers[k] = entries[at + k] }
  if entries[0] >= flow_period {
    for k in 0..block_rows { numbers[k] %= flow_period }
  }

  groups = split_in_groups(numbers)
  spell_groups(groups, edit digits[slot_start(block)..][..slot_bytes])
  prove every k in 0..block_rows {
    has_digits(digits, slot_start(block) + 8 * k, entries[at + k])
  } by {
    two_groups(digits, slot_start(block) + 8 * k, entries[at + k])
  }
}

// Returns the first and the last four digits of each number, as two u16s.
inline fn split_in_groups(numbers: [u32; block_rows]) -> [u8; 4 * block_rows] {
  proved require every number in numbers { number < flow_period }

  claim every k in 0..block_rows {
    group_at(result, 2 * k) == numbers[k] / 10_000
      and group_at(result, 2 * k + 1) == numbers[k] % 10_000
  }

  var groups = [u8(0); 4 * block_rows]
  for k in 0..block_rows {
    groups.store_le32(4 * k, (numbers[k] / 10_000) | ((numbers[k] % 10_000) << 16))
  }

  groups
}

inline fn spell_groups(groups: [u8; 4 * block_rows], edit slot: [u8]) {
  claim every k in 0..2 * block_rows {
    if group_at(groups, k) < 10_000 { has_group(slot, 4 * k, group_at(groups, k)) }
  }

  var first = [u16(0); 2 * block_rows], second = [u16(0); 2 * block_rows]
  for k in 0..2 * block_rows {
    invariant every j in 0..k {
      if group_at(groups, j) < 10_000 {
        first[j] == pair_of(group_at(groups, j) / 100)
          and second[j] == pair_of(group_at(groups, j) % 100)
      }
    }

    group = groups.load_le16(2 * k)
    hundreds = u16((u32(group >> 2) * 5243) >> 16) >> 1  // This divides by 100.
    first[k] = digit_pair(hundreds)
    second[k] = digit_pair(group - hundreds * 100)
  }

  for k in 0..2 * block_rows {
    slot.store_le32(4 * k, u32(first[k]) | (u32(second[k]) << 16))
  }
}

// Returns the two digits of a number below 100. The product divides by ten in one instruction.
inline fn digit_pair(n: u16) -> u16 {
  claim if n < 100 { result == pair_of(n) }

  tens = u16((u32(n) * 6554) >> 16)
  tens | ((n - tens * 10) << 8) | 0x3030
}

fn Page.add_row(edit self, prefix: [u8], stage: Stage, entry: u32, mark: Size?) -> Layout {
  proved require (mark else 0) <= 2 * max_stage + 1

  claim never panics
  claim @text() == (old self).text() + row_text(prefix, stage, entry, mark_text(mark))
  claim if mark is none { result.is_of(prefix, stage, entry) }

  @bytes.grow_to(@size + prefix.size + row_bytes, 0)
  edit row = @bytes[@size..]
  row[..prefix.size].copy_from(prefix)
  stage_end = put_number(edit row, prefix.size, stage)
  row[stage_end] = ','
  flow_end = put_number(edit row, stage_end + 1, entry)
  row[flow_end] = ','
  end = if mark is some(number) { put_number(edit row, flow_end + 1, number) } else { flow_end + 1 }
  row[end] = '\n'
  @size += end + 1
  Layout { stage_start: prefix.size + Int(stage < 0), stage_end, flow_end, width: end + 1 }
}

// Writes a number at `start`, and returns where it ends. It may overwrite three bytes after that.
inline fn put_number(edit row: [u8], start: Int, number: Int) -> Int {
  require -1_000_000_000_000 < number < 1_000_000_000_000

  claim 0 <= start <= result <= row.size
  claim row[..result] == (old row)[..start] + signed_decimal(number)

  if number < 0 { row[start] = '-' }
  at = start + Int(number < 0)
  n = number.abs()
  if n < 10_000 { return put_first_group(edit row, at, n) }
  proof last_group(n)
  end = if n < 100_000_000 {
    put_first_group(edit row, at, n / 10_000)
  } else {
    middle = put_first_group(edit row, at, n / 100_000_000)
    put_group(edit row, middle, n / 10_000 % 10_000)
  }

  put_group(edit row, end, n % 10_000)
}

inline fn put_group(edit row: [u8], at: Int, n: Int) -> Int {
  proved require 0 <= n < 10_000

  claim 0 <= at and result == at + 4 <= row.size
  claim row[..result] == (old row)[..at] + group_text(n)

  row.store_le32(at, digit_group(n))
  at + 4
}

inline fn put_first_group(edit row: [u8], at: Int, n: Int) -> Int {
  proved require 0 <= n < 10_000

  claim 0 <= at < result <= row.size
  claim row[..result] == (old row)[..at] + decimal(n)

  proof first_group(n)
  zeros = if n >= 1000 { 0 } else if n >= 100 { 1 } else if n >= 10 { 2 } else { 3 }
  row.store_le32(at, digit_group(n) >> (8 * zeros))
  at + 4 - zeros
}

inline fn digit_group(n: Int) -> u32 {
  proved require 0 <= n < 10_000

  claim result == digit(n, 3) + (digit(n, 2) << 8) + (digit(n, 1) << 16) + (digit(n, 0) << 24)

  proof group_in_table(n)
  four_digits.load_le32(group_start(n))
}

inline fn group_start(n: Int) -> Int { stamp_bytes + 4 * (n + stage_period - 1) }

// Returns the name, quoted if it has to be, and the comma after it.
fn first_cell(station: Str) -> Text {
  claim result == csv.format_cell(station, false, ',') + ","

  var writer = csv.Writer.for_programs(',', line_ending: :lf)
  writer.write_row([station, ""])
  writer.take_text().trim_suffix("\n")
}
