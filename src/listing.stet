// Writes tables as CSV.
//
// Neighbouring rows differ only in a few digits, so a table is cut into runs, whose rows have the
// same layout. A run's first row is written cell by cell. The rest are stamped out from it, with
// their own digits masked in.
//
// This file has the pages and the runs. listing/text.stet says what the text has to be,
// listing/stamping.stet stamps out a run, and listing/spelling.stet turns numbers into digits.
part listing/text, listing/stamping, listing/spelling
part proofs/digits, proofs/runs, proofs/stamps

import csv
import ./curve { Stage, max_stage }
import ./discharge_table { Table }

// About how much text `Page.write_table` passes on at a time.
const piece_bytes = 1 << 18

// The most that a row takes after its first cell, with room for a store that runs past its end.
const row_bytes = 48

// Within a run, only the last four digits of the stage change, and the last eight of the discharge.
const stage_period = 10_000
const flow_period = 100_000_000

// Text that's waiting to be written. It keeps its memory when it's cleared.
pub type Page { bytes: List<u8> = [], size: Size = 0 } where size <= bytes.size

// A record, for proofs, of the text that has been passed on. It costs nothing at run time, and is
// only complete if every piece goes through `pass`.
pub type Sent { pub readonly text: ProofOnly<List<u8>> }

// Room that isn't used costs nothing, whereas growing leaves old copies behind.
pub fn Page.new() -> Page {
  var bytes = List<u8>()
  bytes.reserve(2 * piece_bytes)
  Page { bytes }
}

pub fn Sent.new() -> Sent {
  claim result.text.is_empty()

  Sent { text: proof_only([]) }
}

pub fn Sent.pass<E>(edit self, piece: [u8], add: fn([u8]) fails E) {
  claim if succeeds { @text == old @text + piece }

  add(piece)
  @text = proof_only(@text + piece)
}

pub fn Page.text(self) -> [u8] { @bytes[..@size] }
pub fn Page.clear(edit self) { @size = 0 }

// Adds the table's rows. The last cell has the segment's number in the row where a segment starts,
// and is empty elsewhere.
pub fn Page.add_table(edit self, station: Str, table: Table) {
  claim never panics except [rows_end]
  claim @text() == (old self).text() + table_text(station, table)

  @add_rows(first_cell(station), table, 0, table.entries.size)
}

// Passes the table's rows to `add` a piece at a time, so that the page needn't hold them all.
pub fn Page.write_table<E>(
  edit self,
  station: Str,
  table: Table,
  edit sent: Sent,
  add: fn([u8]) fails E,
) {
  claim never panics except [rows_end]
  claim if succeeds { sent.text == old sent.text + table_text(station, table) }

  prefix = first_cell(station)
  rows = piece_bytes.ceil_div(typical_row_bytes(station))
  for from in 0..table.entries.size by rows {
    invariant sent.text
      == old sent.text + rows_text(prefix, table, 0, min(from, table.entries.size))

    to = min(from + rows, table.entries.size)
    proof join_rows(prefix, table, 0, from, to)
    @clear()
    @add_rows(prefix, table, from, to)
    sent.pass(@text(), add)
  }
}

// A guess, for sharing out the work. After its name, a usual row has a stage of four digits, a
// discharge of six, three commas and a line break. The national network's rows average that too.
pub fn typical_row_bytes(station: Str) -> Int { station.size + ",1234,123456,\n".size }

fn Page.add_rows(edit self, prefix: [u8], table: Table, from: Size, to: Size) {
  proved require from <= to <= table.entries.size

  claim never panics except [rows_end]
  claim @text() == (old self).text() + rows_text(prefix, table, from, to)

  var at = from, started = table.starts.partition_point(start => start < from)
  while at < to {
    invariant every k, start in table.starts { (k < started) == (start < at) }
    invariant @text() == (old self).text() + rows_text(prefix, table, from, at)

    next_start = table.starts.get(started) else to
    stage = table.bottom + at
    if at == next_start {
      started += 1
      _ = @add_row(prefix, stage, table.entries[at], started)
      at += 1
      continue
    }

    rest = table.entries[at..min(min(next_start, to), at + stages_alike(stage))]
    run = rest[..flows_alike(rest)]
    proof run_has_no_marks(prefix, table, at, run)
    proof join_rows(prefix, table, from, at, at + run.size)
    @add_run(prefix, stage, run)
    at += run.size
  }
}

fn Page.add_run(edit self, prefix: [u8], first_stage: Stage, entries: [u32]) {
  proved require first_stage + entries.size - 1 <= max_stage
  proved require every i in 0..entries.size { are_stages_alike(first_stage, first_stage + i) }
  proved require every entry in entries { are_alike(entries[0], entry, flow_period) }

  claim never panics except [rows_end]
  claim @text() == (old self).text() + run_text(prefix, first_stage, entries, entries.size)

  if entries.size < block_rows {
    for i, entry in entries { _ = @add_row(prefix, first_stage + i, entry, none) }
    return
  }

  start = @size
  layout = @add_row(prefix, first_stage, entries[0], none)
  prove are_stages_alike(first_stage, first_stage + (entries.size - 1))
  end = rows_end(start, entries.size, layout.width)
  @bytes.grow_to(end + stamp_bytes, 0)
  stamp_rows(edit @bytes[start..], layout, first_stage, entries)
  proof stamped_rows_are_the_run(
    @bytes[start..],
    prefix,
    layout,
    first_stage,
    entries,
    entries.size,
  )
  @size = end
}

// Names have no limit, so this could overflow, but only for more text than any memory holds.
fn rows_end(start: Size, count: Size, width: Size) -> Size { start + count * width }

// Returns how many stages, from this one up, can share a run.
fn stages_alike(stage: Stage) -> Size {
  claim result >= 1 and every i in 0..result { are_stages_alike(stage, stage + i) }

  if stage >= 0 { return next_layout(stage, stage_period) - stage }
  below = -stage
  if below >= stage_period { return below % stage_period + 1 }
  below - next_layout(below, stage_period) / 10 + 1
}

// Returns how many of these sorted entries, from the first on, can share a run.
fn flows_alike(entries: [u32]) -> Size {
  proved require entries.size >= 1 and entries.is_sorted()

  claim 1 <= result <= entries.size
  claim every i in 0..result { are_alike(entries[0], entries[i], flow_period) }

  limit = next_layout(entries[0], flow_period)
  if entries[entries.size - 1] < limit { return entries.size }
  entries.partition_point(entry => entry < limit)
}

// Returns the next number that has more digits than this one, or is a multiple of `period`.
inline fn next_layout(number: Int, period: Int) -> Int {
  proved require number >= 0 and (period == stage_period or period == flow_period)

  claim result
    == if number >= period { (number / period + 1) * period } else { power_of_ten_above(number) }

  if number >= period { return number - number % period + period }
  var limit = 10
  while limit <= number { limit *= 10 }
  limit
}

fn Page.add_row(edit self, prefix: [u8], stage: Stage, entry: u32, mark: Size?) -> Layout {
  proved require (mark else 0) <= 2 * max_stage + 1

  claim never panics
  claim @text() == (old self).text() + row_text(prefix, stage, entry, mark_text(mark))
  claim if mark is none { result.is_of(prefix, stage, entry) }

  @bytes.grow_to(@size + prefix.size + row_bytes, 0)
  edit row = @bytes[@size..]
  row[..prefix.size].copy_from(prefix)
  stage_end = put_number(edit row, prefix.size, stage)
  row[stage_end] = ','
  flow_end = put_number(edit row, stage_end + 1, entry)
  row[flow_end] = ','
  end = if mark is some(number) { put_number(edit row, flow_end + 1, number) } else { flow_end + 1 }
  row[end] = '\n'
  @size += end + 1
  Layout { stage_start: prefix.size + Int(stage < 0), stage_end, flow_end, width: end + 1 }
}

// Returns the name, quoted if it has to be, and the comma after it.
fn first_cell(station: Str) -> Text {
  claim result == csv.format_cell(station, false, ',') + ","

  var writer = csv.Writer.for_programs(',', line_ending: :lf)
  writer.write_row([station, ""])
  writer.take_text().trim_suffix("\n")
}
