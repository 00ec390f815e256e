// Why a run's stamped rows are the rows that would be written cell by cell.
part of listing

// The first `count` rows of a run.
spec fn run_text(prefix: [u8], first_stage: Int, entries: [u32], count: Int) -> [u8] {
  require 0 <= count <= entries.size
  decreases count

  if count == 0 { return [] }
  run_text(prefix, first_stage, entries, count - 1)
    + row_text(prefix, first_stage + count - 1, entries[count - 1], [])
}

spec fn Layout.is_of(self, prefix: [u8], stage: Int, entry: u32) -> Bool {
  @stage_start == prefix.size + Int(stage < 0)
    and @stage_end == @stage_start + decimal(stage.abs()).size
    and @flow_end == @stage_end + 1 + decimal(entry).size
    and @width == @flow_end + 2
}

proof fn join_rows(prefix: [u8], table: Table, from: Int, middle: Int, to: Int) {
  require from <= middle <= to

  claim rows_text(prefix, table, from, to)
    == rows_text(prefix, table, from, middle) + rows_text(prefix, table, middle, to)

  prove range_list(from, to) == range_list(from, middle) + range_list(middle, to)
}

proof fn run_has_no_marks(prefix: [u8], table: Table, at: Int, run: [u32]) {
  require 0 <= at, at + run.size <= table.entries.size, run == table.entries[at..at + run.size]
  require every start in table.starts { start < at or start >= at + run.size }

  claim rows_text(prefix, table, at, at + run.size)
    == run_text(prefix, table.bottom + at, run, run.size)

  prove every count in 0..run.size + 1 {
    rows_text(prefix, table, at, at + count) == run_text(prefix, table.bottom + at, run, count)
  }
}

proof fn stamped_rows_are_the_run(
  rows: [u8],
  prefix: [u8],
  layout: Layout,
  first_stage: Int,
  entries: [u32],
  count: Int,
) {
  require entries.size > 0,
    0 <= count <= entries.size,
    layout.is_of(prefix, first_stage, entries[0])
  require every i in 0..entries.size { are_stages_alike(first_stage, first_stage + i) }
  require every entry in entries { are_alike(entries[0], entry, flow_period) }
  require are_stamped(
    rows,
    row_text(prefix, first_stage, entries[0], []),
    layout,
    first_stage % stage_period,
    entries,
    0,
  )
  decreases count

  claim count * layout.width <= rows.size
    and rows[..count * layout.width] == run_text(prefix, first_stage, entries, count)

  if count > 0 {
    i = count - 1
    stamped_rows_are_the_run(rows, prefix, layout, first_stage, entries, i)
    stamped_row_is_plain(prefix, layout, first_stage, entries[0], i, entries[i])
  }
}

proof fn stamped_row_is_plain(
  prefix: [u8],
  layout: Layout,
  first_stage: Int,
  first_entry: u32,
  i: Int,
  entry: u32,
) {
  require layout.is_of(prefix, first_stage, first_entry)
  require are_stages_alike(first_stage, first_stage + i), are_alike(first_entry, entry, flow_period)

  model = row_text(prefix, first_stage, first_entry, [])
  row = row_text(prefix, first_stage + i, entry, [])
  claim row.size == layout.width
  claim stamped(model, layout, first_stage % stage_period + i, entry) == row

  (stage, group) = ((first_stage + i).abs(), (first_stage % stage_period + i).abs())
  prove group == stage % stage_period
  alike_numbers_share_a_start(first_stage.abs(), stage, 4)
  alike_numbers_share_a_start(first_entry, entry, 8)
  prove every place in 0..4 { digit(group, place) == digit(stage, place) }
}

// Says that b is written as a is, apart from its last few digits.
spec fn differs_at_end(a: Int, b: Int, places: Int) -> Bool {
  require a >= 0, b >= 0

  size = decimal(b).size
  decimal(a).size == size and every at in 0..size {
    decimal(b)[at] == if at >= size - places { digit(b, size - 1 - at) } else { decimal(a)[at] }
  }
}

proof fn alike_numbers_share_a_start(a: Int, b: Int, places: Int) {
  require (places == 4 and are_alike(a, b, stage_period))
    or (places == 8 and are_alike(a, b, flow_period))

  claim differs_at_end(a, b, places)

  one_start_is_written_alike(a, b, places)
}

// Says that dropping this many digits leaves the same number, or that both run out at once.
spec fn have_one_start(a: Int, b: Int, places: Int) -> Bool {
  decreases places

  if places <= 0 { return a == b }
  if a < 10 { b < 10 } else { b >= 10 and have_one_start(a / 10, b / 10, places - 1) }
}

proof fn one_start_is_written_alike(a: Int, b: Int, places: Int) {
  require a >= 0, b >= 0, have_one_start(a, b, places)
  decreases places

  claim differs_at_end(a, b, places)

  if places > 0 and a >= 10 { one_start_is_written_alike(a / 10, b / 10, places - 1) }
}
