// Says whether a logger's file is still right for a station, however its table was made.
import ./curve { Curve, Stage, max_stage }
import ./discharge_table { Table }
import ./logger_file
import ./packed_network { Station }
import ./rating { Rating, last_stage }

pub type Status = ok | stale | damaged | missing

// An entry that's exactly at the tolerance is within it, whichever way its flow was rounded.
const accepted_share = 1.000_000_000_001

pub fn status_of(file: [u8], station: Station) -> Status {
  contents = logger_file.decode(file) else return :damaged
  if contents.name == station.name and fits(contents.table, station.rating) { :ok } else { :stale }
}

fn fits(table: Table, rating: Rating) -> Bool {
  if not has_stages_of(table, rating) { return false }
  for i, segment in rating.segments {
    (start, end) = (segment.from - table.bottom, last_stage(rating.segments, i) - table.bottom + 1)
    if not follows(table.entries[start..end], segment.curve, segment.from) { return false }
  }

  true
}

// Returns true if the table has the rating's range and breakpoints.
fn has_stages_of(table: Table, rating: Rating) -> Bool {
  table.bottom == rating.bottom()
    and table.bottom + table.entries.size - 1 == rating.top()
    and table.starts.size == rating.segments.size
    and every i, segment in rating.segments { table.bottom + table.starts[i] == segment.from }
}

// Returns true if each entry, from the stage `first` up, is within the tolerance of this curve.
fn follows(entries: [u32], law: Curve, first: Stage) -> Bool {
  require first + entries.size - 1 <= max_stage

  every i, entry in entries { is_accepted(entry, law.flow(first + i)) }
}

inline fn is_accepted(entry: u32, flow: F64) -> Bool {
  allowed = max(flow / 200.0, 1.0) * accepted_share
  flow - F64(entry) <= allowed and F64(entry) - flow <= allowed
}
