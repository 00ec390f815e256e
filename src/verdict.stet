// Says whether a logger's file is still right for a station, however its table was made.
import ./curve { Curve, Stage, is_within, max_stage }
import ./discharge_table { Method, Table, compile, has_accurate_powers }
import ./logger_file { holds }
import ./names { is_name }
import ./rating { Rating, Station, follows_curves, last_stage }

pub type Status = ok | stale | damaged | missing

// An entry that's exactly at the tolerance is within it, whichever way its flow was rounded.
const accepted_share = 1.000_000_000_001

pub fn status_of(file: [u8], station: Station) -> Status {
  // A file is only ok if it has this station's name, and a table that keeps the four rules.
  claim if result is :ok {
    any table: Table {
      holds(file, station.name, table) and keeps_rules(table, station.rating)
    }
  }

  // Any such file is ok.
  claim every table: Table {
    if holds(file, station.name, table)
        and is_name(station.name)
        and keeps_rules(table, station.rating) {
      result is :ok
    }
  }

  contents = logger_file.decode(file) else return :damaged
  if contents.name == station.name and fits(contents.table, station.rating) { :ok } else { :stale }
}

spec fn keeps_rules(table: Table, rating: Rating) -> Bool {
  segments = rating.segments
  table.entries.is_sorted()
    and follows_curves(segments, table.entries, 1.000_000_000_001)
    and table.bottom == segments[0].from
    and table.entries.size == segments[segments.size - 1].to - segments[0].from + 1
    and table.starts.size == segments.size
    and every i, segment in segments { table.starts[i] == segment.from - segments[0].from }
}

// A file with the table that either compiler makes is ok, if the powers are accurate.
pub proof fn an_exported_file_is_ok(file: [u8], station: Station, method: Method) {
  require is_name(station.name) and has_accurate_powers(station.rating, method)
  require holds(file, station.name, compile(station.rating, method))

  claim status_of(file, station) is :ok

  prove every flow: F64 {
    every entry: u32 {
      if is_within(entry, flow, 1.0) { is_within(entry, flow, accepted_share) }
    }
  } by {
    more_tolerance_is_enough(entry, flow)
  }
}

proof fn more_tolerance_is_enough(entry: u32, flow: F64) {
  claim if is_within(entry, flow, 1.0) { is_within(entry, flow, accepted_share) }
}

fn fits(table: Table, rating: Rating) -> Bool {
  claim result == keeps_rules(table, rating)

  if not has_stages_of(table, rating) { return false }
  for i, segment in rating.segments {
    (start, end) = (segment.from - table.bottom, last_stage(rating.segments, i) - table.bottom + 1)
    if not follows(table.entries[start..end], segment.curve, segment.from) { return false }
  }

  true
}

// Returns true if the table has the rating's range and breakpoints.
fn has_stages_of(table: Table, rating: Rating) -> Bool {
  table.bottom == rating.bottom()
    and table.bottom + table.entries.size - 1 == rating.top()
    and table.starts.size == rating.segments.size
    and every i, segment in rating.segments { table.bottom + table.starts[i] == segment.from }
}

// Returns true if each entry, from the stage `first` up, is within the tolerance of this curve.
fn follows(entries: [u32], law: Curve, first: Stage) -> Bool {
  require first + entries.size - 1 <= max_stage

  claim result == every stage in first..first + entries.size {
    is_within(entries[stage - first], law.flow(stage), accepted_share)
  }

  every i, entry in entries { is_accepted(entry, law.flow(first + i)) }
}

inline fn is_accepted(entry: u32, flow: F64) -> Bool {
  allowed = max(flow / 200.0, 1.0) * accepted_share
  flow - F64(entry) <= allowed and F64(entry) - flow <= allowed
}
