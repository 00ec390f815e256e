import random
import ./discharge_table { Method }
import ./figures { Figures }
import ./fixtures { coarse_segments, extreme_segment, line, odd_segments }
import ./model { file_bytes }
import ./rating { Segment }

fn status_for(segments: [Segment], file: [u8]) -> Status {
  status_of(file, Station { name: "a", rating: Rating(segments) })
}

test "a file is stale unless it has the station's name, range and breakpoints" {
  segments = [line(-1, 1, 10.0, 0.01), line(1, 3, 10.0, 0.01)]
  expect status_for(segments, file_bytes("a", -1, [10; 5], [-1, 1])) == :ok
  for (name, bottom, size, starts) in [
    ("A", -1, 5, [-1, 1][..]),
    ("a\u{200b}", -1, 5, [-1, 1]),
    ("a", -1, 4, [-1, 1]),
    ("a", -1, 6, [-1, 1]),
    ("a", 0, 4, [0, 1]),
    ("a", -2, 5, [-2, 0]),
    ("a", -1, 5, [-1, 0]),
    ("a", -1, 5, [-1]),
    ("a", -1, 5, [-1, 1, 2]),
  ] {
    expect status_for(segments, file_bytes(name, bottom, List.filled(size, 10), starts)) == :stale
  }
}

test "a table that decreases is damaged, even within the tolerance" {
  expect status_for([line(0, 1, 1000.0, 1.0)], file_bytes("a", 0, [1001, 1000], [0])) == :damaged
}

test "the entry at a breakpoint is judged by the later segment, and the top by the last" {
  segments = [line(0, 2, 10.0, 10.0), line(2, 3, 500.0, 100.0)]
  expect status_for(segments, file_bytes("a", 0, [10, 20, 500, 600], [0, 2])) == :ok
  for entries in [[10, 20, 30, 600], [10, 400, 500, 600], [10, 20, 500, 500]] {
    expect status_for(segments, file_bytes("a", 0, entries, [0, 2])) == :stale
  }
}

test "an entry may be exactly at the tolerance, and no further" {
  slope = each(1, 7, 200, 1400, 1_000_000)
  law = Curve { coefficient: F64(slope), offset: 0, exponent: 1.0 }
  for stage in 0..300 {
    flow = slope * stage
    allowed = max(flow / 200, 1)
    expect is_accepted(u32(flow + allowed), law.flow(stage))
    expect not is_accepted(u32(flow + allowed + 1), law.flow(stage))
    expect flow < allowed or is_accepted(u32(flow - allowed), law.flow(stage))
    expect flow <= allowed or not is_accepted(u32(flow - allowed - 1), law.flow(stage))
  }
}

test "what either compiler makes is ok, with any figures" (seed: Int) {
  figures = each(Figures.all, Figures.three)
  for segments in [odd_segments(seed), coarse_segments(seed), [extreme_segment(seed)]] {
    rating = Rating(segments, figures) catch _ { continue }
    for method in Method.all {
      file = logger_file.encode("a", discharge_table.compile(rating, method))
      expect status_for(segments, file) == :ok
    }
  }
}

test "a table with an entry moved is ok just if it still keeps the rules" (seed: Int) {
  var rng = random.new(seed)
  segments = odd_segments(seed)
  rating = Rating(segments) catch _ { return }
  var entries = discharge_table.compile(rating, :direct).entries.map(entry => Int(entry))
  at = rng.below(entries.size)
  reach = entries[at] / 120 + 2
  moved = max(entries[at] + rng.between(-reach, reach), 0)
  for i, edit entry in entries {
    entry = if i < at { min(entry, moved) } else if i > at { max(entry, moved) } else { moved }
  }

  // The model's flows differ in their last digits, so it can't settle a tie.
  worst = model.worst_share(segments, entries)
  file = file_bytes("a", rating.bottom(), entries, segments.map(segment => Int(segment.from)))
  if worst < 0.999_999_999 { expect status_for(segments, file) == :ok }
  if worst > 1.000_000_001 { expect status_for(segments, file) == :stale }
}
