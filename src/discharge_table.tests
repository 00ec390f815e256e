import ./figures { Figures }
import ./fixtures { coarse_segments, extreme_segment, line, odd_segments }
import ./model

test "a segment's entries start at its breakpoint, and no sooner" {
  table = compile(Rating([line(-2, 1, 10.0, 1.0), line(1, 3, 500.0, 100.0)]), each(Method.all))
  expect table.bottom == -2
  expect table.entries == [10, 11, 12, 500, 600, 700]
  expect table.starts == [0, 3]
}

test "the table stays level until a segment that starts low has caught up" {
  table = compile(Rating([line(0, 2, 10_000.0, 10.0), line(2, 6, 9985.0, 10.0)]), each(Method.all))
  expect table.entries == [10_000, 10_010, 10_010, 10_010, 10_010, 10_015, 10_025]
}

test "a drop of over half a percent is shared with the segment below" {
  table = compile(Rating([line(0, 4, 10_000.0, 20.0), line(4, 6, 9980.0, 40.0)]), each(Method.all))
  expect table.entries == [10_000, 10_020, 10_029, 10_029, 10_029, 10_029, 10_060]
}

test "a dip inside a segment is filled in" {
  var entries: List<u32> = [1, 5, 4, 4, 6, 9, 7]
  level(edit entries, 2, 8)
  expect entries == [2, 5, 5, 5, 6, 8, 8]
}

test "a dip is found wherever it is" {
  size = each(2, 16, 17, 18, 33, 40)
  var entries = List.filled_by(size, i => u32(10 + i))
  expect not has_dip(entries)
  entries[each(1..size)] -= 2
  expect has_dip(entries)
}

fn expect_table_or_none(segments: [Segment], figures: Figures) {
  rating = Rating(segments, figures) catch _ {
    expect not model.has_table(segments, figures)
    return
  }

  for method in Method.all {
    entries = compile(rating, method).entries
    model.expect_rules(segments, entries, figures)

    // The figures make no difference under 1,000.
    for i, whole in compile(Rating(segments), method).entries {
      expect if whole < 1000 { entries[i] == whole } else { entries[i] >= 1000 }
    }
  }
}

test "a rating gets a table that keeps the rules, unless there's no such table" (seed: Int) {
  expect_table_or_none(odd_segments(seed), each(Figures.all, Figures.three))
}

// These segments are short, so this test can also try `direct.fill`'s claims on every one.
test "so does one that rises and drops where three figures are furthest apart" (seed: Int) {
  expect_table_or_none(coarse_segments(seed), each(Figures.all, Figures.three))
}

// `direct.fill` has a tested claim of this, but that isn't tried on a run that's too long.
test "the direct compiler's powers are as if each were raised in full" (seed: Int) {
  rating = Rating(odd_segments(seed)) catch _ { return }
  for i, segment in rating.segments {
    quick = unlevelled(rating, :direct, i)
    var plain = List.filled(quick.size, u32(0))
    direct.plain_fill(segment.curve, segment.from, edit plain)
    expect quick == plain
  }
}

test "a drop is levelled at an entry of three figures" {
  method = each(Method.all)
  held = Rating([line(0, 2, 5000.0, 16.0), line(2, 5, 5002.0, 8.0)], :three)
  expect compile(held, method).entries == [5000, 5020, 5020, 5020, 5020, 5030]

  // 2,017 is nearest to 2020, but that's too far above 2,005.
  lowered = Rating([line(0, 2, 2000.0, 17.0), line(2, 4, 2005.0, 6.0)], :three)
  expect compile(lowered, method).entries == [2000, 2010, 2010, 2010, 2020]
}

test "from 1,000 up, either compiler gives the three figures that are nearest the curve" (
  seed: Int,
) {
  segments = [extreme_segment(seed)]
  if not model.has_table(segments) { return }
  flows = model.true_flows(segments)
  for method in Method.all {
    for i, entry in compile(Rating(segments, :three), method).entries {
      most = model.third_figure(flows[i]) / 2.0 + 1e-12 * flows[i]
      expect entry < 1000 or (F64(entry) - flows[i]).abs() <= most
    }
  }
}

test "a correction doesn't make the table dip" {
  // So far above the offset, one millimetre adds less than the drift that a correction takes back.
  law = curve.Curve { coefficient: 1e5, offset: -30_000_000_000, exponent: 0.5 }
  segments = [rating.Segment { from: 0, to: 9000, curve: law }]
  var raw = List.filled(9001, u32(0))
  incremental.fill(law, 0, edit raw)
  expect not raw.is_sorted()
  model.expect_rules(segments, compile(Rating(segments), :incremental).entries)
}

// This is `has_accurate_powers`, which the proof of the tolerance rests on, with less leeway.
test "a curve rises, and its powers are accurate before any levelling" (seed: Int) {
  segment = extreme_segment(seed)
  if not model.has_table([segment]) { return }
  rating = Rating([segment])
  true_flows = model.true_flows([segment])
  var highest = 0.0
  for i, true_flow in true_flows {
    flow = segment.curve.flow(segment.from + i)
    expect (flow - true_flow).abs() <= 1e-12 * max(true_flow, 1.0)
    highest = max(highest, flow)
    expect highest - flow <= 1e-15 * max(flow, 1.0)
  }

  for (method, drift) in [(Method.direct, 1e-12), (:incremental, 1.001e-4)] {
    for i, entry in powers(rating, method, 0) {
      expect (F64(entry) - true_flows[i]).abs() <= 0.5 + drift * true_flows[i]
    }
  }
}

// This tries the proof's condition itself, so that it can't be one that never holds. Testing that a
// curve rises takes the square of its length, so it's only given the start of a segment.
fn first_powers(seed: Int, method: Method) -> (Segment, List<u32>)? {
  tested claim if result is some((segment, entries)) {
    is_accurate(segment, entries) and are_within_drift(segment, entries)
  }

  whole = extreme_segment(seed)
  segment = Segment { ..whole, to: min(whole.to, whole.from + 40) }
  rating = Rating([segment]) catch _ { return none }
  (segment, powers(rating, method, 0))
}

test "the tolerance's proof has a condition that holds" (seed: Int, method: Method) {
  expect first_powers(seed, method) is not none or not model.has_table([extreme_segment(seed)])
}
