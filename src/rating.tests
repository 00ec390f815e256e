import ./fixtures { line }

test "a rating runs from its first breakpoint to its last segment's end" {
  rating = Rating([line(-20, 100, 0.0, 1.0), line(100, 250, 120.0, 2.0)])
  expect (rating.bottom(), rating.top()) == (-20, 250)
  expect (last_stage(rating.segments, 0), last_stage(rating.segments, 1)) == (99, 250)
}

test "a gap, an overlap or a segment out of order is refused" {
  from = each(101, 99, 0, -50)
  expect Rating([line(0, 100, 0.0, 1.0), line(from, from + 10, 500.0, 1.0)]) fails Refusal {
    segment: 1,
    reason: :not_joined(100),
  }
}

test "a flow that's too large for an entry is refused" {
  expect Rating([line(0, 3999, 0.0, 1e6)]) succeeds
  expect Rating([line(0, 4001, 0.0, 1e6)]) fails Refusal { segment: 0, reason: :too_much_flow }

  overflowing = Curve { coefficient: each(1.0, 1e308), offset: 0, exponent: 1e300 }
  expect Rating([Segment { from: 0, to: 2000, curve: overflowing }]) fails Refusal {
    segment: 0,
    reason: :too_much_flow,
  }
}

test "a drop is refused only when the two tolerances don't meet" {
  // This ends at 10,009, for which the lowest entry is 9,959.
  lower = line(0, 10, 10_000.0, 1.0)
  expect Rating([lower, line(10, 20, 9910.0, 1.0)]).ceilings[0] == 9959
  expect Rating([lower, line(10, 20, 9909.0, 1.0)]) fails Refusal {
    segment: 1,
    reason: :drops(_, _, :all),
  }
}

test "small drops across short segments add up" {
  steps = [line(0, 1, 10_000.0, 1.0), line(1, 2, 9940.0, 1.0), line(2, 3, 9880.0, 1.0)]
  expect Rating(steps[..2]) succeeds
  expect Rating(steps[1..]) succeeds
  expect Rating(steps) fails Refusal { segment: 2, reason: :drops(_, _, :all) }
}

test "with three figures, a drop is refused only when none is within both tolerances" {
  // This ends at 10,055, for which the lowest entry is 10,005, and so 10,100.
  lower = line(0, 10, 10_046.0, 1.0)
  expect Rating([lower, line(10, 20, 10_050.0, 1.0)], :three).ceilings[0] == 10_100

  segments = [lower, line(10, 20, 10_049.0, 1.0)]
  expect Rating(segments) succeeds
  expect Rating(segments, :three) fails Refusal { segment: 1, reason: :drops(_, _, :three) }
}

test "a drop that's too far for any table is refused as it is without three figures" {
  steps = [line(0, 1, 1100.0, 1.0), line(1, 2, 1000.0, 1.0), line(2, 3, 1001.0, 1.0)]
  expect Rating(steps, :three) fails Refusal { segment: 1, reason: :drops(_, _, :all) }
}
