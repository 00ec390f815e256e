// Curves and segments for the tests to share.
import random
import ./curve { Curve, Offset, Stage, max_stage }
import ./rating { Segment }

// A straight line that gives `flow` litres per second at `from`, and gains `slope` a millimetre.
pub fn line(from: Stage, to: Stage, flow: F64, slope: F64) -> Segment {
  depth = (flow / slope * 1e6).round().to_int() else panic("the depth is a number")
  Segment {
    from,
    to,
    curve: Curve { coefficient: slope, offset: from * 1_000_000 - depth, exponent: 1.0 },
  }
}

// Returns the curve that has this flow at this stage.
pub fn curve_through(stage: Stage, flow: F64, offset: Offset, exponent: F64) -> Curve {
  unit = Curve { coefficient: 1.0, offset, exponent }
  Curve { ..unit, coefficient: flow / unit.flow(stage) }
}

// Makes up segments that join, with odd exponents, offsets and flows. Each starts near the flow
// at which the one before it ended, and often a little below it.
pub fn odd_segments(seed: Int) -> List<Segment> {
  var rng = random.new(seed), segments = List<Segment>()
  var from = rng.between(-3000, 3000) * pick(edit rng, [1, 1, 3000])
  var flow = (10.0).pow(rng.float() * 9.0 - 1.0)
  for _ in 0..=rng.below(4) {
    to = from + 1 + rng.below(pick(edit rng, [2, 20, 400]))
    exponent = pick(edit rng, [1.0, 2.0, 3.0, 0.01, 0.5, 1.5, 2.5, 12.0, 0.1 + 4.0 * rng.float()])
    depth = rng.between(1, pick(edit rng, [2, 50, 2000, 500_000]) * 1_000_000)
    coefficient = flow / 1000.0 / (F64(depth) / 1e9).pow(exponent)
    dry = if segments.is_empty() and rng.chance(0.3) { depth + rng.below(5) * 1_000_000 } else { 0 }
    curve = Curve { coefficient, offset: from * 1_000_000 - depth + dry, exponent }
    segments.push(Segment { from, to, curve })

    jump = pick(edit rng, [1.0, 1.3, 0.988 + 0.012 * rng.float(), 0.988 + 0.012 * rng.float()])
    flow = (curve.flow(to - 1) * jump).clamp(0.01, 1e10)
    from = to
  }

  segments
}

// Makes up short segments that join, and rise and drop about a power of ten, where three figures
// are furthest apart.
pub fn coarse_segments(seed: Int) -> List<Segment> {
  var rng = random.new(seed), segments = List<Segment>(), from = rng.between(-9, 9)
  scale = (10.0).powi(rng.between(3, 9))
  var flow = scale * (0.99 + 0.03 * rng.float())
  for _ in 0..=rng.below(4) {
    (to, slope) = (from + 1 + rng.below(20), scale * (0.0001 + 0.001 * rng.float()))
    segments.push(line(from, to, flow, slope))
    flow = (flow + slope * F64(to - from - 1)) * (0.992 + 0.01 * rng.float())
    from = to
  }

  segments
}

// Makes up one segment from anywhere in the accepted ranges, and not just where rivers are.
pub fn extreme_segment(seed: Int) -> Segment {
  var rng = random.new(seed)
  size = rng.between(1, pick(edit rng, [20, 300, 3000]))
  offset = rng.between(-max_stage, max_stage - size) * 1_000_000
    + pick(edit rng, [0, 1, rng.below(1_000_000)])
  depth = pick(edit rng, [-size / 2, 0, 1000 - size, rng.below((10).pow(rng.between(1, 8)))])
  from = (offset / 1_000_000 + depth).clamp(-max_stage, max_stage - size)
  exponent = pick(edit rng, [
    (10.0).pow(rng.float() * 18.0 - 15.0),
    F64(rng.between(1, 4)) + (rng.float() - 0.5) * (0.1).pow(rng.float() * 12.0),
    0.1 + 20.0 * rng.float(),
  ])

  unit = Curve { coefficient: 1.0, offset, exponent }
  flow =
    pick(edit rng, [3.99e9, 200.0 + 100.0 * rng.float(), 3.99e9 * (0.1).pow(rng.float() * 10.0)])
  coefficient = (flow / unit.flow(from + size)).clamp(1e-300, 1e300)
  Segment { from, to: from + size, curve: Curve { ..unit, coefficient } }
}

pub fn pick<T: Copy>(edit rng: random.Rng, choices: [T]) -> T { choices[rng.below(choices.size)] }
