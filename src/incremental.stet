// The compiler that advances the power from entry to entry, and corrects it now and then.
//
// At an anchor whose depth is d, it raises the power once, for the flow q. Then x millimetres
// further up, with u = x / d, the flow is q × (1 + u)^b. A run of entries follows the first four
// terms of that binomial series. They make a cubic, so each step takes three additions.
//
// By Taylor's theorem, the cubic is off by at most |C(b, 4)| × u^4 of the true flow, where C is the
// binomial coefficient. A run ends before that reaches `max_drift`, and the next has a new anchor.
import ./curve { Curve, Stage, max_stage, nanometres_per_millimetre, nearest_entry }
import ./direct

// A fiftieth of the tolerance. With the half litre lost in rounding, anything up to 0.0025 is safe.
pub const max_drift = 1e-4

// This many neighbouring entries advance side by side, so each step is this many millimetres.
const lanes = 8

// The flow at x millimetres above the anchor is constant + linear × x + square × x² + cube × x³.
data Cubic { constant: F64, linear: F64, square: F64, cube: F64 }

// Fills in an entry for each millimetre from `first` up. No flow there may be over `max_flow`.
pub simd fn fill(curve: Curve, first: Stage, edit entries: [u32]) {
  require first + entries.size - 1 <= max_stage

  claim never panics
  claim terminates

  b = curve.exponent
  choose_2 = b * (b - 1.0) / 2.0
  choose_3 = choose_2 * (b - 2.0) / 3.0
  choose_4 = choose_3 * (b - 3.0) / 4.0

  // The largest u in a run. The cubic is exact if b is 1, 2 or 3, and then the 1 keeps this finite.
  reach = min((max_drift / choose_4.abs()).sqrt().sqrt(), 1.0)
  prove not choose_4.is_nan() by { cases b < 4.0 }
  prove 0.0 <= reach <= 1.0

  // Close to the offset, the curve bends too sharply for even one step.
  var at: Size = 0
  while at < entries.size and steps_from(depth_at(curve, first + at), reach) < 1 {
    at = min(at + lanes, entries.size)
  }

  direct.fill(curve, first, edit entries[..at])
  spec start = at
  while at < entries.size {
    invariant start <= at <= entries.size
    decreases entries.size - at

    spec before = at

    // The next few runs are laid out first, so that their anchors' powers are raised side by side.
    var bounds = [at; lanes + 1], anchors = [first + at; lanes], depths = [0.0; lanes], runs = 0
    while runs < lanes and at < entries.size {
      invariant 0 <= runs <= lanes and before + runs <= at <= entries.size and bounds[runs] == at
      invariant every k in 0..runs { 0 <= bounds[k] <= bounds[k + 1] <= at }

      proof steps_lengthen(curve, first + start, first + at, reach)
      anchors[runs] = first + at
      depths[runs] = depth_at(curve, first + at)
      at = min(at + steps_from(depths[runs], reach) * lanes, entries.size)
      runs += 1
      bounds[runs] = at
    }

    var flows = [0.0; lanes]
    for k in 0..lanes { flows[k] = curve.flow(anchors[k]) }
    for run in 0..runs {
      (flow, per_mm) = (flows[run], 1.0 / depths[run])
      cubic = Cubic {
        constant: flow,
        linear: flow * (b * per_mm),
        square: flow * (choose_2 * per_mm * per_mm),
        cube: flow * (choose_3 * per_mm * per_mm * per_mm),
      }

      advance(cubic, edit entries[bounds[run]..bounds[run + 1]])
    }
  }
}

// In millimetres.
inline fn depth_at(curve: Curve, stage: Stage) -> F64 {
  curve.depth(stage) / F64(nanometres_per_millimetre)
}

// Returns how many steps a run can take from an anchor at this depth.
inline fn steps_from(depth: F64, reach: F64) -> Int {
  proved require depth.abs() <= 3e7 and 0.0 <= reach <= 1.0

  claim never panics
  claim result.abs() <= 4_000_000
  claim (result >= 1) == (depth * reach / F64(lanes) >= 1.0)

  (depth * reach / F64(lanes)).to_int() else panic("a depth is at most 20 km")
}

// Once a run can take a step, so can every later one, and so the compiler always gets further.
proof fn steps_lengthen(curve: Curve, low: Stage, high: Stage, reach: F64) {
  require low <= high, 0.0 <= reach <= 1.0
  require depth_at(curve, low) * reach / F64(lanes) >= 1.0

  claim depth_at(curve, high) * reach / F64(lanes) >= 1.0
}

// Steps along the cubic by forward differences.
inline fn advance(cubic: Cubic, edit entries: [u32]) {
  Cubic { constant, linear, square, cube } = cubic
  h = F64(lanes)

  // Each lane has its flow, what the next step adds to that, and what the step adds to the rise.
  var flow = [0.0; lanes], rise = [0.0; lanes], bend = [0.0; lanes]
  for k in 0..lanes {
    x = F64(k)
    flow[k] = constant + x * (linear + x * (square + x * cube))
    rise[k] = h * (linear + square * (2.0 * x + h) + cube * (3.0 * x * (x + h) + h * h))
    bend[k] = 2.0 * h * h * (square + cube * (3.0 * (x + h)))
  }

  bend_change = 6.0 * h * h * h * cube
  var at: Size = 0
  while at + lanes <= entries.size {
    for k in 0..lanes { entries[at + k] = nearest_entry(flow[k]) }
    for k in 0..lanes {
      flow[k] += rise[k]
      rise[k] += bend[k]
      bend[k] += bend_change
    }

    at += lanes
  }

  for k in 0..lanes {
    if at + k < entries.size { entries[at + k] = nearest_entry(flow[k]) }
  }
}
