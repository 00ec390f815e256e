// The compiler that advances the power from entry to entry, and corrects it now and then.
//
// At an anchor whose depth is d, it raises the power once, for the flow q. Then x millimetres
// further up, with u = x / d, the flow is q × (1 + u)^b. A run of entries follows the first four
// terms of that binomial series. They make a cubic, so each step takes three additions.
//
// By Taylor's theorem, the cubic is off by at most |C(b, 4)| × u^4 of the true flow, where C is the
// binomial coefficient. A run ends before that reaches `max_drift`, and the next has a new anchor.
import ./curve { Curve, Stage, max_stage, nanometres_per_millimetre, nearest_entry }
import ./direct

// A fiftieth of the tolerance. With the half litre lost in rounding, anything up to 0.0025 is safe.
pub const max_drift = 1e-4

// This many neighbouring entries advance side by side, so each step is this many millimetres.
const lanes = 8

// The flow at x millimetres above the anchor is constant + linear × x + square × x² + cube × x³.
data Cubic { constant: F64, linear: F64, square: F64, cube: F64 }

// Fills in an entry for each millimetre from `first` up. No flow there may be over `max_flow`.
pub simd fn fill(curve: Curve, first: Stage, edit entries: [u32]) {
  require first + entries.size - 1 <= max_stage

  b = curve.exponent
  choose_2 = b * (b - 1.0) / 2.0
  choose_3 = choose_2 * (b - 2.0) / 3.0
  choose_4 = choose_3 * (b - 3.0) / 4.0

  // The largest u in a run. The cubic is exact if b is 1, 2 or 3, and then the 1 keeps this finite.
  reach = min((max_drift / choose_4.abs()).sqrt().sqrt(), 1.0)

  var at: Size = 0
  while at < entries.size {
    depth = curve.depth(first + at) / F64(nanometres_per_millimetre)
    steps = (depth * reach / F64(lanes)).to_int() else panic("a depth is at most 20 km")
    end = min(at + max(steps, 1) * lanes, entries.size)
    if steps < 1 {
      // This close to the offset, the curve bends too sharply for even one step.
      direct.plain_fill(curve, first + at, edit entries[at..end])
    } else {
      flow = curve.flow(first + at)
      per_mm = 1.0 / depth
      cubic = Cubic {
        constant: flow,
        linear: flow * (b * per_mm),
        square: flow * (choose_2 * per_mm * per_mm),
        cube: flow * (choose_3 * per_mm * per_mm * per_mm),
      }

      advance(cubic, edit entries[at..end])
    }

    at = end
  }
}

// Steps along the cubic by forward differences.
inline fn advance(cubic: Cubic, edit entries: [u32]) {
  Cubic { constant, linear, square, cube } = cubic
  h = F64(lanes)

  // Each lane has its flow, what the next step adds to that, and what the step adds to the rise.
  var flow = [0.0; lanes], rise = [0.0; lanes], bend = [0.0; lanes]
  for k in 0..lanes {
    x = F64(k)
    flow[k] = constant + x * (linear + x * (square + x * cube))
    rise[k] = h * (linear + square * (2.0 * x + h) + cube * (3.0 * x * (x + h) + h * h))
    bend[k] = 2.0 * h * h * (square + cube * (3.0 * (x + h)))
  }

  bend_change = 6.0 * h * h * h * cube
  var at: Size = 0
  while at + lanes <= entries.size {
    for k in 0..lanes { entries[at + k] = nearest_entry(flow[k]) }
    for k in 0..lanes {
      flow[k] += rise[k]
      rise[k] += bend[k]
      bend[k] += bend_change
    }

    at += lanes
  }

  for k in 0..lanes {
    if at + k < entries.size { entries[at + k] = nearest_entry(flow[k]) }
  }
}
