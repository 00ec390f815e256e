// The compiler that raises the power for every entry.
//
// An entry is `Curve.flow` rounded to the nearest litre, but that seldom takes all of a float's
// digits. So each power is first raised to about twelve digits, as 2 ^ (exponent × log2(depth)).
// Only if that leaves the nearest litre in doubt is it raised again in full.
part proofs/estimates

import masks
import ./curve { Curve, Flow, Stage, max_stage, nanometres_per_millimetre, nearest_entry }

const lanes = 16

// The most that a quick power is off by, as a share of the flow. The polynomial accounts for
// 1.07e-12, and rounding for under 3e-13.
const quick_error = 2e-12

// Every depth is within 2^±30 m, so up to this exponent a power is far from overflowing.
const max_quick_exponent = 16.0

// The terms of Chebyshev's polynomial for 2^x, where x is from -0.5 to 0.5.
const exp2_terms = [
  1.0, 0.693_147_180_545_933_5, 0.240_226_506_958_129_9, 0.055_504_109_412_059_33,
  0.009_618_129_159_402_558, 0.001_333_345_056_800_064_5, 0.000_154_034_558_524_538_38,
  1.531_007_940_224_929_6e-5, 1.325_522_487_866_881_7e-6,
]

const log2_e = 1.442_695_040_888_963_4

// Adding this rounds a float to an integer n, and leaves the exponent field of 2^n in its low bits.
const exponent_rounder = 6_755_399_441_055_744.0 + 1023.0

// Adding 2^32 to a flow leaves it in the float's low bits, with this many after the point. The last
// of those is a tick.
const fraction_bits = 20
const fixed_point = 4_294_967_296.0
const ticks_per_litre = F64(1 << fraction_bits)

// The natural logarithm, in metres, of each depth in whole millimetres that a river usually has.
const depth_logs: List<F64> = List.filled_by(1 << 15, depth => (F64(depth) / 1000.0).ln())

// What the quick powers of a stretch of one curve have in common.
data QuickCurve {
  log2_scale: F64,
  terms: [F64; 9],
  // The most that a quick flow is off by, in ticks, with its rounding.
  margin: Margin,
  rounder: F64,
  // The first depth is `whole` millimetres and a `part` of one.
  whole: Int,
  part: F64,
}

type Margin = Int where 0 <= it <= 1 << 15

// Fills in an entry for each millimetre from `first` up. No flow there may be over `max_flow`.
pub fn fill(curve: Curve, first: Stage, edit entries: [u32]) {
  require first + entries.size - 1 <= max_stage

  claim never panics
  claim terminates

  // The prover can't show how accurate `pow`, `ln` and the polynomial are, so that's tested. It's
  // proved that nothing else can make an entry differ from `plain_fill`'s.
  tested claim keeps_margin(curve, first, entries.size)
  claim if keeps_margin(curve, first, entries.size) { are_nearest(curve, first, entries) }
  tested claim same as plain_fill

  dry = dry_count(curve, first, entries.size)
  if quick_curve(curve, first + dry, entries.size - dry) is some(quick) {
    entries[..dry].fill(0)
    quick_fill(curve, first + dry, quick, edit entries[dry..])
    prove every i in 0..dry { nearest_entry(curve.flow(first + i)) == 0 } by {
      dry_entry_is_zero(curve, first + i)
    }
  } else {
    plain_fill(curve, first, edit entries)
  }
}

// Does what `fill` does, raising every power in full.
pub simd fn plain_fill(curve: Curve, first: Stage, edit entries: [u32]) {
  require first + entries.size - 1 <= max_stage

  claim are_nearest(curve, first, entries)

  for i in 0..entries.size { entries[i] = nearest_entry(curve.flow(first + i)) }
}

// Returns how many of these stages are at or below the offset.
inline fn dry_count(curve: Curve, first: Stage, size: Size) -> Size {
  (curve.offset.floor_div(nanometres_per_millimetre) + 1 - first).clamp(0, size)
}

// Returns none if this stretch doesn't suit quick powers. It has to be above the offset.
inline fn quick_curve(curve: Curve, first: Int, size: Size) -> QuickCurve? {
  claim if result is not none { size >= lanes }

  if size < lanes or curve.exponent > max_quick_exponent { return none }
  highest = try Flow.of(curve.flow(first + size - 1))
  var terms = exp2_terms
  for edit term in terms { term = term * curve.coefficient * 1000.0 }

  error_ticks = (highest * quick_error * ticks_per_litre).to_int(0, 1 << 14)
    else panic("the error is a hundredth of a litre at most")
  margin = error_ticks + 2
  depth = first * nanometres_per_millimetre - curve.offset
  QuickCurve {
    log2_scale: curve.exponent * log2_e,
    terms,
    margin,
    rounder: fixed_point + 0.5 + F64(margin) / ticks_per_litre,
    whole: depth / nanometres_per_millimetre,
    part: F64(depth % nanometres_per_millimetre) / F64(nanometres_per_millimetre),
  }
}

// A flow is rounded as if it were too low by the whole margin. So the litre is only in doubt if the
// flow then lands just past it, by up to twice the margin.
simd fn quick_fill(curve: Curve, first: Stage, quick: QuickCurve, edit entries: [u32]) {
  require entries.size >= lanes, first + entries.size - 1 <= max_stage

  spec is_accurate = are_blocks_within_margin(curve, first, quick, (old entries).size)
  claim if is_accurate { are_nearest(curve, first, entries) }

  doubtful = u32(2 * quick.margin)

  // The last block overlaps the one before it, so that every block is whole.
  for next in 0..entries.size by lanes {
    invariant if is_accurate {
      every i in 0..min(next, entries.size) { entries[i] == nearest_entry(curve.flow(first + i)) }
    }

    at = min(next, entries.size - lanes)
    estimates = quick.estimates(at)
    var fractions = [u32(0); lanes]
    for k in 0..lanes { entries[at + k] = litres_of(estimates[k]) }
    for k in 0..lanes { fractions[k] = fraction_of(estimates[k]) }
    prove at % lanes == 0 or at == entries.size - lanes
    prove if is_accurate {
      is_block_within_margin(estimates, quick.margin, curve, first + at)
    }

    prove every k in 0..lanes {
      if is_accurate and fractions[k] > doubtful {
        entries[at + k] == nearest_entry(curve.flow(first + at + k))
      }
    } by {
      sure_estimate_is_nearest(estimates[k], quick.margin, curve.flow(first + at + k))
    }

    var doubts = u64(masks.bitmask_x16(k => fractions[k] <= doubtful))
    while doubts != 0 {
      invariant doubts < 1 << lanes
      invariant if is_accurate {
        every i in 0..at + lanes {
          (i >= at and has_bit(doubts, i - at))
            or entries[i] == nearest_entry(curve.flow(first + i))
        }
      }

      i = at + masks.first_set_bit(doubts)
      entries[i] = nearest_entry(curve.flow(first + i))
      doubts = masks.clear_first_set_bit(doubts)
    }
  }
}

// Returns the quick flows of a block, in fixed point.
inline fn QuickCurve.estimates(self, at: Size) -> [u64; lanes] {
  logs = find_logs(@whole + at, @part)
  var estimates = [u64(0); lanes]
  for k in 0..lanes {
    estimates[k] = raise(logs[k], @log2_scale, @terms, @rounder).bits()
  }

  estimates
}

inline fn litres_of(estimate: u64) -> u32 { u32.wrap(estimate >> fraction_bits) }
inline fn fraction_of(estimate: u64) -> u32 { u32.wrap(estimate) & ((1 << fraction_bits) - 1) }

// Returns the natural logarithm, in metres, of each depth from `whole + part` millimetres up.
inline fn find_logs(whole: Int, part: F64) -> [F64; lanes] {
  var logs = [0.0; lanes]
  if whole + lanes > depth_logs.size or (part > 0.0 and whole < 64) {
    start = F64(whole) + part
    for k in 0..lanes { logs[k] = ((start + F64(k)) * 0.001).ln() }
    return logs
  }

  known = depth_logs[whole..whole + lanes]
  for k in 0..lanes { logs[k] = known[k] }
  if part > 0.0 {
    // ln(n + part) = ln(n) + 2 × atanh(s). From 64 mm up, three terms leave out less than 1e-15.
    start = F64(2 * whole) + part
    for k in 0..lanes {
      s = part / (start + F64(2 * k))
      logs[k] = (s * s).mul_add(0.4, 2.0 / 3.0).mul_add(s * s, 2.0).mul_add(s, logs[k])
    }
  }

  logs
}

// Returns 2 ^ (log × log2_scale) times the scale of the terms, plus `rounder`.
inline fn raise(log: F64, log2_scale: F64, terms: [F64; 9], rounder: F64) -> F64 {
  whole = log.mul_add(log2_scale, exponent_rounder)
  rest = log.mul_add(log2_scale, exponent_rounder - whole)
  var sum = terms[8]
  for i in reverse 0..8 { sum = sum.mul_add(rest, terms[i]) }
  sum.mul_add(F64.from_bits(whole.bits() <<% 52), rounder)
}

spec fn are_nearest(curve: Curve, first: Stage, entries: [u32]) -> Bool {
  require first + entries.size - 1 <= max_stage

  every i, entry in entries { entry == nearest_entry(curve.flow(first + i)) }
}

// Says that each estimate which `fill` would make is within its margin.
spec fn keeps_margin(curve: Curve, first: Stage, size: Size) -> Bool {
  require first + size - 1 <= max_stage

  dry = dry_count(curve, first, size)
  if quick_curve(curve, first + dry, size - dry) is some(quick) {
    are_blocks_within_margin(curve, first + dry, quick, size - dry)
  } else {
    true
  }
}

spec fn are_blocks_within_margin(
  curve: Curve,
  first: Stage,
  quick: QuickCurve,
  size: Size,
) -> Bool {
  require size >= lanes, first + size - 1 <= max_stage

  every at in 0..=size - lanes {
    if at % lanes == 0 or at == size - lanes {
      is_block_within_margin(quick.estimates(at), quick.margin, curve, first + at)
    }
  }
}

spec fn is_block_within_margin(
  estimates: [u64; lanes],
  margin: Margin,
  curve: Curve,
  first: Stage,
) -> Bool {
  require first + lanes - 1 <= max_stage

  every k in 0..lanes {
    is_within_margin(estimates[k], margin, curve.flow(first + k))
  }
}

// Says that an estimate, less what was added for rounding, is within the margin of the full flow,
// and that `nearest_entry` is within half a litre of it.
spec fn is_within_margin(estimate: u64, margin: Margin, flow: F64) -> Bool {
  half = 1 << (fraction_bits - 1)
  quick_ticks = Int(estimate % (1 << 52)) - half - margin
  (flow * ticks_per_litre).to_int() is some(ticks)
    and (quick_ticks - ticks).abs() <= margin
    and (Int(nearest_entry(flow)) * 2 * half - ticks).abs() <= half
}
