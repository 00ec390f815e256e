// The compiler that raises the power for every entry.
//
// An entry is `Curve.flow` rounded to the nearest litre, but that seldom takes all of a float's
// digits. So each power is first raised to about twelve digits, as 2 ^ (exponent × log2(depth)).
// Only if that leaves the nearest litre in doubt is it raised again in full.
import masks
import ./curve { Curve, Flow, Stage, max_stage, nanometres_per_millimetre, nearest_entry }

const lanes = 16

// The most that a quick power is off by, as a share of the flow. The polynomial accounts for
// 1.07e-12, and rounding for under 3e-13.
const quick_error = 2e-12

// Every depth is within 2^±30 m, so up to this exponent a power is far from overflowing.
const max_quick_exponent = 16.0

// The terms of Chebyshev's polynomial for 2^x, where x is from -0.5 to 0.5.
const exp2_terms = [
  1.0, 0.693_147_180_545_933_5, 0.240_226_506_958_129_9, 0.055_504_109_412_059_33,
  0.009_618_129_159_402_558, 0.001_333_345_056_800_064_5, 0.000_154_034_558_524_538_38,
  1.531_007_940_224_929_6e-5, 1.325_522_487_866_881_7e-6,
]

const log2_e = 1.442_695_040_888_963_4

// Adding this rounds a float to an integer n, and leaves the exponent field of 2^n in its low bits.
const exponent_rounder = 6_755_399_441_055_744.0 + 1023.0

// Adding 2^32 to a flow leaves it in the float's low bits, with this many after the point.
const fraction_bits = 20
const fixed_point = 4_294_967_296.0
const ticks_per_litre = F64(1 << fraction_bits)

// The natural logarithm, in metres, of each depth in whole millimetres that a river usually has.
const depth_logs: List<F64> = List.filled_by(1 << 15, depth => (F64(depth) / 1000.0).ln())

// Fills in an entry for each millimetre from `first` up. No flow there may be over `max_flow`.
pub fn fill(curve: Curve, first: Stage, edit entries: [u32]) {
  require first + entries.size - 1 <= max_stage

  tested claim same as plain_fill

  dry = (curve.offset.floor_div(nanometres_per_millimetre) + 1 - first).clamp(0, entries.size)
  if entries.size - dry >= lanes
      and curve.exponent <= max_quick_exponent
      and Flow.of(curve.flow(first + entries.size - 1)) is some(highest) {
    entries[..dry].fill(0)
    quick_fill(curve, first + dry, highest, edit entries[dry..])
  } else {
    plain_fill(curve, first, edit entries)
  }
}

// Does what `fill` does, raising every power in full.
pub simd fn plain_fill(curve: Curve, first: Stage, edit entries: [u32]) {
  require first + entries.size - 1 <= max_stage

  for i in 0..entries.size { entries[i] = nearest_entry(curve.flow(first + i)) }
}

// `first` has to be above the offset, and `highest` is the last entry's flow.
simd fn quick_fill(curve: Curve, first: Stage, highest: Flow, edit entries: [u32]) {
  require entries.size >= lanes, first + entries.size - 1 <= max_stage

  log2_scale = curve.exponent * log2_e
  var terms = exp2_terms
  for edit term in terms { term = term * curve.coefficient * 1000.0 }

  // A flow is rounded as if it were too low by the whole error. So the litre is only in doubt if
  // the flow then lands just past it, by up to twice the error.
  error_ticks = (highest * quick_error * ticks_per_litre).to_int(0, 1 << 14)
    else panic("the error is a hundredth of a litre at most")
  rounder = fixed_point + 0.5 + F64(error_ticks + 2) / ticks_per_litre
  doubtful = u32(2 * (error_ticks + 2))

  // The first depth is `whole` millimetres and a `part` of one.
  depth = first * nanometres_per_millimetre - curve.offset
  whole = depth / nanometres_per_millimetre
  part = F64(depth % nanometres_per_millimetre) / F64(nanometres_per_millimetre)

  // The last block overlaps the one before it, so that every block is whole.
  for next in 0..entries.size by lanes {
    at = min(next, entries.size - lanes)
    logs = find_logs(whole + at, part)
    var fixed = [u64(0); lanes], fractions = [u32(0); lanes]
    for k in 0..lanes { fixed[k] = raise(logs[k], log2_scale, terms, rounder).bits() }
    for k in 0..lanes { entries[at + k] = u32.wrap(fixed[k] >> fraction_bits) }
    for k in 0..lanes {
      fractions[k] = u32.wrap(fixed[k]) & ((1 << fraction_bits) - 1)
    }

    var doubts = u64(masks.bitmask_x16(k => fractions[k] <= doubtful))
    while doubts != 0 {
      i = at + masks.first_set_bit(doubts)
      entries[i] = nearest_entry(curve.flow(first + i))
      doubts = masks.clear_first_set_bit(doubts)
    }
  }
}

// Returns the natural logarithm, in metres, of each depth from `whole + part` millimetres up.
inline fn find_logs(whole: Int, part: F64) -> [F64; lanes] {
  var logs = [0.0; lanes]
  if whole + lanes > depth_logs.size or (part > 0.0 and whole < 64) {
    start = F64(whole) + part
    for k in 0..lanes { logs[k] = ((start + F64(k)) * 0.001).ln() }
    return logs
  }

  known = depth_logs[whole..whole + lanes]
  for k in 0..lanes { logs[k] = known[k] }
  if part > 0.0 {
    // ln(n + part) = ln(n) + 2 × atanh(s). From 64 mm up, three terms leave out less than 1e-15.
    start = F64(2 * whole) + part
    for k in 0..lanes {
      s = part / (start + F64(2 * k))
      logs[k] = (s * s).mul_add(0.4, 2.0 / 3.0).mul_add(s * s, 2.0).mul_add(s, logs[k])
    }
  }

  logs
}

// Returns 2 ^ (log × log2_scale) times the scale of the terms, plus `rounder`.
inline fn raise(log: F64, log2_scale: F64, terms: [F64; 9], rounder: F64) -> F64 {
  whole = log.mul_add(log2_scale, exponent_rounder)
  rest = log.mul_add(log2_scale, exponent_rounder - whole)
  var sum = terms[8]
  for i in reverse 0..8 { sum = sum.mul_add(rest, terms[i]) }
  sum.mul_add(F64.from_bits(whole.bits() <<% 52), rounder)
}
