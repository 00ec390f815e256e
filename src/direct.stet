// The compiler that raises the power for every entry.
import ./curve { Curve, Stage, max_stage, nearest_entry }

// Fills in an entry for each millimetre from `first` up. No flow there may be over `max_flow`.
pub simd fn fill(curve: Curve, first: Stage, edit entries: [u32]) {
  require first + entries.size - 1 <= max_stage

  for i in 0..entries.size { entries[i] = nearest_entry(curve.flow(first + i)) }
}
