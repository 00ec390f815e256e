// One power law, and how far a table's entry may be from it.

// No river stands 10 km from any datum, so a stage beyond that is a mistake.
pub const max_stage = 10_000_000
pub const nanometres_per_millimetre = 1_000_000

// In litres per second. It's about ten times the Amazon in flood, and leaves a u32 room for the
// tolerance above it.
pub const max_flow = 4e9

// In millimetres.
pub type Stage = Int where -max_stage <= it <= max_stage

// In nanometres. As an integer it gives an exact depth, which is 0 at the offset itself. A float's
// stray 1e-17 m would be many litres per second under a small exponent.
pub type Offset = Int where it.abs() <= max_stage * nanometres_per_millimetre

pub type Positive = F64 where 0.0 < it <= F64.max_value()
pub type Flow = F64 where 0.0 <= it <= max_flow

// Discharge in m³/s is coefficient × (stage − offset in metres) ^ exponent.
pub data Curve { coefficient: Positive, offset: Offset, exponent: Positive }

// Returns the height of the stage above the offset, in nanometres. It's negative below the offset.
pub inline fn Curve.depth(self, stage: Stage) -> F64 {
  F64(stage * nanometres_per_millimetre - @offset)
}

// Returns the discharge in litres per second. Nothing flows at or below the offset.
pub inline fn Curve.flow(self, stage: Stage) -> F64 {
  metres = max(@depth(stage), 0.0) / 1e9
  metres.pow(@exponent) * @coefficient * 1000.0
}

// The spec's tolerance: half a percent of the flow, or one litre per second if that's more.
pub spec fn tolerance(flow: F64) -> F64 { max(flow / 200.0, 1.0) }

// Says that an entry is off by no more than this share of the tolerance.
pub spec fn is_within(entry: u32, flow: F64, share: F64) -> Bool {
  flow - F64(entry) <= tolerance(flow) * share and F64(entry) - flow <= tolerance(flow) * share
}

// The code keeps a billionth of the tolerance back. These shares are just either side of that.
pub const used_share = 0.999_999_999_01
pub const usable_share = 0.999_999_998_99

// Says that from `first` to `last`, the flow never falls by more than rounding could explain.
// That's true of any power law, but the prover knows too little about `pow` to show it.
pub spec fn Curve.rises(self, first: Stage, last: Stage) -> Bool {
  every high in first..=last {
    every low in first..=high { is_no_more(@flow(low), @flow(high)) }
  }
}

pub spec fn is_no_more(flow: F64, other: F64) -> Bool {
  0.0 <= flow <= other + tolerance(other) * 1e-10
}

// Returns how far an entry may be from this flow. It's a billionth short of the full tolerance, so
// that the rounding in the flow itself can't take an entry over the line.
fn allowance(flow: Flow) -> F64 { max(flow * 0.005, 1.0) * 0.999_999_999 }

// Returns the lowest entry that can stand for this flow.
pub fn lowest_entry(flow: Flow) -> u32 {
  claim never panics
  claim flow - F64(result) <= tolerance(flow) * used_share
  claim every entry: u32 {
    if is_within(entry, flow, usable_share) { result <= entry }
  }

  whole_litres(max(flow - allowance(flow), 0.0).ceil())
}

// Returns the highest entry that can stand for this flow.
pub fn highest_entry(flow: Flow) -> u32 {
  claim never panics
  claim F64(result) - flow <= tolerance(flow) * used_share
  claim every entry: u32 {
    if is_within(entry, flow, usable_share) { entry <= result }
  }

  whole_litres((flow + allowance(flow)).floor())
}

fn whole_litres(flow: F64) -> u32 {
  u32(flow.to_int(0, u32.max_value()) else panic("a flow and its tolerance fit in a u32"))
}

// Rounds a flow that's from 0 to the largest u32. Adding 2^52 leaves the nearest integer in a
// float's low bits, which takes vector code half the time of a checked conversion.
pub inline fn nearest_entry(flow: F64) -> u32 { u32.wrap((flow + 4_503_599_627_370_496.0).bits()) }
