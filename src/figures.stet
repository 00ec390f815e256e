// Rounds entries to three significant figures.
part proofs/rounding

import ./curve { Curve, Stage, is_within, max_stage, used_share }

// How many of an entry's figures may be significant.
pub type Figures = all | three

// Says that an entry has no more significant figures than these.
pub spec fn Figures.allow(self, entry: u32) -> Bool {
  self is :all
    or entry < 1000
    or (entry < 10_000 and entry % 10 == 0)
    or (entry < 100_000 and entry % 100 == 0)
    or (entry < 1_000_000 and entry % 1000 == 0)
    or (entry < 10_000_000 and entry % 10_000 == 0)
    or (entry < 100_000_000 and entry % 100_000 == 0)
    or (entry < 1_000_000_000 and entry % 1_000_000 == 0)
    or entry % 10_000_000 == 0
}

// Returns the highest entry that has these figures, and is no more than `limit`.
pub fn Figures.round_down(self, limit: u32) -> u32 {
  claim never panics
  claim result <= limit and @allow(result)
  claim every entry: u32 {
    if entry <= limit and @allow(entry) { entry <= result }
  }

  if self is :all { limit } else { limit - limit % third_figure(limit) }
}

// Rounds what a compiler has made of this curve, from the stage `first` up.
pub fn Figures.round(self, law: Curve, first: Stage, edit entries: [u32]) {
  require first + entries.size - 1 <= max_stage

  claim never panics
  claim terminates
  claim if self is :all { entries == old entries }
  claim if self is :three {
    every i, entry in entries { is_rounded(entry, (old entries)[i], law.flow(first + i)) }
  }

  if self is :all { return }
  for i in 0..entries.size { entries[i] = rounded(entries[i], law, first + i) }
}

// Says that `entry` is what a compiler's `power` has to become. Under 1,000 it stays as it is. From
// there up, if it was within the drift, no other three figures are nearer the flow.
pub spec fn is_rounded(entry: u32, power: u32, flow: F64) -> Bool {
  Figures.three.allow(entry)
    and if power < 1000 {
      entry == power
    } else {
      entry >= 1000
        and if is_within_drift(power, flow) {
          is_within(entry, flow, used_share) and is_nearest(entry, flow)
        }
    }
}

// Says that the flow is no more than halfway from this entry to any other of three figures.
spec fn is_nearest(entry: u32, flow: F64) -> Bool {
  every other: u32 {
    if other >= 1000 and other != entry and Figures.three.allow(other) {
      halfway = F64((entry + other) / 2)
      if other > entry { flow <= halfway } else { flow >= halfway }
    }
  }
}

// Says that an entry is off by no more than its rounding to the litre, and a compiler's drift.
pub spec fn is_within_drift(entry: u32, flow: F64) -> Bool {
  0.0 <= flow <= 4.1e9 and (F64(entry) - flow).abs() <= 0.5 + 1.1e-4 * F64(entry)
}

// An entry has already been rounded to the litre, and may have drifted. Near halfway, that can put
// it on the other side from its flow, and rounding it again could leave the tolerance: 1,004.6 L/s
// would become 1005 and then 1010. So there the flow itself decides.
inline fn rounded(entry: u32, law: Curve, stage: Stage) -> u32 {
  claim never panics
  claim is_rounded(result, entry, law.flow(stage))

  if entry < 1000 { return entry }
  unit = third_figure(entry)
  below = entry - entry % unit
  halfway = Int(below) + unit / 2

  // This is half a litre, and a little more than `incremental.max_drift`. The last halfway point
  // is beyond every entry, and every flow.
  doubt = (Int(entry) + 4096) / 8192
  is_in_doubt = (halfway - entry).abs() <= doubt and halfway <= u32.max_value()
  is_above = if is_in_doubt { law.flow(stage) >= F64(halfway) } else { entry > halfway }
  nearest = if is_above { below + unit } else { below }
  proof if is_within_drift(entry, law.flow(stage)) {
    drift_leaves_a_flow_near(entry, law.flow(stage))
    the_right_side_is_nearest(entry, law.flow(stage), nearest)
  }

  nearest
}

// Returns what an entry's third figure counts, in litres per second.
table third_figure(entry: u32) -> u32 {
  0..=999                   => 1
  1000..=9999               => 10
  10_000..=99_999           => 100
  100_000..=999_999         => 1000
  1_000_000..=9_999_999     => 10_000
  10_000_000..=99_999_999   => 100_000
  100_000_000..=999_999_999 => 1_000_000
  else                      => 10_000_000
}
