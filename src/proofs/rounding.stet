// Why an entry of three figures is the nearest, and is within the tolerance.
part of figures

// Says that the flow is less than this many litres per second from the entry.
spec fn is_near(entry: u32, flow: F64, litres: u32) -> Bool {
  F64(entry - litres) < flow < F64(entry + litres)
}

proof fn drift_leaves_a_flow_near(entry: u32, flow: F64) {
  require entry >= 1000, is_within_drift(entry, flow)

  claim is_near(entry, flow, (entry + 4096) / 8192 + 1)
}

proof fn the_right_side_is_nearest(power: u32, flow: F64, entry: u32) {
  spec unit = third_figure(power)
  spec below = power - power % unit

  require power >= 1000, is_near(power, flow, (power + 4096) / 8192 + 1)
  require entry == if flow >= F64(below + unit / 2) { below + unit } else { below }

  claim is_nearest(entry, flow) and is_within(entry, flow, used_share)

  margin = (power + 4096) / 8192 + 1
  low = if entry == below { power - margin } else { below + unit / 2 }
  high = if entry == below { below + unit / 2 } else { power + margin }
  a_step_is_within(entry, flow, low, high)
  prove every other: u32 {
    if other >= 1000 and other != entry and Figures.three.allow(other) {
      if other > entry { high <= (entry + other) / 2 } else { low >= (entry + other) / 2 }
    }
  } by {
    others_are_a_step_away(power, other)
  }
}

proof fn others_are_a_step_away(power: u32, other: u32) {
  spec unit = third_figure(power)
  spec below = power - power % unit

  claim if power >= 1000 and Figures.three.allow(other) {
    other <= below - unit / 10
      or other == below
      or other == below + unit
      or other >= below + 2 * unit
  }
}

// At worst, as for 1,005 L/s, an entry is off by a 201st of the flow.
proof fn a_step_is_within(entry: u32, flow: F64, low: Int, high: Int) {
  require 0 <= low <= 5_000_000_000, 0 <= high <= 5_000_000_000, F64(low) <= flow <= F64(high)
  require 201 * (entry - low) <= low, 201 * (high - entry) <= high

  claim is_within(entry, flow, used_share)
}
