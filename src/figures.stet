// Rounds entries to three significant figures.
import ./curve { Curve, Stage, max_stage }

// How many of an entry's figures may be significant.
pub type Figures = all | three

pub spec fn Figures.allow(self, entry: u32) -> Bool {
  self is :all
    or entry < 1000
    or (entry < 10_000 and entry % 10 == 0)
    or (entry < 100_000 and entry % 100 == 0)
    or (entry < 1_000_000 and entry % 1000 == 0)
    or (entry < 10_000_000 and entry % 10_000 == 0)
    or (entry < 100_000_000 and entry % 100_000 == 0)
    or (entry < 1_000_000_000 and entry % 1_000_000 == 0)
    or entry % 10_000_000 == 0
}

// Returns the highest entry that has these figures, and is no more than `limit`.
pub fn Figures.round_down(self, limit: u32) -> u32 {
  if self is :all { limit } else { limit - limit % third_figure(limit) }
}

// Rounds what a compiler has made of this curve, from the stage `first` up.
pub fn Figures.round(self, law: Curve, first: Stage, edit entries: [u32]) {
  require first + entries.size - 1 <= max_stage

  if self is :all { return }
  for i in 0..entries.size { entries[i] = rounded(entries[i], law, first + i) }
}

// An entry has already been rounded to the litre, and may have drifted. Near halfway, that can put
// it on the other side from its flow, and rounding it again could leave the tolerance: 1,004.6 L/s
// would become 1005 and then 1010. So there the flow itself decides.
inline fn rounded(entry: u32, law: Curve, stage: Stage) -> u32 {
  if entry < 1000 { return entry }
  unit = third_figure(entry)
  below = entry - entry % unit
  halfway = Int(below) + unit / 2

  // This is half a litre, and a little more than `incremental.max_drift`. The last halfway point
  // is beyond every entry, and every flow.
  doubt = (Int(entry) + 4096) / 8192
  is_in_doubt = (halfway - entry).abs() <= doubt and halfway <= u32.max_value()
  is_above = if is_in_doubt { law.flow(stage) >= F64(halfway) } else { entry > halfway }
  if is_above { below + unit } else { below }
}

// Returns what an entry's third figure counts, in litres per second.
table third_figure(entry: u32) -> u32 {
  0..=999                   => 1
  1000..=9999               => 10
  10_000..=99_999           => 100
  100_000..=999_999         => 1000
  1_000_000..=9_999_999     => 10_000
  10_000_000..=99_999_999   => 100_000
  100_000_000..=999_999_999 => 1_000_000
  else                      => 10_000_000
}
