// A station's segments, checked so that a table which keeps every rule exists for them.
import ./curve {
  Curve, Flow, Stage, highest_entry, is_within, lowest_entry, max_flow, usable_share,
}
import ./figures { Figures }

// The curve applies from `from` up to, but not including, `to`. The last segment includes its `to`.
pub data Segment { from: Stage, to: Stage, curve: Curve } where from < to

pub type Rating {
  pub readonly segments: List<Segment>,
  pub readonly figures: Figures,
  // For each segment, the most that its entries may be. Anything more would push a later
  // segment's first entry out of tolerance, since the table can't come down again.
  pub readonly ceilings: List<u32>,
}
  claim @segments.size >= 1 and @ceilings.size == @segments.size
  claim is_acceptable(@segments, @figures)
  claim every i in 1..@segments.size { @segments[i].from == @segments[i - 1].to }
  claim every i in 1..@ceilings.size { @ceilings[i - 1] <= @ceilings[i] }
  claim are_ceilings(@segments, @figures, @ceilings)
  claim every ceiling in @ceilings { @figures.allow(ceiling) }

// A river gauge whose rating has been accepted.
pub data Station { name: Text, rating: Rating }

// `segment` is the position of the segment that's at fault.
pub data Refusal { segment: Size, reason: Reason }

pub type Reason =
  | not_joined(previous_end: Stage)
  | too_much_flow
  // A table with these figures can't stay level across the drop.
  | drops(from: F64, to: F64, figures: Figures)

pub fn Rating.new(segments: [Segment], figures: Figures = :all) -> Rating {
  require segments.size >= 1

  claim if succeeds {
    identical(result.segments, segments) and result.figures == figures
  }

  claim succeeds == is_acceptable(segments, figures)

  // If the segments join and no flow is too large, they're only refused when every table with
  // these figures would decrease, or would need the last billionth of the tolerance.
  claim every entries: List<u32> {
    if are_joined(segments)
        and flows_fit(segments)
        and entries.is_sorted()
        and entries.all(entry => figures.allow(entry))
        and follows_curves(segments, entries, usable_share) {
      succeeds
    }
  } by {
    a_table_shows_it_can_be_levelled(segments, figures, entries)
  }

  for i in 1..segments.size {
    previous_end = segments[i - 1].to
    if segments[i].from != previous_end {
      fail Refusal { segment: i, reason: :not_joined(previous_end) }
    }
  }

  Rating { segments, figures, ceilings: find_ceilings(segments, figures) }
}

pub fn Rating.bottom(self) -> Stage { @segments[0].from }
pub fn Rating.top(self) -> Stage { @segments[@segments.size - 1].to }

// Says that a stage takes its entry from this segment.
pub spec fn covers(segments: [Segment], index: Int, stage: Int) -> Bool {
  0 <= index < segments.size
    and segments[index].from <= stage
    and (stage < segments[index].to or (index == segments.size - 1 and stage == segments[index].to))
}

// Says that each rated stage has an entry within this share of the tolerance of its own segment.
pub spec fn follows_curves(segments: [Segment], entries: [u32], share: F64) -> Bool {
  every i, segment in segments {
    every stage in segment.from..=segment.to {
      if covers(segments, i, stage) {
        entries.get(stage - segments[0].from) is some(entry)
          and is_within(entry, segment.curve.flow(stage), share)
      }
    }
  }
}

spec fn are_joined(segments: [Segment]) -> Bool {
  every i in 1..segments.size { segments[i].from == segments[i - 1].to }
}

spec fn flows_fit(segments: [Segment]) -> Bool {
  every i in 0..segments.size {
    0.0 <= start_flow(segments, i) <= max_flow and 0.0 <= end_flow(segments, i) <= max_flow
  }
}

// Says that no segment has to end above the highest entry that a later one can start with.
spec fn can_be_levelled(segments: [Segment], figures: Figures) -> Bool {
  require flows_fit(segments)

  every later in 0..segments.size {
    every i in 0..later {
      lowest_entry(end_flow(segments, i))
        <= figures.round_down(highest_entry(start_flow(segments, later)))
    }
  }
}

pub spec fn is_acceptable(segments: [Segment], figures: Figures) -> Bool {
  segments.size >= 1
    and are_joined(segments)
    and flows_fit(segments)
    and can_be_levelled(segments, figures)
}

// Says that each ceiling is as high as the later segments' starts allow, and that its own segment
// can end under it.
pub spec fn are_ceilings(segments: [Segment], figures: Figures, ceilings: [u32]) -> Bool {
  ceilings.size == segments.size and flows_fit(segments) and every i, ceiling in ceilings {
    lowest_entry(end_flow(segments, i)) <= ceiling
      and ceiling
        == if i + 1 < segments.size {
          min(ceilings[i + 1], figures.round_down(highest_entry(start_flow(segments, i + 1))))
        } else {
          figures.round_down(u32.max_value())
        }
  }
}

// The table's own entries lie between the two limits.
proof fn a_table_shows_it_can_be_levelled(segments: [Segment], figures: Figures, entries: [u32]) {
  claim if are_joined(segments)
      and flows_fit(segments)
      and entries.is_sorted()
      and entries.all(entry => figures.allow(entry))
      and follows_curves(segments, entries, usable_share) {
    can_be_levelled(segments, figures)
  } by {
    prove every later in 0..segments.size {
      every i in 0..later {
        lowest_entry(end_flow(segments, i))
          <= figures.round_down(highest_entry(start_flow(segments, later)))
      }
    } by {
      (end, start) = (segments[i].to - 1, segments[later].from)
      prove every k in i + 1..segments.size { end < segments[k].from }
      prove entries[end - segments[0].from] <= entries[start - segments[0].from]
    }
  }
}

pub spec fn start_flow(segments: [Segment], index: Int) -> F64 {
  require 0 <= index < segments.size

  segments[index].curve.flow(segments[index].from)
}

pub spec fn end_flow(segments: [Segment], index: Int) -> F64 {
  require 0 <= index < segments.size

  segments[index].curve.flow(segments[index].to - Int(index < segments.size - 1))
}

// Returns the highest stage that takes its entry from this segment.
pub fn last_stage(segments: [Segment], index: Size) -> Stage {
  require index < segments.size

  if index == segments.size - 1 { segments[index].to } else { segments[index].to - 1 }
}

// A curve only rises, so a table can only be forced down where a segment starts. This looks at
// every later start and not just the next, because drops across short segments add up.
fn find_ceilings(segments: [Segment], figures: Figures) -> List<u32> {
  claim if succeeds { result.size == segments.size and result.is_sorted() }
  claim if succeeds { are_ceilings(segments, figures, result) }
  claim succeeds == (flows_fit(segments) and can_be_levelled(segments, figures))

  var ceilings = List.filled(segments.size, u32(0))
  var lowest_start: Flow = curve.max_flow, lowest_segment: Size = 0, ceiling = u32.max_value()
  for i in reverse 0..segments.size {
    invariant i == segments.size or figures.round_down(ceiling) <= ceilings[i]
    invariant every k in i..segments.size {
      0.0 <= start_flow(segments, k) <= max_flow and 0.0 <= end_flow(segments, k) <= max_flow
    }

    invariant every k in i..segments.size { ceiling <= highest_entry(start_flow(segments, k)) }
    invariant ceiling == u32.max_value()
      or (i <= lowest_segment < segments.size
        and ceiling == highest_entry(start_flow(segments, lowest_segment)))
    invariant every later in i..segments.size {
      every k in i..later {
        lowest_entry(end_flow(segments, k))
          <= figures.round_down(highest_entry(start_flow(segments, later)))
      }
    }

    invariant figures.round_down(ceiling)
      == if i < segments.size {
        min(ceilings[i], figures.round_down(highest_entry(start_flow(segments, i))))
      } else {
        figures.round_down(u32.max_value())
      }

    invariant every k in i..segments.size {
      lowest_entry(end_flow(segments, k)) <= ceilings[k]
        and ceilings[k]
          == if k + 1 < segments.size {
            min(ceilings[k + 1], figures.round_down(highest_entry(start_flow(segments, k + 1))))
          } else {
            figures.round_down(u32.max_value())
          }
    }

    segment = segments[i]
    end = checked_flow(segment.curve, last_stage(segments, i), i)
    if lowest_entry(end) > figures.round_down(ceiling) {
      // The figures aren't to blame for a drop that's too far for any table.
      blamed = if lowest_entry(end) > ceiling { Figures.all } else { figures }
      fail Refusal { segment: lowest_segment, reason: :drops(end, lowest_start, blamed) }
    }

    ceilings[i] = figures.round_down(ceiling)
    start = checked_flow(segment.curve, segment.from, i)
    if highest_entry(start) < ceiling {
      (lowest_start, lowest_segment, ceiling) = (start, i, highest_entry(start))
    }
  }

  ceilings
}

fn checked_flow(law: Curve, stage: Stage, segment: Size) -> Flow {
  Flow.of(law.flow(stage)) else fail Refusal { segment, reason: :too_much_flow }
}
