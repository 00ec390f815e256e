// A station's segments, checked so that a table which keeps every rule exists for them.
import ./curve { Curve, Flow, Stage, highest_entry, lowest_entry }

// The curve applies from `from` up to, but not including, `to`. The last segment includes its `to`.
pub data Segment { from: Stage, to: Stage, curve: Curve } where from < to

pub type Rating {
  pub readonly segments: List<Segment>,
  // For each segment, the most that its entries may be. Anything more would push a later
  // segment's first entry out of tolerance, since the table can't come down again.
  pub readonly ceilings: List<u32>,
}
  claim @segments.size >= 1 and @ceilings.size == @segments.size
  claim every i in 1..@segments.size { @segments[i].from == @segments[i - 1].to }
  claim every i in 1..@ceilings.size { @ceilings[i - 1] <= @ceilings[i] }

// `segment` is the position of the segment that's at fault.
pub data Refusal { segment: Size, reason: Reason }

pub type Reason = not_joined(previous_end: Stage) | too_much_flow | drops(from: F64, to: F64)

pub fn Rating.new(segments: [Segment]) -> Rating {
  require segments.size >= 1

  claim if succeeds { identical(result.segments, segments) }

  for i in 1..segments.size {
    previous_end = segments[i - 1].to
    if segments[i].from != previous_end {
      fail Refusal { segment: i, reason: :not_joined(previous_end) }
    }
  }

  Rating { segments, ceilings: find_ceilings(segments) }
}

pub fn Rating.bottom(self) -> Stage { @segments[0].from }
pub fn Rating.top(self) -> Stage { @segments[@segments.size - 1].to }

// Returns the highest stage that takes its entry from this segment.
pub fn last_stage(segments: [Segment], index: Size) -> Stage {
  require index < segments.size

  if index == segments.size - 1 { segments[index].to } else { segments[index].to - 1 }
}

// A curve only rises, so a table can only be forced down where a segment starts. This looks at
// every later start and not just the next, because drops across short segments add up.
fn find_ceilings(segments: [Segment]) -> List<u32> {
  claim if succeeds { result.size == segments.size and result.is_sorted() }

  var ceilings = List.filled(segments.size, u32(0))
  var lowest_start: Flow = curve.max_flow, lowest_segment: Size = 0, ceiling = u32.max_value()
  for i in reverse 0..segments.size {
    invariant i == segments.size or ceiling <= ceilings[i]

    segment = segments[i]
    end = checked_flow(segment.curve, last_stage(segments, i), i)
    if lowest_entry(end) > ceiling {
      fail Refusal { segment: lowest_segment, reason: :drops(end, lowest_start) }
    }

    ceilings[i] = ceiling
    start = checked_flow(segment.curve, segment.from, i)
    if highest_entry(start) < ceiling {
      (lowest_start, lowest_segment, ceiling) = (start, i, highest_entry(start))
    }
  }

  ceilings
}

fn checked_flow(law: Curve, stage: Stage, segment: Size) -> Flow {
  Flow.of(law.flow(stage)) else fail Refusal { segment, reason: :too_much_flow }
}
