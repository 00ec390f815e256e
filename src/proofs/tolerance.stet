// Why levelling a table keeps it within the tolerance.
part of discharge_table

// An entry is never below both its own power and its ceiling, and neither of those is too low. It's
// never above all of the powers so far in its segment and the ceiling before that, and none of
// those is too high.
proof fn levelling_keeps_tolerance(entries: [u32], rating: Rating, method: Method) {
  require has_accurate_powers(rating, method)
  require every i in 0..rating.segments.size { has_segment(entries, rating, method, i) }
  require every i in 0..rating.segments.size { starts_under_ceiling(entries, rating, i) }

  claim follows_curves(rating.segments, entries, 1.0)

  prove every i, segment in rating.segments {
    every stage in segment.from..=segment.to {
      if covers(rating.segments, i, stage) {
        entries.get(stage - rating.segments[0].from) is some(entry)
          and is_within(entry, segment.curve.flow(stage), 1.0)
      }
    }
  } by {
    if covers(rating.segments, i, stage) {
      entry_keeps_tolerance(entries, rating, method, i, stage)
    }
  }
}

proof fn entry_keeps_tolerance(
  entries: [u32],
  rating: Rating,
  method: Method,
  index: Size,
  stage: Stage,
) {
  require covers(rating.segments, index, stage)
  require is_accurate(rating.segments[index], unlevelled(rating, method, index))
  require has_segment(entries, rating, method, index)
  require starts_under_ceiling(entries, rating, index)

  claim entries.get(stage - rating.segments[0].from) is some(entry)
    and is_within(entry, rating.segments[index].curve.flow(stage), 1.0)

  segment = rating.segments[index]
  own = unlevelled(rating, method, index)
  start = segment.from - rating.segments[0].from
  at = stage - rating.segments[0].from
  flow = segment.curve.flow(stage)
  (first, last) = (start_flow(rating.segments, index), end_flow(rating.segments, index))
  prove is_no_more(first, flow) and is_no_more(flow, last) and is_no_more(flow, flow)
  prove 0.0 <= first <= max_flow and 0.0 <= last <= max_flow
  stays_in_range(flow, last)

  // The entry is at least its own power, or else the lowest entry for the segment's end.
  prove is_within(own[at - start], flow, used_share)
  prove lowest_entry(last) <= rating.ceilings[index]
  if own[at - start] <= entries[at] {
    suits_a_lower_flow(own[at - start], flow, entries[at], flow)
  } else {
    suits_a_lower_flow(lowest_entry(last), last, entries[at], flow)
  }

  // It's at most the power at some stage so far, or else the highest entry for the segment's start.
  prove start == 0 or entries[start - 1] <= highest_entry(first)
  prove every k in start..at + 1 {
    entries[k] <= highest_entry(first) or any j in start..k + 1 { entries[k] <= own[j - start] }
  }

  if entries[at] <= highest_entry(first) {
    suits_a_higher_flow(highest_entry(first), first, entries[at], flow)
  } else {
    prove every j in start..at + 1 {
      if entries[at] <= own[j - start] { F64(entries[at]) - flow <= tolerance(flow) }
    } by {
      earlier = segment.curve.flow(segment.from + j - start)
      prove is_no_more(earlier, flow) and is_no_more(earlier, last)
      prove is_within(own[j - start], earlier, used_share)
      stays_in_range(earlier, last)
      suits_a_higher_flow(own[j - start], earlier, entries[at], flow)
    }
  }
}

spec fn starts_under_ceiling(entries: [u32], rating: Rating, index: Int) -> Bool {
  require 0 <= index < rating.segments.size

  start = rating.segments[index].from - rating.segments[0].from
  index == 0 or (0 < start <= entries.size and entries[start - 1] <= rating.ceilings[index - 1])
}

proof fn stays_in_range(flow: F64, last: Flow) {
  require is_no_more(flow, last)

  claim 0.0 <= flow <= 5e9
}

proof fn suits_a_lower_flow(entry: u32, flow: F64, higher_entry: u32, lower_flow: F64) {
  require 0.0 <= flow <= 5e9, is_no_more(lower_flow, flow), entry <= higher_entry
  require flow - F64(entry) <= tolerance(flow) * used_share

  claim lower_flow - F64(higher_entry) <= tolerance(lower_flow)
}

proof fn suits_a_higher_flow(entry: u32, flow: F64, lower_entry: u32, higher_flow: F64) {
  require 0.0 <= higher_flow <= 5e9, is_no_more(flow, higher_flow), lower_entry <= entry
  require F64(entry) - flow <= tolerance(flow) * used_share

  claim F64(lower_entry) - higher_flow <= tolerance(higher_flow)
}
