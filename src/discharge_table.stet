// Compiles a rating into a table.
part proofs/tolerance

import masks
import ./curve {
  Flow, Stage, highest_entry, is_no_more, is_within, lowest_entry, max_flow, max_stage, tolerance,
  used_share,
}
import ./direct
import ./figures { is_within_drift, is_rounded }
import ./incremental
import ./rating { Rating, Segment, covers, end_flow, follows_curves, last_stage, start_flow }

pub type Method = direct | incremental

pub type Table {
  pub readonly bottom: Stage,
  // `entries[i]` is the discharge in litres per second at the stage `bottom + i`.
  pub readonly entries: List<u32>,
  // For each segment, the position of its first entry.
  pub readonly starts: List<Size>,
}
  // A higher stage never reads a lower discharge.
  claim @entries.is_sorted()
  claim @bottom + @entries.size - 1 <= max_stage and @starts.size <= @entries.size
  claim @starts.first() == 0 and @starts[@starts.size - 1] < @entries.size - 1
  claim every j in 0..@starts.size {
    every i in 0..j { @starts[i] < @starts[j] }
  }

// Returns none unless some rating's table could have these stages, and the entries never decrease.
pub fn Table.of(bottom: Stage, take entries: List<u32>, starts: [Int]) -> Table? {
  claim (result is not none) == is_possible_table(bottom, old entries, starts)
  claim if result is some(table) {
    table.bottom == bottom
      and table.entries == old entries
      and table.starts.size == starts.size
      and every i, start in starts { table.starts[i] == start }
  }

  if not is_possible_table(bottom, entries, starts) { return none }
  Table { bottom, entries, starts: starts.map(start => Size(start)) }
}

// The segments have to start at the first entry, rise, and stay below the last.
fn is_possible_table(bottom: Stage, entries: [u32], starts: [Int]) -> Bool {
  entries.is_sorted()
    and bottom + entries.size - 1 <= max_stage
    and starts.first() == 0
    and starts[starts.size - 1] < entries.size - 1
    and every i in 1..starts.size { starts[i - 1] < starts[i] }
}

pub fn compile(rating: Rating, method: Method) -> Table {
  // An accepted rating always gets a table.
  claim never panics
  claim terminates

  // There's one entry for each millimetre of the rated range.
  claim result.bottom == rating.segments[0].from
  claim result.bottom + result.entries.size - 1 == rating.segments[rating.segments.size - 1].to

  // Each segment is marked as starting at its breakpoint.
  claim result.starts.size == rating.segments.size
  claim every i, segment in rating.segments { result.bottom + result.starts[i] == segment.from }

  // From its breakpoint on, and no sooner, a segment's entries come from its own curve. They're
  // only moved to stay level with the entry before, or under the ceiling.
  claim every i in 0..rating.segments.size { has_segment(result.entries, rating, method, i) }

  // No entry has more figures than were asked for, even where the table is levelled.
  claim every entry in result.entries { rating.figures.allow(entry) }

  // If the powers are accurate, every entry is within the tolerance of its own segment's curve,
  // even where the table is levelled across a drop.
  claim if has_accurate_powers(rating, method) {
    follows_curves(rating.segments, result.entries, 1.0)
  }

  bottom = rating.bottom()
  var entries = List.filled(rating.top() - bottom + 1, u32(0)), starts = List<Size>()
  for i, segment in rating.segments {
    spec done = if i < rating.segments.size {
      rating.segments[i].from - bottom
    } else {
      entries.size
    }

    invariant starts.size <= done
    invariant every k in 1..done { entries[k - 1] <= entries[k] }

    // Ceilings only rise, so this keeps the next segment's floor under its ceiling.
    invariant i == 0 or entries[done - 1] <= rating.ceilings[i - 1]
    invariant every k in done..entries.size { entries[k] == 0 }
    invariant every k in 0..i { last_stage(rating.segments, k) - bottom < done }

    // Levelling only copies a rounded entry or a ceiling, so it adds no figures.
    invariant every k in 0..done { rating.figures.allow(entries[k]) }

    // Filling in this segment leaves the ones below it as they were.
    invariant every k in 0..i { has_segment(entries, rating, method, k) }

    start = segment.from - bottom
    end = last_stage(rating.segments, i) - bottom + 1
    floor = if start == 0 { 0 } else { entries[start - 1] }
    prove entries[start..end] == List.filled(end - start, u32(0))
    fill(segment, method, edit entries[start..end])
    prove entries[start..end] == powers(rating, method, i)
    rating.figures.round(segment.curve, segment.from, edit entries[start..end])
    prove entries[start..end] == unlevelled(rating, method, i)
    level(edit entries[start..end], floor, rating.ceilings[i])
    starts.push(start)
  }

  proof if has_accurate_powers(rating, method) {
    levelling_keeps_tolerance(entries, rating, method)
  }

  Table { bottom, entries, starts }
}

inline fn fill(segment: Segment, method: Method, edit entries: [u32]) {
  match method {
    :direct => direct.fill(segment.curve, segment.from, edit entries)
    :incremental => incremental.fill(segment.curve, segment.from, edit entries)
  }
}

// Returns what a compiler makes of one segment by itself. Only claims and tests need this.
fn powers(rating: Rating, method: Method, index: Size) -> List<u32> {
  require index < rating.segments.size

  claim result.size == last_stage(rating.segments, index) - rating.segments[index].from + 1

  segment = rating.segments[index]
  var entries = List.filled(last_stage(rating.segments, index) - segment.from + 1, u32(0))
  fill(segment, method, edit entries)
  entries
}

// Returns those powers, rounded to the rating's figures. Only claims and tests need this too.
fn unlevelled(rating: Rating, method: Method, index: Size) -> List<u32> {
  require index < rating.segments.size

  spec own = powers(rating, method, index)
  claim result.size == own.size
  claim if rating.figures is :all {
    result == own
  } else {
    every i, entry in result {
      is_rounded(entry, own[i], rating.segments[index].curve.flow(rating.segments[index].from + i))
    }
  }

  var entries = powers(rating, method, index)
  rating.figures.round(rating.segments[index].curve, rating.segments[index].from, edit entries)
  entries
}

spec fn has_segment(entries: [u32], rating: Rating, method: Method, index: Int) -> Bool {
  require 0 <= index < rating.segments.size

  start = rating.segments[index].from - rating.segments[0].from
  own = unlevelled(rating, method, index)
  0 <= start and start + own.size <= entries.size and every at in start..start + own.size {
    entries[at] == min(
      max(own[at - start], if at == 0 { 0 } else { entries[at - 1] }),
      rating.ceilings[index],
    )
  }
}

// What the proofs take on trust, since it turns on the accuracy of `pow`. Each curve rises, and
// its powers are within the tolerance. Any that are to be rounded are closer still.
pub spec fn has_accurate_powers(rating: Rating, method: Method) -> Bool {
  every i in 0..rating.segments.size {
    is_accurate(rating.segments[i], powers(rating, method, i))
      and (rating.figures is :all
        or are_within_drift(rating.segments[i], powers(rating, method, i)))
  }
}

spec fn are_within_drift(segment: Segment, entries: [u32]) -> Bool {
  segment.from + entries.size - 1 <= segment.to and every i, entry in entries {
    entry < 1000 or is_within_drift(entry, segment.curve.flow(segment.from + i))
  }
}

spec fn is_accurate(segment: Segment, entries: [u32]) -> Bool {
  last = segment.from + entries.size - 1
  segment.from <= last <= segment.to
    and segment.curve.rises(segment.from, last)
    and every stage in segment.from..=last {
      is_within(entries[stage - segment.from], segment.curve.flow(stage), used_share)
    }
}

// Raises each entry to `floor` and to the entries before it, and lowers it to `ceiling`. That keeps
// the table level where a curve drops at a breakpoint, or where a correction would make it dip.
fn level(edit entries: [u32], floor: u32, ceiling: u32) {
  require floor <= ceiling

  claim entries.is_sorted()
  claim every entry in entries { floor <= entry <= ceiling }

  // No entry is moved further than it has to be.
  claim every i, entry in entries {
    entry == min(max((old entries)[i], if i == 0 { floor } else { entries[i - 1] }), ceiling)
  }

  spec raw = entries
  if has_dip(entries) {
    for i in 1..entries.size { entries[i] = max(entries[i], entries[i - 1]) }
  }

  // Now they're sorted, so only the ends can be out of bounds.
  spec sorted = entries
  prove every k in 0..sorted.size {
    sorted[k] == if k > 0 { max(raw[k], sorted[k - 1]) } else { raw[k] }
  }

  for i in 0..entries.size {
    invariant every k in 0..entries.size {
      entries[k] == if k < i { max(sorted[k], floor) } else { sorted[k] }
    }

    if entries[i] >= floor { break }
    entries[i] = floor
  }

  for i in reverse 0..entries.size {
    if entries[i] <= ceiling { break }
    entries[i] = ceiling
  }
}

// Dips are rare, and looking for them is vectorized, while mending them isn't.
simd fn has_dip(entries: [u32]) -> Bool {
  claim result == not entries.is_sorted()

  if entries.size <= 16 { return not entries.is_sorted() }

  // The last sixteen may overlap the ones before them.
  for next in 1..entries.size by 16 {
    at = min(next, entries.size - 16)
    var here = [u32(0); 16], before = [u32(0); 16]
    for k in 0..16 {
      (here[k], before[k]) = (entries[at + k], entries[at + k - 1])
    }

    if masks.bitmask_x16(k => here[k] < before[k]) != 0 { return true }
  }

  false
}
