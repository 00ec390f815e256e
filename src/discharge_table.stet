// Compiles a rating into a table.
import masks
import ./curve { Stage }
import ./direct
import ./incremental
import ./rating { Rating, last_stage }

pub type Method = direct | incremental

pub type Table {
  pub readonly bottom: Stage,
  // `entries[i]` is the discharge in litres per second at the stage `bottom + i`.
  pub readonly entries: List<u32>,
  // For each segment, the position of its first entry.
  pub readonly starts: List<Size>,
}
  // A higher stage never reads a lower discharge.
  claim @entries.is_sorted()

pub fn compile(rating: Rating, method: Method) -> Table {
  // There's one entry for each millimetre of the rated range.
  claim result.bottom == rating.segments[0].from
  claim result.bottom + result.entries.size - 1 == rating.segments[rating.segments.size - 1].to

  // Each segment is marked as starting at its breakpoint.
  claim result.starts.size == rating.segments.size
  claim every i, segment in rating.segments { result.bottom + result.starts[i] == segment.from }

  bottom = rating.bottom()
  var entries = List.filled(rating.top() - bottom + 1, u32(0)), starts = List<Size>()
  for i, segment in rating.segments {
    spec done = if i < rating.segments.size {
      rating.segments[i].from - bottom
    } else {
      entries.size
    }

    invariant every k in 1..done { entries[k - 1] <= entries[k] }

    // Ceilings only rise, so this keeps the next segment's floor under its ceiling.
    invariant i == 0 or entries[done - 1] <= rating.ceilings[i - 1]

    start = segment.from - bottom
    end = last_stage(rating.segments, i) - bottom + 1
    floor = if start == 0 { 0 } else { entries[start - 1] }
    match method {
      :direct => direct.fill(segment.curve, segment.from, edit entries[start..end])
      :incremental => incremental.fill(segment.curve, segment.from, edit entries[start..end])
    }

    level(edit entries[start..end], floor, rating.ceilings[i])
    starts.push(start)
  }

  Table { bottom, entries, starts }
}

// Raises each entry to `floor` and to the entries before it, and lowers it to `ceiling`. That keeps
// the table level where a curve drops at a breakpoint, or where a correction would make it dip.
fn level(edit entries: [u32], floor: u32, ceiling: u32) {
  require floor <= ceiling

  claim entries.is_sorted()
  claim every entry in entries { floor <= entry <= ceiling }

  // No entry is moved further than it has to be.
  claim every i, entry in entries {
    entry == min(max((old entries)[i], if i == 0 { floor } else { entries[i - 1] }), ceiling)
  }

  spec raw = entries
  if has_dip(entries) {
    for i in 1..entries.size { entries[i] = max(entries[i], entries[i - 1]) }
  }

  // Now they're sorted, so only the ends can be out of bounds.
  spec sorted = entries
  prove every k in 0..sorted.size {
    sorted[k] == if k > 0 { max(raw[k], sorted[k - 1]) } else { raw[k] }
  }

  for i in 0..entries.size {
    invariant every k in 0..entries.size {
      entries[k] == if k < i { max(sorted[k], floor) } else { sorted[k] }
    }

    if entries[i] >= floor { break }
    entries[i] = floor
  }

  for i in reverse 0..entries.size {
    if entries[i] <= ceiling { break }
    entries[i] = ceiling
  }
}

// Dips are rare, and looking for them is vectorized, while mending them isn't.
simd fn has_dip(entries: [u32]) -> Bool {
  claim result == not entries.is_sorted()

  if entries.size <= 16 { return not entries.is_sorted() }

  // The last sixteen may overlap the ones before them.
  for next in 1..entries.size by 16 {
    at = min(next, entries.size - 16)
    var here = [u32(0); 16], before = [u32(0); 16]
    for k in 0..16 {
      (here[k], before[k]) = (entries[at + k], entries[at + k - 1])
    }

    if masks.bitmask_x16(k => here[k] < before[k]) != 0 { return true }
  }

  false
}
