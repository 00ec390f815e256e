// The spec's rules, written out slowly, with none of the compilers' code.
import ./figures { Figures }
import ./rating { Segment }

// Returns the curve's discharge in litres per second, for each millimetre of the rated range.
pub fn true_flows(segments: [Segment]) -> List<F64> {
  (bottom, top) = (segments[0].from, segments[segments.size - 1].to)
  List.filled_by(top - bottom + 1, i => {
    stage = bottom + i
    segment = segments.last_where(each => each.from <= stage) else panic("the stage is rated")
    metres = F64(stage * 1_000_000 - segment.curve.offset) / 1e9
    if metres <= 0.0 { return 0.0 }
    1000.0 * segment.curve.coefficient * (segment.curve.exponent * metres.ln()).exp()
  })
}

fn tolerance(flow: F64) -> F64 {
  if flow < 200.0 { 1.0 } else { flow / 200.0 }
}

// Returns what the third figure of a number counts, or 1 if it's under 1,000.
pub fn third_figure(number: F64) -> F64 {
  var unit = 1.0
  while number >= 1000.0 * unit { unit *= 10.0 }
  unit
}

pub fn expect_rules(segments: [Segment], entries: [u32], figures: Figures = :all) {
  flows = true_flows(segments)
  expect entries.size == flows.size
  for i, entry in entries {
    expect (F64(entry) - flows[i]).abs() <= tolerance(flows[i])
    expect i == 0 or entries[i - 1] <= entry
    expect figures is :all or "{entry}".trim_chars("0").size <= 3
  }
}

// Returns the largest share of the tolerance that any entry uses.
pub fn worst_share(segments: [Segment], entries: [Int]) -> F64 {
  var worst = 0.0
  for i, flow in true_flows(segments) {
    worst = max(worst, (F64(entries[i]) - flow).abs() / tolerance(flow))
  }

  worst
}

// Tries to build the lowest table that keeps the rules, with a hair of the tolerance to spare.
pub fn has_table(segments: [Segment], figures: Figures = :all) -> Bool {
  var entry = 0.0
  for flow in true_flows(segments) {
    allowed = tolerance(flow) * 0.999_999
    entry = max(entry, (flow - allowed).ceil())
    if figures is :three {
      entry = (entry / third_figure(entry)).ceil() * third_figure(entry)
    }

    if flow > 4e9 or entry > flow + allowed { return false }
  }

  true
}

// A logger's file, as its layout is worded. The numbers needn't make sense.
pub fn file_bytes(name: [u8], bottom: Int, entries: [Int], starts: [Int]) -> List<u8> {
  numbers: List<Int> = [bottom, entries.size, starts.size, name.size] + entries + starts
  with_checksum(concat(["DTB1", numbers.flat_map(number => little_endian(number)), name]))
}

pub fn with_checksum(bytes: [u8]) -> List<u8> {
  var register: u32 = 0xffff_ffff
  for byte in bytes {
    register ^= u32(byte)
    for _ in 0..8 { register = (register >> 1) ^ ((register & 1) * 0xedb8_8320) }
  }

  concat([bytes, little_endian(~register)])
}

fn little_endian(number: Int) -> List<u8> { List.filled_by(4, i => u8((number >> (8 * i)) & 0xff)) }
