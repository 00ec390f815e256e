// Segments for the tests to share.
import ./curve { Curve, Stage }
import ./rating { Segment }

// A straight line that gives `flow` litres per second at `from`, and gains `slope` a millimetre.
pub fn line(from: Stage, to: Stage, flow: F64, slope: F64) -> Segment {
  depth = (flow / slope * 1e6).round().to_int() else panic("the depth is a number")
  Segment {
    from,
    to,
    curve: Curve { coefficient: slope, offset: from * 1_000_000 - depth, exponent: 1.0 },
  }
}
