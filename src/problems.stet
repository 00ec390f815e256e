// What can be wrong with a file of ratings, and the words for a rating that's refused.
import ./cells { Metres }
import ./rating { Refusal, Segment }

pub data Problem { line: Int, message: Text }
pub data Invalid { problems: List<Problem> }

// A fault in one row. The code that catches it knows the line.
pub data BadRow { message: Text }

pub fn explain(refusal: Refusal, segments: [Segment]) -> Text {
  start = Metres.units(segments[refusal.segment].from)
  match refusal.reason {
    :not_joined(previous_end) => "this segment starts at {start} m, but the one before it ends at {Metres.units(previous_end)} m"
    :too_much_flow => "this segment's discharge goes over 4000000 m3/s"
    :drops(from, to, figures) => {
      kind = if figures is :three { "a table of three figures" } else { "a table" }
      "discharge drops from {from.to_fixed(1)} L/s to {to.to_fixed(1)} L/s at {start} m, "
        + "which is too far for {kind} that never decreases"
    }
  }
}
