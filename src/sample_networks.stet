// Makes up networks of realistic stations. A kind of network is the same on every run.
import random { Rng }
import ./curve { Curve, Stage, nanometres_per_millimetre }
import ./rating { Rating, Segment, Station }

// A station's range, in millimetres, and its first coefficient are from half to twice these.
pub table Kind | title: Str       | range: Int | coefficient: F64 | max_segments: Int {
  upland       | "upland streams" | 1200       | 3.0              | 3
  lowland      | "lowland rivers" | 4000       | 20.0             | 4
  large        | "large rivers"   | 10_000     | 100.0            | 5
}

pub fn stations(kind: Kind, count: Size) -> List<Station> {
  var rng = random.new(Int(kind))
  List.filled_by(count, i => {
    rating = Rating(segments(kind, edit rng)) catch e { panic("a sample was refused: {e.reason}") }
    Station { name: "{kind.name}-{(i + 1).zero_pad(3)}", rating }
  })
}

fn segments(kind: Kind, edit rng: Rng) -> List<Segment> {
  count = rng.between(kind.max_segments - 2, kind.max_segments)
  range = rng.between(kind.range / 2, kind.range * 2)
  bed = rng.between(-200, 800)

  var made = List<Segment>(), from = bed + rng.between(0, range / 50)
  for number in 1..=count {
    // Low flows are gauged in more detail, so segments lengthen as the stage rises.
    to = bed + range * number * number / (count * count)

    // A notch or a riffle controls the lowest flows, and its curve is steeper than a channel's.
    exponent = (1.4 + rng.float() * if number == 1 { 1.3 } else { 0.6 }).round_to(3)
    curve = if made.last() is some(below) {
      offset = bed + rng.between(0, (from - bed) / 2)
      meeting(below.curve, from, offset * nanometres_per_millimetre, exponent)
    } else {
      coefficient = kind.coefficient * (0.5 + 1.5 * rng.float())
      Curve {
        coefficient: published(coefficient),
        offset: bed * nanometres_per_millimetre,
        exponent,
      }
    }

    made.push(Segment { from, to, curve })
    from = to
  }

  made
}

// Returns the curve with this offset and exponent that meets `below` at the breakpoint.
fn meeting(below: Curve, breakpoint: Stage, offset: curve.Offset, exponent: F64) -> Curve {
  unit = Curve { coefficient: 1.0, offset, exponent }
  Curve { ..unit, coefficient: published(below.flow(breakpoint) / unit.flow(breakpoint)) }
}

// Rounds as a published rating does, which leaves a small step up or down at each breakpoint.
fn published(coefficient: F64) -> F64 { coefficient.round_to(3) }
