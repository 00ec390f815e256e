// The curves here reach the largest flow, so that rounding can't hide any drift.
import ./curve { max_flow }
import ./fixtures { curve_through }

// Expects the two compilers to differ by no more than the drift and their rounding.
fn expect_near_direct(curve: Curve, first: Stage, size: Size) {
  var exact = List.filled(size, u32(0)), advanced = List.filled(size, u32(0))
  direct.fill(curve, first, edit exact)
  fill(curve, first, edit advanced)
  for i in 0..size {
    expect (F64(advanced[i]) - F64(exact[i])).abs() <= 1.0 + F64(exact[i]) / 10_000.0
  }
}

test "the drift stays within its bound, from a dry bed up" {
  exponent = each(1e-300, 0.01, 0.5, 1.0, 1.5, 2.0, 2.000_001, 2.5, 3.0, 3.5, 4.0, 7.3, 60.0)
  expect_near_direct(curve_through(2979, max_flow, each(0, 123_456), exponent), -20, 3000)
}

test "the drift stays within its bound for any exponent, depth and length" (
  thousandths: u16,
  depth: u16,
  size: u8,
) {
  exponent = F64(Int(thousandths) % 20_000 + 1) / 1000.0
  law = curve_through(size, max_flow, -Int(depth) * 100_000 - 1, exponent)
  expect_near_direct(law, 0, Int(size) + 1)
}

test "a whole power comes out exactly" {
  var entries = List.filled(1001, u32(0))
  fill(Curve { coefficient: 1e6, offset: 0, exponent: 3.0 }, 0, edit entries)
  for i, entry in entries { expect entry == i * i * i }
}

test "an exponent that overflows the series is raised directly" {
  expect_near_direct(Curve { coefficient: 7.0, offset: 0, exponent: 1e300 }, -10, 1011)
}

// Takes one run at a time.
fn plain_fill(curve: Curve, first: Stage, edit entries: [u32]) {
  b = curve.exponent
  choose_2 = b * (b - 1.0) / 2.0
  choose_3 = choose_2 * (b - 2.0) / 3.0
  choose_4 = choose_3 * (b - 3.0) / 4.0

  reach = min((max_drift / choose_4.abs()).sqrt().sqrt(), 1.0)

  var at: Size = 0
  while at < entries.size {
    depth = curve.depth(first + at) / F64(nanometres_per_millimetre)
    steps = (depth * reach / F64(lanes)).to_int() else panic("a depth is at most 20 km")
    end = min(at + max(steps, 1) * lanes, entries.size)
    if steps < 1 {
      direct.plain_fill(curve, first + at, edit entries[at..end])
    } else {
      flow = curve.flow(first + at)
      per_mm = 1.0 / depth
      cubic = Cubic {
        constant: flow,
        linear: flow * (b * per_mm),
        square: flow * (choose_2 * per_mm * per_mm),
        cube: flow * (choose_3 * per_mm * per_mm * per_mm),
      }

      advance(cubic, edit entries[at..end])
    }

    at = end
  }
}

test "the entries are the same as when runs are taken one at a time" (
  thousandths: u16,
  depth: i16,
  size: u16,
) {
  exponent = F64(Int(thousandths) % 8000 + 1) / 1000.0
  count = Int(size) % 2000
  law = curve_through(4000, max_flow, -Int(depth) * each(1000, 100_000), exponent)
  var entries = List.filled(count, u32(0)), expected = List.filled(count, u32(0))
  fill(law, 0, edit entries)
  plain_fill(law, 0, edit expected)
  expect entries == expected
}
