import random
import ./fixtures { curve_through }

// Works out each entry by itself, with none of this module's code.
fn expect_nearest_litres(curve: Curve, first: Stage, size: Size) {
  var entries = List.filled(size, u32(7))
  fill(curve, first, edit entries)
  for i, entry in entries { expect entry == nearest_entry(curve.flow(first + i)) }
}

test "the largest flows get their nearest litre, from a dry bed up" {
  exponent = each(1e-300, 0.01, 0.5, 1.0, 1.4, 2.7, 7.3, 16.0, 16.001, 60.0)
  offset = each(0, 1, -1, 123_456, 999_999)
  expect_nearest_litres(curve_through(479, 3.9e9, offset, exponent), -20, 500)
}

test "any curve gets its nearest litres, at any depth" (seed: Int) {
  var rng = random.new(seed)
  depth = rng.between(0, (10).pow(rng.between(1, 7))) * 1_000_000
  offset = -depth - if rng.chance(0.5) { rng.below(1_000_000) } else { 0 }
  size = rng.between(1, 200)
  flow = 3.9e9 / (10.0).pow(rng.float() * 4.0)
  expect_nearest_litres(curve_through(size, flow, offset, 0.01 + 16.0 * rng.float()), 0, size)
}

test "a depth may pass the end of the table of logarithms" {
  last = depth_logs.size + each(-2..3)
  expect_nearest_litres(curve_through(last, 3e9, each(0, 400_000), 2.2), last - 99, 100)
}

test "a flow that's within a hair of half a litre is rounded as the full power is" {
  flow = each(0.5, 1001.5, 2_000_000.5, 3e9 + 0.5) * (1.0 + each(-1e-13, -3e-16, 0.0, 3e-16, 1e-13))
  expect_nearest_litres(curve_through(1010, flow, each(0, 7), each(1.5, 2.31, 15.0)), 1000, 20)
}

test "a straight line that's always at half a litre goes to the even one" {
  var entries = List.filled(20, u32(0))
  fill(Curve { coefficient: 0.5, offset: 0, exponent: 1.0 }, 0, edit entries)
  expect entries[..8] == [0, 0, 1, 2, 2, 2, 3, 4]
}

test "a quick power is within its error" (seed: Int) {
  var rng = random.new(seed)
  whole = rng.between(0, (10).pow(rng.between(0, 7)))
  part = F64(rng.between(Int(whole == 0), each(1, 999_999))) / 1e6
  exponent = max_quick_exponent * each(rng.float(), 1.0)
  for k, log in find_logs(whole, part) {
    power = ((F64(whole + k) + part) / 1000.0).pow(exponent)
    expect (raise(log, exponent * log2_e, exp2_terms, 0.0) / power - 1.0).abs() < 0.7 * quick_error
  }
}
