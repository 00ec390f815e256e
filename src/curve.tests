test "a curve gives litres per second from a stage in millimetres" {
  curve = Curve { coefficient: 2.0, offset: 500_000_000, exponent: 1.5 }
  expect curve.flow(1500) == 2000.0
  expect curve.flow(4500) == 16_000.0
  expect curve.flow(750) == 250.0
}

test "nothing flows at or below the offset, however small the exponent" {
  curve = Curve { coefficient: 500.0, offset: 300_000_000, exponent: 0.01 }
  expect curve.flow(each(-max_stage, 0, 299, 300)) == 0.0
  expect curve.flow(301) > 400_000.0
}

fn entry_range(flow: Flow) -> (u32, u32) { (lowest_entry(flow), highest_entry(flow)) }

test entry_range {
  0.0      => (0, 0)
  0.4      => (0, 1)
  100.5    => (100, 101)
  1001.0   => (996, 1006)
  max_flow => (3_980_000_001, 4_019_999_999)
}

test "the range has each entry that's within the tolerance, and no other" (thousandths: u32) {
  flow = F64(thousandths) / 1000.0 + 0.000_25
  tolerance = max(flow / 200.0, 1.0)
  (low, high) = entry_range(flow)
  expect flow - F64(low) <= tolerance and F64(high) - flow <= tolerance
  expect low == 0 or flow - F64(low - 1) > tolerance * 0.999_999
  expect F64(high + 1) - flow > tolerance * 0.999_999
}

test "a flow is rounded to the nearest litre" (litres: u32) {
  expect nearest_entry(F64(litres)) == litres
  expect nearest_entry(F64(litres) + 0.49) == litres
  expect litres == 0 or nearest_entry(F64(litres) - 0.49) == litres
}
