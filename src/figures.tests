import ./curve { nearest_entry }
import ./incremental { max_drift }

// Rounds an entry that a compiler has made of this flow.
fn in_three_figures(entry: u32, flow: F64) -> u32 {
  var entries = [entry]
  Figures.three.round(
    Curve { coefficient: flow / 1000.0, offset: 0, exponent: 1.0 },
    1000,
    edit entries,
  )
  entries[0]
}

test "a discharge is rounded to three figures, or else to the litre" {
  for (flow, entry) in [
    (67.2, 67),
    (998.1, 998),
    (999.6, 1000),
    (1996.2, 2000),
    (9996.0, 10_000),
    (34_512.0, 34_500),
    (1_234_567.0, 1_230_000),
    (3_999_999_999.0, 4_000_000_000),
  ] {
    expect in_three_figures(nearest_entry(flow), flow) == entry
  }
}

test "neither the nearest litre nor a drift takes a discharge across halfway" {
  unit = (10).pow(each(1..=7))
  drift = each(-max_drift, 0.0, max_drift)
  for digits in 100..min(1000, 4_000_000_000 / unit) {
    halfway = F64(digits * unit + unit / 2)
    for gap in [0.01, 0.4, 0.6, halfway * max_drift * 0.99, halfway * max_drift + 0.6] {
      (low, high) = (halfway - gap, halfway + gap)
      expect in_three_figures(nearest_entry(low * (1.0 + drift)), low) == digits * unit
      expect in_three_figures(nearest_entry(high * (1.0 + drift)), high) == (digits + 1) * unit
    }
  }
}

test "a limit is rounded down to three figures" (limit: u32) {
  digits = "{limit}"
  expect "{Figures.three.round_down(limit)}" == digits.first_bytes(3).pad_end(digits.size, '0')
  expect Figures.all.round_down(limit) == limit
}
