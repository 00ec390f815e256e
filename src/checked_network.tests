import ./fixtures { line }

test "a rating that's refused is found wherever it is" {
  count = 2 * ratings_per_check + 1
  refused = each(0, ratings_per_check - 1, ratings_per_check, count - 1, count)
  var packed = PackedNetwork()
  for station in 0..count {
    packed.add_station("s{station}")
    packed.add_segment(line(0, 10, 100.0, 1.0))
    packed.add_segment(line(10, 20, if station == refused { 50.0 } else { 110.0 }, 1.0))
  }

  expect check_ratings(packed) == (refused == count)
}

test "a station without a segment is refused" {
  var packed = PackedNetwork()
  packed.add_station("dry")
  expect not check_ratings(packed)
}
