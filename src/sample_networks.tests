import ./discharge_table { Method }
import ./model

test "both compilers keep the rules on realistic stations" {
  for station in stations(each(Kind.all), 3) {
    for method in Method.all {
      table = discharge_table.compile(station.rating, method)
      model.expect_rules(station.rating.segments, table.entries)
    }
  }
}

test "a large network's stations are all rated, with a river's flows" {
  for station in stations(each(Kind.all), 2000) {
    last = station.rating.segments[station.rating.segments.size - 1]
    expect 100.0 < last.curve.flow(last.to) < 2e9
  }
}
