import ./fixtures { line }
import ./rating { Rating }
import ./sample_networks

fn timed(job: Job, method: Method, nanoseconds: F64) -> Case {
  Case { name: case_name(job, method), samples_ns: List.filled(20, nanoseconds) }
}

test "the summary gives each time for the whole network" {
  report = Report {
    cases: [
      timed(:tables, :direct, 50_000.0),
      timed(:tables, :incremental, 5000.0),
      timed(:with_csv, :direct, 90_000.0),
      timed(:with_csv, :incremental, 45_000.0),
    ],
  }

  differences = Differences { entries: 1_000_000, differing: 125_000, largest: 0.000_09 }
  expect summary("north", 200, differences, report).lines() == [
    "north: 200 stations, 1,000,000 entries",
    "                       direct  incremental  speedup",
    "  tables alone      10.000 ms     1.000 ms  10.00x",
    "  tables as CSV     18.000 ms     9.000 ms  2.00x",
    "  12.5% of entries differ, by up to about 1 L/s + 0.009%",
    "  worth it: the incremental compiler saves 50% of the whole job",
  ]
}

test verdict {
  :faster(1.25)      => "worth it: the incremental compiler saves 20% of the whole job"
  :faster(1.06)      => "not worth it: the incremental compiler saves 6% of the whole job"
  :slower(0.5)       => "not worth it: the incremental compiler is slower"
  :inconclusive(1.5) => "unclear: the timings don't tell the two apart"
}

test "the compilers agree on a straight line, and drift apart on a river" {
  straight = Station { name: "a", rating: Rating([line(0, 500, 0.0, 3.0)]) }
  expect compare([straight, straight]) == Differences { entries: 1002 }

  river = compare(sample_networks.stations(:lowland, 1))
  expect 0 < river.differing < river.entries
  expect 0.0 < river.largest <= 0.0001
}
