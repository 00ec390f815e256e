import system { FakeStdout }
import ./batches { BatchBytes }
import ./checked_network { CheckedNetwork }
import ./fixtures { line }
import ./rating { Rating, Station }

test "the batches are printed in order, however the cores take turns" {
  var stations = List<Station>(), expected: Text = listing.header
  for i in 1..=12 {
    top = if i == 7 { 9 } else { 1 }
    stations.push(Station { name: "s{i}", rating: Rating([line(0, top, 0.0, F64(i))]) })
    for stage in 0..=top {
      expected.add("s{i},{stage},{i * stage},{if stage == 0 { "1" } else { "" }}\n")
    }
  }

  batches = Batches(CheckedNetwork.of(stations), :direct, BatchBytes { usual: 1, most: 100 })
  simulate(() => {
    with Stdout = FakeStdout.new() {
      print_on_cores(batches, 3) catch io.Error(_) {
        // The simulation made standard output fail. That has to stop every core, with no gap left.
        expect expected.bytes.starts_with(Stdout.out)
        return
      }

      expect Stdout.out.utf8_lossy() == expected
    }
  })
}
