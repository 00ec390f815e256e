import ./checked_network { CheckedNetwork }
import ./fixtures { line }
import ./rating { Rating, Station }

test "the batches have every station's table, in order, however they're cut" (
  ranges: List<u8>,
  usual: u16,
  most: u16,
) {
  var stations = List<Station>(), expected = Page()
  for i, range in ranges.first_items(20) {
    rating = Rating([line(-5, Int(range), 100.0, F64(i + 1))])
    expected.add_table("s{i}", discharge_table.compile(rating, :direct))
    stations.push(Station { name: "s{i}", rating })
  }

  limits = BatchBytes { usual: usual % 5000, most: usual % 5000 + most % 2000 }
  batches = Batches(CheckedNetwork.of(stations), :direct, limits)
  var page = Page(), written = List<u8>(), sent = Sent()
  for number in 0..batches.count() {
    batches.prepare(number, edit page)
    batches.write(number, edit page, edit sent, text => written.extend(text))
  }

  expect written == expected.text()
}

test "small stations share a batch, and one that's too large has its own" {
  stations = [10, 10, 10, 60, 10, 500, 10].map(entries => Station {
    name: "a",
    rating: Rating([line(1, entries, 1.0, 1.0)]),
  })

  batches = Batches(CheckedNetwork.of(stations), :direct, BatchBytes { usual: 300, most: 1000 })
  expect batches.bounds == [0, 2, 3, 4, 5, 6, 7]
  expect List.filled_by(6, n => batches.is_too_large(n))
    == [false, false, false, false, true, false]
}
