// Cuts a network into batches of stations, which cores can compile and list side by side.
import ./discharge_table { Method, Table }
import ./listing { Page }
import ./packed_network { PackedNetwork }

// `usual` is about how much text a batch has, unless its one station has more. A station with over
// `most` is only compiled when its turn comes to be written, so that its text needn't be held.
pub data BatchBytes { usual: Size = 384 << 10, most: Size = 4 << 20 }

// The stations in `first..end`.
data Batch { first: Size, end: Size, is_too_large: Bool }

pub type Batches { network: PackedNetwork, method: Method, list: List<Batch> }

pub fn Batches.new(
  take network: PackedNetwork,
  method: Method,
  limits: BatchBytes = BatchBytes {},
) -> Batches {
  var list = List<Batch>(), first: Size = 0
  while first < network.station_count() {
    var end = first + 1, bytes = text_bytes(network, first)
    is_too_large = bytes > limits.most
    while not is_too_large and end < network.station_count() {
      bytes += text_bytes(network, end)
      if bytes > limits.usual { break }
      end += 1
    }

    list.push(Batch { first, end, is_too_large })
    first = end
  }

  Batches { network, method, list }
}

pub fn Batches.count(self) -> Size { @list.size }

// Does as much of a batch's work as can be done before its turn, and leaves that on the page.
pub fn Batches.prepare(self, number: Size, edit page: Page) {
  batch = @list[number]
  page.clear()
  if batch.is_too_large { return }
  for station in batch.first..batch.end { page.add_table(@network.name(station), @table(station)) }
}

// Passes a batch's text to `add`, given the page that was prepared for it.
pub fn Batches.write<E>(self, number: Size, edit page: Page, add: fn([u8]) fails E) {
  batch = @list[number]
  if batch.is_too_large {
    page.write_table(@network.name(batch.first), @table(batch.first), add)
  } else {
    add(page.text())
  }
}

fn Batches.table(self, station: Size) -> Table {
  discharge_table.compile(@network.rating(station), @method)
}

fn text_bytes(network: PackedNetwork, station: Size) -> Int {
  network.entry_count(station) * listing.typical_row_bytes(network.name(station))
}
