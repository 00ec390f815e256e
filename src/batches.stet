// Cuts a network into batches of stations, which cores can compile and list side by side.
import ./checked_network { CheckedNetwork }
import ./discharge_table { Method, Table }
import ./listing { Page }

// `usual` is about how much text a batch has, unless its one station has more. A station with over
// `most` is only compiled when its turn comes to be written, so that its text needn't be held.
pub data BatchBytes { usual: Size = 320 << 10, most: Size = 4 << 20 } where usual <= most

// Batch n has the stations in `bounds[n]..bounds[n + 1]`.
pub type Batches { network: CheckedNetwork, method: Method, limits: BatchBytes, bounds: List<Size> }

pub fn Batches.new(
  take network: CheckedNetwork,
  method: Method,
  limits: BatchBytes = BatchBytes {},
) -> Batches {
  var bounds: List<Size> = [0], bytes = 0
  for station in 0..network.packed.station_count() {
    more = text_bytes(network, station)
    if bytes > 0 and bytes + more > limits.usual {
      bounds.push(station)
      bytes = 0
    }

    bytes += more
  }

  if bytes > 0 { bounds.push(network.packed.station_count()) }
  Batches { network, method, limits, bounds }
}

pub fn Batches.count(self) -> Size { @bounds.size - 1 }

// Does as much of a batch's work as can be done before its turn, and leaves that on the page.
pub fn Batches.prepare(self, number: Size, edit page: Page) {
  page.clear()
  if @is_too_large(number) { return }
  for station in @bounds[number]..@bounds[number + 1] {
    page.add_table(@network.packed.name(station), @table(station))
  }
}

// Passes a batch's text to `add`, given the page that was prepared for it.
pub fn Batches.write<E>(self, number: Size, edit page: Page, add: fn([u8]) fails E) {
  if @is_too_large(number) {
    page.write_table(@network.packed.name(@bounds[number]), @table(@bounds[number]), add)
  } else {
    add(page.text())
  }
}

fn Batches.is_too_large(self, number: Size) -> Bool {
  text_bytes(@network, @bounds[number]) > @limits.most
}

fn Batches.table(self, station: Size) -> Table {
  discharge_table.compile(@network.rating(station), @method)
}

fn text_bytes(network: CheckedNetwork, station: Size) -> Int {
  network.packed.entry_count(station) * listing.typical_row_bytes(network.packed.name(station))
}
