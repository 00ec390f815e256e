// Cuts a network into batches of stations, which cores can compile and list side by side.
import ./checked_network { CheckedNetwork }
import ./discharge_table { Method, Table }
import ./listing { Page, Sent, table_text }

// `usual` is about how much text a batch has, unless its one station has more. A station with over
// `most` is only compiled when its turn comes to be written, so that its text needn't be held.
pub data BatchBytes { usual: Size = 320 << 10, most: Size = 4 << 20 } where usual <= most

// Batch n has the stations in `bounds[n]..bounds[n + 1]`.
pub type Batches {
  pub readonly network: CheckedNetwork,
  pub readonly method: Method,
  limits: BatchBytes,
  bounds: List<Size>,
}
  // Every station is in exactly one batch.
  claim @bounds.first() == 0 and @bounds.last() == @network.packed.station_count()
  claim every i in 1..@bounds.size {
    @bounds[i - 1] < @bounds[i] <= @network.packed.station_count()
  }
  // A station that's too large has a batch to itself.
  claim every i in 1..@bounds.size {
    if text_bytes(@network, @bounds[i - 1]) > @limits.most { @bounds[i] == @bounds[i - 1] + 1 }
  }

pub fn Batches.new(
  take network: CheckedNetwork,
  method: Method,
  limits: BatchBytes = BatchBytes {},
) -> Batches {
  claim identical(result.network, network) and result.method == method

  var bounds: List<Size> = [0], bytes = 0
  for station in 0..network.packed.station_count() {
    spec latest = bounds[bounds.size - 1]

    invariant if station == 0 {
      bytes == 0 and bounds.size == 1
    } else {
      latest < station and bytes >= text_bytes(network, latest) and bytes > 0
    }

    invariant station <= latest + 1 or bytes <= limits.usual

    more = text_bytes(network, station)
    if bytes > 0 and bytes + more > limits.usual {
      bounds.push(station)
      bytes = 0
    }

    bytes += more
  }

  if bytes > 0 { bounds.push(network.packed.station_count()) }
  Batches { network, method, limits, bounds }
}

pub fn Batches.count(self) -> Size { @bounds.size - 1 }

// Does as much of a batch's work as can be done before its turn, and leaves that on the page.
pub fn Batches.prepare(self, number: Size, edit page: Page) {
  require number < @count()

  claim @is_prepared(number, page)

  page.clear()
  if @is_too_large(number) { return }
  for station in @bounds[number]..@bounds[number + 1] {
    invariant page.text() == tables_text(@network, @method, @bounds[number], station)

    page.add_table(@network.packed.name(station), @table(station))
  }
}

// Passes a batch's text to `add`, given the page that was prepared for it.
pub fn Batches.write<E>(
  self,
  number: Size,
  edit page: Page,
  edit sent: Sent,
  add: fn([u8]) fails E,
) {
  require number < @count()

  claim if succeeds and @is_prepared(number, old page) {
    sent.text == old sent.text + @text_of(number)
  }

  if @is_too_large(number) {
    page.write_table(@network.packed.name(@bounds[number]), @table(@bounds[number]), edit sent, add)
  } else {
    sent.pass(page.text(), add)
  }
}

// What the tables of the stations in `from..to` have to be: each station's once, in order.
pub spec fn tables_text(network: CheckedNetwork, method: Method, from: Int, to: Int) -> [u8] {
  require 0 <= from <= to <= network.packed.station_count()
  decreases to

  if from == to { return [] }
  tables_text(network, method, from, to - 1) + (station_text(network, method, to - 1))
}

spec fn station_text(network: CheckedNetwork, method: Method, station: Size) -> [u8] {
  require station < network.packed.station_count()

  (name, table) = named_table(network, method, station) else return []
  table_text(name, table)
}

// Only claims call this. To them it's none if compiling doesn't return, and then nothing is
// written.
fn named_table(network: CheckedNetwork, method: Method, station: Size) -> (Text, Table)? {
  (network.packed.name(station), discharge_table.compile(network.rating(station), method))
}

pub spec fn Batches.text_of(self, number: Int) -> [u8] {
  require 0 <= number < @count()

  tables_text(@network, @method, @bounds[number], @bounds[number + 1])
}

pub spec fn Batches.is_prepared(self, number: Int, page: Page) -> Bool {
  0 <= number < @count() and (@is_too_large(number) or page.text() == @text_of(number))
}

// The text of the first `count` batches.
pub spec fn Batches.text_before(self, count: Int) -> [u8] {
  require 0 <= count <= @count()
  decreases count

  if count == 0 { [] } else { @text_before(count - 1) + @text_of(count - 1) }
}

// Together, the batches have every station's table once, in order.
pub proof fn batches_have_every_table(batches: Batches) {
  claim batches.text_before(batches.count())
    == tables_text(batches.network, batches.method, 0, batches.network.packed.station_count())

  prove every count in 0..batches.count() + 1 {
    batches.text_before(count)
      == tables_text(batches.network, batches.method, 0, batches.bounds[count])
  } by {
    if count > 0 {
      join_tables(batches.network, batches.method, batches.bounds[count - 1], batches.bounds[count])
    }
  }
}

proof fn join_tables(network: CheckedNetwork, method: Method, middle: Int, to: Int) {
  require 0 <= middle <= to <= network.packed.station_count()
  decreases to

  claim tables_text(network, method, 0, to)
    == tables_text(network, method, 0, middle) + tables_text(network, method, middle, to)

  if middle < to { join_tables(network, method, middle, to - 1) }
}

fn Batches.is_too_large(self, number: Size) -> Bool {
  text_bytes(@network, @bounds[number]) > @limits.most
}

fn Batches.table(self, station: Size) -> Table {
  discharge_table.compile(@network.rating(station), @method)
}

fn text_bytes(network: CheckedNetwork, station: Size) -> Int {
  require station < network.packed.station_count()

  claim result > 0

  network.entry_count(station) * listing.typical_row_bytes(network.packed.name(station))
}
