// Keeps a network's names and segments in three flat lists, with nothing allocated per station.
import ./curve { Curve }
import ./rating { Rating, Segment }

pub data Station { name: Text, rating: Rating }

pub type PackedNetwork { names: Text = "", rows: List<Row> = [], starts: List<Start> = [] }

// A Segment with narrower stages.
data Row { from: i32, to: i32, curve: Curve }

// Where a station's name and rows start. They end where the next station's start.
data Start { name: Size, row: Size }

pub fn PackedNetwork.new() -> PackedNetwork { PackedNetwork {} }

pub fn PackedNetwork.of(stations: [Station]) -> PackedNetwork {
  var network = PackedNetwork()
  for station in stations {
    network.add_station(station.name)
    for segment in station.rating.segments { network.add_segment(segment) }
  }

  network
}

// Each station has to be given a segment before the network is read.
pub fn PackedNetwork.add_station(edit self, name: Str) {
  @starts.push(Start { name: @names.size, row: @rows.size })
  @names.add(name)
}

// Adds a segment to the latest station.
pub fn PackedNetwork.add_segment(edit self, segment: Segment) {
  @rows.push(Row { from: i32(segment.from), to: i32(segment.to), curve: segment.curve })
}

// Adds the rows that come after these. The station that these end with may go on there.
pub fn PackedNetwork.append(edit self, later: PackedNetwork) {
  for i, start in later.starts {
    if i == 0 and not @starts.is_empty() and later.name(0) == @name(@starts.size - 1) { continue }
    @starts.push(Start { name: @names.size, row: @rows.size + start.row })
    @names.add(later.name(i))
  }

  @rows.extend(later.rows)
}

pub fn PackedNetwork.station_count(self) -> Size { @starts.size }
pub fn PackedNetwork.segment_count(self) -> Size { @rows.size }

pub fn PackedNetwork.name(self, station: Size) -> Str {
  @names[@starts[station].name..@end_of(station).name]
}

pub fn PackedNetwork.segments(self, station: Size) -> List<Segment> {
  @rows[@starts[station].row..@end_of(station).row].map(row => Segment {
    from: Int(row.from),
    to: Int(row.to),
    curve: row.curve,
  })
}

// This is only for a network that a reader has accepted. Checking a rating again costs less than
// keeping it.
pub fn PackedNetwork.rating(self, station: Size) -> Rating {
  Rating(@segments(station)) catch _ { panic("every rating was checked as it was read") }
}

// This too is only for a network that has been accepted.
pub fn PackedNetwork.entry_count(self, station: Size) -> Int {
  @rows[@end_of(station).row - 1].to - @rows[@starts[station].row].from + 1
}

pub fn PackedNetwork.stations(self) -> List<Station> {
  List.filled_by(@starts.size, i => Station { name: @name(i), rating: @rating(i) })
}

fn PackedNetwork.end_of(self, station: Size) -> Start {
  @starts.get(station + 1) else Start { name: @names.size, row: @rows.size }
}
