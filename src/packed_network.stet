// Keeps a network's names and segments in three flat lists, with nothing allocated per station.
import ./curve { Curve, max_stage }
import ./rating { Rating, Segment, Station }

pub type PackedNetwork { names: Text = "", rows: List<Row> = [], starts: List<Start> = [] }
  claim if @starts.first() is some(start) { start.row == 0 } else { @rows.is_empty() }
  claim every start in @starts { start.row <= @rows.size and start.name <= @names.size }
  claim every j in 0..@starts.size {
    every i in 0..j {
      @starts[i].row <= @starts[j].row and @starts[i].name <= @starts[j].name
    }
  }

// A Segment with narrower stages.
data Row { from: i32, to: i32, curve: Curve } where -max_stage <= from < to <= max_stage

// Where a station's name and rows start. They end where the next station's start.
data Start { name: Size, row: Size }

pub fn PackedNetwork.new() -> PackedNetwork { PackedNetwork {} }

pub fn PackedNetwork.of(stations: [Station]) -> PackedNetwork {
  claim result.station_count() == stations.size
  claim every i, station in stations {
    result.has_station(i, station.name, station.rating.segments)
  }

  var network = PackedNetwork()
  for done, station in stations {
    invariant network.station_count() == done

    network.add_station(station.name)
    for added, segment in station.rating.segments {
      invariant every i in 0..done {
        network.has_station(i, stations[i].name, stations[i].rating.segments)
      }

      invariant network.has_station(done, station.name, station.rating.segments[..added])

      network.add_segment(segment)
    }
  }

  network
}

pub fn PackedNetwork.add_station(edit self, name: Str) {
  spec count = (old self).station_count()
  claim @station_count() == count + 1 and @has_station(count, name, [])
  claim @segment_count() == (old self).segment_count()
  claim every i in 0..count {
    @has_station(i, (old self).name_of(i), (old self).segments_of(i))
  }

  @starts.push(Start { name: @names.size, row: @rows.size })
  @names.add(name)
}

// Adds a segment to the latest station.
pub fn PackedNetwork.add_segment(edit self, segment: Segment) {
  proved require @station_count() > 0

  spec count = (old self).station_count()
  claim @station_count() == count and @segment_count() == (old self).segment_count() + 1
  claim every i in 0..count - 1 {
    @has_station(i, (old self).name_of(i), (old self).segments_of(i))
  }

  claim @has_station(
    count - 1,
    (old self).name_of(count - 1),
    (old self).segments_of(count - 1) + [segment],
  )

  @rows.push(Row { from: i32(segment.from), to: i32(segment.to), curve: segment.curve })
}

// Adds the rows that come after these. The station that these end with may go on there.
pub fn PackedNetwork.append(edit self, later: PackedNetwork) {
  spec count = (old self).station_count()
  spec shared = Int((old self).goes_on_in(later))
  claim @station_count() == count + later.station_count() - shared
  claim @segment_count() == (old self).segment_count() + later.segment_count()
  claim every i in 0..count - shared {
    @has_station(i, (old self).name_of(i), (old self).segments_of(i))
  }

  claim if shared == 1 {
    @has_station(
      count - 1,
      later.name_of(0),
      (old self).segments_of(count - 1) + later.segments_of(0),
    )
  }

  claim every i in shared..later.station_count() {
    @has_station(count - shared + i, later.name_of(i), later.segments_of(i))
  }

  first = Int(@goes_on_in(later))
  skipped = if later.starts.get(first) is some(start) { start.name } else { later.names.size }
  (names_before, rows_before) = (@names.size, @rows.size)
  @names.add(later.names[skipped..])
  @rows.extend(later.rows)
  for i in first..later.starts.size {
    invariant @starts.size == count + i - first and @starts[..count] == old @starts
    invariant every k in first..i {
      @starts[count + k - first].name == names_before + later.starts[k].name - skipped
        and @starts[count + k - first].row == rows_before + later.starts[k].row
    }

    start = later.starts[i]
    @starts.push(Start { name: names_before + start.name - skipped, row: rows_before + start.row })
  }
}

fn PackedNetwork.goes_on_in(self, later: PackedNetwork) -> Bool {
  claim result
    == (@station_count() > 0
      and later.station_count() > 0
      and later.name_of(0) == @name_of(@station_count() - 1))

  not @starts.is_empty()
    and not later.starts.is_empty()
    and later.name(0) == @name(@starts.size - 1)
}

pub fn PackedNetwork.station_count(self) -> Size { @starts.size }
pub fn PackedNetwork.segment_count(self) -> Size { @rows.size }

pub fn PackedNetwork.name(self, station: Size) -> Str {
  require station < @station_count()

  claim result == @name_of(station)

  @names[@starts[station].name..@end_of(station).name]
}

pub fn PackedNetwork.segments(self, station: Size) -> List<Segment> {
  require station < @station_count()

  claim never panics
  claim identical(result, @segments_of(station))

  @rows[@starts[station].row..@end_of(station).row].map(row => row.segment())
}

// Returns how many millimetres lie between a station's first breakpoint and its top, inclusive.
pub fn PackedNetwork.entry_count(self, station: Size) -> Int {
  require station < @station_count()

  spec segments = @segments_of(station)
  proved require not segments.is_empty()
  claim never panics
  claim result == segments[segments.size - 1].to - segments[0].from + 1

  @rows[@end_of(station).row - 1].to - @rows[@starts[station].row].from + 1
}

fn PackedNetwork.end_of(self, station: Size) -> Start {
  @starts.get(station + 1) else Start { name: @names.size, row: @rows.size }
}

fn Row.segment(self) -> Segment { Segment { from: Int(@from), to: Int(@to), curve: @curve } }

pub spec fn PackedNetwork.name_of(self, station: Int) -> [u8] {
  require 0 <= station < @station_count()

  @names.bytes[@starts[station].name..@end_of(station).name]
}

pub spec fn PackedNetwork.segments_of(self, station: Int) -> [Segment] {
  require 0 <= station < @station_count()

  @rows[@starts[station].row..@end_of(station).row].map(row => row.segment())
}

pub spec fn PackedNetwork.has_station(self, station: Int, name: [u8], segments: [Segment]) -> Bool {
  0 <= station < @station_count()
    and @name_of(station) == name
    and identical(@segments_of(station), segments)
}
