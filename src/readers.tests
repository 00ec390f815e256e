// Reads a file by the plain reader or the quick one, for the tests of each subject to share.
import ./network
import ./problems { Invalid, Problem }
import ./quick_reader { NotUtf8, QuickReader }
import ./rating { Segment }
import ./roster { Roster }
import ./sheets { header }

pub type Outcome = stations(List<(Text, List<Segment>)>) | refused(List<Problem>) | not_utf8

pub fn read_plainly(bytes: [u8]) -> Outcome {
  text = bytes.utf8() else return :not_utf8
  stations = network.read(text) catch e { return :refused(e.problems) }
  :stations(stations.map(station => (station.name, station.rating.segments)))
}

pub fn reader_of(bytes: [u8], chunk_size: Size) -> QuickReader {
  var reader = QuickReader(part_bytes: chunk_size / 4)
  for chunk in bytes.chunks(chunk_size) { reader.add(chunk) }
  reader
}

pub fn read_quickly(bytes: [u8], chunk_size: Size) -> Outcome {
  packed = reader_of(bytes, chunk_size).finish() catch failure {
    return match failure {
      NotUtf8(_) => :not_utf8
      Invalid(e) => :refused(e.problems)
    }
  }

  :stations(packed.stations().map(station => (station.name, station.rating.segments)))
}

pub fn expect_same(bytes: [u8]) {
  for chunk_size in [1, 37, 100_000] {
    expect read_quickly(bytes, chunk_size) == read_plainly(bytes)
  }
}

pub fn problems_in(text: Str) -> List<Text> {
  _ = network.read(text) catch e { return e.problems.map(each => "{each.line}: {each.message}") }
  []
}

pub fn problem_with(row: Str) -> Text { problems_in(header + row).join("; ") }

pub fn lines_reported(text: Str) -> List<Int> {
  problems_in(text).filter_map(problem => problem.cut(':').0.to_int())
}

// Expects that no station gets a logger's file or a table, and returns what's reported.
pub fn problems_that_stop(text: Str) -> List<Problem> {
  expect Roster(text) fails Invalid { .. }
  _ = Roster(text) catch e {
    var reader = QuickReader()
    reader.add(text)
    expect reader.finish() fails Invalid { problems } and problems == e.problems
    return e.problems
  }

  []
}

pub fn roster_of(names: [Text]) -> Roster {
  Roster(header + names.map(name => "{name},0,1,1,0,1\n").join(""))
}

pub fn names_on(roster: Roster) -> List<Text> { roster.stations.map(station => station.name) }
