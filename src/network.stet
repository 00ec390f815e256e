// Reads a network's ratings from CSV, which has a row for each segment.
import ./cells { is_number }
import ./columns { Column, read_header }
import ./csv_rows { CsvRows }
import ./figures { Figures }
import ./names { Clash, appearance, find_clashes }
import ./packed_network { PackedNetwork, Station }
import ./problems { BadRow, Invalid, Problem, explain }
import ./rating { Rating, Segment }
import ./row { Row }
import ./slips { find_swallowed, refuse_second_header, rows_run_together }

// What a file has, station by station. Each part is in the order of the lines.
pub data Survey {
  // The stations with no bad row, whose rating is accepted, and whose name looks like no other.
  accepted: List<Station>,
  // Every station's name and first line, whether it's accepted or not.
  first_lines: Map<Text, Int>,
  problems: List<Problem>,
  // If a bad row's station can't be told, even an accepted one may lack a segment.
  has_unowned_row: Bool,
}

// What has been read of one station. `lines` has the line that each segment came from.
type Draft {
  first_line: Int,
  segments: List<Segment> = [],
  lines: List<Int> = [],
  bad_lines: List<Int> = [],
}

// `unowned_lines` has the bad rows whose station can't be told, in order. `may_hide_row` is true if
// a bad row's quotes seem to have taken in another row.
type Reading {
  drafts: Map<Text, Draft>,
  problems: List<Problem> = [],
  unowned_lines: List<Int> = [],
  may_hide_row: Bool = false,
}

// Returns the stations in the order that they first appear, or fails with what's wrong with each.
// `earlier` has any rows that were already read from the lines right after the header, one to a
// line. Those lines have to be blank in `text`.
pub fn read(
  text: Str,
  figures: Figures = :all,
  earlier: PackedNetwork = PackedNetwork(),
) -> List<Station> {
  claim if succeeds { not result.is_empty() }
  claim if succeeds { look_different(result) }
  claim if succeeds {
    every station in result { station.rating.figures == figures }
  }

  Survey { accepted, problems, .. } = survey(text, figures, earlier)
  if not problems.is_empty() { fail Invalid { problems } }
  accepted
}

pub spec fn look_different(stations: [Station]) -> Bool {
  every j in 0..stations.size {
    every i in 0..j { appearance(stations[i].name) != appearance(stations[j].name) }
  }
}

// Reads a file as `read` does, but only fails if its header is bad or it has no other rows.
pub fn survey(
  text: Str,
  figures: Figures = :all,
  earlier: PackedNetwork = PackedNetwork(),
) -> Survey {
  claim if succeeds {
    not result.accepted.is_empty() or not result.problems.is_empty()
  }

  claim if succeeds { look_different(result.accepted) }
  claim if succeeds {
    every station in result.accepted {
      result.first_lines.has(station.name) and station.rating.figures == figures
    }
  }

  reading = read_drafts(text, earlier)
  (alike, name_problems) = find_look_alikes(reading.drafts)
  var problems = reading.problems + name_problems, stations = List<Station>()
  var first_lines = Map<Text, Int>()
  for name, draft in reading.drafts {
    invariant every station in stations {
      reading.drafts.has(station.name) and not _rest.has(station.name)
    }

    first_lines[name] = draft.first_line

    // Without a row that's bad, or is under another spelling, a station would seem to have a gap.
    if not draft.bad_lines.is_empty() or alike.has(name) { continue }
    rating = Rating(draft.segments, figures) catch refusal {
      if refusal.reason is :not_joined(_) and reading.may_lack_row(draft, refusal.segment) {
        continue
      }

      message = "station {name}: {explain(refusal, draft.segments)}"
      problems.push(Problem { line: draft.lines[refusal.segment], message })
      continue
    }

    stations.push(Station { name, rating })
  }

  if stations.is_empty() and problems.is_empty() {
    fail Invalid { problems: [Problem { line: 1, message: "there are no segments" }] }
  }

  Survey {
    accepted: stations,
    first_lines,
    problems: problems.sorted_by(each => each.line),
    has_unowned_row: not reading.unowned_lines.is_empty() or reading.may_hide_row,
  }
}

// Returns every name that looks like another, and a problem for each but the earliest of its kind.
fn find_look_alikes(drafts: Map<Text, Draft>) -> (Set<Text>, List<Problem>) {
  claim every a, _ in drafts {
    every b, _ in drafts {
      if a != b and appearance(a) == appearance(b) { result.0.has(a) }
    }
  }

  claim result.0.is_empty() == result.1.is_empty()

  var alike = Set<Text>(), problems = List<Problem>()
  for Clash { earliest, later } in find_clashes(drafts, name => appearance(name)) {
    message =
      "station {later}: this name and the one on line {drafts[earliest].first_line} look alike"
    problems.push(Problem { line: drafts[later].first_line, message })
    alike.add(earliest)
    alike.add(later)
  }

  (alike, problems)
}

fn drafts_of(earlier: PackedNetwork) -> Map<Text, Draft> {
  var drafts = Map<Text, Draft>(), line = 1
  for station in 0..earlier.station_count() {
    edit draft = drafts.get_or_insert(earlier.name(station), Draft { first_line: line + 1 })
    for segment in earlier.segments(station) {
      line += 1
      draft.segments.push(segment)
      draft.lines.push(line)
    }
  }

  drafts
}

fn read_drafts(text: Str, earlier: PackedNetwork) -> Reading {
  var reading = Reading { drafts: drafts_of(earlier) }, rows = CsvRows(text)
  columns = read_first_row(edit rows) catch e {
    fail Invalid { problems: [Problem { line: rows.line(), message: e.message }] }
  }

  loop {
    {
      if not next_later_row(edit rows) { break }
      reading.add_row(rows, columns)
    } catch e {
      reading.problems.push(Problem { line: rows.line(), message: e.message })
      reading.unowned_lines.push(rows.line())
    }
  }

  reading.disown_shifted_rows()
  reading
}

fn read_first_row(edit rows: CsvRows) -> List<Column> {
  columns = read_header(if next_row(edit rows) { rows.cells() } else { [] })
  if find_swallowed(rows, columns) is :whole_rows { fail rows_run_together }
  columns
}

// Fails at a second header, even one that isn't valid CSV for its byte-order mark.
fn next_later_row(edit rows: CsvRows) -> Bool {
  is_row = next_row(edit rows) catch e {
    refuse_second_header(rows.source())
    fail e
  }

  if is_row { refuse_second_header(rows.source()) }
  is_row
}

fn next_row(edit rows: CsvRows) -> Bool {
  rows.next() catch kind { fail BadRow { message: "{kind.message()}" } }
}

// Fails if the row names no station.
fn Reading.add_row(edit self, rows: CsvRows, columns: [Column]) {
  swallowed = find_swallowed(rows, columns)
  if swallowed is :whole_rows { fail rows_run_together }
  (row, line) = (Row(rows.cells(), columns), rows.line())
  edit draft = @drafts.get_or_insert(row.station(), Draft { first_line: line })
  segment = row.segment() catch e {
    @problems.push(Problem { line, message: e.message })
    draft.bad_lines.push(line)
    if swallowed is :part_of_row { @may_hide_row = true }
    return
  }

  draft.segments.push(segment)
  draft.lines.push(line)
}

// Deleting a name in a spreadsheet shifts a number into its place. Only a good row can show that a
// number really is a station's name.
fn Reading.disown_shifted_rows(edit self) {
  for name, draft in @drafts {
    if draft.segments.is_empty() and is_number(name) { @unowned_lines.extend(draft.bad_lines) }
  }

  @unowned_lines.sort()
}

// Returns true if a row of no known station lies between this segment's and the one before it.
fn Reading.may_lack_row(self, draft: Draft, segment: Size) -> Bool {
  next = @unowned_lines.partition_point(line => line < draft.lines[segment - 1])
  @unowned_lines.get(next) is some(line) and line < draft.lines[segment]
}
