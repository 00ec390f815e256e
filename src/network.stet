// Reads a network's ratings from CSV, and decides which stations' ratings are accepted.
import ./figures { Figures }
import ./names { Clash, appearance, find_clashes }
import ./packed_network { PackedNetwork }
import ./problems { Invalid, Problem, explain }
import ./rating { Rating, Station }
import ./reading { Draft, Reading }

// What a file has, station by station. Each part is in the order of the lines.
pub data Survey {
  // The stations with no bad row, whose rating is accepted, and whose name looks like no other.
  accepted: List<Station>,
  // Every station's name and first line, whether it's accepted or not.
  first_lines: Map<Text, Int>,
  problems: List<Problem>,
  // If a bad row's station can't be told, even an accepted one may lack a segment.
  has_unowned_row: Bool,
}

// Returns the stations in the order that they first appear, or fails with what's wrong with each.
// `earlier` has any rows that were already read from the lines right after the header, one to a
// line. Those lines have to be blank in `text`.
pub fn read(
  text: Str,
  figures: Figures = :all,
  earlier: PackedNetwork = PackedNetwork(),
) -> List<Station> {
  claim if succeeds { not result.is_empty() }
  claim if succeeds { look_different(result) }
  claim if succeeds {
    every station in result { station.rating.figures == figures }
  }

  Survey { accepted, problems, .. } = survey(text, figures, earlier)
  if not problems.is_empty() { fail Invalid { problems } }
  accepted
}

pub spec fn look_different(stations: [Station]) -> Bool {
  every j in 0..stations.size {
    every i in 0..j { appearance(stations[i].name) != appearance(stations[j].name) }
  }
}

// Reads a file as `read` does, but only fails if its header is bad or it has no other rows.
pub fn survey(
  text: Str,
  figures: Figures = :all,
  earlier: PackedNetwork = PackedNetwork(),
) -> Survey {
  claim if succeeds {
    not result.accepted.is_empty() or not result.problems.is_empty()
  }

  claim if succeeds { look_different(result.accepted) }
  claim if succeeds {
    every station in result.accepted {
      result.first_lines.has(station.name) and station.rating.figures == figures
    }
  }

  Reading { drafts, faults } = take Reading(text, earlier)
  var problems = List<Problem>(), gap_fillers = List<Int>(), has_unowned_row = false
  for fault in take faults {
    owner = fault.owner(drafts)
    if owner.may_fill_gap { gap_fillers.push(fault.problem.line) }
    if not owner.can_be_told { has_unowned_row = true }
    problems.push(take fault.problem)
  }

  (alike, name_problems) = find_look_alikes(drafts)
  problems.append(name_problems)
  var stations = List<Station>(), first_lines = Map<Text, Int>()
  for name, draft in drafts {
    invariant every station in stations { drafts.has(station.name) and not _rest.has(station.name) }

    first_lines[name] = draft.first_line

    // Without a row that's bad, or is under another spelling, a station would seem to have a gap.
    if draft.has_bad_row or alike.has(name) { continue }
    rating = Rating(draft.segments, figures) catch refusal {
      if refusal.reason is :not_joined(_) and has_line_in_gap(draft, refusal.segment, gap_fillers) {
        continue
      }

      message = "station {name}: {explain(refusal, draft.segments)}"
      problems.push(Problem { line: draft.lines[refusal.segment], message })
      continue
    }

    stations.push(Station { name, rating })
  }

  if stations.is_empty() and problems.is_empty() {
    fail Invalid { problems: [Problem { line: 1, message: "there are no segments" }] }
  }

  problems.sort_by(each => each.line)
  Survey { accepted: stations, first_lines, problems, has_unowned_row }
}

// Returns true if one of these sorted lines lies between this segment's row and the one before it.
fn has_line_in_gap(draft: Draft, segment: Size, lines: [Int]) -> Bool {
  next = lines.partition_point(line => line < draft.lines[segment - 1])
  lines.get(next) is some(line) and line < draft.lines[segment]
}

// Returns every name that looks like another, and a problem for each but the earliest of its kind.
fn find_look_alikes(drafts: Map<Text, Draft>) -> (Set<Text>, List<Problem>) {
  claim every a, _ in drafts {
    every b, _ in drafts {
      if a != b and appearance(a) == appearance(b) { result.0.has(a) }
    }
  }

  claim result.0.is_empty() == result.1.is_empty()

  var alike = Set<Text>(), problems = List<Problem>()
  for Clash { earliest, later } in find_clashes(drafts, name => appearance(name)) {
    message =
      "station {later}: this name and the one on line {drafts[earliest].first_line} look alike"
    problems.push(Problem { line: drafts[later].first_line, message })
    alike.add(earliest)
    alike.add(later)
  }

  (alike, problems)
}
