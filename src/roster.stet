// Decides which stations get a logger's file, and what each file is called.
import ./figures { Figures }
import ./names { Clash, find_clashes }
import ./network
import ./problems { Invalid, Problem }
import ./rating { Station }

const max_file_name_bytes = 200
const unescaped = ascii_set_where(c => c is 'a'..='z' | 'A'..='Z' | '0'..='9' | '-' | '_')

// The stations that aren't withheld, and what's wrong with the others, in the order of the lines.
pub type Roster { pub readonly stations: List<Station>, pub readonly problems: List<Problem> }
  claim every station in @stations { file_name(station.name).size <= 200 }
  // No station's file can replace another's, even where case is ignored.
  claim every j in 0..@stations.size {
    every i in 0..j {
      file_name(@stations[i].name).lower_ascii() != file_name(@stations[j].name).lower_ascii()
    }
  }

// Fails if no station can be trusted to be whole.
pub fn Roster.new(ratings: Str, figures: Figures = :all) -> Roster {
  survey = network.survey(ratings, figures)
  (withheld, file_problems) = check_file_names(survey.first_lines)
  problems = (survey.problems + file_problems).sorted_by(problem => problem.line)
  if survey.has_unowned_row { fail Invalid { problems } }
  Roster { stations: survey.accepted.filter(station => not withheld.has(station.name)), problems }
}

pub fn file_name(station: Str) -> Text { "{station.bytes.percent_encode(unescaped)}.dtb" }

// Memory cards ignore case.
fn card_name(station: Str) -> Text { file_name(station).lower_ascii() }

// Returns the stations whose file's name can't be used, and a problem for each.
fn check_file_names(first_lines: Map<Text, Int>) -> (Set<Text>, List<Problem>) {
  claim every name, _ in first_lines {
    if not result.0.has(name) {
      file_name(name).size <= max_file_name_bytes
        and every other, _ in first_lines { other == name or card_name(other) != card_name(name) }
    }
  }

  rivals = find_rivals(first_lines)
  var withheld = Set<Text>(), problems = List<Problem>()
  for name, line in first_lines {
    fault = if file_name(name).size > max_file_name_bytes {
      "would be over {max_file_name_bytes} bytes"
    } else {
      rival = rivals.get(name) else continue
      "would differ only in case from that of the station on line {first_lines[rival]}"
    }

    problems.push(Problem { line, message: "station {name}: its file's name {fault}" })
    withheld.add(name)
  }

  (withheld, problems)
}

// For each station whose file would be another's on a memory card, returns the earliest other.
fn find_rivals(first_lines: Map<Text, Int>) -> Map<Text, Text> {
  claim every a, _ in first_lines {
    every b, _ in first_lines {
      if a != b and card_name(a) == card_name(b) { result.has(a) }
    }
  }

  var rivals = Map<Text, Text>()
  for Clash { earliest, later } in find_clashes(first_lines, name => card_name(name)) {
    rivals[later] = earliest
    if not rivals.has(earliest) { rivals[earliest] = later }
  }

  rivals
}
