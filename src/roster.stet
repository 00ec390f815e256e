// Decides which stations get a logger's file, and what each file is called.
import ./network { Invalid, Problem }
import ./packed_network { Station }

const max_file_name_bytes = 200
const unescaped = ascii_set_where(c => c is 'a'..='z' | 'A'..='Z' | '0'..='9' | '-' | '_')

// The stations that aren't withheld, and what's wrong with the others, in the order of the lines.
pub type Roster { pub readonly stations: List<Station>, pub readonly problems: List<Problem> }

// Fails if no station can be trusted to be whole.
pub fn Roster.new(ratings: Str) -> Roster {
  survey = network.survey(ratings)
  (withheld, file_problems) = check_file_names(survey.first_lines)
  problems = (survey.problems + file_problems).sorted_by(problem => problem.line)
  if survey.has_unowned_row { fail Invalid { problems } }
  Roster { stations: survey.accepted.filter(station => not withheld.has(station.name)), problems }
}

pub fn file_name(station: Str) -> Text { "{station.bytes.percent_encode(unescaped)}.dtb" }

// Memory cards ignore case.
fn card_name(station: Str) -> Text { file_name(station).lower_ascii() }

// Returns the stations whose file's name can't be used, and a problem for each.
fn check_file_names(first_lines: [(Text, Int)]) -> (Set<Text>, List<Problem>) {
  var lines_by_card_name = Map<Text, List<Int>>()
  for (name, line) in first_lines {
    lines_by_card_name.get_or_insert(card_name(name), []).push(line)
  }

  var withheld = Set<Text>(), problems = List<Problem>()
  for (name, line) in first_lines {
    fault = if file_name(name).size > max_file_name_bytes {
      "would be over {max_file_name_bytes} bytes"
    } else {
      other = lines_by_card_name[card_name(name)].first_where(each => each != line) else continue
      "would differ only in case from that of the station on line {other}"
    }

    problems.push(Problem { line, message: "station {name}: its file's name {fault}" })
    withheld.add(name)
  }

  (withheld, problems)
}
