import random
import ./readers { names_on, roster_of }
import ./sheets { header }

test file_name {
  "weir_2-A"          => "weir_2-A.dtb"
  "Ch\u{e2}teau, Old" => "Ch%C3%A2teau%2C%20Old.dtb"
  "../up"             => "%2E%2E%2Fup.dtb"
  "~a%41+\\"          => "%7Ea%2541%2B%5C.dtb"
}

fn Roster.messages(self) -> List<Text> { @problems.map(each => "{each.line}: {each.message}") }

test "a file's name may have 200 bytes, counting its escapes and its ending" {
  fits = each("n".repeat(196), "n" + ".".repeat(65), "nnnn" + "\u{e9}".repeat(32))
  roster = roster_of([fits + "n", fits])
  expect names_on(roster) == [fits]
  expect roster.messages() == ["2: station {fits}n: its file's name would be over 200 bytes"]
}

test "every station is withheld whose file's name differs only in case from another's" {
  roster = roster_of(["Ford", "\u{c9}", "ford", "\u{e9}", "FORD"])
  clash = "its file's name would differ only in case from that of the station on line"
  expect names_on(roster) == ["\u{c9}", "\u{e9}"]
  expect roster.messages()
    == ["2: station Ford: {clash} 4", "4: station ford: {clash} 2", "6: station FORD: {clash} 2"]
}

test "a station that's withheld already still counts as another" {
  roster = Roster(header + "Ford,0,1,1,0,1\nford,0,1,0,0,1\n")
  expect names_on(roster).is_empty()
  expect roster.problems.map(problem => problem.line) == [2, 3, 3]
  expect roster.messages()[1] == "3: coefficient has to be a number above 0"
}

test "there's no roster without a good header and a segment" {
  expect Roster(each("", "station\na\n", header, header + ",,,\n")) fails Invalid {
    problems: [Problem { line: 1, .. }],
  }
}

test "just the stations with a fault are withheld, and the others have all their rows" (seed: Int) {
  // Each name, and the one that it can't be in a file with.
  names: List<(Text, Text?)> = [
    ("a", "A"),
    ("A", "a"),
    ("m w", "m  w"),
    ("m  w", "m w"),
    ("b", none),
    ("c", none),
    ("n".repeat(197), "n".repeat(197)),
  ]
  var rng = random.new(seed), text: Text = header, tops = Map<Text, Int>(), faulty = Set<Text>()
  for _ in 0..=rng.below(10) {
    name = names[rng.below(names.size)].0
    edit top = tops.get_or_insert(name, 0)
    (has_gap, is_bad) = (top > 0 and rng.chance(0.1), rng.chance(0.1))
    text.add("{name},{top + Int(has_gap)},{top + 2},{if is_bad { "x" } else { "1" }},0,1\n")
    if rng.chance(0.1) { text.add(",,,,,\n") }
    if has_gap or is_bad { faulty.add(name) }
    top += 2
  }

  for (name, rival) in names {
    if rival is some(other) and tops.has(other) and tops.has(name) { faulty.add(name) }
  }

  roster = Roster(text)
  expect names_on(roster) == tops.keys().filter(name => not faulty.has(name))
  expect roster.problems.is_empty() == faulty.is_empty()
  expect roster.problems.map(problem => problem.line).is_sorted()
  for Station { name, rating } in roster.stations {
    expect rating.bottom() == 0 and rating.top() == 1000 * tops[name]
  }
}
