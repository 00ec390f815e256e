// These tests run the real main on a simulated machine.
import csv
import decimal
import random
import server/scenarios {
  CommandResult, check_all_or_nothing, check_concurrent, main_host, read_file, read_file_bytes,
  run_command, start_command, write_file,
}
import ./figures { Figures }
import ./fixtures { coarse_segments, odd_segments, pick }
import ./model
import ./rating { Segment }
import ./sheets { header }

const listing_header = "station,stage_mm,discharge_lps,starts_segment\n"

// Starts the tool on a machine whose only file is r.csv, which has this text.
fn with_ratings(input: Str, scene: fn()) {
  scenarios.run(main, autostart: false, files: [("r.csv", input)], scene)
}

fn expect_compiled(input: Str, rows: Str) {
  stdout = listing_header + rows
  with_ratings(input, () => {
    expect run_command("compile r.csv") == CommandResult { stdout }
  })
}

// Each command has to report just these problems in the file, and write no table.
fn expect_refused(input: Str, problems: [Str]) {
  stderr = problems.map(problem => "discharge: r.csv:{problem}\n").join("")
  with_ratings(input, () => {
    for command in ["compile r.csv", "compile r.csv --method incremental", "bench r.csv"] {
      expect run_command(command) == CommandResult { exit_code: 1, stderr }
    }
  })
}

const whole_mill =
  header + "mill,0,0.002,100,0,1\nmill,0.002,0.004,100,0,1\nmill,0.004,0.006,100,0,1\n"

// Each command has to report just this problem, and leave the files of an earlier export alone.
fn expect_stopped(input: Str, problem: Str) {
  refusal = CommandResult { exit_code: 1, stderr: "discharge: r.csv:{problem}\n" }
  with_ratings(input, () => {
    expect run_command("export - -o out", input: whole_mill).exit_code == 0
    before = main_host().edit_disk(disk => copy disk.files)
    for command in ["export r.csv -o out", "verify r.csv out", "compile r.csv"] {
      expect run_command(command) == refusal
    }

    expect main_host().edit_disk(disk => copy disk.files) == before
  })
}

fn files_in(folder: Str) -> List<Text> {
  paths = main_host().edit_disk(disk => disk.files.keys())
  paths.filter_map(path => path.strip_prefix("{folder}/").map(name => copy name)).sorted()
}

const ratings = """
  station,from_m,to_m,coefficient,offset_m,exponent
  weir,0.098,0.102,1000,0.1,2
  weir,0.102,0.104,5,0.1,1
  ford,-0.001,0.001,2,-4,1.5

  """

const tables = """
  station,stage_mm,discharge_lps,starts_segment
  weir,98,0,1
  weir,99,0,
  weir,100,0,
  weir,101,1,
  weir,102,10,2
  weir,103,15,
  weir,104,20,
  ford,-1,15994,1
  ford,0,16000,
  ford,1,16006,

  """

test "a network is compiled from a file or standard input, to a file or standard output"
    with scenarios {
  with_ratings(ratings, () => {
    write_file("out", "old")
    expect run_command("compile r.csv") == CommandResult { stdout: tables }
    expect run_command("compile r.csv --method incremental") == CommandResult { stdout: tables }
    expect run_command("compile -", input: ratings) == CommandResult { stdout: tables }
    expect run_command("compile r.csv -o out") == CommandResult {}
    expect read_file("out") == tables
  })
}

test "if any station is refused, no table is written" with scenarios {
  refusal = CommandResult {
    exit_code: 1,
    stderr: "discharge: r.csv:5: station ford: this segment starts at 0.002 m, "
      + "but the one before it ends at 0.001 m\n"
      + "discharge: r.csv:6: exponent has to be a number above 0\n",
  }

  with_ratings(ratings + "ford,0.002,1,2,-4,1.5\nmill,0,1,1,0,0\n", () => {
    write_file("out", "old")
    expect run_command("compile r.csv") == refusal
    expect run_command("bench r.csv") == refusal
    expect run_command("compile r.csv -o out") == refusal
    expect read_file("out") == "old"
  })
}

test "the table stays level across a small drop" with scenarios {
  expect_compiled(
    header + "weir,0,0.004,20,-0.5,1\nweir,0.004,0.006,40,-0.2455,1\n",
    "weir,0,10000,1\nweir,1,10020,\nweir,2,10029,\nweir,3,10029,\nweir,4,10029,2\nweir,5,10029,\n"
      + "weir,6,10060,\n",
  )
}

test "a spreadsheet's export is compiled, from a dry bed below the datum" with scenarios {
  expect_compiled(
    "\u{feff}exponent,note,station,to_m,from_m,offset_m,coefficient\r\n"
      + "1.5,new, tarn ,0.002,-0.003,-0.001,1500\r\n",
    "tarn,-3,0,1\ntarn,-2,0,\ntarn,-1,0,\ntarn,0,47,\ntarn,1,134,\ntarn,2,246,\n",
  )
}

test "a name that only looks like another doesn't cut a station in two" with scenarios {
  (first, later) = each(
    ("Mill Weir", "Mill\u{a0}Weir"),
    ("Mill Weir", "Mill  Weir"),
    ("Mill Weir", "Mill We\u{ad}ir"),
    ("Ch\u{e2}teau", "Cha\u{302}teau"),
  )
  expect_refused(header + "{first},0,0.002,1000,0,1\n{later},0.002,0.004,100,0,1\n", [
    "3: station {later}: this name and the one on line 2 look alike",
  ])
}

test "names that look alike are refused even if their ranges don't join" with scenarios {
  expect_refused(
    header + "Mill Weir,0,0.002,100,0,1\nford,0,0.001,1,0,1\nMill  Weir,5,5.002,1,0,1\n",
    ["4: station Mill  Weir: this name and the one on line 2 look alike"],
  )
}

test "a row with another spelling isn't reported as a gap" with scenarios {
  expect_refused(
    header + "ford,0,0.002,100,0,1\nford\u{200b},0.002,0.004,100,0,1\nford,0.004,0.006,100,0,1\n",
    ["3: station ford\u{200b}: this name and the one on line 2 look alike"],
  )
}

test "a name that's spelled one way is printed as it's spelled, and its case matters"
    with scenarios {
  (odd, lower) = ("Le\u{a0}Cha\u{302}teau", "le ch\u{e2}teau")
  expect_compiled(
    header + "{odd},0,0.001,100,0,1\n{odd},0.001,0.002,200,0,1\n{lower},0,0.001,300,0,1\n",
    "{odd},0,0,1\n{odd},1,200,2\n{odd},2,400,\n{lower},0,0,1\n{lower},1,300,\n",
  )
}

test "blank rows are skipped, before the header and after it" with scenarios {
  expect_compiled(
    ",,,,,\n{header}a,0,0.002,100,0,1\n , ,\"\",,,\n   \na,0.002,0.003,200,0,1\n,,\n,,,,,,,,\n",
    "a,0,0,1\na,1,100,\na,2,400,2\na,3,600,\n",
  )
}

test "a blank row counts as a line, and can't fill a gap" with scenarios {
  expect_refused(header + "a,0,0.002,100,0,1\n,,,,,\na,0.003,0.004,100,0,1\n", [
    "4: station a: this segment starts at 0.003 m, but the one before it ends at 0.002 m",
  ])
}

test "a row with something in an ignored column isn't blank" with scenarios {
  note = each("checked", "\u{200b}", "\",\"", "\"\"\"\"", "\"\n,,\n\"", "\"\n\"\"\n\"")
  expect_refused("{header.trim()},note\na,0,0.002,100,0,1,\n,,,,,,\n,,,,,,{note}\n", [
    "4: station has to be a name, with no control characters",
  ])
}

test "a header and blank rows have no segments" with scenarios {
  expect_refused(header + ",,,,,\n \n", ["1: there are no segments"])
}

test "files that can't be used" with scenarios {
  with_ratings(ratings, () => {
    expect run_command("compile x")
      == CommandResult { exit_code: 2, stderr: "discharge: \"x\": no such file or folder\n" }
    expect run_command("compile -", input: [0xff])
      == CommandResult { exit_code: 2, stderr: "discharge: - isn't UTF-8\n" }
    expect run_command("compile r.csv -o ./r.csv") == CommandResult {
      exit_code: 2,
      stderr: "discharge: the tables would overwrite the ratings\n",
    }

    expect read_file("r.csv") == ratings
    expect run_command("compile r.csv -o x/out").exit_code == 3
  })
}

test "whatever fails, the output file is the old one or the whole new one" with scenarios {
  with_ratings(ratings, () => {
    write_file("out", "old")
    check_all_or_nothing("compile r.csv -o out")
  })
}

test "two runs that save to one file act as if one ran after the other" with scenarios {
  with_ratings(ratings, () => {
    write_file("out", "old")
    write_file("other.csv", ratings.replace("ford", "bridge"))
    check_concurrent("compile r.csv -o out", "compile other.csv -o out")
  })
}

test "a reader that goes away ends the tool with 141" with scenarios {
  with_ratings(ratings, () => {
    process = start_command("compile r.csv")
    process.close_output()
    expect process.wait_for_exit(1m) == 141
  })
}

test "bench times the stations in a file, and gives no verdict on a clock that stands still"
    with scenarios {
  with_ratings(ratings, () => {
    result = run_command("bench r.csv")
    expect result.exit_code == 0
    expect result.stdout.starts_with("r.csv: 2 stations, 10 entries\n")
    expect result.stdout.contains("unclear")
  })
}

test "a wrong option exits with 2" with scenarios {
  with_ratings(ratings, () => {
    result = run_command("compile r.csv --method fast")
    expect result.exit_code == 2 and result.stdout == ""
  })
}

// Names this long make a batch of each station, and one station's text too large to hold.
fn large_network() -> (Text, Text) {
  var input: Text = header
  var expected: Text = listing_header
  for i in 1..=20 {
    name = "{i}".pad_end(50_000, 'n')
    top = if i == 12 { 99 } else { 4 + i % 3 }
    input.add("{name},0,0.{top.zero_pad(3)},{i},0,1\n")
    for stage in 0..=top {
      expected.add("{name},{stage},{i * stage},{if stage == 0 { "1" } else { "" }}\n")
    }
  }

  (input, expected)
}

test "the tables of many batches come out in order" with scenarios {
  (input, expected) = large_network()
  with_ratings(input, () => {
    expect run_command("compile r.csv") == CommandResult { stdout: expected }
    expect run_command("compile r.csv -o out") == CommandResult {}
    expect read_file("out") == expected
  })
}

// Lists the stations' rows one station after another, or else the first row of each, and so on.
fn ratings_file(stations: [List<Segment>], is_interleaved: Bool) -> Text {
  var rows = List<(Int, Text)>()
  for station, segments in stations {
    for i, Segment { from, to, curve } in segments {
      (bottom, top, offset) =
        (decimal.text(from, 3), decimal.text(to, 3), decimal.text(curve.offset, 9))
      row = "s{station},{bottom},{top},{curve.coefficient},{offset},{curve.exponent}\n"
      rows.push((if is_interleaved { i } else { station }, row))
    }
  }

  header + rows.sorted_by(row => row.0).map(row => row.1).join("")
}

// A made-up network, with its file and the options to compile it by.
data Trial { stations: List<List<Segment>>, input: Text, options: Text }

fn any_trial(seed: Int, figures: Figures) -> Trial {
  var rng = random.new(seed)
  stations = List.filled_by(rng.between(1, 3), _ => {
    is_coarse = figures is :three and rng.chance(0.5)
    if is_coarse { coarse_segments(rng.below(1 << 40)) } else { odd_segments(rng.below(1 << 40)) }
  })

  method = pick(edit rng, ["--method direct", "--method incremental"])
  Trial {
    input: ratings_file(stations, rng.chance(0.5)),
    stations,
    options: if figures is :three { "{method} --three-figures" } else { method },
  }
}

fn expect_tables(stations: [List<Segment>], text: Str, figures: Figures) {
  rows = csv.rows(text, ',')
  var at = 1
  for station, segments in stations {
    var entries = List<u32>()
    for stage in segments[0].from..=segments[segments.size - 1].to {
      mark = if segments.find_where(each => each.from == stage) is some(i) { "{i + 1}" } else { "" }
      entry = rows[at][2].to_int() else panic("a discharge is a number")
      expect rows[at].join(",") == "s{station},{stage},{entry},{mark}"
      entries.push(u32(entry))
      at += 1
    }

    model.expect_rules(segments, entries, figures)
  }

  expect at == rows.size
}

test "any network gets tables that keep the rules, or none at all if a station can't have one" (
  seed: Int,
) with scenarios {
  figures = each(Figures.all, Figures.three)
  Trial { stations, input, options } = any_trial(seed, figures)
  with_ratings(input, () => {
    result = run_command("compile r.csv {options}")
    if result.exit_code == 0 {
      expect_tables(stations, result.stdout, figures)
    } else {
      expect result.exit_code == 1 and result.stdout == ""
      expect stations.any(segments => not model.has_table(segments, figures))
    }
  })
}

test "show prints a file's table as compile prints that station alone" with scenarios {
  input = header + "\"a, \"\"b\"\"\",-0.001,0,2,-1,1\n\"a, \"\"b\"\"\",0,0.001,3,-1,1\n"
  with_ratings(input, () => {
    write_file("f.dtb", model.file_bytes("a, \"b\"", -1, [1998, 3000, 3003], [-1, 0]))
    expect run_command("show f.dtb")
      == CommandResult { stdout: run_command("compile r.csv").stdout }
  })
}

test "show prints no table for a file that's damaged, or can't be read" with scenarios {
  with_ratings("", () => {
    write_file("lock.dtb", each(not_a_table, ""))
    expect run_command("show lock.dtb")
      == CommandResult { exit_code: 1, stderr: "discharge: lock.dtb is damaged\n" }
    expect run_command("show x")
      == CommandResult { exit_code: 2, stderr: "discharge: \"x\": no such file or folder\n" }
  })
}

const first_ratings = header + """
  "Ch\u{e2}teau, Old",-0.002,0.001,500,-0.002,1
  ford,0,0.002,1000,0,1
  "Ch\u{e2}teau, Old",0.001,0.003,332,-0.002,1
  weir_2,0.001,0.003,1000,0,1
  mill,0,0.004,100,0,1

  """

const first_export = """
  station,file,crc32
  "Ch\u{e2}teau, Old",Ch%C3%A2teau%2C%20Old.dtb,8d76d7e2
  ford,ford.dtb,c44fcab5
  weir_2,weir_2.dtb,c144bdaf
  mill,mill.dtb,c30e1e84

  """

const not_a_table = "DTB1 is not a whole table\n"

test "export saves a file for each station, which show reads, and leaves other files alone"
    with scenarios {
  with_ratings(first_ratings, () => {
    write_file("out/lock.dtb", not_a_table)
    expect run_command("export r.csv -o out") == CommandResult { stdout: first_export }
    expect files_in("out")
      == ["Ch%C3%A2teau%2C%20Old.dtb", "ford.dtb", "lock.dtb", "mill.dtb", "weir_2.dtb"]
    expect read_file("out/lock.dtb") == not_a_table

    rows = ["-2,0,1", "-1,500,", "0,1000,", "1,1000,2", "2,1328,", "3,1660,"]
    expect run_command("show out/Ch%C3%A2teau%2C%20Old.dtb") == CommandResult {
      stdout: listing_header + rows.map(row => "\"Ch\u{e2}teau, Old\",{row}\n").join(""),
    }
  })
}

test "export reads standard input, and creates its folder" with scenarios {
  with_ratings("", () => {
    expect run_command("export - -o a/b --method incremental", input: first_ratings)
      == CommandResult { stdout: first_export }
    expect files_in("a/b").size == 4
  })
}

test "a withheld station keeps its old file, and the others are still saved" with scenarios {
  bad = header
    + "ford,0,0.002,2000,0,1\nford,0.002,0.004,x,0,1\nweir_2,0.001,0.003,1020,0,1\n"
    + "mill,0,0.002,1000,0,1\nmill,0.002,0.004,100,0,1\n"
  with_ratings(first_ratings, () => {
    _ = run_command("export r.csv -o out")
    mill = read_file_bytes("out/mill.dtb")
    write_file("bad.csv", bad)
    problems = run_command("compile bad.csv").stderr
    expect problems.starts_with("discharge: bad.csv:3: ")
    expect run_command("export bad.csv -o out") == CommandResult {
      exit_code: 1,
      stdout: "station,file,crc32\nweir_2,weir_2.dtb,1549140e\n",
      stderr: problems,
    }

    expect read_file_bytes("out/mill.dtb") == mill
    expect run_command("show out/ford.dtb")
      == CommandResult { stdout: listing_header + "ford,0,0,1\nford,1,1000,\nford,2,2000,\n" }
  })
}

test "a station is withheld if it's beyond a limit, and saved if it's just within" with scenarios {
  rows = "flood,9999.999,10000,401,0,1\nhalf,0,0.0015,100,0,1\nhigh,9999.999,10000.001,1,0,1\n"
    + "top,9999.999,10000,399,0,1\n"
  bad_stage = "to_m has to be a number from -10000 to 10000, in whole millimetres"
  with_ratings(header + rows, () => {
    expect run_command("export r.csv -o out") == CommandResult {
      exit_code: 1,
      stdout: "station,file,crc32\ntop,top.dtb,ee9f427a\n",
      stderr: "discharge: r.csv:2: station flood: this segment's discharge goes over 4000000 m3/s\n"
        + "discharge: r.csv:3: {bad_stage}\ndischarge: r.csv:4: {bad_stage}\n",
    }

    expect run_command("show out/top.dtb") == CommandResult {
      stdout: listing_header + "top,9999999,3989999601,1\ntop,10000000,3990000000,\n",
    }
  })
}

test "a station is withheld for its file's name, or for a name that looks like another"
    with scenarios {
  long = "n".repeat(196)
  rows = ["Ford", "../up", "ford", long + "n", long, "Mill Weir"].map(name => {
    "{name},0,0.001,{if name == "ford" { 200 } else { 100 }},0,1\n"
  })

  clash = "its file's name would differ only in case from that of the station on line"
  with_ratings(header + rows.join("") + "Mill\u{a0}Weir,0.001,0.002,100,0,1\n", () => {
    expect run_command("export r.csv -o new") == CommandResult {
      exit_code: 1,
      stdout: "station,file,crc32\n../up,%2E%2E%2Fup.dtb,36d406a9\n{long},{long}.dtb,c6b20e84\n",
      stderr: "discharge: r.csv:2: station Ford: {clash} 4\n"
        + "discharge: r.csv:4: station ford: {clash} 2\n"
        + "discharge: r.csv:5: station {long}n: its file's name would be over 200 bytes\n"
        + "discharge: r.csv:8: station Mill\u{a0}Weir: this name and the one on line 7 look alike\n",
    }

    expect files_in("new") == ["%2E%2E%2Fup.dtb", "{long}.dtb"]
  })
}

test "a row of no known station, a bad header or no segments stops everything" with scenarios {
  (input, problem) = each(
    (
      header + "ford,0,0.002,100,0,1\nmill,0,0.002,100,0,1\n,0.002,0.004,100,0,1\n",
      "4: station has to be a name, with no control characters",
    ),
    (header.replace("to_m", "to") + "ford,0,0.002,100,0,1\n", "1: the header lacks to_m"),
    (copy header, "1: there are no segments"),
  )
  refusal = CommandResult { exit_code: 1, stderr: "discharge: r.csv:{problem}\n" }
  with_ratings(input, () => {
    expect run_command("export r.csv -o new") == refusal
    expect run_command("verify r.csv out") == refusal
    expect not main_host().edit_disk(disk => disk.is_folder("new"))
  })
}

test "export stops with 3 at a file that can't be saved" with scenarios {
  with_ratings(first_ratings, () => {
    write_file("out/weir_2.dtb/inside", "")
    result = run_command("export r.csv -o out")
    expect result.exit_code == 3 and result.stdout == first_export.cut_text("weir_2").0
    expect read_file_bytes("out/mill.dtb") is none
    expect run_command("export r.csv -o r.csv").exit_code == 3
  })
}

test "export saves nothing if one of its files would overwrite the ratings" with scenarios {
  with_ratings("", () => {
    write_file("out/lock.dtb", not_a_table)
    write_file("out/mill.dtb", first_ratings)
    expect run_command("export out/mill.dtb -o out") == CommandResult {
      exit_code: 2,
      stderr: "discharge: the tables would overwrite the ratings\n",
    }

    expect files_in("out") == ["lock.dtb", "mill.dtb"]
      and read_file("out/mill.dtb") == first_ratings
  })
}

test "whatever fails, a station's file is the old one or the whole new one" with scenarios {
  with_ratings(header + "lock,0,0.004,100,0,1\n", () => {
    write_file("out/lock.dtb", not_a_table)
    check_all_or_nothing("export r.csv -o out")
  })
}

test "two exports of one station act as if one ran after the other" with scenarios {
  with_ratings(header + "lock,0,0.004,100,0,1\n", () => {
    write_file("out/lock.dtb", not_a_table)
    write_file("other.csv", header + "lock,0,0.002,300,0,1\n")
    check_concurrent("export r.csv -o out", "export other.csv -o out")
  })
}

test "verify says of each station's file whether it's still right, and changes none"
    with scenarios {
  later = header + """
    ford,0,0.002,1003,0,1
    weir_2,0.001,0.003,1020,0,1
    mill,0,0.002,100,0,1
    mill,0.002,0.004,100,0,1
    bridge,0,0.001,100,0,1
    lock,0,0.001,100,0,1
    "Ch\u{e2}teau, Old",-0.002,0.001,500,-0.002,1
    "Ch\u{e2}teau, Old",0.001,0.003,332,-0.002,1

    """
  with_ratings(first_ratings, () => {
    _ = run_command("export r.csv -o out")
    write_file("out/lock.dtb", not_a_table)
    write_file("new.csv", later)
    before = main_host().edit_disk(disk => copy disk.files)
    expect run_command("verify new.csv out") == CommandResult {
      exit_code: 1,
      stdout: "station,status\nford,ok\nweir_2,stale\nmill,stale\nbridge,missing\nlock,damaged\n"
        + "\"Ch\u{e2}teau, Old\",ok\n",
    }

    expect main_host().edit_disk(disk => copy disk.files) == before
  })
}

test "verify exits with 0 only if every file is ok, and no station is withheld" with scenarios {
  (good, all_ok) = (header + "ford,0,0.002,1000,0,1\n", "station,status\nford,ok\n")
  with_ratings(good, () => {
    expect run_command("verify r.csv new")
      == CommandResult { exit_code: 1, stdout: "station,status\nford,missing\n" }
    _ = run_command("export r.csv -o new")
    expect run_command("verify r.csv new") == CommandResult { stdout: all_ok }
    expect run_command("verify - new", input: good + "mill,0,1,0,0,1\n") == CommandResult {
      exit_code: 1,
      stdout: all_ok,
      stderr: "discharge: -:3: coefficient has to be a number above 0\n",
    }
  })
}

test "if every station is withheld, there's still a header" with scenarios {
  stderr = "discharge: r.csv:2: coefficient has to be a number above 0\n"
  with_ratings(header + "mill,0,1,0,0,1\n", () => {
    expect run_command("export r.csv -o out")
      == CommandResult { exit_code: 1, stdout: "station,file,crc32\n", stderr }
    expect run_command("verify r.csv out")
      == CommandResult { exit_code: 1, stdout: "station,status\n", stderr }
  })
}

test "a wrong option or unreadable input exits with 2, for loggers' files too" with scenarios {
  with_ratings(first_ratings, () => {
    write_file("latin.csv", [0xe2])
    write_file("out/mill.dtb/inside", "")
    for command in [
      "export r.csv",
      "export r.csv -o out --method fast",
      "export x -o out",
      "export latin.csv -o out",
      "show",
      "show out",
      "verify r.csv",
      "verify x out",
      "verify latin.csv out",
      "verify r.csv r.csv",
      "verify r.csv out",
    ] {
      result = run_command(command)
      expect result.exit_code == 2 and result.stdout == ""
    }
  })
}

test "a reader that goes away ends export, show and verify with 3" with scenarios {
  with_ratings(first_ratings, () => {
    _ = run_command("export r.csv -o out")
    process = start_command(each("export r.csv -o out", "show out/ford.dtb", "verify r.csv out"))
    process.close_output()
    expect process.wait_for_exit(1m) == 3
  })
}

test "verify sees the old file or the new one while an export runs" with scenarios {
  with_ratings(header + "lock,0,0.004,100,0,1\n", () => {
    write_file("out/lock.dtb", not_a_table)
    check_concurrent("export r.csv -o out", "verify r.csv out")
  })
}

test "any station that compiles alone gets a file with that table, which is ok" (seed: Int)
    with scenarios {
  Trial { stations, input, options } = any_trial(seed, each(Figures.all, Figures.three))
  with_ratings(input, () => {
    exported = run_command("export r.csv -o new {options}")
    var statuses: Text = "station,status\n", exit_code = 0
    for i in 0..stations.size {
      own = header + input.lines().filter(row => row.starts_with("s{i},")).join("\n")
      alone = run_command("compile - {options}", input: own)
      if alone.exit_code == 0 {
        expect run_command("show new/s{i}.dtb") == alone
        statuses.add("s{i},ok\n")
        continue
      }

      expect read_file_bytes("new/s{i}.dtb") is none
      exit_code = 1

      // `verify` lists a station that's only withheld for three figures.
      if run_command("compile -", input: own).exit_code == 0 { statuses.add("s{i},missing\n") }
    }

    compiled = run_command("compile r.csv {options}")
    expect exported.exit_code == exit_code and compiled.exit_code == exit_code
    expect exported.stderr == compiled.stderr
    expect run_command("verify r.csv new")
      == CommandResult { exit_code, stdout: statuses, stderr: run_command("compile r.csv").stderr }
  })
}

test "compile rounds discharges to three figures, but only with the option" with scenarios {
  ford = header + "ford,0,0.004,998.1,0,1\n"
  with_ratings("", () => {
    expect run_command("compile - --three-figures", input: ford) == CommandResult {
      stdout: listing_header
        + "ford,0,0,1\nford,1,998,\nford,2,2000,\nford,3,2990,\nford,4,3990,\n",
    }

    expect run_command("compile -", input: ford) == CommandResult {
      stdout: listing_header
        + "ford,0,0,1\nford,1,998,\nford,2,1996,\nford,3,2994,\nford,4,3992,\n",
    }
  })
}

test "each station of a network gets three figures, printed or saved" with scenarios {
  input =
    header + "brook,0,0.003,67.2,0,1\nestuary,1,1.002,1234.567,0,1.5\nbrook,0.003,0.005,11504,0,1\n"
  stdout = listing_header + """
    brook,0,0,1
    brook,1,67,
    brook,2,134,
    brook,3,34500,2
    brook,4,46000,
    brook,5,57500,
    estuary,1000,1230000,1
    estuary,1001,1240000,
    estuary,1002,1240000,

    """
  with_ratings(input, () => {
    expect run_command("compile r.csv --three-figures") == CommandResult { stdout }
    expect run_command("compile --three-figures r.csv -o tables") == CommandResult {}
    expect read_file("tables") == stdout
  })
}

test "the incremental compiler gives three figures too" with scenarios {
  rows =
    "weir,2000,34500,1\nweir,2001,34500,\nweir,2002,34600,\nweir,2003,34600,\nweir,2004,34600,\n"
  with_ratings("", () => {
    expect run_command(
      "compile - --three-figures --method incremental",
      input: header + "weir,2,2.004,12.2,0,1.5\n",
    ) == CommandResult { stdout: listing_header + rows }
  })
}

// The flow drops from 1,006 L/s to 1,004, and neither 1000 nor 1010 can stand for both.
const narrow_drop =
  header + "weir,0,0.002,1006,0,1\nweir,0.002,0.003,502,0,1\nford,0,0.001,1004.6,0,1\n"

const narrow_drop_problem = "discharge: r.csv:3: station weir: discharge drops from 1006.0 L/s to "
  + "1004.0 L/s at 0.002 m, which is too far for a table of three figures that never decreases\n"

test "a drop that three figures can't cross is refused, but only with the option" with scenarios {
  with_ratings(narrow_drop, () => {
    expect run_command("compile r.csv").exit_code == 0
    expect run_command("compile r.csv --three-figures --method {each("direct", "incremental")}")
      == CommandResult { exit_code: 1, stderr: narrow_drop_problem }
  })
}

test "export saves three figures, which show and verify read as any other file" with scenarios {
  input = header + """
    mill,0.5,0.503,27.3,0.1,2
    drop,0,0.002,5000,0,1
    drop,0.002,0.004,1000,0,1
    bridge,-0.001,0.002,2341,-0.001,1

    """
  with_ratings(input, () => {
    stderr = run_command("compile r.csv").stderr
    expect stderr.starts_with("discharge: r.csv:4: ")
    expect run_command("export r.csv -o out --three-figures") == CommandResult {
      exit_code: 1,
      stdout: "station,file,crc32\nmill,mill.dtb,15c3c342\nbridge,bridge.dtb,522f0d26\n",
      stderr,
    }

    expect run_command("show out/mill.dtb") == CommandResult {
      stdout: listing_header + "mill,500,4370,1\nmill,501,4390,\nmill,502,4410,\nmill,503,4430,\n",
    }

    expect run_command("verify r.csv out")
      == CommandResult { exit_code: 1, stdout: "station,status\nmill,ok\nbridge,ok\n", stderr }
  })
}

test "a station that can't have three figures is withheld, and keeps its old file" with scenarios {
  with_ratings(narrow_drop, () => {
    expect run_command("export r.csv -o out").exit_code == 0
    weir = read_file_bytes("out/weir.dtb")
    result = run_command("export r.csv -o out --three-figures")
    expect result.exit_code == 1 and result.stderr == narrow_drop_problem
    expect result.stdout.lines().map(row => row.cut(',').0) == ["station", "ford"]
    expect read_file_bytes("out/weir.dtb") == weir
    expect read_file_bytes("out/ford.dtb") == model.file_bytes("ford", 0, [0, 1000], [0])
    expect run_command("verify r.csv out")
      == CommandResult { stdout: "station,status\nweir,ok\nford,ok\n" }
  })
}

test "--three-figures takes no value, and is a wrong option for the other commands" with scenarios {
  with_ratings(first_ratings, () => {
    _ = run_command("export r.csv -o out")
    for command in [
      "compile r.csv --three-figures=true",
      "export r.csv -o out --three-figures=3",
      "show out/ford.dtb --three-figures",
      "verify r.csv out --three-figures",
      "bench r.csv --three-figures",
      "bench --three-figures",
    ] {
      result = run_command(command)
      expect result.exit_code == 2 and result.stdout == ""
    }
  })
}

test "the help describes --three-figures" with scenarios {
  with_ratings("", () => {
    help = run_command("{each("compile", "export")} --help").stdout
    expect help.contains("--three-figures") and help.contains("three significant figures")
  })
}

const no_letter = "station has to be a name, with at least one letter or digit"

test "a ditto mark that a spreadsheet has saved isn't a station's name" with scenarios {
  expect_stopped(header + "mill,0,0.002,100,0,1\n\"\"\"\",0.002,0.004,100,0,1\n", "3: {no_letter}")
}

test "a logger's file for a ditto mark is damaged" with scenarios {
  with_ratings("", () => {
    write_file("%22.dtb", model.file_bytes("\"", 2, [200, 300, 400], [2]))
    expect run_command("show %22.dtb")
      == CommandResult { exit_code: 1, stderr: "discharge: %22.dtb is damaged\n" }
  })
}

const rows_run_together = "quotes have run several rows into this one, as two ditto marks do"

test "two bare ditto marks for a name don't cut a station short" with scenarios {
  input = header + "mill,0,0.002,100,0,1\n\",0.002,0.004,100,0,1\n\",0.004,0.006,100,0,1\n"
  expect_stopped(input.replace("\n", each("\n", "\r\n")), "3: {rows_run_together}")
}

test "two ditto marks in a note don't lose a segment" with scenarios {
  input = """
    station,from_m,to_m,coefficient,offset_m,exponent,note
    mill,0,0.002,100,0,1,gauged
    mill,0.002,0.004,100,0,1,"
    mill,0.004,0.006,100,0,1,"

    """
  expect_stopped(input, "3: {rows_run_together}")
}

test "a quoted comma in a name doesn't let two ditto marks through" with scenarios {
  input = """
    station,from_m,to_m,coefficient,offset_m,exponent,note
    "Usk, lower",0,0.002,100,0,1,gauged
    "Usk, lower",0.002,0.004,100,0,1,"
    ford,0,0.002,100,0,1,"

    """
  expect_stopped(input, "3: {rows_run_together}")
}

test "a row that quotes have taken into another station's number stops everything" with scenarios {
  expect_stopped(
    header + "mill,0,0.002,100,0,1\nford,0,0.002,100,0,\"\nmill,0.002,0.004,100,0,1\"\n",
    "3: exponent has to be a number above 0",
  )
}

const second_header =
  "this is a second header, and the rows below may have their columns in another order"

test "joining two good files doesn't give a logger a wrong table" with scenarios {
  ford = header + "ford,0,0.002,100,0,1\n"
  mill = "station,from_m,to_m,coefficient,exponent,offset_m\nmill,0.3,0.9,2.147,1.5,0.2\n"
  expect_stopped(ford + each("", "\u{feff}") + mill, "3: {second_header}")
}

test "a row whose cells have shifted left over its name doesn't cut a station short"
    with scenarios {
  expect_stopped(
    header + "mill,0,0.002,100,0,1\n0.002,0.004,100,0,1,\n",
    "3: coefficient has to be a number above 0",
  )
}

test "a quote that isn't closed doesn't make a good row bad, with or without spaces"
    with scenarios {
  space = each("", " ")
  expect_stopped(
    "{header.trim()},note\nmill,0,0.002,100,0,1,{space}\"weir\nford,0,0.002,100,0,1,{space}\"riffle\"\n",
    "2: there's text after a cell's closing quote",
  )
}

test "notes of several lines, saved ditto marks in notes, and names of any script are still good"
    with scenarios {
  input = """
    station,from_m,to_m,coefficient,offset_m,exponent,note
    mill,0,0.002,100,0,1,"gauged 3, 4, 9 May,
    and on 1,2,3,4,5 June"
    mill,0.002,0.004,100,0,1,\"\"\"\"
    mill,0.004,0.006,100,0,1,\"\"\"\"
    39001,0,0.002,200,0,1,
    利根川,0,0.002,300,0,1, "riffle"
    ford,0,0.002,400,0,1,

    """
  stdout = """
    station,file,crc32
    mill,mill.dtb,30bd27a1
    39001,39001.dtb,7b1f1408
    利根川,%E5%88%A9%E6%A0%B9%E5%B7%9D.dtb,c78f8a2b
    ford,ford.dtb,34e8cae4

    """
  with_ratings(input, () => {
    expect run_command("export r.csv -o out") == CommandResult { stdout }
    expect run_command("verify r.csv out")
      == CommandResult { stdout: "station,status\nmill,ok\n39001,ok\n利根川,ok\nford,ok\n" }
  })
}

test "a bad row of a numbered station, or with only a name, withholds just that station"
    with scenarios {
  rows = "39001,0,0.002,x,0,1\n39001,0.002,0.004,200,0,1\nbridge,,,,,\n39002,0,0.002,500,0,1\n"
  with_ratings(header + rows, () => {
    expect run_command("export r.csv -o out") == CommandResult {
      exit_code: 1,
      stdout: "station,file,crc32\n39002,39002.dtb,ec582683\n",
      stderr: "discharge: r.csv:2: coefficient has to be a number above 0\n"
        + "discharge: r.csv:4: from_m has to be a number from -10000 to 10000, in whole millimetres\n",
    }
  })
}
