import server/scenarios {
  CommandResult, check_all_or_nothing, check_concurrent, main_host, read_file, read_file_bytes,
  run_command, write_file,
}
import ../main { four_stations, listing_header, not_a_table, with_ratings }
import ../sheets { header }

const four_files = """
  station,file,crc32
  "Ch\u{e2}teau, Old",Ch%C3%A2teau%2C%20Old.dtb,8d76d7e2
  ford,ford.dtb,c44fcab5
  weir_2,weir_2.dtb,c144bdaf
  mill,mill.dtb,c30e1e84

  """

fn files_in(folder: Str) -> List<Text> {
  paths = main_host().edit_disk(disk => disk.files.keys())
  paths.filter_map(path => path.strip_prefix("{folder}/").map(name => copy name)).sorted()
}

test "export saves a file for each station, which show reads, and leaves other files alone"
    with scenarios {
  with_ratings(four_stations, () => {
    write_file("out/lock.dtb", not_a_table)
    expect run_command("export r.csv -o out") == CommandResult { stdout: four_files }
    expect files_in("out")
      == ["Ch%C3%A2teau%2C%20Old.dtb", "ford.dtb", "lock.dtb", "mill.dtb", "weir_2.dtb"]
    expect read_file("out/lock.dtb") == not_a_table

    rows = ["-2,0,1", "-1,500,", "0,1000,", "1,1000,2", "2,1328,", "3,1660,"]
    expect run_command("show out/Ch%C3%A2teau%2C%20Old.dtb") == CommandResult {
      stdout: listing_header + rows.map(row => "\"Ch\u{e2}teau, Old\",{row}\n").join(""),
    }
  })
}

test "export reads standard input, and creates its folder" with scenarios {
  with_ratings("", () => {
    expect run_command("export - -o a/b --method incremental", input: four_stations)
      == CommandResult { stdout: four_files }
    expect files_in("a/b").size == 4
  })
}

test "a withheld station keeps its old file, and the others are still saved" with scenarios {
  bad = header
    + "ford,0,0.002,2000,0,1\nford,0.002,0.004,x,0,1\nweir_2,0.001,0.003,1020,0,1\n"
    + "mill,0,0.002,1000,0,1\nmill,0.002,0.004,100,0,1\n"
  with_ratings(four_stations, () => {
    _ = run_command("export r.csv -o out")
    mill = read_file_bytes("out/mill.dtb")
    write_file("bad.csv", bad)
    problems = run_command("compile bad.csv").stderr
    expect problems.starts_with("discharge: bad.csv:3: ")
    expect run_command("export bad.csv -o out") == CommandResult {
      exit_code: 1,
      stdout: "station,file,crc32\nweir_2,weir_2.dtb,1549140e\n",
      stderr: problems,
    }

    expect read_file_bytes("out/mill.dtb") == mill
    expect run_command("show out/ford.dtb")
      == CommandResult { stdout: listing_header + "ford,0,0,1\nford,1,1000,\nford,2,2000,\n" }
  })
}

test "a station is withheld if it's beyond a limit, and saved if it's just within" with scenarios {
  rows = "flood,9999.999,10000,401,0,1\nhalf,0,0.0015,100,0,1\nhigh,9999.999,10000.001,1,0,1\n"
    + "top,9999.999,10000,399,0,1\n"
  bad_stage = "to_m has to be a number from -10000 to 10000, in whole millimetres"
  with_ratings(header + rows, () => {
    expect run_command("export r.csv -o out") == CommandResult {
      exit_code: 1,
      stdout: "station,file,crc32\ntop,top.dtb,ee9f427a\n",
      stderr: "discharge: r.csv:2: station flood: this segment's discharge goes over 4000000 m3/s\n"
        + "discharge: r.csv:3: {bad_stage}\ndischarge: r.csv:4: {bad_stage}\n",
    }

    expect run_command("show out/top.dtb") == CommandResult {
      stdout: listing_header + "top,9999999,3989999601,1\ntop,10000000,3990000000,\n",
    }
  })
}

test "a station is withheld for its file's name, or for a name that looks like another"
    with scenarios {
  long = "n".repeat(196)
  rows = ["Ford", "../up", "ford", long + "n", long, "Mill Weir"].map(name => {
    "{name},0,0.001,{if name == "ford" { 200 } else { 100 }},0,1\n"
  })

  clash = "its file's name would differ only in case from that of the station on line"
  with_ratings(header + rows.join("") + "Mill\u{a0}Weir,0.001,0.002,100,0,1\n", () => {
    expect run_command("export r.csv -o new") == CommandResult {
      exit_code: 1,
      stdout: "station,file,crc32\n../up,%2E%2E%2Fup.dtb,36d406a9\n{long},{long}.dtb,c6b20e84\n",
      stderr: "discharge: r.csv:2: station Ford: {clash} 4\n"
        + "discharge: r.csv:4: station ford: {clash} 2\n"
        + "discharge: r.csv:5: station {long}n: its file's name would be over 200 bytes\n"
        + "discharge: r.csv:8: station Mill\u{a0}Weir: this name and the one on line 7 look alike\n",
    }

    expect files_in("new") == ["%2E%2E%2Fup.dtb", "{long}.dtb"]
  })
}

test "a bad row of a numbered station, or with only a name, withholds just that station"
    with scenarios {
  rows = "39001,0,0.002,x,0,1\n39001,0.002,0.004,200,0,1\nbridge,,,,,\n39002,0,0.002,500,0,1\n"
  with_ratings(header + rows, () => {
    expect run_command("export r.csv -o out") == CommandResult {
      exit_code: 1,
      stdout: "station,file,crc32\n39002,39002.dtb,ec582683\n",
      stderr: "discharge: r.csv:2: coefficient has to be a number above 0\n"
        + "discharge: r.csv:4: from_m has to be a number from -10000 to 10000, in whole millimetres\n",
    }
  })
}

test "if every station is withheld, there's still a header" with scenarios {
  stderr = "discharge: r.csv:2: coefficient has to be a number above 0\n"
  with_ratings(header + "mill,0,1,0,0,1\n", () => {
    expect run_command("export r.csv -o out")
      == CommandResult { exit_code: 1, stdout: "station,file,crc32\n", stderr }
    expect run_command("verify r.csv out")
      == CommandResult { exit_code: 1, stdout: "station,status\n", stderr }
  })
}

test "export stops with 3 at a file that can't be saved" with scenarios {
  with_ratings(four_stations, () => {
    write_file("out/weir_2.dtb/inside", "")
    result = run_command("export r.csv -o out")
    expect result.exit_code == 3 and result.stdout == four_files.cut_text("weir_2").0
    expect read_file_bytes("out/mill.dtb") is none
    expect run_command("export r.csv -o r.csv").exit_code == 3
  })
}

test "export saves nothing if one of its files would overwrite the ratings" with scenarios {
  with_ratings("", () => {
    write_file("out/lock.dtb", not_a_table)
    write_file("out/mill.dtb", four_stations)
    expect run_command("export out/mill.dtb -o out") == CommandResult {
      exit_code: 2,
      stderr: "discharge: the tables would overwrite the ratings\n",
    }

    expect files_in("out") == ["lock.dtb", "mill.dtb"]
      and read_file("out/mill.dtb") == four_stations
  })
}

test "whatever fails, a station's file is the old one or the whole new one" with scenarios {
  with_ratings(header + "lock,0,0.004,100,0,1\n", () => {
    write_file("out/lock.dtb", not_a_table)
    check_all_or_nothing("export r.csv -o out")
  })
}

test "two exports of one station act as if one ran after the other" with scenarios {
  with_ratings(header + "lock,0,0.004,100,0,1\n", () => {
    write_file("out/lock.dtb", not_a_table)
    write_file("other.csv", header + "lock,0,0.002,300,0,1\n")
    check_concurrent("export r.csv -o out", "export other.csv -o out")
  })
}
