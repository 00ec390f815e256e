import server/scenarios { CommandResult, read_file, read_file_bytes, run_command }
import ../main { four_stations, listing_header, with_ratings }
import ../model
import ../sheets { header }

test "compile rounds discharges to three figures, but only with the option" with scenarios {
  ford = header + "ford,0,0.004,998.1,0,1\n"
  with_ratings("", () => {
    expect run_command("compile - --three-figures", input: ford) == CommandResult {
      stdout: listing_header
        + "ford,0,0,1\nford,1,998,\nford,2,2000,\nford,3,2990,\nford,4,3990,\n",
    }

    expect run_command("compile -", input: ford) == CommandResult {
      stdout: listing_header
        + "ford,0,0,1\nford,1,998,\nford,2,1996,\nford,3,2994,\nford,4,3992,\n",
    }
  })
}

test "each station of a network gets three figures, printed or saved" with scenarios {
  input =
    header + "brook,0,0.003,67.2,0,1\nestuary,1,1.002,1234.567,0,1.5\nbrook,0.003,0.005,11504,0,1\n"
  stdout = listing_header + """
    brook,0,0,1
    brook,1,67,
    brook,2,134,
    brook,3,34500,2
    brook,4,46000,
    brook,5,57500,
    estuary,1000,1230000,1
    estuary,1001,1240000,
    estuary,1002,1240000,

    """
  with_ratings(input, () => {
    expect run_command("compile r.csv --three-figures") == CommandResult { stdout }
    expect run_command("compile --three-figures r.csv -o tables") == CommandResult {}
    expect read_file("tables") == stdout
  })
}

test "the incremental compiler gives three figures too" with scenarios {
  rows =
    "weir,2000,34500,1\nweir,2001,34500,\nweir,2002,34600,\nweir,2003,34600,\nweir,2004,34600,\n"
  with_ratings("", () => {
    expect run_command(
      "compile - --three-figures --method incremental",
      input: header + "weir,2,2.004,12.2,0,1.5\n",
    ) == CommandResult { stdout: listing_header + rows }
  })
}

// The flow drops from 1,006 L/s to 1,004, and neither 1000 nor 1010 can stand for both.
const narrow_drop =
  header + "weir,0,0.002,1006,0,1\nweir,0.002,0.003,502,0,1\nford,0,0.001,1004.6,0,1\n"

const narrow_drop_problem = "discharge: r.csv:3: station weir: discharge drops from 1006.0 L/s to "
  + "1004.0 L/s at 0.002 m, which is too far for a table of three figures that never decreases\n"

test "a drop that three figures can't cross is refused, but only with the option" with scenarios {
  with_ratings(narrow_drop, () => {
    expect run_command("compile r.csv").exit_code == 0
    expect run_command("compile r.csv --three-figures --method {each("direct", "incremental")}")
      == CommandResult { exit_code: 1, stderr: narrow_drop_problem }
  })
}

test "export saves three figures, which show and verify read as any other file" with scenarios {
  input = header + """
    mill,0.5,0.503,27.3,0.1,2
    drop,0,0.002,5000,0,1
    drop,0.002,0.004,1000,0,1
    bridge,-0.001,0.002,2341,-0.001,1

    """
  with_ratings(input, () => {
    stderr = run_command("compile r.csv").stderr
    expect stderr.starts_with("discharge: r.csv:4: ")
    expect run_command("export r.csv -o out --three-figures") == CommandResult {
      exit_code: 1,
      stdout: "station,file,crc32\nmill,mill.dtb,15c3c342\nbridge,bridge.dtb,522f0d26\n",
      stderr,
    }

    expect run_command("show out/mill.dtb") == CommandResult {
      stdout: listing_header + "mill,500,4370,1\nmill,501,4390,\nmill,502,4410,\nmill,503,4430,\n",
    }

    expect run_command("verify r.csv out")
      == CommandResult { exit_code: 1, stdout: "station,status\nmill,ok\nbridge,ok\n", stderr }
  })
}

test "a station that can't have three figures is withheld, and keeps its old file" with scenarios {
  with_ratings(narrow_drop, () => {
    expect run_command("export r.csv -o out").exit_code == 0
    weir = read_file_bytes("out/weir.dtb")
    result = run_command("export r.csv -o out --three-figures")
    expect result.exit_code == 1 and result.stderr == narrow_drop_problem
    expect result.stdout.lines().map(row => row.cut(',').0) == ["station", "ford"]
    expect read_file_bytes("out/weir.dtb") == weir
    expect read_file_bytes("out/ford.dtb") == model.file_bytes("ford", 0, [0, 1000], [0])
    expect run_command("verify r.csv out")
      == CommandResult { stdout: "station,status\nweir,ok\nford,ok\n" }
  })
}

test "--three-figures takes no value, and is a wrong option for the other commands" with scenarios {
  with_ratings(four_stations, () => {
    _ = run_command("export r.csv -o out")
    for command in [
      "compile r.csv --three-figures=true",
      "export r.csv -o out --three-figures=3",
      "show out/ford.dtb --three-figures",
      "verify r.csv out --three-figures",
      "bench r.csv --three-figures",
      "bench --three-figures",
    ] {
      result = run_command(command)
      expect result.exit_code == 2 and result.stdout == ""
    }
  })
}

test "the help describes --three-figures" with scenarios {
  with_ratings("", () => {
    help = run_command("{each("compile", "export")} --help").stdout
    expect help.contains("--three-figures") and help.contains("three significant figures")
  })
}
