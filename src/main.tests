// Runs the real main on a simulated machine. This file has what the tests in commands/ share, and
// tests what the commands have in common.
import server/scenarios { CommandResult, run_command, start_command, write_file }
import ./sheets { header }

pub const listing_header = "station,stage_mm,discharge_lps,starts_segment\n"

// A good network of four stations.
pub const four_stations = header + """
  "Ch\u{e2}teau, Old",-0.002,0.001,500,-0.002,1
  ford,0,0.002,1000,0,1
  "Ch\u{e2}teau, Old",0.001,0.003,332,-0.002,1
  weir_2,0.001,0.003,1000,0,1
  mill,0,0.004,100,0,1

  """

pub const not_a_table = "DTB1 is not a whole table\n"

// Starts the tool on a machine whose only file is r.csv, which has this text.
pub fn with_ratings(input: Str, scene: fn()) {
  scenarios.run(main, autostart: false, files: [("r.csv", input)], scene)
}

pub fn expect_compiled(input: Str, rows: Str) {
  stdout = listing_header + rows
  with_ratings(input, () => {
    expect run_command("compile r.csv") == CommandResult { stdout }
  })
}

// Each command has to report just these problems in the file, and write no table.
pub fn expect_refused(input: Str, problems: [Str]) {
  stderr = problems.map(problem => "discharge: r.csv:{problem}\n").join("")
  with_ratings(input, () => {
    for command in ["compile r.csv", "compile r.csv --method incremental", "bench r.csv"] {
      expect run_command(command) == CommandResult { exit_code: 1, stderr }
    }
  })
}

test "a wrong option exits with 2" with scenarios {
  with_ratings(four_stations, () => {
    result = run_command("compile r.csv --method fast")
    expect result.exit_code == 2 and result.stdout == ""
  })
}

test "a wrong option or unreadable input exits with 2, for loggers' files too" with scenarios {
  with_ratings(four_stations, () => {
    write_file("latin.csv", [0xe2])
    write_file("out/mill.dtb/inside", "")
    for command in [
      "export r.csv",
      "export r.csv -o out --method fast",
      "export x -o out",
      "export latin.csv -o out",
      "show",
      "show out",
      "verify r.csv",
      "verify x out",
      "verify latin.csv out",
      "verify r.csv r.csv",
      "verify r.csv out",
    ] {
      result = run_command(command)
      expect result.exit_code == 2 and result.stdout == ""
    }
  })
}

test "a reader that goes away ends export, show and verify with 3" with scenarios {
  with_ratings(four_stations, () => {
    _ = run_command("export r.csv -o out")
    process = start_command(each("export r.csv -o out", "show out/ford.dtb", "verify r.csv out"))
    process.close_output()
    expect process.wait_for_exit(1m) == 3
  })
}
