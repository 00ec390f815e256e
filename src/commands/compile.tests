// `compile` and `bench`.
import server/scenarios {
  CommandResult, check_all_or_nothing, check_concurrent, read_file, run_command, start_command,
  write_file,
}
import ../main { expect_compiled, listing_header, with_ratings }
import ../sheets { header }

const ratings = """
  station,from_m,to_m,coefficient,offset_m,exponent
  weir,0.098,0.102,1000,0.1,2
  weir,0.102,0.104,5,0.1,1
  ford,-0.001,0.001,2,-4,1.5

  """

const tables = """
  station,stage_mm,discharge_lps,starts_segment
  weir,98,0,1
  weir,99,0,
  weir,100,0,
  weir,101,1,
  weir,102,10,2
  weir,103,15,
  weir,104,20,
  ford,-1,15994,1
  ford,0,16000,
  ford,1,16006,

  """

test "a network is compiled from a file or standard input, to a file or standard output"
    with scenarios {
  with_ratings(ratings, () => {
    write_file("out", "old")
    expect run_command("compile r.csv") == CommandResult { stdout: tables }
    expect run_command("compile r.csv --method incremental") == CommandResult { stdout: tables }
    expect run_command("compile -", input: ratings) == CommandResult { stdout: tables }
    expect run_command("compile r.csv -o out") == CommandResult {}
    expect read_file("out") == tables
  })
}

test "the table stays level across a small drop" with scenarios {
  expect_compiled(
    header + "weir,0,0.004,20,-0.5,1\nweir,0.004,0.006,40,-0.2455,1\n",
    "weir,0,10000,1\nweir,1,10020,\nweir,2,10029,\nweir,3,10029,\nweir,4,10029,2\nweir,5,10029,\n"
      + "weir,6,10060,\n",
  )
}

test "a spreadsheet's export is compiled, from a dry bed below the datum" with scenarios {
  expect_compiled(
    "\u{feff}exponent,note,station,to_m,from_m,offset_m,coefficient\r\n"
      + "1.5,new, tarn ,0.002,-0.003,-0.001,1500\r\n",
    "tarn,-3,0,1\ntarn,-2,0,\ntarn,-1,0,\ntarn,0,47,\ntarn,1,134,\ntarn,2,246,\n",
  )
}

test "if any station is refused, no table is written" with scenarios {
  refusal = CommandResult {
    exit_code: 1,
    stderr: "discharge: r.csv:5: station ford: this segment starts at 0.002 m, "
      + "but the one before it ends at 0.001 m\n"
      + "discharge: r.csv:6: exponent has to be a number above 0\n",
  }

  with_ratings(ratings + "ford,0.002,1,2,-4,1.5\nmill,0,1,1,0,0\n", () => {
    write_file("out", "old")
    expect run_command("compile r.csv") == refusal
    expect run_command("bench r.csv") == refusal
    expect run_command("compile r.csv -o out") == refusal
    expect read_file("out") == "old"
  })
}

test "files that can't be used" with scenarios {
  with_ratings(ratings, () => {
    expect run_command("compile x")
      == CommandResult { exit_code: 2, stderr: "discharge: \"x\": no such file or folder\n" }
    expect run_command("compile -", input: [0xff])
      == CommandResult { exit_code: 2, stderr: "discharge: - isn't UTF-8\n" }
    expect run_command("compile r.csv -o ./r.csv") == CommandResult {
      exit_code: 2,
      stderr: "discharge: the tables would overwrite the ratings\n",
    }

    expect read_file("r.csv") == ratings
    expect run_command("compile r.csv -o x/out").exit_code == 3
  })
}

// Names this long make a batch of each station, and one station's text too large to hold.
fn large_network() -> (Text, Text) {
  var input: Text = header
  var expected: Text = listing_header
  for i in 1..=20 {
    name = "{i}".pad_end(50_000, 'n')
    top = if i == 12 { 99 } else { 4 + i % 3 }
    input.add("{name},0,0.{top.zero_pad(3)},{i},0,1\n")
    for stage in 0..=top {
      expected.add("{name},{stage},{i * stage},{if stage == 0 { "1" } else { "" }}\n")
    }
  }

  (input, expected)
}

test "the tables of many batches come out in order" with scenarios {
  (input, expected) = large_network()
  with_ratings(input, () => {
    expect run_command("compile r.csv") == CommandResult { stdout: expected }
    expect run_command("compile r.csv -o out") == CommandResult {}
    expect read_file("out") == expected
  })
}

test "whatever fails, the output file is the old one or the whole new one" with scenarios {
  with_ratings(ratings, () => {
    write_file("out", "old")
    check_all_or_nothing("compile r.csv -o out")
  })
}

test "two runs that save to one file act as if one ran after the other" with scenarios {
  with_ratings(ratings, () => {
    write_file("out", "old")
    write_file("other.csv", ratings.replace("ford", "bridge"))
    check_concurrent("compile r.csv -o out", "compile other.csv -o out")
  })
}

test "a reader that goes away ends the tool with 141" with scenarios {
  with_ratings(ratings, () => {
    process = start_command("compile r.csv")
    process.close_output()
    expect process.wait_for_exit(1m) == 141
  })
}

test "bench times the stations in a file, and gives no verdict on a clock that stands still"
    with scenarios {
  with_ratings(ratings, () => {
    result = run_command("bench r.csv")
    expect result.exit_code == 0
    expect result.stdout.starts_with("r.csv: 2 stations, 10 entries\n")
    expect result.stdout.contains("unclear")
  })
}
