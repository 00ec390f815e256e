// The slips that stop everything, and files that only look as if they had one.
import server/scenarios { CommandResult, main_host, run_command }
import ../main { with_ratings }
import ../sheets { header }

const no_letter = "station has to be a name, with at least one letter or digit"

const rows_run_together = "quotes have run several rows into this one, as two ditto marks do"

const second_header =
  "this is a second header, and the rows below may have their columns in another order"

const whole_mill =
  header + "mill,0,0.002,100,0,1\nmill,0.002,0.004,100,0,1\nmill,0.004,0.006,100,0,1\n"

// Each command has to report just this problem, and leave the files of an earlier export alone.
fn expect_stopped(input: Str, problem: Str) {
  refusal = CommandResult { exit_code: 1, stderr: "discharge: r.csv:{problem}\n" }
  with_ratings(input, () => {
    expect run_command("export - -o out", input: whole_mill).exit_code == 0
    before = main_host().edit_disk(disk => copy disk.files)
    for command in ["export r.csv -o out", "verify r.csv out", "compile r.csv"] {
      expect run_command(command) == refusal
    }

    expect main_host().edit_disk(disk => copy disk.files) == before
  })
}

test "a row of no known station, a bad header or no segments stops everything" with scenarios {
  (input, problem) = each(
    (
      header + "ford,0,0.002,100,0,1\nmill,0,0.002,100,0,1\n,0.002,0.004,100,0,1\n",
      "4: station has to be a name, with no control characters",
    ),
    (header.replace("to_m", "to") + "ford,0,0.002,100,0,1\n", "1: the header lacks to_m"),
    (copy header, "1: there are no segments"),
  )
  refusal = CommandResult { exit_code: 1, stderr: "discharge: r.csv:{problem}\n" }
  with_ratings(input, () => {
    expect run_command("export r.csv -o new") == refusal
    expect run_command("verify r.csv out") == refusal
    expect not main_host().edit_disk(disk => disk.is_folder("new"))
  })
}

test "a ditto mark that a spreadsheet has saved isn't a station's name" with scenarios {
  expect_stopped(header + "mill,0,0.002,100,0,1\n\"\"\"\",0.002,0.004,100,0,1\n", "3: {no_letter}")
}

test "two bare ditto marks for a name don't cut a station short" with scenarios {
  input = header + "mill,0,0.002,100,0,1\n\",0.002,0.004,100,0,1\n\",0.004,0.006,100,0,1\n"
  expect_stopped(input.replace("\n", each("\n", "\r\n")), "3: {rows_run_together}")
}

test "two ditto marks in a note don't lose a segment" with scenarios {
  input = """
    station,from_m,to_m,coefficient,offset_m,exponent,note
    mill,0,0.002,100,0,1,gauged
    mill,0.002,0.004,100,0,1,"
    mill,0.004,0.006,100,0,1,"

    """
  expect_stopped(input, "3: {rows_run_together}")
}

test "a quoted comma in a name doesn't let two ditto marks through" with scenarios {
  input = """
    station,from_m,to_m,coefficient,offset_m,exponent,note
    "Usk, lower",0,0.002,100,0,1,gauged
    "Usk, lower",0.002,0.004,100,0,1,"
    ford,0,0.002,100,0,1,"

    """
  expect_stopped(input, "3: {rows_run_together}")
}

test "a row that quotes have taken into another station's number stops everything" with scenarios {
  expect_stopped(
    header + "mill,0,0.002,100,0,1\nford,0,0.002,100,0,\"\nmill,0.002,0.004,100,0,1\"\n",
    "3: exponent has to be a number above 0",
  )
}

test "joining two good files doesn't give a logger a wrong table" with scenarios {
  ford = header + "ford,0,0.002,100,0,1\n"
  mill = "station,from_m,to_m,coefficient,exponent,offset_m\nmill,0.3,0.9,2.147,1.5,0.2\n"
  expect_stopped(ford + each("", "\u{feff}") + mill, "3: {second_header}")
}

test "a row whose cells have shifted left over its name doesn't cut a station short"
    with scenarios {
  expect_stopped(
    header + "mill,0,0.002,100,0,1\n0.002,0.004,100,0,1,\n",
    "3: coefficient has to be a number above 0",
  )
}

test "a quote that isn't closed doesn't make a good row bad, with or without spaces"
    with scenarios {
  space = each("", " ")
  expect_stopped(
    "{header.trim()},note\nmill,0,0.002,100,0,1,{space}\"weir\nford,0,0.002,100,0,1,{space}\"riffle\"\n",
    "2: there's text after a cell's closing quote",
  )
}

test "notes of several lines, saved ditto marks in notes, and names of any script are still good"
    with scenarios {
  input = """
    station,from_m,to_m,coefficient,offset_m,exponent,note
    mill,0,0.002,100,0,1,"gauged 3, 4, 9 May,
    and on 1,2,3,4,5 June"
    mill,0.002,0.004,100,0,1,\"\"\"\"
    mill,0.004,0.006,100,0,1,\"\"\"\"
    39001,0,0.002,200,0,1,
    利根川,0,0.002,300,0,1, "riffle"
    ford,0,0.002,400,0,1,

    """
  stdout = """
    station,file,crc32
    mill,mill.dtb,30bd27a1
    39001,39001.dtb,7b1f1408
    利根川,%E5%88%A9%E6%A0%B9%E5%B7%9D.dtb,c78f8a2b
    ford,ford.dtb,34e8cae4

    """
  with_ratings(input, () => {
    expect run_command("export r.csv -o out") == CommandResult { stdout }
    expect run_command("verify r.csv out")
      == CommandResult { stdout: "station,status\nmill,ok\n39001,ok\n利根川,ok\nford,ok\n" }
  })
}
