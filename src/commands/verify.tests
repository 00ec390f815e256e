import server/scenarios { CommandResult, check_concurrent, main_host, run_command, write_file }
import ../main { four_stations, not_a_table, with_ratings }
import ../sheets { header }

test "verify says of each station's file whether it's still right, and changes none"
    with scenarios {
  later = header + """
    ford,0,0.002,1003,0,1
    weir_2,0.001,0.003,1020,0,1
    mill,0,0.002,100,0,1
    mill,0.002,0.004,100,0,1
    bridge,0,0.001,100,0,1
    lock,0,0.001,100,0,1
    "Ch\u{e2}teau, Old",-0.002,0.001,500,-0.002,1
    "Ch\u{e2}teau, Old",0.001,0.003,332,-0.002,1

    """
  with_ratings(four_stations, () => {
    _ = run_command("export r.csv -o out")
    write_file("out/lock.dtb", not_a_table)
    write_file("new.csv", later)
    before = main_host().edit_disk(disk => copy disk.files)
    expect run_command("verify new.csv out") == CommandResult {
      exit_code: 1,
      stdout: "station,status\nford,ok\nweir_2,stale\nmill,stale\nbridge,missing\nlock,damaged\n"
        + "\"Ch\u{e2}teau, Old\",ok\n",
    }

    expect main_host().edit_disk(disk => copy disk.files) == before
  })
}

test "verify exits with 0 only if every file is ok, and no station is withheld" with scenarios {
  (good, all_ok) = (header + "ford,0,0.002,1000,0,1\n", "station,status\nford,ok\n")
  with_ratings(good, () => {
    expect run_command("verify r.csv new")
      == CommandResult { exit_code: 1, stdout: "station,status\nford,missing\n" }
    _ = run_command("export r.csv -o new")
    expect run_command("verify r.csv new") == CommandResult { stdout: all_ok }
    expect run_command("verify - new", input: good + "mill,0,1,0,0,1\n") == CommandResult {
      exit_code: 1,
      stdout: all_ok,
      stderr: "discharge: -:3: coefficient has to be a number above 0\n",
    }
  })
}

test "verify sees the old file or the new one while an export runs" with scenarios {
  with_ratings(header + "lock,0,0.004,100,0,1\n", () => {
    write_file("out/lock.dtb", not_a_table)
    check_concurrent("export r.csv -o out", "verify r.csv out")
  })
}
