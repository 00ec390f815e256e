import server/scenarios { CommandResult, run_command, write_file }
import ../main { not_a_table, with_ratings }
import ../model
import ../sheets { header }

test "show prints a file's table as compile prints that station alone" with scenarios {
  input = header + "\"a, \"\"b\"\"\",-0.001,0,2,-1,1\n\"a, \"\"b\"\"\",0,0.001,3,-1,1\n"
  with_ratings(input, () => {
    write_file("f.dtb", model.file_bytes("a, \"b\"", -1, [1998, 3000, 3003], [-1, 0]))
    expect run_command("show f.dtb")
      == CommandResult { stdout: run_command("compile r.csv").stdout }
  })
}

test "show prints no table for a file that's damaged, or can't be read" with scenarios {
  with_ratings("", () => {
    write_file("lock.dtb", each(not_a_table, ""))
    expect run_command("show lock.dtb")
      == CommandResult { exit_code: 1, stderr: "discharge: lock.dtb is damaged\n" }
    expect run_command("show x")
      == CommandResult { exit_code: 2, stderr: "discharge: \"x\": no such file or folder\n" }
  })
}

test "a logger's file for a ditto mark is damaged" with scenarios {
  with_ratings("", () => {
    write_file("%22.dtb", model.file_bytes("\"", 2, [200, 300, 400], [2]))
    expect run_command("show %22.dtb")
      == CommandResult { exit_code: 1, stderr: "discharge: %22.dtb is damaged\n" }
  })
}
