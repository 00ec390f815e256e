import server/scenarios
import ../main { expect_compiled, expect_refused }
import ../sheets { header }

test "blank rows are skipped, before the header and after it" with scenarios {
  expect_compiled(
    ",,,,,\n{header}a,0,0.002,100,0,1\n , ,\"\",,,\n   \na,0.002,0.003,200,0,1\n,,\n,,,,,,,,\n",
    "a,0,0,1\na,1,100,\na,2,400,2\na,3,600,\n",
  )
}

test "a blank row counts as a line, and can't fill a gap" with scenarios {
  expect_refused(header + "a,0,0.002,100,0,1\n,,,,,\na,0.003,0.004,100,0,1\n", [
    "4: station a: this segment starts at 0.003 m, but the one before it ends at 0.002 m",
  ])
}

test "a row with something in an ignored column isn't blank" with scenarios {
  note = each("checked", "\u{200b}", "\",\"", "\"\"\"\"", "\"\n,,\n\"", "\"\n\"\"\n\"")
  expect_refused("{header.trim()},note\na,0,0.002,100,0,1,\n,,,,,,\n,,,,,,{note}\n", [
    "4: station has to be a name, with no control characters",
  ])
}

test "a header and blank rows have no segments" with scenarios {
  expect_refused(header + ",,,,,\n \n", ["1: there are no segments"])
}
