import server/scenarios
import ../main { expect_compiled, expect_refused }
import ../sheets { header }

test "a name that only looks like another doesn't cut a station in two" with scenarios {
  (first, later) = each(
    ("Mill Weir", "Mill\u{a0}Weir"),
    ("Mill Weir", "Mill  Weir"),
    ("Mill Weir", "Mill We\u{ad}ir"),
    ("Ch\u{e2}teau", "Cha\u{302}teau"),
  )
  expect_refused(header + "{first},0,0.002,1000,0,1\n{later},0.002,0.004,100,0,1\n", [
    "3: station {later}: this name and the one on line 2 look alike",
  ])
}

test "names that look alike are refused even if their ranges don't join" with scenarios {
  expect_refused(
    header + "Mill Weir,0,0.002,100,0,1\nford,0,0.001,1,0,1\nMill  Weir,5,5.002,1,0,1\n",
    ["4: station Mill  Weir: this name and the one on line 2 look alike"],
  )
}

test "a row with another spelling isn't reported as a gap" with scenarios {
  expect_refused(
    header + "ford,0,0.002,100,0,1\nford\u{200b},0.002,0.004,100,0,1\nford,0.004,0.006,100,0,1\n",
    ["3: station ford\u{200b}: this name and the one on line 2 look alike"],
  )
}

test "a name that's spelled one way is printed as it's spelled, and its case matters"
    with scenarios {
  (odd, lower) = ("Le\u{a0}Cha\u{302}teau", "le ch\u{e2}teau")
  expect_compiled(
    header + "{odd},0,0.001,100,0,1\n{odd},0.001,0.002,200,0,1\n{lower},0,0.001,300,0,1\n",
    "{odd},0,0,1\n{odd},1,200,2\n{odd},2,400,\n{lower},0,0,1\n{lower},1,300,\n",
  )
}
