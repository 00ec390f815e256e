test appearance {
  "Mill Weir"                   => "Mill Weir"
  "Mill\u{a0}Weir"              => "Mill Weir"
  " Mill \u{2003} Weir\u{3000}" => "Mill Weir"
  "Mill \u{200b} We\u{ad}ir"    => "Mill Weir"
  "\u{feff} Mill Weir \u{3164}" => "Mill Weir"
  "Mill\u{200b}Weir"            => "MillWeir"
  "Cha\u{302}teau"              => "Ch\u{e2}teau"
  "Cha\u{34f}\u{302}teau"       => "Ch\u{e2}teau"
  "Ha\u{302}\u{323}u"           => "H\u{1ead}u"
  "\u{ad}"                      => ""
}

test "case, an accent, another alphabet and a ligature all make another name" {
  expect appearance(each("Fife", "f\u{ec}fe", "fif\u{435}", "\u{fb01}fe")) != appearance("fife")
}

test "skipping the steps for a plain name changes nothing" (name: Text) {
  expect appearance(name) == normalize(name)
}

test "nor does it for any short name, with any ASCII character in it" {
  var names: List<Text> = [""]
  for _ in 0..4 {
    names = names.flat_map(name => "a \t\u{a0}\u{ad}\u{302}".chars.map(c => "{name}{c}"))
    for name in names { expect appearance(name) == normalize(name) }
  }

  for byte in 0..128 {
    name = "a{Char(u8(byte))}b"
    expect appearance(name) == normalize(name)
  }
}

test "each later name clashes with the earliest that has its key" {
  named = Map.of(["b", "Ab", "B", "c", "aB", "ab"], name => (copy name, 0))
  expect find_clashes(named, name => name.lower_ascii()) == [
    Clash { earliest: "b", later: "B" },
    Clash { earliest: "Ab", later: "aB" },
    Clash { earliest: "Ab", later: "ab" },
  ]
}
