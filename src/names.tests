test appearance {
  "Mill Weir"                   => "Mill Weir"
  "Mill\u{a0}Weir"              => "Mill Weir"
  " Mill \u{2003} Weir\u{3000}" => "Mill Weir"
  "Mill \u{200b} We\u{ad}ir"    => "Mill Weir"
  "\u{feff} Mill Weir \u{3164}" => "Mill Weir"
  "Mill\u{200b}Weir"            => "MillWeir"
  "Cha\u{302}teau"              => "Ch\u{e2}teau"
  "Cha\u{34f}\u{302}teau"       => "Ch\u{e2}teau"
  "Ha\u{302}\u{323}u"           => "H\u{1ead}u"
  "\u{ad}"                      => ""
}

test "case, an accent, another alphabet and a ligature all make another name" {
  expect appearance(each("Fife", "f\u{ec}fe", "fif\u{435}", "\u{fb01}fe")) != appearance("fife")
}
