// How a station's name looks to a person. Two names that differ look alike if they have the same
// appearance.
import unicode

// Drops the invisible characters, composes the accents, and leaves one plain space between words.
pub fn appearance(name: Str) -> Text {
  visible = unicode.split_where(name, c => unicode.is_default_ignorable(c)).join("")
  unicode.words(unicode.nfc(visible)).join(" ")
}
