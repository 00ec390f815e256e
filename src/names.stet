// How a station's name looks to a person. Two names that differ look alike if they have the same
// appearance.
import unicode

// Drops the invisible characters, composes the accents, and leaves one plain space between words.
pub fn appearance(name: Str) -> Text {
  // Most names are plain, and working through the steps would slow a large network down.
  if is_plain(name) { name } else { normalize(name) }
}

// Returns true for ASCII words with one space between each two, which no step would change.
fn is_plain(name: Str) -> Bool {
  name.bytes.all(byte => ' ' <= byte <= '~') and not name.contains("  ") and name.trim() == name
}

fn normalize(name: Str) -> Text {
  visible = unicode.split_where(name, c => unicode.is_default_ignorable(c)).join("")
  unicode.words(unicode.nfc(visible)).join(" ")
}
