// What a station's name has to be, and when two names look alike.
import unicode

// Returns true if a rating could have this name. A cell is read without the spaces around it.
pub fn is_name(text: Str) -> Bool { unmet_rule(text) is none and unicode.trim(text) == text }

// Returns what a name has to have, if this text falls short of it.
pub fn unmet_rule(text: Str) -> Str? {
  if text.is_blank() or text.chars.any(c => c.is_unsafe_to_print()) {
    return "no control characters"
  }

  if text.chars.any(c => is_letter_or_digit(c)) { none } else { "at least one letter or digit" }
}

// Unicode's modifier letters are left out, since some are ditto marks. So are its invisible ones.
fn is_letter_or_digit(c: Char) -> Bool {
  match unicode.category(c) {
    :uppercase_letter | :lowercase_letter | :titlecase_letter => true
    :other_letter => not unicode.is_default_ignorable(c)
    :decimal_number | :letter_number | :other_number => true
    else => false
  }
}

// Two names that differ look alike if they have the same appearance. This drops the invisible
// characters, composes the accents, and leaves one plain space between words.
pub fn appearance(name: Str) -> Text {
  // Most names are plain, and working through the steps would slow a large network down.
  if is_plain(name) { name } else { normalize(name) }
}

// Returns true for ASCII words with one space between each two, which no step would change.
fn is_plain(name: Str) -> Bool {
  name.bytes.all(byte => ' ' <= byte <= '~') and not name.contains("  ") and name.trim() == name
}

fn normalize(name: Str) -> Text {
  visible = unicode.split_where(name, c => unicode.is_default_ignorable(c)).join("")
  unicode.words(unicode.nfc(visible)).join(" ")
}
