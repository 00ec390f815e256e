// What a station's name has to be, and when two names clash.
import unicode

// Returns true if a rating could have this name. A cell is read without the spaces around it.
pub fn is_name(text: Str) -> Bool { unmet_rule(text) is none and unicode.trim(text) == text }

// Returns what a name has to have, if this text falls short of it.
pub fn unmet_rule(text: Str) -> Str? {
  if text.is_blank() or text.chars.any(c => c.is_unsafe_to_print()) {
    return "no control characters"
  }

  if text.chars.any(c => is_letter_or_digit(c)) { none } else { "at least one letter or digit" }
}

// Unicode's modifier letters are left out, since some are ditto marks. So are its invisible ones.
fn is_letter_or_digit(c: Char) -> Bool {
  match unicode.category(c) {
    :uppercase_letter | :lowercase_letter | :titlecase_letter => true
    :other_letter => not unicode.is_default_ignorable(c)
    :decimal_number | :letter_number | :other_number => true
    else => false
  }
}

// Two names that differ look alike if they have the same appearance. This drops the invisible
// characters, composes the accents, and leaves one plain space between words.
pub fn appearance(name: Str) -> Text {
  // Most names are plain, and working through the steps would slow a large network down.
  if is_plain(name) { name } else { normalize(name) }
}

// Returns true for ASCII words with one space between each two, which no step would change.
fn is_plain(name: Str) -> Bool {
  name.bytes.all(byte => ' ' <= byte <= '~') and not name.contains("  ") and name.trim() == name
}

fn normalize(name: Str) -> Text {
  visible = unicode.split_where(name, c => unicode.is_default_ignorable(c)).join("")
  unicode.words(unicode.nfc(visible)).join(" ")
}

// Two names that differ, but can't be told apart.
pub data Clash { earliest: Text, later: Text }

// Pairs each name with the earliest that has the same key, unless that's itself.
pub fn find_clashes<V>(named: Map<Text, V>, key: pure fn(Str) -> Text uses nothing) -> List<Clash> {
  claim every a, _ in named {
    every b, _ in named {
      if a != b and key(a) == key(b) { is_in_clash(a, result) }
    }
  }

  var earliest_by_key = Map<Text, Text>(), clashes = List<Clash>()
  for name, _ in named {
    invariant every done, _ in named {
      if not _rest.has(done) {
        earliest_by_key.get(key(done)) is some(other)
          and (other == done or (is_in_clash(other, clashes) and is_in_clash(done, clashes)))
      }
    }

    earliest = earliest_by_key.get_or_insert(key(name), name)
    if earliest != name { clashes.push(Clash { earliest, later: name }) }
  }

  clashes
}

spec fn is_in_clash(name: Str, clashes: [Clash]) -> Bool {
  any clash in clashes { clash.earliest == name or clash.later == name }
}
