// The rules that spellings and dialects' names share. They catch the commonest slips, such as a
// stray space or a byte order mark, but two different names can still look alike.
import unicode

// Returns it trimmed and in Unicode's form NFC, or none if it's then empty or too long.
pub fn tidy(text: Str, max_chars: Int) -> Text? {
  composed = unicode.nfc(unicode.trim(text))
  if 1 <= composed.char_count() <= max_chars { composed } else { none }
}

// The rule for a new name, once it's tidied. One that's already saved may break it. `is_blank` is
// what refuses a name of only joiners, since those aren't trimmed and don't count as hidden.
pub fn is_allowed(name: Str) -> Bool { not name.is_blank() and not hides_a_character(name) }

// The joiners U+200C and U+200D aren't among these, since some scripts need them.
const invisibles = ['\u{ad}', '\u{200b}', '\u{200e}', '\u{200f}', '\u{2060}', '\u{feff}']

pub fn hides_a_character(name: Str) -> Bool {
  name.has_controls() or name.char_list().any(c => invisibles.has(c))
}
