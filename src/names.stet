// What spellings and dialects' names have in common, so that two that look alike are the same.
import unicode

// Returns it trimmed and in Unicode's form NFC, or none if it's then empty or too long.
pub fn tidy(text: Str, max_chars: Int) -> Text? {
  composed = unicode.nfc(unicode.trim(text))
  if 1 <= composed.char_count() <= max_chars { composed } else { none }
}

// The joiners U+200C and U+200D aren't among these, since some scripts need them.
const invisibles = ['\u{ad}', '\u{200b}', '\u{200e}', '\u{200f}', '\u{2060}', '\u{feff}']

// A new name mustn't, but one that's already saved may.
pub fn hides_a_character(name: Str) -> Bool {
  name.has_controls() or name.char_list().any(c => invisibles.has(c))
}
