// Sounds, and the notation for a pronunciation: its symbols with spaces between them, and a stress
// mark just before each sound that's stressed, as in "b ˈʌ t ɚ f l ˌaɪ".
import json { Json }
import unicode

const max_symbol_chars = 16
pub const max_phones = 100   // In one pronunciation.
pub const max_variants = 20  // Of one word.

pub table Stress | mark: Str {
  unstressed     | ""
  primary        | "ˈ"
  secondary      | "ˌ"
}

pub Stress is Json

// A split's rule writes this for the start or the end of a word, so it can't be a symbol.
pub const edge_mark: Str = "#"

// The name of one sound. It's kept in Unicode's form NFC, so "ã" is the same however it's typed.
pub type Symbol { text: Text }
pub Symbol is Equal

pub Symbol is Shown {
  fn text(self) -> Text { @text }
}

pub Symbol is FromText {
  misfit = "must be a symbol of 1 to 16 visible characters, with no stress mark, and not #"

  fn read(text: Str) -> Symbol? {
    composed = unicode.nfc(text)
    if not (1 <= composed.char_count() <= max_symbol_chars) or composed == edge_mark { return none }
    if not composed.char_list().all(is_symbol_char) { return none }
    Symbol { text: composed }
  }

  fn read_saved(text: Str) -> Symbol? { Symbol { text } }
}

// Like `==`, but quicker in a search. That begins with the sizes, whose test is hard to predict.
pub inline fn Symbol.matches(self, other: Symbol) -> Bool {
  claim result == (self == other)

  @text.bytes.last() == other.text.bytes.last() and self == other
}

fn is_symbol_char(c: Char) -> Bool {
  unicode.is_printable(c) and not unicode.is_default_ignorable(c) and c is not ' ' | 'ˈ' | 'ˌ'
}

// One sound, at one place in a pronunciation.
pub data Phone { symbol: Symbol, stress: Stress }

pub data Pronunciation { phones: List<Phone> }

pub Pronunciation is Shown {
  fn text(self) -> Text {
    @phones.map(phone => "{phone.stress.mark}{phone.symbol}").join(" ")
  }
}

pub Pronunciation is FromText {
  misfit = "must be 1 to 100 symbols with spaces between them, each after at most one stress mark"

  fn read(text: Str) -> Pronunciation? {
    pronunciation = try parse(text, Symbol.read)
    if 1 <= pronunciation.phones.size <= max_phones { pronunciation } else { none }
  }

  fn read_saved(text: Str) -> Pronunciation? { parse(text, Symbol.read_saved) }
}

fn parse(text: Str, read_symbol: fn(Str) -> Symbol?) -> Pronunciation? {
  var phones = List<Phone>()
  for token in text.words() {
    (stress, symbol) = cut_stress(token)
    phones.push(Phone { symbol: try read_symbol(symbol), stress })
  }

  Pronunciation { phones }
}

fn cut_stress(token: Str) -> (Stress, Str) {
  if token.strip_prefix(Stress.primary.mark) is some(rest) { return (:primary, rest) }
  if token.strip_prefix(Stress.secondary.mark) is some(rest) { return (:secondary, rest) }
  (:unstressed, token)
}

pub fn Pronunciation.uses(self, symbol: Symbol) -> Bool {
  claim result == any phone in @phones { phone.symbol == symbol }

  @phones.any(phone => phone.symbol == symbol)
}

// Returns the first symbol that the inventory lacks.
pub fn Pronunciation.unknown_symbol(self, inventory: [Symbol]) -> Symbol? {
  claim (result is none) == every phone in @phones { inventory.has(phone.symbol) }

  @phones.map(phone => phone.symbol).first_where(symbol => not inventory.has(symbol))
}

// Folds identical variants together, each into the first of them.
pub fn fold(variants: [Pronunciation]) -> List<Pronunciation> {
  claim result == without_repeats(variants)
  claim every variant in variants { result.has(variant) }
  claim every variant in result { variants.has(variant) }
  claim every second in 0..result.size {
    every first in 0..second { result[first] != result[second] }
  }

  var folded = List<Pronunciation>()
  for variant in variants { _ = folded.push_unique(variant) }
  folded
}

// The variants in their order, leaving out each that's the same as an earlier one.
pub spec fn without_repeats(variants: [Pronunciation]) -> [Pronunciation] {
  last = variants.last() else return []
  earlier = variants[..variants.size - 1]
  without_repeats(earlier) + if earlier.has(last) { [] } else { [last] }
}
