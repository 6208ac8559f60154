pub fn symbol(text: Str) -> Symbol { Symbol.read(text) else panic("a test's symbol is valid") }
pub fn symbols(text: Str) -> List<Symbol> { text.words().map(word => symbol(word)) }

pub fn said(text: Str) -> Pronunciation {
  Pronunciation.read(text) else panic("a test's pronunciation is valid")
}

test "a mark gives its stress to the sound after it" {
  phones = said("b ˈʌ t ɚ f l ˌaɪ").phones
  expect phones[0] == Phone { symbol: symbol("b"), stress: :unstressed }
  expect phones[1] == Phone { symbol: symbol("ʌ"), stress: :primary }
  expect phones[6] == Phone { symbol: symbol("aɪ"), stress: :secondary }
}

test "spacing and the way that an accent was typed make no difference" {
  expect "{said("  b \t ˈa\u{303} ")}" == "b ˈ\u{e3}"
}

test "what isn't a pronunciation is refused" {
  text = each("", " ", "ˈ a", "ˈˌa", "aˈ", "a # b", "a\u{a0}b", "a\u{200b}", "a\u{0}")
  expect Pronunciation.read(text) is none
}

test "a symbol and a pronunciation have a largest size" {
  expect Symbol.read("ʃ".repeat(16)) is not none and Symbol.read("ʃ".repeat(17)) is none
  expect Pronunciation.read("a ".repeat(100)) is not none
  expect Pronunciation.read("a ".repeat(101)) is none
}

test "a pronunciation reads back from the text that's saved" (tokens: List<(Stress, Text)>) {
  var phones = List<Phone>()
  for (stress, text) in tokens.first_items(max_phones) {
    if Symbol.read(text) is some(found) { phones.push(Phone { symbol: found, stress }) }
  }

  pronunciation = Pronunciation { phones: phones + said("a").phones }
  expect Pronunciation.read_saved("{pronunciation}") == pronunciation
}

expect said("k ˈæ t").unknown_symbol(symbols("t k æ")) is none
expect said("k ˈæ t").unknown_symbol(symbols("t k a")) == symbol("æ")

expect fold([said("b"), said("a"), said("ˈa"), said("b")]) == [said("b"), said("a"), said("ˈa")]
