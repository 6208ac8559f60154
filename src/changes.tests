import ./phones { said, symbol, symbols }

pub fn merging(first: Str, second: Str, into: Str) -> Change {
  :merge(Merge { sounds: [symbol(first), symbol(second)], into: symbol(into) })
}

fn variants(text: Str) -> List<Pronunciation> { text.split(',').map(variant => said(variant)) }

test "a merge rewrites both sounds everywhere, and keeps their stress" {
  expect merging("ɑ", "ɔ", "ɒ").rewrite(said("ˈɔ t ɑ ˌɔ ɔɪ")) == said("ˈɒ t ɒ ˌɒ ɔɪ")
  expect merging("ɑ", "ɔ", "ɑ").rewrite(said("ˈɔ ɑ")) == said("ˈɑ ɑ")
}

test "a merge removes each sound whose symbol it doesn't keep" {
  expect symbols("ɑ ɔ t").filter(s => merging("ɑ", "ɔ", "ɑ").removes(s)) == symbols("ɔ")
  expect symbols("ɑ ɔ t").filter(s => merging("ɑ", "ɔ", "ɒ").removes(s)) == symbols("ɑ ɔ")
}

test "a merge is of two of the inventory's sounds, and no third" {
  inventory = symbols("ɑ ɔ t")
  expect merging("ɑ", "ɔ", each("ɑ", "ɔ", "ɒ")).problem(inventory) is none
  expect merging("ɑ", "o", "ɑ").problem(inventory) == :unknown_sound(symbol("o"))
  expect merging("ɑ", "ɑ", "ɒ").problem(inventory) == :same_sound
  expect merging("ɑ", "ɔ", "t").problem(inventory) == :third_sound
}

test "variants that become identical are folded into the first, unless their stress differs" {
  expect merging("ɑ", "ɔ", "ɑ").outcome(variants("ˈɔ n, ə n, ˈɑ n, ɔ n"), false)
    == :rewritten(variants("ˈɑ n, ə n, ɑ n"))
}

test "a locked word is only in the way if it would change" {
  expect merging("ɑ", "ɔ", "ɑ").outcome(variants("k ˈɑ t"), true) == :untouched
  expect merging("ɑ", "ɔ", "ɔ").outcome(variants("k ˈɑ t"), true) == :locked
}

test "a recording is marked if its variant is rewritten, or folded with another" {
  on = variants("ˈɔ n, ə n, ˈɑ n")
  expect on.map(linked => merging("ɑ", "ɔ", "ɑ").marks(on, linked)) == [true, false, true]
}

test "a removal drops the variants that use its sound, but not a word's last" {
  change = Change.remove(Removal { sound: symbol("ɔ") })
  expect change.outcome(variants("ˈɔ n, ˈɑ n"), false) == :rewritten(variants("ˈɑ n"))
  expect change.outcome(variants("ˈɔ n, ˈɑ n"), true) == :locked
  expect change.outcome(variants("ˈɔ n, ɔ n"), false) == :stranded
  expect change.outcome(variants("ˈɔɪ"), true) == :untouched
}
