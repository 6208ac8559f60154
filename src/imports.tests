import keys
import server/scenarios
import ./scenes { add_dialect, add_lead, add_words, listed_words, post_import, with_server }

with scenarios
with keys.Keys, KeyChecks = scenes.server_keys()

test "an import adds all of its words or none, and says which is at fault" {
  with_server(() => {
    lee = add_lead()
    add_dialect(lee, "Boston", "k t ɑ ɔ")
    add_words(lee, ["cot: k ˈɑ t"])
    (entry, code) = each(
      ("cot: k ˈɑ t", "word_exists"),
      ("awe: ˈɑ", "word_exists"),
      ("cat: k ˈæ t", "unknown_sound"),
    )
    refused = post_import(lee, ["awe: ˈɔ", entry])
    expect refused.text_at("code") == code and refused.text_at("field") == "words[1]"

    expect post_import(lee, ["awe: ˈɔ, ˈɔ", "ah: ˈɑ"]).int_at("added") == 2
    expect listed_words(lee) == ["cot: k ˈɑ t", "awe: ˈɔ", "ah: ˈɑ"]
  })
}

test "a word list that begins with a byte order mark doesn't import a second word" {
  with_server(() => {
    lee = scenes.set_up_boston()
    before = listed_words(lee)
    refused = post_import(lee, ["tot: t ˈɑ t", "\u{feff}cot: k ˈɑ t"])
    expect listed_words(lee) == before
    expect refused.status() == 400 and refused.text_at("field") == "words[1].spelling"
  })
}
