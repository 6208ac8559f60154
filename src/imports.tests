import keys
import server/scenarios
import ./scenes { add_dialect, add_lead, add_words, listed_words, merge, post_import, with_server }

with scenarios
with keys.Keys, KeyChecks = scenes.server_keys()

test "an import adds all of its words or none, and says which is at fault" {
  with_server(() => {
    lee = add_lead()
    add_dialect(lee, "Boston", "k t ɑ ɔ")
    add_words(lee, ["cot: k ˈɑ t"])
    (entry, code) = each(
      ("cot: k ˈɑ t", "word_exists"),
      ("awe: ˈɑ", "word_exists"),
      ("cat: k ˈæ t", "unknown_sound"),
    )
    refused = post_import(lee, ["awe: ˈɔ", entry])
    expect refused.text_at("code") == code and refused.text_at("field") == "words[1]"

    expect post_import(lee, ["awe: ˈɔ, ˈɔ", "ah: ˈɑ"]).int_at("added") == 2
    expect listed_words(lee) == ["cot: k ˈɑ t", "awe: ˈɔ", "ah: ˈɑ"]
  })
}

test "a word list that begins with a byte order mark doesn't import a second word" {
  with_server(() => {
    lee = scenes.set_up_boston()
    before = listed_words(lee)
    refused = post_import(lee, ["tot: t ˈɑ t", "\u{feff}cot: k ˈɑ t"])
    expect listed_words(lee) == before
    expect refused.status() == 400 and refused.text_at("field") == "words[1].spelling"
  })
}

test "a change to more words than one batch is whole, or isn't made" {
  with_server(() => {
    lee = add_lead()
    add_dialect(lee, "Boston", "t ɑ ɔ")
    filler = List.filled_by(1500, at => "filler {at}: t ˈɔ")
    _ = post_import(lee, [Text("awe: ˈɔ")] + filler + [Text("ah: ˈɑ")])
    scenes.lock(lee, 1502)

    change = merge("ɑ", "ɔ", "ɒ")
    previewed = scenes.preview(lee, change)
    expect scenes.listed_pairs(previewed) == ["awe=ah"] and previewed.int_at("locked.0.id") == 1502
    expect previewed.int_at("examples.size") == 20
    expect scenes.apply(lee, change).text_at("code") == "locked"
    expect lee.get("/dialects/1/words/1").text_at("pronunciations.0") == "ˈɔ"

    _ = lee.delete("/dialects/1/words/1502/lock")
    expect scenes.apply(lee, change).int_at("counts.rewritten_words") == 1502
  })
}
