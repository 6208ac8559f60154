import keys
import server/scenarios { Reply, TestClient }
import ./scenes { add_dialect, add_lead, add_words, listed_words, merge, with_server }

with scenarios
with keys.Keys, KeyChecks = scenes.server_keys()

data SentWord is Json { spelling: Text, pronunciations: List<Text> }

fn post_import(client: TestClient, entries: [(Text, Text)]) -> Reply {
  sent = entries.map(((spelling, variants)) => {
    SentWord { spelling, pronunciations: variants.split(',').map(variant => Text(variant)) }
  })

  client.post("/dialects/1/imports", json.object().put("words", sent).finish())
}

test "an import adds all of its words or none, and says which is at fault" {
  with_server(() => {
    lee = add_lead()
    add_dialect(lee, "Boston", "k t ɑ ɔ")
    add_words(lee, ["cot: k ˈɑ t"])
    (spelling, variant, code) = each(
      ("cot", "k ˈɑ t", "word_exists"),
      ("awe", "ˈɑ", "word_exists"),
      ("cat", "k ˈæ t", "unknown_sound"),
    )
    refused = post_import(lee, [("awe", "ˈɔ"), (spelling, variant)])
    expect refused.text_at("code") == code and refused.text_at("field") == "words[1]"

    expect post_import(lee, [("awe", "ˈɔ, ˈɔ"), ("ah", "ˈɑ")]).int_at("added") == 2
    expect listed_words(lee) == ["cot: k ˈɑ t", "awe: ˈɔ", "ah: ˈɑ"]
  })
}

test "a word list that begins with a byte order mark doesn't import a second word" {
  with_server(() => {
    lee = scenes.set_up_boston()
    before = listed_words(lee)
    refused = lee.post(
      "/dialects/1/imports",
      `{"words":[` + """
        \{"spelling":"tot","pronunciations":["t ˈɑ t"]},
        \{"spelling":"\\ufeffcot","pronunciations":["k ˈɑ t"]}]}
        """,
    )
    expect listed_words(lee) == before
    expect refused.status() == 400 and refused.text_at("field") == "words[1].spelling"
  })
}

test "a change to more words than one batch is whole, or isn't made" {
  with_server(() => {
    lee = add_lead()
    add_dialect(lee, "Boston", "t ɑ ɔ")
    filler = List.filled_by(1500, at => ("filler {at}", Text("t ˈɔ")))
    _ = post_import(lee, [(Text("awe"), Text("ˈɔ"))] + filler + [(Text("ah"), Text("ˈɑ"))])
    scenes.lock(lee, 1502)

    change = merge("ɑ", "ɔ", "ɒ")
    previewed = scenes.preview(lee, change)
    expect scenes.listed_pairs(previewed) == ["awe=ah"] and previewed.int_at("locked.0.id") == 1502
    expect previewed.int_at("examples.size") == 20
    expect scenes.apply(lee, change).text_at("code") == "locked"
    expect lee.get("/dialects/1/words/1").text_at("pronunciations.0") == "ˈɔ"

    _ = lee.delete("/dialects/1/words/1502/lock")
    expect scenes.apply(lee, change).int_at("counts.rewritten_words") == 1502
  })
}
