import keys
import server/scenarios { TestClient }
import ./scenes {
  add_words, correct, database_refusal, everything, listed_recordings, listed_words, with_server,
}

with scenarios
with keys.Keys, KeyChecks = scenes.server_keys()

// The ids of the words that `set_up` adds.
const recieve = 1
const receive = 2
const cot = 3
const caugt = 4

// Returns the lead of dialect 1, and a linguist.
fn set_up() -> (TestClient, TestClient) {
  (lee, ann) = (scenes.add_lead(), scenes.add_linguist())
  scenes.add_dialect(lee, "Boston", "r s v k t i ɪ ə ɑ ɔ")
  add_words(ann, [
    "recieve: r i s ˈi v, r ɪ s ˈi v, r ə s ˈi v",
    "receive: r ɪ s ˈi v",
    "cot: k ˈɑ t",
    "caugt: k ˈɔ t",
  ])

  for (word, variant, location) in [
    (recieve, "r i s ˈi v", "a.wav"),
    (recieve, "r ɪ s ˈi v", "b.wav"),
    (receive, "r ɪ s ˈi v", "c.wav"),
    (caugt, "k ˈɔ t", "d.wav"),
  ] {
    expect scenes.post_recording(ann, word, variant, location).status() == 201
  }

  (lee, ann)
}

fn revision(client: TestClient) -> Int { client.get("/dialects/1").int_at("revision") }
fn shown(client: TestClient, word: Int) -> Text { client.get("/dialects/1/words/{word}").body }

test "a corrected word keeps its id, pronunciations, version and recordings" {
  with_server(() => {
    (_, ann) = set_up()
    (before, recordings) = (revision(ann), ann.get("/dialects/1/recordings").body)
    corrected = correct(ann, caugt, " caught ")
    expect corrected.status() == 200
    expect corrected.body == `{"id":4,"spelling":"caught","pronunciations":["k ˈɔ t"],"version":1}`
    expect ann.get("/dialects/1/recordings").body == recordings and revision(ann) == before + 1

    expect ann.get("/dialects/1/words?spelling=caught").json_at("items") == "[{corrected.body}]"
    expect ann.get("/dialects/1/words?spelling=caugt").int_at("items.size") == 0
    expect scenes.listed_pairs(scenes.preview(ann, scenes.merge("ɑ", "ɔ", "ɑ"))) == ["cot=caught"]
  })
}

test "a word may be given its own spelling, and case counts" {
  with_server(() => {
    (_, ann) = set_up()
    (before, word) = (revision(ann), shown(ann, cot))
    same = correct(ann, cot, "cot")
    expect same.status() == 200 and same.body == word and revision(ann) == before + 1
    expect correct(ann, cot, "Cot").text_at("spelling") == "Cot"
    expect listed_words(ann)[2] == "Cot: k ˈɑ t"
  })
}

test "a word can't take another's spelling, by the route or past it" {
  with_server(() => {
    (_, ann) = set_up()
    add_words(ann, ["café: k ə"])
    before = everything(ann)
    for spelling in ["receive", " cafe\u{301}"] {
      refused = correct(ann, recieve, spelling)
      expect refused.status() == 409 and refused.text_at("code") == "word_exists"
    }

    twice = database_refusal("update word set spelling = 'receive' where id = 1")
    expect twice.contains("word_spelling_dialect_id_key")
    expect everything(ann) == before
  })
}

test "a locked word keeps its spelling, by the route or past it" {
  with_server(() => {
    (lee, ann) = set_up()
    scenes.lock(ann, caugt)
    before = everything(ann)
    for caller in [ann, lee] {
      refused = correct(caller, caugt, "caught")
      expect refused.status() == 409 and refused.text_at("code") == "locked"
    }

    expect correct(ann, caugt, "cot").text_at("code") == "word_exists"
    respelled =
      database_refusal("update word set spelling = 'caught', locked_by = null where id = 4")
    expect respelled.contains("locked_word_keeps_its_spelling")
    expect everything(ann) == before
    expect correct(ann, caugt, "caugt").body == shown(ann, caugt)
  })
}

test "a correction stays within its dialect" {
  with_server(() => {
    (lee, ann) = set_up()
    expect lee.post("/dialects/1/copies", `{"name":"Denver"}`).status() == 201
    add_words(ann, ["caught: k ˈɑ t"], dialect: 2)
    copied = everything(ann, dialect: 2)
    expect correct(ann, caugt, "caught").int_at("id") == caugt

    copied_caugt = ann.get("/dialects/2/words?spelling=caugt").int_at("items.0.id")
    expect correct(ann, copied_caugt, "kaught").status() == 404
    expect correct(ann, 99, "kaught").status() == 404
    expect correct(ann, caugt, "kaught", dialect: 3).status() == 404
    expect everything(ann, dialect: 2) == copied
  })
}

test "correcting a word that's in a pair makes a fingerprint stale, and correcting another doesn't" {
  with_server(() => {
    (lee, ann) = set_up()
    merge = scenes.merge("ɑ", "ɔ", "ɑ")
    seen = scenes.preview(lee, merge).text_at("fingerprint")
    expect correct(ann, caugt, "caught").status() == 200
    expect scenes.apply_previewed(lee, merge, seen).text_at("code") == "stale"

    seen_again = scenes.preview(lee, merge).text_at("fingerprint")
    expect correct(ann, recieve, "reseive").status() == 200
    expect scenes.apply_previewed(lee, merge, seen_again).status() == 200
    expect listed_words(ann)[3] == "caught: k ˈɑ t" and listed_recordings(ann)[3] == "k ˈɑ t?"
  })
}
