import json
import keys
import tasks
import server/scenarios { TestClient }
import ./scenes {
  add_words, check, correct, delete_variant, everything, join, listed_recordings, listed_words,
  refusal, revision_of, with_server,
}

with scenarios
with keys.Keys, KeyChecks = scenes.server_keys()

// The ids of the words that `set_up` adds.
const recieve = 1
const receive = 2
const cot = 3
const caugt = 4

// Returns the lead of dialect 1, and a linguist.
fn set_up() -> (TestClient, TestClient) {
  (lee, ann) = (scenes.add_lead(), scenes.add_linguist())
  scenes.add_dialect(lee, "Boston", "r s v k t i ɪ ə ɑ ɔ")
  add_words(ann, [
    "recieve: r i s ˈi v, r ɪ s ˈi v, r ə s ˈi v",
    "receive: r ɪ s ˈi v",
    "cot: k ˈɑ t",
    "caugt: k ˈɔ t",
  ])

  for (word, variant, location) in [
    (recieve, "r i s ˈi v", "a.wav"),
    (recieve, "r ɪ s ˈi v", "b.wav"),
    (receive, "r ɪ s ˈi v", "c.wav"),
    (caugt, "k ˈɔ t", "d.wav"),
  ] {
    expect scenes.post_recording(ann, word, variant, location).status() == 201
  }

  (lee, ann)
}

fn shown(client: TestClient, word: Int) -> Text { client.get("/dialects/1/words/{word}").body }

// Each is as in "a.wav: k ˈɑ t", followed by a "?" if it needs another check.
fn recordings_of(client: TestClient, word: Int) -> List<Text> {
  scenes.get_recordings(client, query: "?word_id={word}")
    .map(recording => "{recording.location}: {recording.link()}")
}

test "a corrected word keeps its id, pronunciations, version and recordings" {
  with_server(() => {
    (_, ann) = set_up()
    (before, recordings) = (revision_of(ann), ann.get("/dialects/1/recordings").body)
    corrected = if each(false, true) {
      join(ann, caugt, " caught ")
    } else {
      correct(ann, caugt, " caught ")
    }

    expect corrected.status() == 200
    expect corrected.body == `{"id":4,"spelling":"caught","pronunciations":["k ˈɔ t"],"version":1}`
    expect ann.get("/dialects/1/recordings").body == recordings and revision_of(ann) == before + 1

    expect ann.get("/dialects/1/words?spelling=caught").json_at("items") == "[{corrected.body}]"
    expect ann.get("/dialects/1/words?spelling=caugt").int_at("items.size") == 0
    expect scenes.listed_pairs(scenes.preview(ann, scenes.merge("ɑ", "ɔ", "ɑ"))) == ["cot=caught"]
  })
}

test "a word may be given its own spelling, and case counts" {
  with_server(() => {
    (_, ann) = set_up()
    (before, word) = (revision_of(ann), shown(ann, cot))
    same = correct(ann, cot, "cot")
    expect same.status() == 200 and same.body == word and revision_of(ann) == before + 1
    expect join(ann, cot, "cot").body == word
    expect correct(ann, cot, "Cot").text_at("spelling") == "Cot"
    expect listed_words(ann)[2] == "Cot: k ˈɑ t"
  })
}

test "a word can't take another's spelling" {
  with_server(() => {
    (_, ann) = set_up()
    add_words(ann, ["café: k ə"])
    before = everything(ann)
    for spelling in ["receive", " cafe\u{301}"] {
      expect refusal(correct(ann, recieve, spelling)) == "409 word_exists"
    }

    unjoined = ann.put("/dialects/1/words/1/spelling", `{"spelling":"receive","join":false}`)
    expect refusal(unjoined) == "409 word_exists"
    expect everything(ann) == before
  })
}

test "a locked word keeps its spelling" {
  with_server(() => {
    (lee, ann) = set_up()
    scenes.lock(ann, caugt)
    before = everything(ann)
    for caller in [ann, lee] {
      expect refusal(correct(caller, caugt, "caught")) == "409 locked"
      expect refusal(join(caller, caugt, "cot")) == "409 locked"
    }

    expect correct(ann, caugt, "cot").text_at("code") == "word_exists"
    expect everything(ann) == before
    expect correct(ann, caugt, "caugt").body == shown(ann, caugt)
  })
}

test "a correction stays within its dialect" {
  with_server(() => {
    (lee, ann) = set_up()
    expect scenes.post_copy(lee).status() == 201
    add_words(ann, ["caught: k ˈɑ t"], dialect: 2)
    copied = everything(ann, dialect: 2)
    expect correct(ann, caugt, "caught").int_at("id") == caugt
    expect join(ann, recieve, "receive").int_at("id") == receive

    copied_caugt = ann.get("/dialects/2/words?spelling=caugt").int_at("items.0.id")
    expect correct(ann, copied_caugt, "kaught").status() == 404
    expect correct(ann, 99, "kaught").status() == 404
    expect correct(ann, caugt, "kaught", dialect: 3).status() == 404
    expect everything(ann, dialect: 2) == copied
  })
}

test "correcting a word that's in a pair makes a fingerprint stale, and correcting another doesn't" {
  with_server(() => {
    (lee, ann) = set_up()
    merge = scenes.merge("ɑ", "ɔ", "ɑ")
    seen = scenes.fingerprint_of(lee, merge)
    expect correct(ann, caugt, "caught").status() == 200
    expect scenes.apply(lee, merge, fingerprint: seen).text_at("code") == "stale"

    seen_again = scenes.fingerprint_of(lee, merge)
    expect correct(ann, recieve, "reseive").status() == 200
    expect scenes.apply(lee, merge, fingerprint: seen_again).status() == 200
    expect listed_words(ann)[3] == "caught: k ˈɑ t" and listed_recordings(ann)[3] == "k ˈɑ t?"
  })
}

// ## Joins

test "a join gives the rightly spelled word the other's variants and recordings" {
  with_server(() => {
    (_, ann) = set_up()
    before = revision_of(ann)
    entry = join(ann, recieve, "receive")
    expect entry.status() == 200 and entry.body == shown(ann, receive)
    expect entry.json_at("pronunciations") == `["r ɪ s ˈi v","r i s ˈi v","r ə s ˈi v"]`
    expect entry.int_at("version") == 2 and revision_of(ann) == before + 1
    expect ann.get("/dialects/1/words/{recieve}").status() == 404 and listed_words(ann).size == 3
    expect recordings_of(ann, receive)
      == ["a.wav: r i s ˈi v", "b.wav: r ɪ s ˈi v", "c.wav: r ɪ s ˈi v"]
  })
}

test "a recording that's linked to no variant stays so through a join, and keeps its mark" {
  with_server(() => {
    (_, ann) = set_up()
    expect delete_variant(ann, recieve, "r i s ˈi v").status() == 200
    expect join(ann, recieve, "receive").json_at("pronunciations") == `["r ɪ s ˈi v","r ə s ˈi v"]`
    expect recordings_of(ann, receive)
      == ["a.wav: nothing?", "b.wav: r ɪ s ˈi v", "c.wav: r ɪ s ˈi v"]
  })
}

test "a join makes at most 20 variants" {
  shared = each(5, 4)
  with_server(() => {
    (_, ann) = set_up()
    variants = List.filled_by(25 - shared, i => "ə ".repeat(i) + "ə")
    add_words(ann, ["uhh: {variants.last_items(10).join(",")}", "uh: {variants[..15].join(",")}"])
    before = everything(ann)
    entry = join(ann, 5, "uh")
    if shared == 5 {
      expect entry.json_at("pronunciations") == json.encode(variants)
    } else {
      expect refusal(entry) == "409 too_many" and everything(ann) == before
    }
  })
}

test "a locked word takes in another only if it stays just as it is" {
  with_server(() => {
    (_, ann) = set_up()
    add_words(ann, ["cott: k ˈɑ t", "kot: k ˈɑ t, k ə t"])
    for word in [5, 6] {
      expect scenes.post_recording(ann, word, "k ˈɑ t").status() == 201
    }

    scenes.lock(ann, cot)
    expect refusal(join(ann, 6, "cot")) == "409 locked"

    // It would now gain no variant, but would have to skip a version.
    expect delete_variant(ann, 6, "k ə t").status() == 200
    (before, locked) = (everything(ann), shown(ann, cot))
    expect refusal(join(ann, 6, "cot")) == "409 locked" and everything(ann) == before

    expect ann.delete("/dialects/1/recordings/6").status() == 204
    for word in [5, 6] { expect join(ann, word, "cot").body == locked }
    expect shown(ann, cot) == locked and recordings_of(ann, cot) == ["studio.wav: k ˈɑ t"]
  })
}

test "a check that has gone stale doesn't pass after a join, or after later edits" {
  (edits, other_variant) = (each(0, 1), each("", ", k ə t"))
  with_server(() => {
    (lee, ann) = set_up()
    add_words(ann, ["caught: k ˈɑ t", "kaught: k ˈɑ t, k ˈɔ t{other_variant}"])
    expect scenes.post_recording(ann, 6, "k ˈɑ t").status() == 201
    for _ in 0..edits {
      expect scenes.add_variant(ann, 6, "ə").status() == 200
      expect delete_variant(ann, 6, "ə").status() == 200
    }

    // The merge folds another variant into the recording's, and leaves "caught" at version 1.
    seen = ann.get("/dialects/1/words/6").int_at("version")
    expect scenes.apply(lee, scenes.merge("ɑ", "ɔ", "ɑ")).status() == 200
    var entry = join(ann, 6, "caught")
    for variant in ["r", "s", "v"] {
      expect refusal(check(ann, 5, "k ˈɑ t", seen)) == "409 stale"
      entry = scenes.add_variant(ann, 5, variant)
    }

    expect recordings_of(ann, 5) == ["studio.wav: k ˈɑ t?"]
    expect check(ann, 5, "k ˈɑ t", entry.int_at("version")).status() == 200
  })
}

// ## Races and failures

test "of two corrections and a new word that want one spelling, just one gets it" {
  with_server(() => {
    (lee, ann) = set_up()
    (first, second, added) = simulate(
      only: [],
      () => tasks.all(
        () => correct(ann, caugt, "caught").status(),
        () => correct(lee, cot, "caught").status(),
        () => scenes.post_word(ann, "caught", "k ə t").status(),
      ),
    )

    expect (first, second, added) is (200, 409, 409) | (409, 200, 409) | (409, 409, 201)
    expect listed_words(ann).count(entry => entry.starts_with("caught:")) == 1
  })
}

test "two words that are joined to each other at once lose nothing, even what's being added" {
  with_server(() => {
    (lee, ann) = set_up()
    (first, second, recorded, added) = simulate(
      only: [],
      () => tasks.all(
        () => join(ann, recieve, "receive").status(),
        () => join(lee, receive, "recieve").status(),
        () => scenes.post_recording(ann, recieve, "r ə s ˈi v").status(),
        () => scenes.add_variant(lee, recieve, "r s ˈi v").status(),
      ),
    )

    // The later one finds its spelling free, and takes it.
    expect (first, second) == (200, 200) and recorded is 201 | 404 and added is 200 | 404
    expect listed_words(ann).size == 3
    entry = ann.get("/dialects/1/words")
    expect entry.int_at("items.0.pronunciations.size") == if added == 200 { 4 } else { 3 }
    expect recordings_of(ann, entry.int_at("items.0.id")).size
      == if recorded == 201 { 4 } else { 3 }
  })
}

test "a join is whole and is made once, whatever fails before it's sent again" {
  set_time_limit(120s)
  with_server(() => {
    (_, linguist) = set_up()
    (ann, before) = (linguist.with_header("idempotency-key", "the join"), revision_of(linguist))
    _ = simulate(() => join(ann, recieve, "receive"))
    left = (listed_words(ann).size, recordings_of(ann, receive).size, revision_of(ann) - before)
    expect left is (4, 1, 0) | (3, 3, 1)

    // If its connection went silent, the first try holds the key until the database ends it.
    scenarios.wait(30s)
    expect join(ann, recieve, "receive").int_at("pronunciations.size") == 3
    expect recordings_of(ann, receive).size == 3 and revision_of(ann) == before + 1
  })
}
