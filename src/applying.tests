import keys
import tasks
import server/scenarios { TestClient }
import ./scenes {
  add_dialect, add_lead, add_linguist, add_words, listed_recordings, listed_sounds, listed_words,
  merge, post_recording, post_word, with_server,
}

with scenarios
with keys.Keys, KeyChecks = scenes.server_keys()

const entries: List<Text> = ["cot: k ˈɑ t", "caught: k ˈɔ t", "on: ˈɔ n, ə n, ˈɑ n"]

// Returns the lead of a dialect that has those entries.
fn set_up() -> TestClient {
  lee = add_lead()
  add_dialect(lee, "Boston", "k n t ɑ ɔ ə")
  add_words(lee, entries)
  lee
}

test "a merge rewrites words, folds variants and marks recordings, in its dialect alone" {
  with_server(() => {
    lee = set_up()
    add_dialect(lee, "Leeds", "k n t ɑ ɔ ə")
    add_words(lee, entries, dialect: 2)
    for (word, variant) in [(1, "k ˈɑ t"), (2, "k ˈɔ t"), (3, "ˈɔ n"), (3, "ə n"), (3, "ˈɑ n")] {
      _ = post_recording(lee, word, variant)
    }

    expect scenes.apply(lee, merge("ɑ", "ɔ", "ɑ")).json_at("counts")
      == `{"rewritten_words":2,"folded_variants":1,"dropped_variants":0,"marked_recordings":3}`
    expect listed_words(lee) == ["cot: k ˈɑ t", "caught: k ˈɑ t", "on: ˈɑ n, ə n"]
    expect listed_recordings(lee) == ["k ˈɑ t", "k ˈɑ t?", "ˈɑ n?", "ə n", "ˈɑ n?"]
    expect listed_sounds(lee) == "k n t ɑ ə"
    expect listed_words(lee, 2) == entries and listed_sounds(lee, 2) == "k n t ɑ ɔ ə"

    expect scenes.check(lee, 2, "k ˈɔ t", version: 1).text_at("code") == "stale"
    expect scenes.check(lee, 2, "k ˈɔ t", version: 2).text_at("code") == "not_a_variant"
  })
}

test "a refused merge changes nothing" {
  with_server(() => {
    lee = set_up()
    scenes.lock(lee, 3)
    before = lee.get("/dialects/1").body
    expect scenes.apply(add_linguist(), merge("k", "t", "t")).status() == 403
    expect scenes.apply(lee, merge("ɑ", "o", "ɑ")).text_at("code") == "unknown_sound"
    expect scenes.apply(lee, merge("ɑ", "ɑ", "ɒ")).text_at("code") == "same_sound"
    expect scenes.apply(lee, merge("ɑ", "ɔ", "ə")).text_at("code") == "third_sound"
    expect scenes.apply(lee, merge("ɑ", "ɔ", "ɒ")).text_at("code") == "locked"
    expect listed_words(lee) == entries and lee.get("/dialects/1").body == before
  })
}

test "a change that names a revision is refused once the dialect has moved on" {
  with_server(() => {
    lee = set_up()
    change = merge("ɑ", "ɔ", "ɒ")
    revision = scenes.revision_of(lee)
    stale = scenes.apply(lee, change, revision: revision - 1)
    expect stale.text_at("code") == "stale"
    fresh = scenes.apply(lee, change, revision: revision)
    expect fresh.int_at("revision") == revision + 1
    expect listed_sounds(lee) == "k n t ɒ ə"
  })
}

test "a word that's added during a merge is either rewritten or refused" {
  with_server(() => {
    (lee, ann) = (set_up(), add_linguist())
    (merged, added) = simulate(
      only: [],
      () => tasks.all(
        () => scenes.apply(lee, merge("ɑ", "ɔ", "ɑ")).status(),
        () => post_word(ann, "taught", "t ˈɔ t").status(),
      ),
    )

    expect merged == 200
    expect (added, listed_words(lee)[3..].join("")) is (201, "taught: t ˈɑ t") | (422, "")
  })
}

test "a word that's locked during a merge either stops it, or is locked afterward" {
  with_server(() => {
    (lee, ann) = (set_up(), add_linguist())
    (merged, locked) = simulate(
      only: [],
      () => tasks.all(
        () => scenes.apply(lee, merge("ɑ", "ɔ", "ɑ")).status(),
        () => ann.put("/dialects/1/words/2/lock", "").text_at("pronunciations.0"),
      ),
    )

    expect (merged, locked[..]) is (200, "k ˈɑ t") | (409, "k ˈɔ t")
    expect listed_words(lee)[1] == "caught: {locked}"
  })
}

test "a recording that's added or checked during a merge is either marked or refused" {
  with_server(() => {
    (lee, ann) = (set_up(), add_linguist())
    _ = post_recording(ann, 3, "ˈɔ n")
    (merged, added, checked) = simulate(
      only: [],
      () => tasks.all(
        () => scenes.apply(lee, merge("ɑ", "ɔ", "ɒ")).status(),
        () => post_recording(ann, 2, "k ˈɔ t").status(),
        () => scenes.check(ann, 1, "ˈɑ n", version: 1).status(),
      ),
    )

    expect merged == 200 and checked is 200 | 409
    recordings = listed_recordings(lee).join(", ")
    expect (added, recordings[..]) is (201, "ˈɒ n?, k ˈɒ t?") | (409, "ˈɒ n?")
  })
}

test "a check that races a merge never clears its mark, though its variant stays" {
  with_server(() => {
    (lee, ann) = (scenes.set_up_boston(), add_linguist())
    (merged, checked) = simulate(
      only: [],
      () => tasks.all(
        () => scenes.apply(lee, merge("ɑ", "ɔ", "ɑ")).status(),
        () => scenes.check(ann, 1, "ˈɑ n", version: 1).status(),
      ),
    )

    expect merged == 200 and checked is 200 | 409
    expect listed_recordings(lee) == ["ˈɑ n?"]
  })
}

test "of two changes that name one revision, just one is made" {
  with_server(() => {
    lee = set_up()
    revision = scenes.revision_of(lee)
    changes = [merge("ɑ", "ɔ", "ɒ"), merge("k", "t", "ʔ")]
    statuses = simulate(only: [], () => tasks.map_index(2, i => {
      scenes.apply(lee, changes[i], revision: revision).status()
    }))

    expect (statuses[0], statuses[1], listed_words(lee)[0][..]) is (200, 409, "cot: k ˈɒ t")
      | (409, 200, "cot: ʔ ˈɑ ʔ")
  })
}

test "a merge is made once, whatever fails before it's sent again" {
  set_time_limit(120s)
  with_server(() => {
    lead = set_up()
    _ = post_recording(lead, 2, "k ˈɔ t")
    lee = lead.with_header("idempotency-key", "the merge")
    _ = simulate(() => scenes.apply(lee, merge("ɑ", "ɔ", "ɒ")))

    // Whatever failed, the dialect is wholly as it was, or wholly merged.
    left = "{listed_sounds(lee)}; {listed_words(lee)[1]}; {listed_recordings(lee)[0]}"
    expect left is "k n t ɑ ɔ ə; caught: k ˈɔ t; k ˈɔ t" | "k n t ɒ ə; caught: k ˈɒ t; k ˈɒ t?"

    // If its connection went silent, the first try holds the key until the database ends it.
    scenarios.wait(30s)
    expect scenes.apply(lee, merge("ɑ", "ɔ", "ɒ")).int_at("counts.rewritten_words") == 3
    expect listed_words(lee) == ["cot: k ˈɒ t", "caught: k ˈɒ t", "on: ˈɒ n, ə n"]
  })
}

test "a split adds its new sounds, and removes the old one only if nothing keeps it" {
  with_server(() => {
    lee = set_up()
    scenes.lock(lee, 1)
    _ = post_recording(lee, 3, "ˈɑ n")
    nasal = `{"type":"split","sound":"ɑ","rules":[{"into":"ã","right":{"sounds":["n"]}}]`
    expect scenes.apply(lee, nasal + `,"otherwise":"a"}`).text_at("code") == "locked"
    expect scenes.apply(lee, nasal + "}").status() == 200
    expect listed_words(lee) == ["cot: k ˈɑ t", "caught: k ˈɔ t", "on: ˈɔ n, ə n, ˈã n"]
    expect listed_sounds(lee) == "k n t ã ɑ ɔ ə" and listed_recordings(lee) == ["ˈã n?"]

    rule = `{"into":"ã","left":{"sounds":["#"]}}`
    expect scenes.apply(lee, `{"type":"split","sound":"ɔ","otherwise":"o","rules":[` + rule + "]}")
        .int_at("counts.folded_variants")
      == 1
    expect listed_words(lee) == ["cot: k ˈɑ t", "caught: k ˈo t", "on: ˈã n, ə n"]
    expect listed_sounds(lee) == "k n o t ã ɑ ə"
  })
}

test "a split's rules have to agree, and to name sounds that the inventory already has" {
  with_server(() => {
    lee = set_up()
    start = `{"type":"split","sound":"t","rules":[{"into":"ʔ","right":{"sounds":["#"]}},`
    conflicting = scenes.apply(lee, start + `{"into":"d","left":{"sounds":["ɑ"]}}]}`)
    expect conflicting.text_at("code") == "rules_conflict"
    unknown = scenes.apply(lee, start + `{"into":"d","right":{"sounds":["ʔ"]}}]}`)
    expect unknown.text_at("code") == "unknown_sound"
    expect scenes.apply(lee, start + `{"into":"ʔ","rihgt":{"sounds":["n"]}}]}`).status() == 400
    expect listed_words(lee) == entries
  })
}

test "a sound isn't removed while a locked word uses it, or a word has nothing else" {
  with_server(() => {
    lee = set_up()
    for variant in ["ə n", "ˈɑ n"] { _ = post_recording(lee, 3, variant) }
    expect scenes.apply(lee, scenes.removal("ɔ")).text_at("code") == "last_pronunciation"
    scenes.lock(lee, 3)
    expect scenes.apply(lee, scenes.removal("ə")).text_at("code") == "locked"
    expect listed_words(lee) == entries and listed_sounds(lee) == "k n t ɑ ɔ ə"

    _ = lee.delete("/dialects/1/words/3/lock")
    expect scenes.apply(lee, scenes.removal("ə")).json_at("counts")
      == `{"rewritten_words":1,"folded_variants":0,"dropped_variants":1,"marked_recordings":1}`
    expect listed_words(lee)[2] == "on: ˈɔ n, ˈɑ n" and listed_sounds(lee) == "k n t ɑ ɔ"
    expect listed_recordings(lee) == ["nothing?", "ˈɑ n"]
  })
}
