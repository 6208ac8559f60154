import keys
import tasks
import server/scenarios { TestClient }
import ./replacements { rule }
import ./scenes {
  add_words, apply, everything, fingerprint_of, listed_pairs, merge, preview, refusal,
  set_up_boston, set_up_london, with_server,
}

with scenarios
with keys.Keys, KeyChecks = scenes.server_keys()

fn into_ah() -> Text { merge("ɑ", "ɔ", "ɑ") }

fn add_yod() -> Text { scenes.replacing([rule("u", "j u", `"stress_at":1`)]) }

test "a fingerprint is the same on every page, for every caller, and after a restart" {
  with_server(() => {
    lee = set_up_boston()
    add_words(lee, ["naught: n ˈɔ t"])
    first = preview(lee, into_ah(), "?limit=1")
    scenarios.kill()
    scenarios.start([])
    second = preview(scenes.add_linguist(), into_ah(), "?limit=1&after={first.text_at("next")}")
    expect listed_pairs(first) == ["cot=caught"] and listed_pairs(second) == ["not=naught"]
    expect not second.contains(`"next"`)
    expect first.text_at("fingerprint") == second.text_at("fingerprint")
  })
}

// A lead may preview a change before an upgrade, and send it afterward.
test "each kind of change has the fingerprint that earlier builds gave it" {
  split = `{"type":"split","sound":"ɔ","otherwise":"o","rules":[{"into":"ɑ","stress":["primary"],`
    + `"left":{"sounds":["#","k"]},"right":{"stress":["unstressed"]}}]}`
  replace = scenes.replacing([
    rule("ɔ t", "ɑ", `"stress":["primary","secondary"],"right":{"sounds":["#"]},"stress_at":0`),
  ])
  with_server(() => {
    lee = set_up_london()
    changes = [into_ah(), scenes.removal("ɔ"), split, replace]
    expect changes.map(change => fingerprint_of(lee, change)) == [
      "959464c1f701dd78c94a9522b18cb09383019eeb474199a939923468c472fd92",
      "d3ad90844a0f169ac200d323e40481314c6e648cbc476145dfd9480e0bc0398c",
      "b6aeb05685c6fb96d9017756d29b1bca8f49dd373b05069386feca4a409d388a",
      "a928e16101711c0ddcb0ec24454fc56a0178b8ba4c79765535bfb5048047f168",
    ]
  })
}

test "a fingerprint follows the words in a pair, and not their locks, recordings or versions" {
  with_server(() => {
    lee = set_up_boston()
    seen = fingerprint_of(lee, into_ah())
    scenes.lock(lee, 2)
    expect scenes.post_recording(lee, 2, "k ˈɔ t").status() == 201
    expect lee.post("/dialects/1/sounds", `{"sounds":["i"]}`).status() == 200
    expect lee.delete("/dialects/1/words/3").status() == 204
    expect fingerprint_of(lee, into_ah()) == seen

    expect scenes.add_variant(lee, 1, "k ə t").status() == 200
    expect fingerprint_of(lee, into_ah()) != seen
    expect scenes.delete_variant(lee, 1, "k ə t").status() == 200
    expect fingerprint_of(lee, into_ah()) == seen

    expect lee.delete("/dialects/1/words/1").status() == 204
    expect fingerprint_of(lee, into_ah()) != seen
  })
}

test "a fingerprint doesn't depend on how the change's JSON is laid out" {
  with_server(() => {
    lee = set_up_boston()
    respelled = `{ "into": "\u0251", "sounds": ["ɑ", "ɔ"], "type": "merge" }`
    expect fingerprint_of(lee, respelled) == fingerprint_of(lee, into_ah())
  })
}

test "a preview with no pairs still has a fingerprint of its own dialect and change" {
  with_server(() => {
    lee = scenes.add_lead()
    for name in ["Boston", "Leeds"] { scenes.add_dialect(lee, name, "t ɑ ɔ") }
    split = `{"type":"split","sound":"t","rules":[{"into":"d"`
    changes = [
      into_ah(),
      merge("ɑ", "ɔ", "ɔ"),
      scenes.removal("t"),
      split + `}]}`,
      split + `}],"otherwise":"ʔ"}`,
      split + `,"stress":["primary"]}]}`,
      split + `,"left":{"sounds":["#"]}}]}`,
      split + `,"right":{"sounds":["#"]}}]}`,
    ]
    var seen = Set<Text>()
    for change in changes {
      for dialect in [1, 2] { expect seen.add(fingerprint_of(lee, change, dialect)) }
    }
  })
}

test "work on words that are in no pair doesn't stop a change that sends its fingerprint" {
  with_server(() => {
    lee = set_up_boston()
    previewed = preview(lee, into_ah())
    seen = previewed.text_at("fingerprint")
    add_words(lee, ["nut: n ˈə t", "awk: ˈɔ k"])
    expect scenes.post_recording(lee, 2, "k ˈɔ t").status() == 201
    expect fingerprint_of(lee, into_ah()) == seen
    expect refusal(apply(lee, into_ah(), fingerprint: seen, revision: previewed.int_at("revision")))
      == "409 stale"
    expect apply(lee, into_ah(), fingerprint: seen).int_at("counts.rewritten_words") == 3
  })
}

test "a new pair makes a fingerprint stale, and the refusal changes nothing" {
  with_server(() => {
    lee = set_up_boston()
    seen = fingerprint_of(lee, into_ah())
    add_words(lee, ["naught: n ˈɔ t"])
    (before, revision) = (everything(lee), scenes.revision_of(lee))
    expect refusal(apply(lee, into_ah(), fingerprint: seen)) == "409 stale"
    expect refusal(apply(lee, into_ah(), fingerprint: "")) == "409 stale"
    expect refusal(apply(lee, into_ah(), fingerprint: seen, revision: revision)) == "409 stale"
    expect everything(lee) == before

    fresh = preview(lee, into_ah(), "?limit=1").text_at("fingerprint")
    sent_revision = each<Int?>(none, revision)
    expect apply(lee, into_ah(), fingerprint: fresh, revision: sent_revision).status() == 200
  })
}

test "a fingerprint is for one change of one dialect, and is stale ahead of a lock" {
  with_server(() => {
    lee = set_up_boston()
    seen = fingerprint_of(lee, into_ah())
    expect refusal(apply(lee, merge("ɑ", "ɔ", "ɔ"), fingerprint: seen)) == "409 stale"
    expect scenes.post_copy(lee).status() == 201
    expect refusal(apply(lee, into_ah(), dialect: 2, fingerprint: seen)) == "409 stale"

    scenes.lock(lee, 2)
    expect refusal(apply(lee, into_ah(), fingerprint: seen)) == "409 locked"
    expect scenes.add_variant(lee, 1, "k ə t").status() == 200
    expect refusal(apply(lee, into_ah(), fingerprint: seen)) == "409 stale"
  })
}

test "a fingerprint is stale ahead of a stranded word, but after a change that makes no sense" {
  with_server(() => {
    lee = set_up_boston()
    (seen, removal) = (fingerprint_of(lee, into_ah()), scenes.removal("k"))
    expect refusal(apply(lee, removal, fingerprint: seen)) == "409 stale"
    own = fingerprint_of(lee, removal)
    expect apply(lee, removal, fingerprint: own).text_at("code") == "last_pronunciation"

    expect apply(lee, merge("ɑ", "ɔ", "ə"), fingerprint: seen).text_at("code") == "third_sound"
    expect apply(lee, into_ah(), fingerprint: seen).status() == 200
    expect apply(lee, into_ah(), fingerprint: seen).text_at("code") == "unknown_sound"
  })
}

test "a change's form is checked first, then its revision, then its sense, and then its fingerprint" {
  with_server(() => {
    (lee, senseless) = (set_up_london(), scenes.removal("x"))
    misformed = scenes.replacing([rule("u", "j u", `"stress_at":2`)])
    refused = apply(lee, misformed, fingerprint: "x", revision: 1)
    expect refused.status() == 400 and refused.text_at("field") == "change.rules[0].stress_at"
    expect refusal(apply(lee, senseless, fingerprint: "x", revision: 1)) == "409 stale"
    now = scenes.revision_of(lee)
    expect refusal(apply(lee, senseless, fingerprint: "x", revision: now)) == "422 unknown_sound"
  })
}

test "the largest change that can be previewed can be sent with its fingerprint and revision" {
  with_server(() => {
    lee = set_up_boston()
    largest = into_ah() + " ".repeat(65_536 - `{"change":}`.size - into_ah().size)
    expect preview(lee, largest + " ").status() == 413
    seen = fingerprint_of(lee, largest)
    expect apply(lee, largest, fingerprint: seen, revision: 6).status() == 200
  })
}

test "of the words that race a previewed change, just one that makes a new pair can stop it" {
  with_server(() => {
    (lee, ann) = (set_up_boston(), scenes.add_linguist())
    seen = fingerprint_of(lee, into_ah())
    (merged, homophone, bystander) = simulate(
      only: [],
      () => tasks.all(
        () => apply(lee, into_ah(), fingerprint: seen).status(),
        () => scenes.post_word(ann, "naught", "n ˈɔ t").status(),
        () => scenes.post_word(ann, "nut", "n ˈə t").status(),
      ),
    )

    expect bystander == 201 and (merged, homophone) is (200, 422) | (409, 201)
  })
}

// ## A change that's sent twice

fn tune(lee: TestClient) -> Text { scenes.listed_words(lee)[3] }

test "a replace that's sent twice with one fingerprint is made once, even across a restart" {
  with_server(() => {
    lee = set_up_london()
    (seen, revision) = (fingerprint_of(lee, add_yod()), scenes.revision_of(lee))
    expect apply(lee, add_yod(), fingerprint: seen).status() == 200
    expect refusal(apply(lee, add_yod(), fingerprint: seen)) == "409 stale"
    scenarios.kill()
    scenarios.start([])
    expect refusal(apply(lee, add_yod(), fingerprint: seen)) == "409 stale"
    expect tune(lee) == "tune: t j ˈu n" and scenes.listed_versions(lee)[3] == 2
    expect scenes.revision_of(lee) == revision + 1

    fresh = fingerprint_of(lee, add_yod())
    expect fresh != seen and apply(lee, add_yod(), fingerprint: fresh).status() == 200
    expect tune(lee) == "tune: t j j ˈu n"
  })
}

test "of two changes that race with one fingerprint, just one is made" {
  with_server(() => {
    lee = set_up_london()
    seen = fingerprint_of(lee, add_yod())
    statuses = simulate(
      only: [],
      () => tasks.map_index(2, _ => apply(lee, add_yod(), fingerprint: seen).status()),
    )

    expect statuses.sorted() == [200, 409]
    expect tune(lee) == "tune: t j ˈu n"
  })
}

test "a repeat with the same idempotency key gets the first answer, and isn't stale" {
  with_server(() => {
    lee = set_up_london()
    (seen, keyed) = (fingerprint_of(lee, add_yod()), lee.with_header("idempotency-key", "yod"))
    first = apply(keyed, add_yod(), fingerprint: seen)
    second = apply(keyed, add_yod(), fingerprint: seen)
    expect first.status() == 200 and second.status() == 200 and second.body == first.body
    expect tune(lee) == "tune: t j ˈu n"
  })
}

test "a change that rewrites nothing still makes every earlier fingerprint stale, for good" {
  with_server(() => {
    lee = set_up_london()
    previewed = [into_ah(), add_yod()].map(change => (copy change, fingerprint_of(lee, change)))
    expect apply(lee, scenes.removal("r")).int_at("counts.rewritten_words") == 0
    for (change, seen) in previewed {
      expect refusal(apply(lee, change, fingerprint: seen)) == "409 stale"
    }

    expect lee.post("/dialects/1/sounds", `{"sounds":["r"]}`).status() == 200
    for (change, seen) in previewed {
      expect refusal(apply(lee, change, fingerprint: seen)) == "409 stale"
    }
  })
}

test "new sounds, a copy, a refused change and a change elsewhere leave a fingerprint good" {
  with_server(() => {
    lee = set_up_london()
    seen = fingerprint_of(lee, into_ah())
    expect lee.post("/dialects/1/sounds", `{"sounds":["s"]}`).status() == 200
    expect scenes.post_copy(lee).status() == 201
    expect apply(lee, scenes.removal("r"), dialect: 2).status() == 200
    expect refusal(apply(lee, add_yod(), revision: 1)) == "409 stale"
    expect apply(lee, scenes.removal("k")).text_at("code") == "last_pronunciation"
    expect apply(lee, into_ah(), fingerprint: seen).status() == 200
    expect apply(lee, into_ah(), fingerprint: seen).text_at("code") == "unknown_sound"
  })
}

// ## Variants that a change would drop

const on = 3
const car = 5

test "a removal is stale if it would drop a variant that its preview didn't count" {
  with_server(() => {
    (lee, removal) = (set_up_london(), scenes.removal("r"))
    seen = fingerprint_of(lee, removal)
    expect scenes.add_variant(lee, car, "k ˈɑ r").status() == 200
    expect scenes.post_recording(lee, car, "k ˈɑ r").status() == 201
    expect refusal(apply(lee, removal, fingerprint: seen)) == "409 stale"
    expect scenes.listed_words(lee).has("car: k ˈɑ, k ˈɑ r")
    expect scenes.listed_recordings(lee) == ["k ˈɑ r"]

    previewed = preview(lee, removal)
    fresh = previewed.text_at("fingerprint")
    expect fresh != seen and previewed.int_at("counts.dropped_variants") == 1
    expect scenes.post_recording(lee, car, "k ˈɑ r").status() == 201
    add_words(lee, ["not: n ˈɑ t"])
    scenes.lock(lee, car)
    expect apply(lee, removal, fingerprint: fresh).text_at("code") == "locked"
    expect lee.delete("/dialects/1/words/{car}/lock").status() == 200
    expect apply(lee, removal, fingerprint: fresh).int_at("counts.marked_recordings") == 2
  })
}

test "a word that a preview lists as locked counts as reviewed, once it's unlocked" {
  with_server(() => {
    (lee, removal) = (set_up_london(), scenes.removal("r"))
    expect scenes.add_variant(lee, car, "k ˈɑ r").status() == 200
    scenes.lock(lee, car)
    previewed = preview(lee, removal)
    expect scenes.spellings_in(previewed, "locked") == ["car"]
    expect previewed.int_at("counts.dropped_variants") == 0

    expect lee.delete("/dialects/1/words/{car}/lock").status() == 200
    applied = apply(lee, removal, fingerprint: previewed.text_at("fingerprint"))
    expect applied.int_at("counts.dropped_variants") == 1
    expect scenes.listed_words(lee)[4] == "car: k ˈɑ" and scenes.listed_versions(lee)[4] == 3
  })
}

test "a variant that a replace would drop makes it stale, and one that it would fold doesn't" {
  with_server(() => {
    (lee, drop_r) = (set_up_london(), scenes.replacing([rule("r", "")]))
    seen = fingerprint_of(lee, drop_r)
    expect scenes.add_variant(lee, on, "r").status() == 200
    expect refusal(apply(lee, drop_r, fingerprint: seen)) == "409 stale"

    // The word is then unclear, so it drops nothing.
    expect scenes.add_variant(lee, on, "ˈr").status() == 200
    expect apply(lee, drop_r, fingerprint: seen).text_at("code") == "unclear"

    for variant in ["r", "ˈr"] {
      expect scenes.delete_variant(lee, on, variant).status() == 200
    }

    expect scenes.add_variant(lee, car, "k ˈɑ r").status() == 200
    applied = apply(lee, drop_r, fingerprint: seen)
    expect applied.int_at("counts.folded_variants") == 1
    expect applied.int_at("counts.dropped_variants") == 0
  })
}

test "a new word that would be stranded makes a fingerprint stale, even if it's locked" {
  with_server(() => {
    (lee, removal) = (set_up_london(), scenes.removal("r"))
    seen = fingerprint_of(lee, removal)
    add_words(lee, ["rah: r ˈɑ"])
    expect refusal(apply(lee, removal, fingerprint: seen)) == "409 stale"
    fresh = fingerprint_of(lee, removal)
    expect apply(lee, removal, fingerprint: fresh).text_at("code") == "last_pronunciation"

    scenes.lock(lee, 6)
    expect refusal(apply(lee, removal, fingerprint: seen)) == "409 stale"
    expect apply(lee, removal, fingerprint: fresh).text_at("code") == "locked"
  })
}
