import keys
import tasks
import server/scenarios { Reply, TestClient }
import ./replacements { rule }
import ./scenes {
  add_words, apply_previewed, everything, listed_pairs, merge, preview, refusal, set_up_boston,
  set_up_london, with_server,
}

with scenarios
with keys.Keys, KeyChecks = scenes.server_keys()

fn into_ah() -> Text { merge("ɑ", "ɔ", "ɑ") }

fn add_yod() -> Text { scenes.replacing([rule("u", "j u", `"stress_at":1`)]) }

fn fingerprint(client: TestClient, change: Str = into_ah()) -> Text {
  preview(client, change).text_at("fingerprint")
}

fn apply_with_both(lee: TestClient, seen: Str, revision: Int) -> Reply {
  body = "\{\"change\":{into_ah()},\"fingerprint\":\"{seen}\",\"revision\":{revision}}"
  lee.post("/dialects/1/changes", body)
}

test "a fingerprint is the same on every page, for every caller, and after a restart" {
  with_server(() => {
    lee = set_up_boston()
    add_words(lee, ["naught: n ˈɔ t"])
    first = preview(lee, into_ah(), "?limit=1")
    scenarios.kill()
    scenarios.start([])
    second = preview(scenes.add_linguist(), into_ah(), "?limit=1&after={first.text_at("next")}")
    expect listed_pairs(first) == ["cot=caught"] and listed_pairs(second) == ["not=naught"]
    expect not second.contains(`"next"`)
    expect first.text_at("fingerprint") == second.text_at("fingerprint")
  })
}

// A lead may preview a change before an upgrade, and send it afterward.
test "each kind of change has the fingerprint that earlier builds gave it" {
  split = `{"type":"split","sound":"ɔ","otherwise":"o","rules":[{"into":"ɑ","stress":["primary"],`
    + `"left":{"sounds":["#","k"]},"right":{"stress":["unstressed"]}}]}`
  replace = scenes.replacing([
    rule("ɔ t", "ɑ", `"stress":["primary","secondary"],"right":{"sounds":["#"]},"stress_at":0`),
  ])
  with_server(() => {
    lee = set_up_london()
    changes = [into_ah(), scenes.removal("ɔ"), split, replace]
    expect changes.map(change => fingerprint(lee, change)) == [
      "959464c1f701dd78c94a9522b18cb09383019eeb474199a939923468c472fd92",
      "d3ad90844a0f169ac200d323e40481314c6e648cbc476145dfd9480e0bc0398c",
      "b6aeb05685c6fb96d9017756d29b1bca8f49dd373b05069386feca4a409d388a",
      "a928e16101711c0ddcb0ec24454fc56a0178b8ba4c79765535bfb5048047f168",
    ]
  })
}

test "a fingerprint follows the words in a pair, and not their locks, recordings or versions" {
  with_server(() => {
    lee = set_up_boston()
    seen = fingerprint(lee)
    scenes.lock(lee, 2)
    expect scenes.post_recording(lee, 2, "k ˈɔ t").status() == 201
    expect lee.post("/dialects/1/sounds", `{"sounds":["i"]}`).status() == 200
    expect lee.delete("/dialects/1/words/3").status() == 204
    expect fingerprint(lee) == seen

    expect scenes.add_variant(lee, 1, "k ə t").status() == 200
    expect fingerprint(lee) != seen
    expect scenes.delete_variant(lee, 1, "k ə t").status() == 200
    expect fingerprint(lee) == seen

    expect lee.delete("/dialects/1/words/1").status() == 204
    expect fingerprint(lee) != seen
  })
}

test "a fingerprint doesn't depend on how the change's JSON is laid out" {
  with_server(() => {
    lee = set_up_boston()
    respelled = `{ "into": "\u0251", "sounds": ["ɑ", "ɔ"], "type": "merge" }`
    expect preview(lee, respelled).text_at("fingerprint") == fingerprint(lee)
  })
}

test "a preview with no pairs still has a fingerprint of its own dialect and change" {
  with_server(() => {
    lee = scenes.add_lead()
    for name in ["Boston", "Leeds"] { scenes.add_dialect(lee, name, "t ɑ ɔ") }
    split = `{"type":"split","sound":"t","rules":[{"into":"d"`
    changes = [
      into_ah(),
      merge("ɑ", "ɔ", "ɔ"),
      scenes.removal("t"),
      split + `}]}`,
      split + `}],"otherwise":"ʔ"}`,
      split + `,"stress":["primary"]}]}`,
      split + `,"left":{"sounds":["#"]}}]}`,
      split + `,"right":{"sounds":["#"]}}]}`,
    ]
    var seen = Set<Text>()
    for change in changes {
      for dialect in [1, 2] {
        previewed = lee.post("/dialects/{dialect}/previews", "\{\"change\":{change}}")
        expect seen.add(previewed.text_at("fingerprint"))
      }
    }
  })
}

test "work on words that are in no pair doesn't stop a change that sends its fingerprint" {
  with_server(() => {
    lee = set_up_boston()
    previewed = preview(lee, into_ah())
    seen = previewed.text_at("fingerprint")
    add_words(lee, ["nut: n ˈə t", "awk: ˈɔ k"])
    expect scenes.post_recording(lee, 2, "k ˈɔ t").status() == 201
    expect fingerprint(lee) == seen
    expect refusal(apply_with_both(lee, seen, previewed.int_at("revision"))) == "409 stale"
    expect apply_previewed(lee, into_ah(), seen).int_at("counts.rewritten_words") == 3
  })
}

test "a new pair makes a fingerprint stale, and the refusal changes nothing" {
  with_server(() => {
    lee = set_up_boston()
    seen = fingerprint(lee)
    add_words(lee, ["naught: n ˈɔ t"])
    (before, revision) = (everything(lee), lee.get("/dialects/1").int_at("revision"))
    expect refusal(apply_previewed(lee, into_ah(), seen)) == "409 stale"
    expect refusal(apply_previewed(lee, into_ah(), "")) == "409 stale"
    expect refusal(apply_with_both(lee, seen, revision)) == "409 stale"
    expect everything(lee) == before

    fresh = preview(lee, into_ah(), "?limit=1").text_at("fingerprint")
    applied = if each(false, true) {
      apply_with_both(lee, fresh, revision)
    } else {
      apply_previewed(lee, into_ah(), fresh)
    }

    expect applied.status() == 200
  })
}

test "a fingerprint is for one change of one dialect, and is stale ahead of a lock" {
  with_server(() => {
    lee = set_up_boston()
    seen = fingerprint(lee)
    expect refusal(apply_previewed(lee, merge("ɑ", "ɔ", "ɔ"), seen)) == "409 stale"
    expect lee.post("/dialects/1/copies", `{"name":"Denver"}`).status() == 201
    expect refusal(apply_previewed(lee, into_ah(), seen, dialect: 2)) == "409 stale"

    scenes.lock(lee, 2)
    expect refusal(apply_previewed(lee, into_ah(), seen)) == "409 locked"
    expect scenes.add_variant(lee, 1, "k ə t").status() == 200
    expect refusal(apply_previewed(lee, into_ah(), seen)) == "409 stale"
  })
}

test "a fingerprint is stale ahead of a stranded word, but after a change that makes no sense" {
  with_server(() => {
    lee = set_up_boston()
    (seen, removal) = (fingerprint(lee), scenes.removal("k"))
    expect refusal(apply_previewed(lee, removal, seen)) == "409 stale"
    own = preview(lee, removal).text_at("fingerprint")
    expect apply_previewed(lee, removal, own).text_at("code") == "last_pronunciation"

    expect apply_previewed(lee, merge("ɑ", "ɔ", "ə"), seen).text_at("code") == "third_sound"
    expect apply_previewed(lee, into_ah(), seen).status() == 200
    expect apply_previewed(lee, into_ah(), seen).text_at("code") == "unknown_sound"
  })
}

test "the largest change that can be previewed can be sent with its fingerprint and revision" {
  with_server(() => {
    lee = set_up_boston()
    largest = into_ah() + " ".repeat(65_536 - `{"change":}`.size - into_ah().size)
    expect preview(lee, largest + " ").status() == 413
    previewed = preview(lee, largest)
    guards = "\"fingerprint\":{previewed.json_at("fingerprint")},\"revision\":6"
    expect lee.post("/dialects/1/changes", "\{\"change\":{largest},{guards}}").status() == 200
  })
}

test "of the words that race a previewed change, just one that makes a new pair can stop it" {
  with_server(() => {
    (lee, ann) = (set_up_boston(), scenes.add_linguist())
    seen = fingerprint(lee)
    (merged, homophone, bystander) = simulate(
      only: [],
      () => tasks.all(
        () => apply_previewed(lee, into_ah(), seen).status(),
        () => scenes.post_word(ann, "naught", "n ˈɔ t").status(),
        () => scenes.post_word(ann, "nut", "n ˈə t").status(),
      ),
    )

    expect bystander == 201 and (merged, homophone) is (200, 422) | (409, 201)
  })
}

// ## A change that's sent twice

fn tune(lee: TestClient) -> Text { scenes.listed_words(lee)[3] }

test "a replace that's sent twice with one fingerprint is made once, even across a restart" {
  with_server(() => {
    lee = set_up_london()
    (seen, revision) = (fingerprint(lee, add_yod()), lee.get("/dialects/1").int_at("revision"))
    expect apply_previewed(lee, add_yod(), seen).status() == 200
    expect refusal(apply_previewed(lee, add_yod(), seen)) == "409 stale"
    scenarios.kill()
    scenarios.start([])
    expect refusal(apply_previewed(lee, add_yod(), seen)) == "409 stale"
    expect tune(lee) == "tune: t j ˈu n" and scenes.listed_versions(lee)[3] == 2
    expect lee.get("/dialects/1").int_at("revision") == revision + 1

    fresh = fingerprint(lee, add_yod())
    expect fresh != seen and apply_previewed(lee, add_yod(), fresh).status() == 200
    expect tune(lee) == "tune: t j j ˈu n"
  })
}

test "of two changes that race with one fingerprint, just one is made" {
  with_server(() => {
    lee = set_up_london()
    seen = fingerprint(lee, add_yod())
    statuses = simulate(
      only: [],
      () => tasks.map_index(2, _ => apply_previewed(lee, add_yod(), seen).status()),
    )

    expect statuses.sorted() == [200, 409]
    expect tune(lee) == "tune: t j ˈu n"
  })
}

test "a repeat with the same idempotency key gets the first answer, and isn't stale" {
  with_server(() => {
    lee = set_up_london()
    (seen, keyed) = (fingerprint(lee, add_yod()), lee.with_header("idempotency-key", "yod"))
    first = apply_previewed(keyed, add_yod(), seen)
    second = apply_previewed(keyed, add_yod(), seen)
    expect first.status() == 200 and second.status() == 200 and second.body == first.body
    expect tune(lee) == "tune: t j ˈu n"
  })
}

test "a change that rewrites nothing still makes every earlier fingerprint stale, for good" {
  with_server(() => {
    lee = set_up_london()
    previewed = [into_ah(), add_yod()].map(change => (copy change, fingerprint(lee, change)))
    expect scenes.apply(lee, scenes.removal("r")).int_at("counts.rewritten_words") == 0
    for (change, seen) in previewed {
      expect refusal(apply_previewed(lee, change, seen)) == "409 stale"
    }

    expect lee.post("/dialects/1/sounds", `{"sounds":["r"]}`).status() == 200
    for (change, seen) in previewed {
      expect refusal(apply_previewed(lee, change, seen)) == "409 stale"
    }
  })
}

test "new sounds, a copy, a refused change and a change elsewhere leave a fingerprint good" {
  with_server(() => {
    lee = set_up_london()
    seen = fingerprint(lee)
    expect lee.post("/dialects/1/sounds", `{"sounds":["s"]}`).status() == 200
    expect lee.post("/dialects/1/copies", `{"name":"Denver"}`).status() == 201
    expect scenes.apply(lee, scenes.removal("r"), dialect: 2).status() == 200
    expect refusal(lee.post("/dialects/1/changes", "\{\"change\":{add_yod()},\"revision\":1}"))
      == "409 stale"
    expect scenes.apply(lee, scenes.removal("k")).text_at("code") == "last_pronunciation"
    expect apply_previewed(lee, into_ah(), seen).status() == 200
    expect apply_previewed(lee, into_ah(), seen).text_at("code") == "unknown_sound"
  })
}

// ## Variants that a change would drop

const on = 3
const car = 5

test "a removal is stale if it would drop a variant that its preview didn't count" {
  with_server(() => {
    (lee, removal) = (set_up_london(), scenes.removal("r"))
    seen = fingerprint(lee, removal)
    expect scenes.add_variant(lee, car, "k ˈɑ r").status() == 200
    expect scenes.post_recording(lee, car, "k ˈɑ r").status() == 201
    expect refusal(apply_previewed(lee, removal, seen)) == "409 stale"
    expect scenes.listed_words(lee).has("car: k ˈɑ, k ˈɑ r")
    expect scenes.listed_recordings(lee) == ["k ˈɑ r"]

    previewed = preview(lee, removal)
    fresh = previewed.text_at("fingerprint")
    expect fresh != seen and previewed.int_at("counts.dropped_variants") == 1
    expect scenes.post_recording(lee, car, "k ˈɑ r").status() == 201
    add_words(lee, ["not: n ˈɑ t"])
    scenes.lock(lee, car)
    expect apply_previewed(lee, removal, fresh).text_at("code") == "locked"
    expect lee.delete("/dialects/1/words/{car}/lock").status() == 200
    expect apply_previewed(lee, removal, fresh).int_at("counts.marked_recordings") == 2
  })
}

test "a variant that a replace would drop makes it stale, and one that it would fold doesn't" {
  with_server(() => {
    (lee, drop_r) = (set_up_london(), scenes.replacing([rule("r", "")]))
    seen = fingerprint(lee, drop_r)
    expect scenes.add_variant(lee, on, "r").status() == 200
    expect refusal(apply_previewed(lee, drop_r, seen)) == "409 stale"

    // The word is then unclear, so it drops nothing.
    expect scenes.add_variant(lee, on, "ˈr").status() == 200
    expect apply_previewed(lee, drop_r, seen).text_at("code") == "unclear"

    for variant in ["r", "ˈr"] {
      expect scenes.delete_variant(lee, on, variant).status() == 200
    }

    expect scenes.add_variant(lee, car, "k ˈɑ r").status() == 200
    applied = apply_previewed(lee, drop_r, seen)
    expect applied.int_at("counts.folded_variants") == 1
    expect applied.int_at("counts.dropped_variants") == 0
  })
}

test "a new word that would be stranded makes a fingerprint stale, even if it's locked" {
  with_server(() => {
    (lee, removal) = (set_up_london(), scenes.removal("r"))
    seen = fingerprint(lee, removal)
    add_words(lee, ["rah: r ˈɑ"])
    expect refusal(apply_previewed(lee, removal, seen)) == "409 stale"
    fresh = fingerprint(lee, removal)
    expect apply_previewed(lee, removal, fresh).text_at("code") == "last_pronunciation"

    scenes.lock(lee, 6)
    expect refusal(apply_previewed(lee, removal, seen)) == "409 stale"
    expect apply_previewed(lee, removal, fresh).text_at("code") == "locked"
  })
}
