import keys
import server/scenarios
import ./scenes {
  add_dialect, add_lead, add_words, check, delete_variant, listed_recordings, listed_versions,
  post_recording, refusal, with_server,
}

with scenarios
with keys.Keys, KeyChecks = scenes.server_keys()

test "a recording is linked to one of its word's variants" {
  with_server(() => {
    lee = add_lead()
    for name in ["Boston", "Leeds"] { add_dialect(lee, name, "ɑ ɔ n") }
    add_words(lee, ["on: ˈɑ n"])
    add_words(lee, ["on: ˈɔ n"], dialect: 2)
    expect post_recording(lee, 1, "ˈɔ n").text_at("code") == "not_a_variant"
    expect post_recording(lee, 2, "ˈɔ n").status() == 404
    expect post_recording(lee, 1, "ˈɑ n").status() == 201
    expect listed_recordings(lee) == ["ˈɑ n"] and listed_recordings(lee, 2).is_empty()
  })
}

test "a recording's location has up to 2,000 bytes, and isn't blank" {
  with_server(() => {
    lee = scenes.set_up_london()
    for location in ["a".repeat(2000), "\u{e9}".repeat(1000)] {
      expect post_recording(lee, 1, "k ˈɑ t", location).status() == 201
    }

    for location in ["a".repeat(2001), "\u{e9}".repeat(1001), Text(" ")] {
      refused = post_recording(lee, 1, "k ˈɑ t", location)
      expect refused.status() == 400 and refused.text_at("field") == "location"
    }
  })
}

test "a recording outlasts its variant, and waits for a check" {
  with_server(() => {
    lee = add_lead()
    add_dialect(lee, "Boston", "ɑ ɔ n")
    add_words(lee, ["on: ˈɑ n, ˈɔ n", "awn: ˈɔ n"])
    for (word, variant) in [(1, "ˈɑ n"), (1, "ˈɔ n"), (2, "ˈɔ n")] {
      _ = post_recording(lee, word, variant)
    }

    _ = delete_variant(lee, 1, "ˈɔ n")
    expect listed_recordings(lee) == ["ˈɑ n", "nothing?", "ˈɔ n"]
    marked = lee.get("/dialects/1/recordings?needs_check=true")
    expect marked.int_at("items.size") == 1 and marked.int_at("items.0.id") == 2
    expect lee.get("/dialects/1/recordings?word_id=1").int_at("items.size") == 2

    expect check(lee, 2, "ˈɔ n", version: 2).text_at("code") == "not_a_variant"
    expect check(lee, 2, "ˈɑ n", version: 2).status() == 200
    expect listed_recordings(lee) == ["ˈɑ n", "ˈɑ n", "ˈɔ n"]
  })
}

test "a word isn't deleted while it has a recording" {
  with_server(() => {
    lee = add_lead()
    for name in ["Boston", "Leeds"] { add_dialect(lee, name, "ɑ n") }
    add_words(lee, ["on: ˈɑ n"])
    _ = post_recording(lee, 1, "ˈɑ n")
    expect lee.delete("/dialects/1/words/1").text_at("code") == "has_recordings"
    expect lee.delete("/dialects/2/recordings/1").status() == 404
    expect lee.delete("/dialects/1/recordings/1").status() == 204
    expect lee.delete("/dialects/1/words/1").status() == 204
  })
}

test "a check may find that another variant is heard" {
  with_server(() => {
    lee = add_lead()
    add_dialect(lee, "Boston", "ɑ ɔ ə n")
    add_words(lee, ["on: ˈɑ n, ˈɔ n"])
    _ = post_recording(lee, 1, "ˈɔ n")
    expect check(lee, 1, "ˈɑ n", version: 1).status() == 200
    expect listed_recordings(lee) == ["ˈɑ n"]
  })
}

test "a recording that's added after a merge has no mark, though one from before it has" {
  with_server(() => {
    lee = scenes.set_up_london()
    expect post_recording(lee, 3, "ˈɑ n").status() == 201
    expect scenes.apply(lee, scenes.merge("ɑ", "ɔ", "ɑ")).status() == 200
    expect post_recording(lee, 3, "ˈɑ n").status() == 201
    expect listed_recordings(lee) == ["ˈɑ n?", "ˈɑ n"]
  })
}

test "a check that was made before a merge doesn't clear the merge's mark" {
  with_server(() => {
    lee = scenes.set_up_boston()
    expect scenes.apply(lee, scenes.merge("ɑ", "ɔ", "ɑ")).status() == 200
    expect listed_versions(lee) == [1, 2, 1, 2]
    before = lee.get("/dialects/1").body

    for (heard, version) in [("ˈɑ n", 1), ("ˈɔ n", 1), ("ˈɑ n", 3), ("ˈɑ n", 0), ("ˈɑ n", -2)] {
      late = check(lee, 1, heard, version)
      expect refusal(late) == "409 stale"
    }

    unversioned = lee.post("/dialects/1/recordings/1/check", `{"pronunciation":"ˈɑ n"}`)
    expect listed_recordings(lee) == ["ˈɑ n?"]
    expect unversioned.status() == 400
    expect lee.get("/dialects/1").body == before

    expect check(lee, 1, "ˈɑ n", version: 2).status() == 200
    expect listed_recordings(lee) == ["ˈɑ n"] and listed_versions(lee) == [1, 2, 1, 2]
  })
}

test "a word's version rises when its pronunciations are altered, and with nothing else" {
  with_server(() => {
    lee = scenes.set_up_boston()
    scenes.lock(lee, 4)
    expect lee.delete("/dialects/1/words/4/lock").int_at("version") == 1
    expect post_recording(lee, 4, "ˈɔ n").status() == 201
    expect scenes.add_variant(lee, 4, "ˈɑ n").int_at("version") == 1
    expect scenes.add_variant(lee, 1, "k ə t").int_at("version") == 2
    expect listed_versions(lee) == [2, 1, 1, 1]
    expect check(lee, 1, "ˈɑ n", version: 1).status() == 200

    expect scenes.add_variant(lee, 4, "ə n").int_at("version") == 2
    expect delete_variant(lee, 4, "ə n").int_at("version") == 3
    expect check(lee, 1, "ˈɑ n", version: 1).text_at("code") == "stale"
    expect scenes.post_copy(lee).status() == 201
    expect listed_versions(lee) == [2, 1, 1, 3] and listed_versions(lee, 2) == [1, 1, 1, 1]
  })
}
