import keys
import tasks
import server/scenarios
import ./scenes {
  add_lead, add_linguist, add_words, listed_recordings, listed_sounds, listed_words, merge,
  post_copy, with_server,
}

with scenarios
with Keys, keys.KeyChecks = scenes.server_keys()

test "a copy has the sounds, words, locks and recordings, and then goes its own way" {
  with_server(() => {
    (ann, lee) = (add_linguist(), add_lead())
    scenes.add_dialect(lee, "Boston", "k n t ɑ ɔ")
    entries: List<Text> = ["on: ˈɔ n, ˈɑ n", "cot: k ˈɑ t"]
    add_words(ann, entries)
    scenes.lock(ann, 2)
    for (word, variant) in [(2, "k ˈɑ t"), (1, "ˈɔ n")] {
      _ = scenes.post_recording(ann, word, variant)
    }

    expect post_copy(ann).status() == 403
    expect post_copy(lee, dialect: 9).status() == 404
    expect post_copy(lee).int_at("id") == 2
    expect post_copy(lee).text_at("code") == "name_taken"
    expect listed_words(ann, 2) == entries and listed_sounds(ann, 2) == "k n t ɑ ɔ"
    expect scenes.apply(lee, merge("ɑ", "ɔ", "ɔ"), dialect: 2).text_at("code") == "locked"

    expect scenes.apply(lee, merge("ɑ", "ɔ", "ɑ"), dialect: 2).status() == 200
    expect listed_recordings(ann, 2) == ["k ˈɑ t", "ˈɑ n?"]
    expect listed_words(ann) == entries and listed_recordings(ann) == ["k ˈɑ t", "ˈɔ n"]
  })
}

test "a copy's locks have the same holders, and they and its recordings are its own" {
  with_server(() => {
    (lee, ann, bo) = (scenes.set_up_london(), add_linguist("ann"), add_linguist("bo"))
    scenes.lock(ann, 1)
    expect scenes.post_recording(ann, 1, "k ˈɑ t").status() == 201
    expect post_copy(lee).status() == 201
    holder = lee.get("/dialects/1/words/1").int_at("locked_by")
    copied = lee.get("/dialects/2/words?spelling=cot")
    expect copied.int_at("items.0.locked_by") == holder

    copied_lock = "/dialects/2/words/{copied.int_at("items.0.id")}/lock"
    expect bo.delete(copied_lock).status() == 403
    expect ann.delete(copied_lock).status() == 200
    expect lee.get("/dialects/1/words/1").int_at("locked_by") == holder

    // A lock doesn't protect a word's recordings.
    expect bo.delete("/dialects/1/recordings/1").status() == 204
    expect listed_recordings(lee).is_empty() and listed_recordings(lee, 2) == ["k ˈɑ t"]
  })
}

test "a copy that's made during a merge is from wholly before it or wholly after" {
  with_server(() => {
    lee = add_lead()
    scenes.add_dialect(lee, "Boston", "n ɑ ɔ")
    add_words(lee, ["on: ˈɔ n"])
    _ = scenes.post_recording(lee, 1, "ˈɔ n")
    statuses = simulate(
      only: [],
      () => tasks.all(
        () => scenes.apply(lee, merge("ɑ", "ɔ", "ɒ")).status(),
        () => post_copy(lee).status(),
      ),
    )

    expect statuses == (200, 201)
    copied = "{listed_sounds(lee, 2)}; {listed_words(lee, 2)[0]}; {listed_recordings(lee, 2)[0]}"
    expect copied is "n ɑ ɔ; on: ˈɔ n; ˈɔ n" | "n ɒ; on: ˈɒ n; ˈɒ n?"
  })
}
