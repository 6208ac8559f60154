import keys
import tasks
import server/scenarios { TestClient }
import ./scenes {
  add_dialect, add_lead, add_linguist, add_words, listed_pairs, listed_words, merge, with_server,
}

with scenarios
with keys.Keys, KeyChecks = scenes.server_keys()

const entries: List<Text> = [
  "cot: k ˈɑ t",
  "caught: k ˈɔ t",
  "knot: n ˈɑ t",
  "not: n ˈɑ t, n ɑ t",
  "naught: n ˈɔ t",
  "on: ˈɔ n, ˈɑ n",
  "awn: ˈɔ n",
]

fn set_up() -> TestClient {
  lee = add_lead()
  add_dialect(lee, "Boston", "k n t ɑ ɔ")
  add_words(lee, entries)
  lee
}

test "a preview lists the new homophones, changes nothing, and counts what applying it does" {
  with_server(() => {
    lee = set_up()
    _ = scenes.post_recording(lee, 2, "k ˈɔ t")
    previewed = scenes.preview(add_linguist(), merge("ɑ", "ɔ", "ɑ"))
    expect listed_pairs(previewed) == ["cot=caught", "knot=naught", "not=naught"]
    expect previewed.text_at("pairs.0.pronunciation") == "k ˈɑ t"
    expect previewed.json_at("examples.0")
      == `{"id":2,"spelling":"caught","before":["k ˈɔ t"],"after":["k ˈɑ t"]}`
    expect previewed.json_at("can_apply") == "true" and not previewed.contains(`"next"`)
    expect listed_words(lee) == entries

    applied = scenes.apply(lee, merge("ɑ", "ɔ", "ɑ"))
    expect applied.json_at("counts") == previewed.json_at("counts")
    expect applied.int_at("revision") == previewed.int_at("revision") + 1
  })
}

test "a preview lists the locked words in the way, and the pairs that they'd be in" {
  with_server(() => {
    lee = set_up()
    for word in [1, 2] { scenes.lock(lee, word) }
    previewed = scenes.preview(lee, merge("ɑ", "ɔ", "ɑ"))
    expect previewed.json_at("locked") == `[{"id":2,"spelling":"caught","locked_by":2}]`
    expect previewed.json_at("can_apply") == "false"
    expect listed_pairs(previewed).has("cot=caught")
  })
}

test "a preview of a removal lists the words that would have nothing left" {
  with_server(() => {
    previewed = scenes.preview(set_up(), scenes.removal("k"))
    expect previewed.json_at("stranded")
      == `[{"id":1,"spelling":"cot"},{"id":2,"spelling":"caught"}]`
    expect previewed.json_at("can_apply") == "false" and listed_pairs(previewed).is_empty()
  })
}

test "a split into a sound that's already there makes homophones too" {
  with_server(() => {
    change = `{"type":"split","sound":"ɔ","rules":[{"into":"ɑ","left":{"sounds":["k"]}}]}`
    expect listed_pairs(scenes.preview(set_up(), change)) == ["cot=caught"]
  })
}

test "a preview's pairs come in pages" {
  with_server(() => {
    (lee, change) = (set_up(), merge("ɑ", "ɔ", "ɒ"))
    first = scenes.preview(lee, change, "?limit=2")
    expect listed_pairs(first) == ["cot=caught", "knot=naught"]
    second = scenes.preview(lee, change, "?limit=1&after={first.text_at("next")}")
    expect listed_pairs(second) == ["not=naught"] and not second.contains(`"next"`)
    expect scenes.preview(lee, change, "?after=soon").status() == 400
  })
}

test "a preview refuses a change that makes no sense" {
  with_server(() => {
    lee = add_lead()
    expect scenes.preview(lee, scenes.removal("k")).status() == 404
    add_dialect(lee, "Boston", "t")
    expect scenes.preview(lee, scenes.removal("k")).text_at("code") == "unknown_sound"
  })
}

test "a preview that's made during an edit is true of the revision that it names" {
  with_server(() => {
    lee = set_up()
    revision = scenes.revision_of(lee)
    (previewed, added) = simulate(
      only: [],
      () => tasks.all(
        () => scenes.preview(lee, merge("k", "t", "t")),
        () => scenes.post_word(lee, "taught", "t ˈɔ t").status(),
      ),
    )

    expect added == 201
    seen = (previewed.int_at("revision") - revision, listed_pairs(previewed).join(" "))
    expect (seen.0, seen.1[..]) is (0, "") | (1, "caught=taught")
  })
}
