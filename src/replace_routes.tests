// A replace, through the routes that preview and apply it.
import json
import keys
import tasks
import server/scenarios { Reply, TestClient }
import ./replacements { rule }
import ./scenes {
  add_words, apply, listed_pairs, listed_recordings, listed_sounds, listed_words, preview, refusal,
  replacing, spellings_in, with_server,
}

with scenarios
with keys.Keys, KeyChecks = scenes.server_keys()

const sounds: Str = "f j k n r t u ð ɑ ɔ ə ɪ"

const entries: List<Text> = [
  "car: k ˈɑ r",
  "father: f ˈɑ ð ə r",
  "farther: f ˈɑ r ð ə r",
  "cot: k ˈɑ t",
  "caught: k ˈɔ t",
  "court: k ˈɔ r t",
  "near: n ˈɪ r",
  "nearer: n ˈɪ r ə r",
  "tune: t ˈu n, t j ˈu n",
]

// Returns the lead of a dialect that has those entries, and a recording of each variant of "tune".
fn set_up() -> TestClient {
  lee = scenes.add_lead()
  scenes.add_dialect(lee, "Boston", sounds)
  add_words(lee, entries)
  for variant in ["t ˈu n", "t j ˈu n"] {
    expect scenes.post_recording(lee, 9, variant).status() == 201
  }

  lee
}

const before_no_vowel: Str = `"right":{"sounds":["k","t","n","f","ð","#"]}`

fn r_rules() -> List<Text> {
  [
    rule("r", "", `"left":{"sounds":["ɑ","ɔ","ə"]},` + before_no_vowel),
    rule("ɪ r", "ɪ ə", before_no_vowel),
    rule("u r", "u ə", before_no_vowel),
  ]
}

data Unclear is json.Json { spelling: Text, pronunciation: Text, reason: Text }

fn listed_unclear(previewed: Reply) -> List<Text> {
  json.decode<List<Unclear>>(previewed.json_at("unclear"))
    .map(word => "{word.spelling}: {word.pronunciation} ({word.reason})")
}

test "r is dropped after a vowel, even by a rule that's listed twice" {
  rules = each(r_rules(), r_rules() + r_rules()[..1])
  with_server(() => {
    lee = set_up()
    previewed = preview(lee, replacing(rules))
    expect listed_pairs(previewed) == ["father=farther", "caught=court"]
    expect previewed.int_at("counts.rewritten_words") == 6
    expect previewed.json_at("words_per_rule") == json.encode([5, 1, 0, 5][..rules.size])
    expect apply(lee, replacing(rules)).json_at("counts") == previewed.json_at("counts")
    expect listed_words(lee) == [
      "car: k ˈɑ",
      "father: f ˈɑ ð ə",
      "farther: f ˈɑ ð ə",
      "cot: k ˈɑ t",
      "caught: k ˈɔ t",
      "court: k ˈɔ t",
      "near: n ˈɪ ə",
      "nearer: n ˈɪ r ə",
      "tune: t ˈu n, t j ˈu n",
    ]
    expect scenes.listed_versions(lee) == [2, 2, 2, 1, 1, 2, 2, 2, 1]
    expect listed_sounds(lee) == sounds
  })
}

test "two sounds fuse into one that joins the inventory" {
  with_server(() => {
    lee = set_up()
    expect apply(lee, replacing([rule("t j", "tʃ")])).status() == 200
    expect listed_words(lee)[8] == "tune: t ˈu n, tʃ ˈu n"
    expect listed_recordings(lee) == ["t ˈu n", "tʃ ˈu n?"]
    expect listed_sounds(lee) == sounds.replace("t", "t tʃ")
  })
}

test "dropping or inserting a sound folds variants, and marks the recordings of both" {
  (folding, left) = each(
    (rule("j u", "u"), Text("t ˈu n")),
    (rule("u", "j u", `"left":{"sounds":["t"]},"stress_at":1`), Text("t j ˈu n")),
  )
  with_server(() => {
    lee = set_up()
    expect apply(lee, replacing([folding])).int_at("counts.folded_variants") == 1
    expect listed_words(lee)[8] == "tune: {left}"
    expect listed_recordings(lee) == ["{left}?", "{left}?"]
  })
}

test "two sounds swap, and so do the variants that differ only in them" {
  with_server(() => {
    (lee, swapping) = (set_up(), replacing([rule("ɑ", "ɔ"), rule("ɔ", "ɑ")]))
    add_words(lee, ["on: ˈɑ n, ˈɔ n"])
    expect scenes.post_recording(lee, 10, "ˈɑ n").status() == 201
    expect listed_pairs(preview(lee, swapping)).is_empty()
    expect apply(lee, swapping).status() == 200
    expect listed_words(lee)[3..5] == ["cot: k ˈɔ t", "caught: k ˈɑ t"]
    expect listed_words(lee)[9] == "on: ˈɔ n, ˈɑ n" and scenes.listed_versions(lee)[9] == 2
    expect listed_recordings(lee)[2] == "ˈɔ n?"
  })
}

test "two rules each drop the other's neighbor, whichever is listed first" {
  rules: List<Text> = [
    rule("ə", "", `"right":{"sounds":["r"]}`),
    rule("r", "", `"left":{"sounds":["ə"]}`),
  ]
  change = replacing(each(rules, rules.reversed()))
  with_server(() => {
    lee = set_up()
    expect listed_pairs(preview(lee, change)) == ["near=nearer"]
    expect apply(lee, change).status() == 200
    expect listed_words(lee)[1] == "father: f ˈɑ ð" and listed_words(lee)[7] == "nearer: n ˈɪ r"
  })
}

fn overlapping_in_car() -> Text {
  replacing([rule("ɑ r", "ɑː"), rule("r", "", `"right":{"sounds":["#"]}`)])
}

test "a word in which two stretches overlap is in the way, and is listed as locked too if it is" {
  with_server(() => {
    (lee, change) = (set_up(), overlapping_in_car())
    previewed = preview(lee, change)
    expect previewed.json_at("unclear")
      == `[{"id":1,"spelling":"car","pronunciation":"k ˈɑ r","reason":"overlap"}]`
    expect previewed.int_at("counts.rewritten_words") == 4
    expect previewed.json_at("words_per_rule") == "[2,5]"
    expect spellings_in(previewed, "examples") == ["father", "farther", "near", "nearer"]
    expect previewed.json_at("can_apply") == "false" and previewed.json_at("locked") == "[]"
    expect refusal(apply(lee, change)) == "409 unclear"
    expect listed_words(lee) == entries and listed_sounds(lee) == sounds
    expect scenes.revision_of(lee) == previewed.int_at("revision")

    scenes.lock(lee, 1)
    locked = preview(lee, change)
    expect spellings_in(locked, "unclear") == ["car"] and spellings_in(locked, "locked") == ["car"]
  })
}

test "an unclear word is listed once, and keeps all of its pronunciations for pairs" {
  with_server(() => {
    lee = set_up()
    add_words(lee, [
      "one: ə t t",
      "two: t t n, ə t t t, t t t, k ə t",
      "three: t n",
      "four: k ə t t",
    ])
    previewed = preview(lee, replacing([rule("t t", "t")]))
    expect listed_unclear(previewed) == ["two: ə t t t (overlap)"]
    expect previewed.text_at("examples.0.after.0") == "ə t"
    expect listed_pairs(previewed) == ["two=four"]
  })
}

test "a word is in the way if it would lose a stress mark, or be too long" {
  with_server(() => {
    lee = set_up()
    expect listed_unclear(preview(lee, replacing([rule("ɔ", "")])))
      == ["caught: k ˈɔ t (stress)", "court: k ˈɔ r t (stress)"]
    unstressed = replacing([rule("ɔ", "", `"stress":["unstressed"]`)])
    expect preview(lee, unstressed).json_at("can_apply") == "true"
    expect apply(lee, unstressed).int_at("counts.rewritten_words") == 0

    add_words(lee, ["ear: ˌɪ ˈə", "fifty: {"f ".repeat(50)}", "more: {"f ".repeat(51)}"])
    expect listed_unclear(preview(lee, replacing([rule("ɪ ə", "ɪ")]))) == ["ear: ˌɪ ˈə (stress)"]
    doubled = preview(lee, replacing([rule("f", "f f")]))
    expect listed_unclear(doubled) == ["more: {"f ".repeat(51).trim()} (too_long)"]
    expect spellings_in(doubled, "examples") == ["father", "farther", "fifty"]
  })
}

test "a variant that's left with no sounds is dropped, unless it's its word's last" {
  change = replacing([rule("r", "", `"left":{"sounds":["#"]},"right":{"sounds":["#"]}`)])
  with_server(() => {
    lee = set_up()
    add_words(lee, ["'re: r, ə r", "rr: r"])
    expect scenes.post_recording(lee, 10, "r").status() == 201
    expect spellings_in(preview(lee, change), "stranded") == ["rr"]
    expect refusal(apply(lee, change)) == "409 last_pronunciation"

    expect lee.delete("/dialects/1/words/11").status() == 204
    expect apply(lee, change).int_at("counts.dropped_variants") == 1
    expect listed_words(lee)[9] == "'re: ə r" and listed_recordings(lee)[2] == "nothing?"
  })
}

test "a lock or a stale fingerprint stops a replace" {
  with_server(() => {
    (lee, change) = (set_up(), replacing(r_rules()))
    for word in [1, 4] { scenes.lock(lee, word) }
    blocked = preview(lee, change)
    expect spellings_in(blocked, "locked") == ["car"]
    expect blocked.json_at("words_per_rule") == "[5,1,0]"
    expect refusal(apply(lee, change)) == "409 locked"

    expect lee.delete("/dialects/1/words/1/lock").status() == 200
    seen = scenes.fingerprint_of(lee, change)
    add_words(lee, ["cart: k ˈɑ r t"])
    expect refusal(apply(lee, change, fingerprint: seen)) == "409 stale"
    fresh = preview(lee, change)
    expect listed_pairs(fresh) == ["father=farther", "cot=cart", "caught=court"]
    expect apply(lee, change, fingerprint: fresh.text_at("fingerprint")).status() == 200
  })
}

test "an unclear word that's added during a replace either stops it, or is left as it was sent" {
  with_server(() => {
    (lee, ann) = (set_up(), scenes.add_linguist())
    (replaced, added) = simulate(
      only: [],
      () => tasks.all(
        () => apply(lee, replacing([rule("r", "")])).status(),
        () => scenes.post_word(ann, "err", "ˈr").status(),
      ),
    )

    words = listed_words(lee)
    expect added == 201 and words[9] == "err: ˈr"
    expect (replaced, words[0][..]) is (200, "car: k ˈɑ") | (409, "car: k ˈɑ r")
  })
}

test "a rule of the wrong form gets 400 with its field" {
  wrong: List<(Text, Text)> = [
    (rule("", "t"), "from"),
    (rule("t t t t t", "t"), "from"),
    (rule("t", "t t t t t"), "into"),
    (`{"from":["t"]}`, "into"),
    (rule("#", "t"), "from[0]"),
    (rule("t", "ˈɑ"), "into[0]"),
    (rule("t", "t t", `"stress_at":2`), "stress_at"),
    (rule("t", "t t", `"stress_at":-1`), "stress_at"),
    (rule("t", "", `"stress_at":0`), "stress_at"),
    (rule("t", "", `"stress":[]`), "stress"),
    (rule("t", "", `"otherwise":"t"`), "otherwise"),
  ]
  with_server(() => {
    lee = set_up()
    for (listed, field) in wrong {
      change = replacing([rule("x", "t"), listed])
      for reply in [preview(lee, change), apply(lee, change)] {
        expect reply.status() == 400 and reply.text_at("field") == "change.rules[1].{field}"
      }
    }

    for count in [0, 101] {
      expect apply(lee, replacing(List.filled(count, rule("t", "k")))).text_at("field")
        == "change.rules"
    }

    expect apply(lee, replacing(List.filled(100, rule("t", "k")))).status() == 200
  })
}

test "a rule may only look for sounds that the inventory has, and only a lead applies it" {
  with_server(() => {
    (lee, ann) = (set_up(), scenes.add_linguist())
    unknown = [`"left":{"sounds":["x"]}`, `"right":{"sounds":["#","x"]}`]
    for listed in [rule("x", "t"), rule("t x", "t")] + unknown.map(side => rule("t", "", side)) {
      change = replacing([rule("k", "x"), listed])
      expect refusal(preview(lee, change)) == "422 unknown_sound"
      expect refusal(apply(lee, change)) == "422 unknown_sound"
    }

    expect preview(ann, replacing(r_rules())).status() == 200
    expect apply(ann, replacing(r_rules())).status() == 403
  })
}

test "a rule counts a word once, and counts none in an empty dialect" {
  with_server(() => {
    (lee, change) = (scenes.add_lead(), replacing([rule("t", "t"), rule("k", "t")]))
    scenes.add_dialect(lee, "Boston", "k t")
    expect preview(lee, change).json_at("words_per_rule") == "[0,0]"
    add_words(lee, ["tut: t t, t"])
    expect preview(lee, change).json_at("words_per_rule") == "[1,0]"
  })
}

test "the other types of change have no unclear words, and no counts for their rules" {
  with_server(() => {
    lee = set_up()
    split = `{"type":"split","sound":"t","rules":[{"into":"k"}]}`
    for change in [scenes.merge("ɑ", "ɔ", "ɑ"), scenes.removal("j"), Text(split)] {
      previewed = preview(lee, change)
      expect previewed.json_at("unclear") == "[]" and not previewed.contains("words_per_rule")
    }
  })
}
