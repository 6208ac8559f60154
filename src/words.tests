import keys
import tasks
import server/scenarios
import ./scenes {
  add_dialect, add_lead, add_linguist, add_words, listed_words, post_word, refusal, with_server,
}

with scenarios
with keys.Keys, KeyChecks = scenes.server_keys()

test "a word is added once, found by its spelling and deleted" {
  with_server(() => {
    ann = add_linguist()
    add_dialect(add_lead(), "Boston", "k æ f eɪ t")
    add_words(ann, ["cat: k ˈæ t", "café: k æ f ˈeɪ, k ˈæ f eɪ, k  æ f ˈeɪ"])
    expect listed_words(ann) == ["cat: k ˈæ t", "café: k æ f ˈeɪ, k ˈæ f eɪ"]
    expect post_word(ann, " cafe\u{301}", "k æ f").text_at("code") == "word_exists"

    found = ann.get("/dialects/1/words?spelling=caf%C3%A9")
    expect found.int_at("items.size") == 1 and found.int_at("items.0.id") == 2
    expect ann.delete("/dialects/1/words/2").status() == 204
    expect listed_words(ann) == ["cat: k ˈæ t"]
  })
}

test "a word needs a pronunciation, in its own dialect's sounds" {
  with_server(() => {
    lee = add_lead()
    add_dialect(lee, "Boston", "k æ t")
    add_dialect(lee, "Leeds", "k a t")
    refused = post_word(lee, "cat", "k ˈæ t, k ˈa t")
    expect refusal(refused) == "422 unknown_sound"
    expect refused.text_at("error") == `The dialect's inventory has no sound "a".`
    expect post_word(lee, "cat", "").status() == 400
    expect lee.post("/dialects/1/words", `{"spelling":"cat","pronunciations":[]}`).status() == 400
    expect listed_words(lee).is_empty()
  })
}

test "a word can't be reached through another dialect" {
  with_server(() => {
    lee = add_lead()
    for name in ["Boston", "Leeds"] { add_dialect(lee, name, "k æ t") }
    add_words(lee, ["cat: k ˈæ t"])
    expect lee.get("/dialects/2/words/1").status() == 404
    expect lee.delete("/dialects/2/words/1").status() == 404
    expect lee.get("/dialects/3/words").status() == 404
    expect lee.get("/dialects/1/words/1").text_at("spelling") == "cat"
  })
}

test "symbols that mean something to SQL or to its arrays are kept as they are" {
  with_server(() => {
    lee = add_lead()
    add_dialect(lee, "X-SAMPA", `NULL r\ " ' { } % _ a`)
    add_words(lee, ["null: NULL", `odd: r\ ˈ" ' { ˌ} % _`, "ah: a"])
    expect post_word(lee, "are", "r").text_at("code") == "unknown_sound"
    expect scenes.post_recording(lee, 1, "NULL").status() == 201
    expect scenes.apply(lee, scenes.merge("NULL", `"`, `\`)).status() == 200
    expect scenes.apply(lee, scenes.merge("%", "a", "a")).status() == 200
    expect listed_words(lee) == [`null: \`, `odd: r\ ˈ\ ' { ˌ} a _`, "ah: a"]
    expect scenes.listed_sounds(lee) == `' \ _ a r\ { }`
    expect scenes.listed_recordings(lee) == [`\?`]
  })
}

test "variants come and go, apart from the last" {
  with_server(() => {
    ann = add_linguist()
    add_dialect(add_lead(), "Boston", "ɑ ɔ n")
    add_words(ann, ["on: ˈɑ n"])
    for _ in 0..2 { expect scenes.add_variant(ann, 1, "ˈɔ n").status() == 200 }
    expect scenes.add_variant(ann, 1, "ˈo n").text_at("code") == "unknown_sound"
    expect listed_words(ann) == ["on: ˈɑ n, ˈɔ n"]

    expect scenes.delete_variant(ann, 1, "ɑ n").status() == 404
    expect scenes.delete_variant(ann, 1, "ˈɑ n").status() == 200
    expect scenes.delete_variant(ann, 1, "ˈɔ n").text_at("code") == "last_pronunciation"
    expect listed_words(ann) == ["on: ˈɔ n"]
  })
}

test "a word has at most 20 variants" {
  with_server(() => {
    lee = add_lead()
    add_dialect(lee, "Boston", "a")
    variants = List.filled_by(21, i => "a ".repeat(i + 1))
    expect post_word(lee, "ah", variants.join(",")).status() == 400
    expect post_word(lee, "ah", variants[..20].join(",")).status() == 201
    expect scenes.add_variant(lee, 1, variants[20]).text_at("code") == "too_many"
  })
}

test "a word may have the most variants, each of the most and the longest symbols" {
  with_server(() => {
    lee = add_lead()
    symbols = List.filled_by(20, at => "{"ʃ".repeat(15)}{Char(u8(97 + at))}")
    add_dialect(lee, "Boston", symbols.join(" "))
    variants = symbols.map(symbol => "ˈ{symbol} ".repeat(100))
    expect post_word(lee, "shush", variants.join(",")).status() == 201
  })
}

test "when two linguists each delete one of a word's two variants, one stays" {
  with_server(() => {
    (linguists, variants) = ([add_linguist("ann"), add_linguist("bo")], ["ˈɑ n", "ˈɔ n"])
    add_dialect(add_lead(), "Boston", "ɑ ɔ n")
    add_words(linguists[0], ["on: ˈɑ n, ˈɔ n"])
    statuses = tasks.map_index(2, i => scenes.delete_variant(linguists[i], 1, variants[i]).status())
    expect statuses.sorted() == [200, 409]
    expect listed_words(linguists[0]) == ["on: {variants[if statuses[0] == 200 { 1 } else { 0 }]}"]
  })
}

test "a locked word can't be edited or deleted" {
  with_server(() => {
    lee = add_lead()
    add_dialect(lee, "Boston", "ɑ ɔ n")
    add_words(lee, ["on: ˈɑ n, ˈɔ n"])
    scenes.lock(lee, 1)
    expect scenes.add_variant(lee, 1, "ɑ n").text_at("code") == "locked"
    expect scenes.delete_variant(lee, 1, "ˈɑ n").text_at("code") == "locked"
    expect lee.delete("/dialects/1/words/1").text_at("code") == "locked"
    expect listed_words(lee) == ["on: ˈɑ n, ˈɔ n"]
  })
}

test "only a lead, or whoever locked a word, unlocks it" {
  with_server(() => {
    (ann, bo, lee) = (add_linguist("ann"), add_linguist("bo"), add_lead())
    add_dialect(lee, "Boston", "ɑ n")
    add_words(ann, ["on: ˈɑ n"])
    for unlocker in [ann, lee] {
      scenes.lock(ann, 1)
      scenes.lock(bo, 1)
      expect bo.get("/dialects/1/words/1").int_at("locked_by") == 2
      expect bo.delete("/dialects/1/words/1/lock").status() == 403
      expect unlocker.delete("/dialects/1/words/1/lock").status() == 200
      expect scenes.add_variant(bo, 1, "ɑ n").status() == 200
    }
  })
}
