import keys
import server/scenarios { TestClient }
import ./scenes { add_words, listed_pairs, merge, preview, set_up_boston, with_server }

with scenarios
with keys.Keys, KeyChecks = scenes.server_keys()

fn into_ah() -> Text { merge("ɑ", "ɔ", "ɑ") }

fn fingerprint(client: TestClient) -> Text { preview(client, into_ah()).text_at("fingerprint") }

test "a fingerprint is the same on every page, for every caller, and after a restart" {
  with_server(() => {
    lee = set_up_boston()
    add_words(lee, ["naught: n ˈɔ t"])
    first = preview(lee, into_ah(), "?limit=1")
    scenarios.kill()
    scenarios.start([])
    second = preview(scenes.add_linguist(), into_ah(), "?limit=1&after={first.text_at("next")}")
    expect listed_pairs(first) == ["cot=caught"] and listed_pairs(second) == ["not=naught"]
    expect not second.contains(`"next"`)
    expect first.text_at("fingerprint") == second.text_at("fingerprint")
  })
}

test "a fingerprint follows the words in a pair, and not their locks, recordings or versions" {
  with_server(() => {
    lee = set_up_boston()
    seen = fingerprint(lee)
    scenes.lock(lee, 2)
    expect scenes.post_recording(lee, 2, "k ˈɔ t").status() == 201
    expect lee.post("/dialects/1/sounds", `{"sounds":["i"]}`).status() == 200
    expect lee.delete("/dialects/1/words/3").status() == 204
    expect fingerprint(lee) == seen

    expect scenes.add_variant(lee, 1, "k ə t").status() == 200
    expect fingerprint(lee) != seen
    expect scenes.delete_variant(lee, 1, "k ə t").status() == 200
    expect fingerprint(lee) == seen

    expect lee.delete("/dialects/1/words/1").status() == 204
    expect fingerprint(lee) != seen
  })
}

test "a fingerprint doesn't depend on how the change's JSON is laid out" {
  with_server(() => {
    lee = set_up_boston()
    respelled = `{ "into": "\u0251", "sounds": ["ɑ", "ɔ"], "type": "merge" }`
    expect preview(lee, respelled).text_at("fingerprint") == fingerprint(lee)
  })
}

test "a preview with no pairs still has a fingerprint of its own dialect and change" {
  with_server(() => {
    lee = scenes.add_lead()
    for name in ["Boston", "Leeds"] { scenes.add_dialect(lee, name, "t ɑ ɔ") }
    split = `{"type":"split","sound":"t","rules":[{"into":"d"`
    changes = [
      into_ah(),
      merge("ɑ", "ɔ", "ɔ"),
      scenes.removal("t"),
      split + `}]}`,
      split + `}],"otherwise":"ʔ"}`,
      split + `,"stress":["primary"]}]}`,
      split + `,"left":{"sounds":["#"]}}]}`,
      split + `,"right":{"sounds":["#"]}}]}`,
    ]
    var seen = Set<Text>()
    for change in changes {
      for dialect in [1, 2] {
        previewed = lee.post("/dialects/{dialect}/previews", "\{\"change\":{change}}")
        expect seen.add(previewed.text_at("fingerprint"))
      }
    }
  })
}
