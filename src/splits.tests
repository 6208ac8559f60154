import ./phones { said, symbol, symbols }

fn splitting(sound: Str, rules: Str) -> Split {
  json.decode<Split>("\{\"sound\":\"{sound}\",\"rules\":[{rules}]}")
}

test "a rule looks at both neighbors, and at their stress" {
  flap =
    splitting("t", `{"into":"ɾ","left":{"sounds":["æ","ə"]},"right":{"stress":["unstressed"]}}`)
  expect flap.rewrite(said("ˈæ t ə m")) == said("ˈæ ɾ ə m")
  kept = said(each("ə t ˈæ k", "k ˈæ t", "t ə", "ˈæ f t ə"))
  expect flap.rewrite(kept) == kept
}

test "a rule looks at the sound's own stress" {
  reduce = splitting("ʌ", `{"into":"ə","stress":["unstressed"]}`)
  expect reduce.rewrite(said("ʌ b ˈʌ v ˌʌ")) == said("ə b ˈʌ v ˌʌ")
}

test "# is either edge of the word, and `otherwise` takes what's left" {
  rules = `{"into":"l","left":{"sounds":["#"]}}`
  dark = Split { ..splitting("L", rules), otherwise: symbol("ɫ") }
  expect dark.rewrite(said("L ˈɪ L")) == said("l ˈɪ ɫ")
  expect dark.outputs() == symbols("l ɫ")
  glottal = splitting("t", `{"into":"ʔ","right":{"sounds":["#","n"]}}`)
  expect glottal.rewrite(said("t ˈɪ t n t")) == said("t ˈɪ ʔ n ʔ")
}

test "a neighbor's stress says nothing about an edge that's listed beside it" {
  aspirate = splitting("t", `{"into":"tʰ","right":{"sounds":["#","i"],"stress":["primary"]}}`)
  expect aspirate.rewrite(said("t ˈi t i t")) == said("tʰ ˈi t i tʰ")
}

test "a rewritten sound is still its old self to its neighbors" {
  expect splitting("a", `{"into":"b","left":{"sounds":["a"]}}`).rewrite(said("a a a"))
    == said("a b b")
  expect splitting("a", `{"into":"b","right":{"sounds":["a"]}}`).rewrite(said("a a a"))
    == said("b b a")
  expect splitting("a", `{"into":"b","left":{"sounds":["b"]}}`).rewrite(said("b a a"))
    == said("b b a")
}

test "a condition can't be empty" {
  expect splitting(
    "a",
    each("", `{"into":"b","stress":[]}`, `{"into":"b","left":{"sounds":[]}}`),
  ) fails json.Error { .. }
}

// Each pair of conditions on the left is tried against every place that they could meet.
test "two rules conflict exactly when some place fits both" {
  conditions = [
    `{}`,
    `{"sounds":["#"]}`,
    `{"sounds":["a"]}`,
    `{"sounds":["b","#"]}`,
    `{"stress":["primary"]}`,
    `{"sounds":["a"],"stress":["unstressed"]}`,
    `{"sounds":["#","b"],"stress":["secondary"]}`,
  ]
  side = each("left", "right")
  first = "\{\"into\":\"x\",\"{side}\":{conditions[each(0..7)]}}"
  second = "\{\"into\":\"y\",\"{side}\":{conditions[each(0..7)]}}"
  places = ["", "a", "ˈa", "ˌa", "b", "ˈb", "ˌb"].map(other => said("{other} t {other}"))
  (one, two) = (splitting("t", first), splitting("t", second))
  fits_both = places.any(place => one.rewrite(place) != place and two.rewrite(place) != place)
  expect (splitting("t", "{first},{second}").conflict() is not none) == fits_both
}

test "rules don't conflict if their own stress differs, or if they agree" {
  primary = `{"into":"x","stress":["primary"]}`
  expect splitting("a", primary + `,{"into":"y","stress":["secondary"]}`).conflict() is none
  expect splitting("a", primary + `,{"into":"x"}`).conflict() is none
  expect splitting("a", primary + `,{"into":"x"},{"into":"y"}`).conflict() == (0, 2)
}
