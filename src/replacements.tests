// What a replace's rules make of one pronunciation. replace_routes.tests sends them to the server.
import ./phones { said }

// Returns a rule's JSON. `from` and `into` have spaces between their symbols, and `more` is any
// other members.
pub fn rule(from: Str, into: Str, more: Str = "") -> Text {
  symbols =
    "\"from\":{json.encode(from.words().list())},\"into\":{json.encode(into.words().list())}"
  if more.is_empty() { "\{{symbols}}" } else { "\{{symbols},{more}}" }
}

// Returns what the rules make of the pronunciation, or the reason that it's unclear.
fn replaced(rules: [Text], before: Str) -> Text {
  listed = rules.join(",")
  match json.decode<Replacement>("\{\"rules\":[{listed}]}").rewrite(said(before)) {
    :settled(after) => "{after}"
    :unclear(reason) => "({reason.name})"
  }
}

test "a rule drops, inserts or fuses sounds, wherever it fits" {
  expect replaced([rule("r", "")], "r ˈɔ r ə r") == "ˈɔ ə"
  expect replaced([rule("r", "")], "r r") == ""
  expect replaced([rule("n s", "n t s")], "ˈɪ n s ə n s") == "ˈɪ n t s ə n t s"
  expect replaced([rule("t j", "tʃ")], "t j ˈu t") == "tʃ ˈu t"
}

test "a stretch's neighbors are the sounds just outside it" {
  between = rule("a b", "c", `"left":{"sounds":["#","b"]},"right":{"stress":["primary"]}`)
  expect replaced([between], "a b ˈa b ˈa a b ˈa b") == "c ˈc ˈa a b ˈa b"
}

test "a stretch's stress is its strongest, and goes to one sound of the result" {
  expect replaced([rule("a b", "c d")], "a ˌb a b ˈa b") == "ˌc d c d ˈc d"
  expect replaced([rule("a", "b c d", `"stress_at":2`)], "ˈa a") == "b c ˈd b c d"
  secondary = rule("a b", "c", `"stress":["secondary"]`)
  expect replaced([secondary], "a b a ˌb ˌa ˈb ˈa ˌb") == "a b ˌc ˌa ˈb ˈa ˌb"
}

test "no rule sees another's result, or its own" {
  expect replaced([rule("a", "b"), rule("b", "a")], "ˈa b b") == "ˈb a a"
  expect replaced([rule("a", "", `"left":{"sounds":["#"]}`)], "a a a") == "a a"
  expect replaced([rule("b", ""), rule("a c", "d")], "a b c") == "a c"
}

test "stretches that share a sound overlap, and those that only touch don't" {
  expect replaced([rule("t t", "t")], "ə t t") == "ə t"
  expect replaced([rule("t t", "t")], "ə t t t") == "(overlap)"
  inner = rule(each("a", "b", "c", "a b", "c d", "a b c"), "")
  expect replaced([rule("a b c", "x"), inner], "a b c d") == "(overlap)"
  expect replaced([rule("a b", ""), rule("a", "")], "a b") == "(overlap)"
  expect replaced([rule("a b", "x"), rule("c d", "y")], "a b c d") == "x y"
}

test "the same stretch with the same result counts once" {
  rules = [rule("u", "j u"), rule("u", "j u", `"stress_at":0`), rule("u", "j u", `"stress_at":1`)]
  expect replaced(rules[..2], "ˈu") == "ˈj u"
  expect replaced(rules, "u") == "j u"
  expect replaced(rules, "ˈu") == "(overlap)"
}

test "a stress mark that has nowhere to go is unclear" {
  expect replaced([rule("ɔ", "")], each("k ˈɔ t", "ˌɔ")) == "(stress)"
  expect replaced([rule("ɪ ə", each("ɪ", "ɪ ə"))], each("ˌɪ ˈə", "ˈɪ ˈə")) == "(stress)"
}

test "a result may have 100 sounds, however long it was on the way" {
  expect replaced([rule("f", "f f")], "f ".repeat(50)) == "f ".repeat(100).trim()
  expect replaced([rule("f", "f f")], "f ".repeat(50) + "a") == "(too_long)"
  rules = [rule("f", "f f f f"), rule("a", "")]
  expect replaced(rules, "f ".repeat(25) + "a ".repeat(75)) == "f ".repeat(100).trim()
}

test "the first reason that applies is given, wherever in the word it's found" {
  rules = [rule("f", "f f"), rule("ɔ", ""), rule("t t", "t")]
  expect replaced(rules, "f ".repeat(60) + "ˈɔ") == "(stress)"
  expect replaced(rules, "f ".repeat(60) + "ˈɔ t t t") == "(overlap)"
}
