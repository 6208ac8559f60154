// These tests find each route by themselves, including any that's added later.
import json
import keys
import server/access_test { Customer }
import server/request_search
import server/scenarios
import server/test_db
import ./replacements { rule }
import ./scenes { with_server }

with scenarios
with keys.Keys, KeyChecks = scenes.server_keys()

// Each "customer" here is a lead and a linguist, who share all dialects with the others.
fn set_up_team(name: Str, joins: Bool) -> Customer {
  (lead, linguist) = (scenes.add_lead("{name} lead"), scenes.add_linguist(name))
  new_dialect = "\{\"name\":\"{name}\",\"sounds\":[\"a\",\"b\",\"c\",\"d\"]}"
  dialect = lead.post("/dialects", new_dialect).int_at("id")
  path = "/dialects/{dialect}"

  word = scenes.post_word(linguist, name, "a b, ˈb a, c", dialect).int_at("id")
  _ = scenes.post_import(linguist, ["bee: b b"], dialect)
  _ = linguist.post("{path}/words/{word}/pronunciations", `{"pronunciation":"b"}`)
  _ = linguist.delete("{path}/words/{word}/pronunciations?pronunciation=b")
  new_recording = "\{\"word_id\":{word},\"pronunciation\":\"a b\",\"location\":\"{name}.wav\"}"
  recording = linguist.post("{path}/recordings", new_recording).int_at("id")
  heard = `{"pronunciation":"a b","version":3}`
  expect linguist.post("{path}/recordings/{recording}/check", heard).status() == 200

  split = """
    \{"type":"split","sound":"b","rules":[
      \{"into":"a","left":\{"sounds":["#"]},"right":\{"sounds":["b"]}},
      \{"into":"e","left":\{"sounds":["a"]}}]}
    """
  expect scenes.preview(linguist, split, "?after=0-0&limit=5", dialect).status() == 200
  _ = lead.post("{path}/sounds", `{"sounds":["e","f"]}`)
  expect scenes.apply(lead, scenes.removal("f"), dialect).status() == 200
  expect scenes.apply(lead, scenes.merge("c", "d", "d"), dialect).status() == 200
  replace = scenes.replacing([rule("b b", "b d", `"left":{"sounds":["d"]},"stress_at":1`)])
  expect scenes.preview(linguist, replace, dialect: dialect).status() == 200
  expect scenes.apply(lead, replace, dialect).status() == 200
  revision = scenes.revision_of(lead, dialect)
  seen = scenes.fingerprint_of(lead, split, dialect)
  expect scenes.apply(lead, split, dialect, fingerprint: seen, revision: revision).status() == 200

  // The access test goes without this, since it would then leave many routes untried.
  if joins {
    typo = scenes.post_word(linguist, "{name} typo", "a, b", dialect).int_at("id")
    joining = json.object().put("spelling", name).put("join", true).finish()
    expect linguist.put("{path}/words/{typo}/spelling", joining).status() == 200
  }

  // Without this, the access test finds no word that it can delete.
  spare = scenes.post_word(linguist, "{name} spare", "a", dialect).int_at("id")
  expect linguist.delete("{path}/words/{spare}").status() == 204

  Customer {
    people: [lead, linguist],
    never_changes: [
      ([linguist], "select * from sound"),
      ([linguist], "select id, name from dialect"),
      ([lead, linguist], "select id, name, role, token_hash::text from account"),
    ],
  }
}

test "no route lets a linguist change an inventory, or anyone but an admin an account" {
  set_time_limit(5m)
  access_test.run(
    with_server,
    name => set_up_team(name, joins: false),
    [:shared("/*")],
    read_rows: test_db.rows,
  )
}

// A search takes tens of seconds, so it's run from four seeds and not all 128.
type Seed = u8 where it < 4

// A route that broke one of the database's rules would get a 500.
test "no sequence of requests breaks a rule" (seed: Seed) {
  set_time_limit(5m)
  admin_only = ["POST /accounts", "POST /accounts/:id/token"]  // Nobody in a team may send these.
  request_search.run(with_server, seed, name => set_up_team(name, joins: true), except: admin_only)
}
