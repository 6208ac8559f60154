// Helpers for the tests that run the real server beside an empty database.
import json
import keys { FakeKeys }
import sql
import server/db { Db, Schema }
import server/scenarios { Reply, TestClient, as_user }
import server/test_db
import ./database
import ./main

const admin_token: Str = "the admin's token for tests"

// The test database accepts any client, so its password is empty.
pub fn server_keys() -> FakeKeys {
  FakeKeys.with_keys([("DATABASE_URL", "".bytes), ("ADMIN_TOKEN", admin_token.bytes)])
}

pub fn with_server(scene: fn()) { test_db.run(main.main, database.Migrations.steps, scene) }

fn with_token(name: Str, token: Str) -> TestClient {
  as_user(name).with_header("authorization", "Bearer {token}")
}

pub fn admin() -> TestClient { with_token("admin", admin_token) }

fn add_account(name: Str, role: Str) -> TestClient {
  id = admin()
    .post("/accounts", json.object().put("name", name).put("role", role).finish())
    .int_at("id")
  with_token(name, admin().post("/accounts/{id}/token", "").text_at("token"))
}

pub fn add_linguist(name: Str = "ann") -> TestClient { add_account(name, "linguist") }
pub fn add_lead(name: Str = "lee") -> TestClient { add_account(name, "lead") }

// `sounds` has spaces between its symbols. Dialects are numbered from 1, and so are words.
pub fn add_dialect(lead: TestClient, name: Str, sounds: Str) {
  body = json.object().put("name", name).put("sounds", sounds.words().list()).finish()
  expect lead.post("/dialects", body).status() == 201
}

pub fn post_copy(client: TestClient, name: Str = "Denver", dialect: Int = 1) -> Reply {
  client.post("/dialects/{dialect}/copies", json.object().put("name", name).finish())
}

pub fn revision_of(client: TestClient, dialect: Int = 1) -> Int {
  client.get("/dialects/{dialect}").int_at("revision")
}

// Returns the lead of dialect 1, where merging ɑ and ɔ makes one pair, "cot" and "caught". Word 4
// is "on", and recording 1 is of its "ˈɑ n".
pub fn set_up_boston() -> TestClient {
  lee = add_lead()
  add_dialect(lee, "Boston", "k t n ɑ ɔ ə")
  add_words(lee, ["cot: k ˈɑ t", "caught: k ˈɔ t", "not: n ˈɑ t", "on: ˈɑ n, ˈɔ n"])
  expect post_recording(lee, 4, "ˈɑ n").status() == 201
  lee
}

// Returns the lead of dialect 1, where no word uses r or j. Word 3 is "on", 4 is "tune" and 5 is
// "car".
pub fn set_up_london() -> TestClient {
  lee = add_lead()
  add_dialect(lee, "London", "k t n r j u ɑ ɔ")
  add_words(lee, ["cot: k ˈɑ t", "caught: k ˈɔ t", "on: ˈɑ n, ˈɔ n", "tune: t ˈu n", "car: k ˈɑ"])
  lee
}

// Returns the lead of Boston, which is dialect 1 and has the one word "on", and of Leeds, which
// is 2.
pub fn set_up_two_dialects() -> TestClient {
  lee = add_lead()
  for name in ["Boston", "Leeds"] { add_dialect(lee, name, "n ɑ ɔ") }
  add_words(lee, ["on: ˈɑ n, ˈɔ n"])
  lee
}

// `variants` has commas between its pronunciations.
pub fn post_word(client: TestClient, spelling: Str, variants: Str, dialect: Int = 1) -> Reply {
  body = json.object().put("spelling", spelling).put("pronunciations", variants.split(',').list())
  client.post("/dialects/{dialect}/words", body.finish())
}

// Adds entries such as "on: ˈɑ n, ˈɔ n".
pub fn add_words(client: TestClient, entries: [Str], dialect: Int = 1) {
  for entry in entries {
    (spelling, variants) = entry.cut(':')
    expect post_word(client, spelling, variants else "", dialect).status() == 201
  }
}

data Entry is json.Json { spelling: Text, pronunciations: List<Text> }

// The entries are in the form that `add_words` takes.
pub fn post_import(client: TestClient, entries: [Str], dialect: Int = 1) -> Reply {
  words = entries.map(entry => {
    (spelling, variants) = entry.cut(':')
    Entry { spelling, pronunciations: (variants else "").split(',').map(said => Text(said.trim())) }
  })

  client.post("/dialects/{dialect}/imports", json.object().put("words", words).finish())
}

pub fn add_variant(client: TestClient, word: Int, variant: Str) -> Reply {
  body = json.object().put("pronunciation", variant).finish()
  client.post("/dialects/1/words/{word}/pronunciations", body)
}

pub fn delete_variant(client: TestClient, word: Int, variant: Str) -> Reply {
  client.delete("/dialects/1/words/{word}/pronunciations?pronunciation={variant.percent_encode()}")
}

pub fn correct(client: TestClient, word: Int, spelling: Str, dialect: Int = 1) -> Reply {
  body = json.object().put("spelling", spelling)
  client.put("/dialects/{dialect}/words/{word}/spelling", body.finish())
}

pub fn join(client: TestClient, word: Int, spelling: Str) -> Reply {
  body = json.object().put("spelling", spelling).put("join", true)
  client.put("/dialects/1/words/{word}/spelling", body.finish())
}

pub fn lock(client: TestClient, word: Int) {
  expect client.put("/dialects/1/words/{word}/lock", "").status() == 200
}

// Returns a dialect's entries, in the form that `add_words` takes.
pub fn listed_words(client: TestClient, dialect: Int = 1) -> List<Text> {
  json.decode<List<Entry>>(client.get("/dialects/{dialect}/words").json_at("items"))
    .map(entry => "{entry.spelling}: {entry.pronunciations.join(", ")}")
}

data Versioned is json.Json { version: Int }

pub fn listed_versions(client: TestClient, dialect: Int = 1) -> List<Int> {
  json.decode<List<Versioned>>(client.get("/dialects/{dialect}/words").json_at("items"))
    .map(word => word.version)
}

// All that a caller can read of a dialect.
pub fn everything(client: TestClient, dialect: Int = 1) -> List<Text> {
  ["", "/words", "/recordings"].map(path => client.get("/dialects/{dialect}{path}").body)
}

data Refused is json.Json { code: Text, field: Text? }

// Returns a refusal's status, its code and any field, as in "409 stale" or "400 unknown_name:
// limit".
pub fn refusal(reply: Reply) -> Text {
  refused = json.try_decode<Refused>(reply.body) else return "{reply.status()} with no code"
  "{reply.status()} {refused.code}{refused.field.map(field => ": {field}") else ""}"
}

// Holds the locks that a statement and its commit's checks take, as a long change on another server
// would.
pub fn hold(statement: Sql, time: Duration) {
  var database = test_db.of_scene()
  database.idle_transaction_timeout = none
  with db.Pool = db.new_pool(), Db = database {
    db.transaction_no_retry(tx => {
      _ = tx.execute_and_count(db.unchecked(statement))
      _ = tx.execute_and_count(db.unchecked("set constraints all immediate"))
      scenarios.wait(time)
    })
  }
}

pub fn post_recording(
  client: TestClient,
  word: Int,
  variant: Str,
  location: Str = "studio.wav",
) -> Reply {
  body = json.object().put("word_id", word).put("pronunciation", variant)
  client.post("/dialects/1/recordings", body.put("location", location).finish())
}

pub fn check(client: TestClient, recording: Int, heard: Str, version: Int) -> Reply {
  body = json.object().put("pronunciation", heard).put("version", version).finish()
  client.post("/dialects/1/recordings/{recording}/check", body)
}

pub data Recording is json.Json {
  word_id: Int,
  location: Text,
  pronunciation: Text?,
  needs_check: Bool,
}

// Returns the variant that it's linked to, or "nothing", with a "?" after that if it needs a check.
pub fn Recording.link(self) -> Text {
  "{@pronunciation else "nothing"}{if @needs_check { "?" } else { "" }}"
}

pub fn get_recordings(client: TestClient, dialect: Int = 1, query: Str = "") -> List<Recording> {
  json.decode<List<Recording>>(client.get("/dialects/{dialect}/recordings{query}").json_at("items"))
}

// Returns the link of each of a dialect's recordings, in order.
pub fn listed_recordings(client: TestClient, dialect: Int = 1) -> List<Text> {
  get_recordings(client, dialect).map(recording => recording.link())
}

pub fn merge(first: Str, second: Str, into: Str) -> Text {
  json.object().put("type", "merge").put("sounds", [first, second]).put("into", into).finish()
}

// `fingerprint` and `revision` are the guards to send with the change.
pub fn apply(
  client: TestClient,
  change: Str,
  dialect: Int = 1,
  fingerprint: Str? = none,
  revision: Int? = none,
) -> Reply {
  var members = "\"change\":{change}"
  if fingerprint is some(seen) { members.add(",\"fingerprint\":{json.quote(seen)}") }
  if revision is some(seen) { members.add(",\"revision\":{seen}") }
  client.post("/dialects/{dialect}/changes", "\{{members}}")
}

pub fn preview(client: TestClient, change: Str, query: Str = "", dialect: Int = 1) -> Reply {
  client.post("/dialects/{dialect}/previews{query}", "\{\"change\":{change}}")
}

pub fn fingerprint_of(client: TestClient, change: Str, dialect: Int = 1) -> Text {
  preview(client, change, dialect: dialect).text_at("fingerprint")
}

data Named is json.Json { id: Int, spelling: Text }

// `list` names one of the reply's lists of words, such as "locked" or "items".
pub fn ids_in(reply: Reply, list: Str) -> List<Int> {
  json.decode<List<Named>>(reply.json_at(list)).map(word => word.id)
}

pub fn spellings_in(reply: Reply, list: Str) -> List<Text> {
  json.decode<List<Named>>(reply.json_at(list)).map(word => word.spelling)
}

data Pair is json.Json { first: Named, second: Named }

// Returns a preview's pairs, each as in "cot=caught".
pub fn listed_pairs(previewed: Reply) -> List<Text> {
  json.decode<List<Pair>>(previewed.json_at("pairs"))
    .map(pair => "{pair.first.spelling}={pair.second.spelling}")
}

pub fn listed_sounds(client: TestClient, dialect: Int = 1) -> Text {
  json.decode<List<Text>>(client.get("/dialects/{dialect}").json_at("sounds")).join(" ")
}

pub fn removal(sound: Str) -> Text {
  json.object().put("type", "remove").put("sound", sound).finish()
}

pub fn replacing(rules: [Text]) -> Text { "\{\"type\":\"replace\",\"rules\":[{rules.join(",")}]}" }

// Each of the routes under a dialect that write, with a body that it can read.
pub const writes: List<(Text, Text, Text)> = [
  ("POST", "sounds", `{"sounds":["t"]}`),
  ("POST", "copies", `{"name":"Denver"}`),
  ("POST", "changes", `{"change":{"type":"remove","sound":"ɔ"}}`),
  ("POST", "imports", `{"words":[{"spelling":"ah","pronunciations":["ɑ"]}]}`),
  ("POST", "words", `{"spelling":"ah","pronunciations":["ɑ"]}`),
  ("DELETE", "words/1", ""),
  ("POST", "words/1/pronunciations", `{"pronunciation":"n"}`),
  ("DELETE", "words/1/pronunciations?pronunciation=n", ""),
  ("PUT", "words/1/spelling", `{"spelling":"awn"}`),
  ("PUT", "words/1/lock", ""),
  ("DELETE", "words/1/lock", ""),
  ("POST", "recordings", `{"word_id":1,"pronunciation":"ˈɑ n","location":"on.wav"}`),
  ("POST", "recordings/1/check", `{"pronunciation":"ˈɑ n","version":1}`),
  ("DELETE", "recordings/1", ""),
]

// Like `set_up_two_dialects`, with what this one of the `writes` needs to succeed in Boston.
pub fn set_up_for_write(method: Str, path: Str) -> TestClient {
  lee = set_up_two_dialects()
  add_words(lee, ["on: ˈɑ n"], dialect: 2)
  if path.contains("?") { expect add_variant(lee, 1, "n").status() == 200 }
  if (method, path) != ("DELETE", "words/1") {
    expect post_recording(lee, 1, "ˈɔ n").status() == 201
  }

  lee
}
