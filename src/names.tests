// Each route that takes a new spelling or a dialect's name gets the same drawn names.
import json
import keys
import server/scenarios { Reply, TestClient }
import ./scenes { with_server }

with scenarios
with keys.Keys, KeyChecks = scenes.server_keys()

// What a name is made of. A space is trimmed from either end, and what's hidden is refused.
table Piece   | sent: Str  | kept: Str  | is_space: Bool | is_hidden: Bool {
  letter      | "k"        | "k"        | false          | false
  composed    | "é"        | "é"        | false          | false
  decomposed  | "e\u{301}" | "é"        | false          | false
  non_joiner  | "\u{200c}" | "\u{200c}" | false          | false
  joiner      | "\u{200d}" | "\u{200d}" | false          | false
  space       | " "        | " "        | true           | false
  no_break    | "\u{a0}"   | "\u{a0}"   | true           | false
  newline     | "\n"       | ""         | true           | true
  next_line   | "\u{85}"   | ""         | true           | true
  null        | "\u{0}"    | ""         | false          | true
  separator   | "\u{1f}"   | ""         | false          | true
  delete      | "\u{7f}"   | ""         | false          | true
  command     | "\u{9f}"   | ""         | false          | true
  soft_hyphen | "\u{ad}"   | ""         | false          | true
  zero_width  | "\u{200b}" | ""         | false          | true
  left_mark   | "\u{200e}" | ""         | false          | true
  right_mark  | "\u{200f}" | ""         | false          | true
  word_joiner | "\u{2060}" | ""         | false          | true
  byte_order  | "\u{feff}" | ""         | false          | true
}

// Returns none if the name has to be refused.
fn saved_as(pieces: [Piece]) -> Text? {
  first = try pieces.find_where(piece => not piece.is_space)
  trimmed = pieces[first..(try pieces.find_last_where(piece => not piece.is_space)) + 1]
  if trimmed.any(piece => piece.is_hidden) { return none }
  trimmed.map(piece => piece.kept).join("")
}

table Route | field: Str {
  word      | "spelling"
  imported  | "words[0].spelling"
  dialect   | "name"
  copied    | "name"
}

fn Route.send(self, lee: TestClient, name: Str) -> Reply {
  word = "\{\"spelling\":{json.quote(name)},\"pronunciations\":[\"k\"]}"
  dialect = json.object().put("name", name).finish()
  match self {
    :word => lee.post("/dialects/1/words", word)
    :imported => lee.post("/dialects/1/imports", "\{\"words\":[{word}]}")
    :dialect => lee.post("/dialects", dialect)
    :copied => lee.post("/dialects/1/copies", dialect)
  }
}

// Sends the name, and expects it to be saved as `expected`, or refused if that's none.
fn expect_saved(route: Route, name: Str, expected: Text?) {
  with_server(() => {
    lee = scenes.add_lead()
    scenes.add_dialect(lee, "Boston", "k")
    before = lee.get("/dialects").body
    reply = route.send(lee, name)
    if expected is some(saved) {
      expect reply.status() == 201
      expect saved == match route {
        :word | :imported => lee.get("/dialects/1/words/1").text_at("spelling")
        :dialect | :copied => lee.get("/dialects/2").text_at("name")
      }
    } else {
      expect reply.status() == 400
      expect reply.text_at("field") == route.field and lee.get("/dialects").body == before
    }
  })
}

fn expect_pieces_saved(route: Route, pieces: [Piece]) {
  expect_saved(route, pieces.map(piece => piece.sent).join(""), saved_as(pieces))
}

type Pieces = List<Piece> where it.size <= 4

test "a new name is saved trimmed and in NFC, unless it hides a character" (
  route: Route,
  pieces: Pieces,
) {
  set_time_limit(120s)
  expect_pieces_saved(route, pieces)
}
