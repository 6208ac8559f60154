// Each route that takes a new spelling or a dialect's name gets the same drawn names.
import json
import keys
import sql
import server/scenarios { Reply, TestClient }
import server/test_db
import ./database
import ./main
import ./scenes { with_server }

with scenarios
with keys.Keys, KeyChecks = scenes.server_keys()

// What a name is made of. A space is trimmed from either end, and what's hidden is refused.
table Piece   | sent: Str  | kept: Str  | is_space: Bool | is_hidden: Bool {
  letter      | "k"        | "k"        | false          | false
  composed    | "é"        | "é"        | false          | false
  decomposed  | "e\u{301}" | "é"        | false          | false
  non_joiner  | "\u{200c}" | "\u{200c}" | false          | false
  joiner      | "\u{200d}" | "\u{200d}" | false          | false
  space       | " "        | " "        | true           | false
  no_break    | "\u{a0}"   | "\u{a0}"   | true           | false
  newline     | "\n"       | ""         | true           | true
  next_line   | "\u{85}"   | ""         | true           | true
  null        | "\u{0}"    | ""         | false          | true
  separator   | "\u{1f}"   | ""         | false          | true
  delete      | "\u{7f}"   | ""         | false          | true
  command     | "\u{9f}"   | ""         | false          | true
  soft_hyphen | "\u{ad}"   | ""         | false          | true
  zero_width  | "\u{200b}" | ""         | false          | true
  left_mark   | "\u{200e}" | ""         | false          | true
  right_mark  | "\u{200f}" | ""         | false          | true
  word_joiner | "\u{2060}" | ""         | false          | true
  byte_order  | "\u{feff}" | ""         | false          | true
}

// Returns none if the name has to be refused.
fn saved_as(pieces: [Piece]) -> Text? {
  if pieces.all(piece => piece.is_space or piece is :joiner | :non_joiner) { return none }

  first = try pieces.find_where(piece => not piece.is_space)
  trimmed = pieces[first..(try pieces.find_last_where(piece => not piece.is_space)) + 1]
  if trimmed.any(piece => piece.is_hidden) { return none }
  trimmed.map(piece => piece.kept).join("")
}

table Route | field: Str {
  word      | "spelling"
  imported  | "words[0].spelling"
  corrected | "spelling"
  dialect   | "name"
  copied    | "name"
}

fn Route.send(self, lee: TestClient, name: Str) -> Reply {
  match self {
    :word => scenes.post_word(lee, name, "k")
    :imported => scenes.post_import(lee, ["{name}: k"])
    :corrected => scenes.correct(lee, 1, name)
    :dialect => lee.post("/dialects", json.object().put("name", name).finish())
    :copied => scenes.post_copy(lee, name)
  }
}

// Sends the name, and expects it to be saved as `expected`, or refused if that's none.
fn expect_saved(route: Route, name: Str, expected: Text?) {
  with_server(() => {
    lee = scenes.add_lead()
    scenes.add_dialect(lee, "Boston", "k")
    if route is :corrected { scenes.add_words(lee, ["typo: k"]) }
    before = lee.get("/dialects").body
    reply = route.send(lee, name)
    if expected is some(saved) {
      expect reply.status() == if route is :corrected { 200 } else { 201 }
      expect saved == match route {
        :word | :imported | :corrected => lee.get("/dialects/1/words/1").text_at("spelling")
        :dialect | :copied => lee.get("/dialects/2").text_at("name")
      }
    } else {
      expect reply.status() == 400
      expect reply.text_at("field") == route.field and lee.get("/dialects").body == before
    }
  })
}

fn expect_pieces_saved(route: Route, pieces: [Piece]) {
  expect_saved(route, pieces.map(piece => piece.sent).join(""), saved_as(pieces))
}

type Pieces = List<Piece> where it.size <= 4

test "a new name is saved trimmed and in NFC, unless it hides a character" (
  route: Route,
  pieces: Pieces,
) {
  set_time_limit(120s)
  expect_pieces_saved(route, pieces)
}

test "each kind of character is trimmed, refused or kept, at a name's ends and inside it" {
  (route, piece) = (each(Route.word, Route.dialect), each(Piece.all))
  expect_pieces_saved(route, each([piece, :letter, piece], [:letter, piece, :letter]))
}

test "a name may have its script's joiners, but not only a hidden character" {
  (name, saved) = each<(Text, Text?)>(
    ("\u{200b}", none),
    ("cau\u{200b}ght", none),
    ("a\nb", none),
    ("tot\n", "tot"),
    ("a\u{200c}b", "a\u{200c}b"),
    ("می\u{200c}خواهم", "می\u{200c}خواهم"),
  )
  expect_saved(each(Route.all), name, saved)
}

test "a name can't be only joiners and spaces" {
  name = each("", " ", "\u{200c}", "\u{200d}", "\u{200d} \u{200c}")
  expect_saved(each(Route.all), name, none)
}

test "a name's length is counted once it's trimmed and composed" {
  route = each(Route.all)
  longest = if route is :word | :imported | :corrected { 200 } else { 100 }
  length = each(longest, longest + 1)
  saved: Text? = if length == longest { "é".repeat(longest) } else { none }
  expect_saved(route, " {"e\u{301}".repeat(length)} ", saved)
}

// ## Names that older builds saved

// The migrations before "add_word_version". The build that had just these let a name hide a
// character.
const before_versions = database.Migrations.steps[..14]

// Those before "locked_word_keeps_its_spelling". That build let a spelling be only joiners.
const before_corrections = database.Migrations.steps[..16]

const old_rows: [Sql] = [
  "insert into dialect (name) values ('Boston ')",
  "insert into sound select 1, unnest(array['k', 't', 'n', 'ɑ', 'ɔ', 'ə'])",
  """
    insert into word (dialect_id, spelling, pronunciations)
    values (1, chr(65279) || 'cot', array['k ˈɔ t'])
    """,
]

test "a dialect and a word from an older database keep their names, and can still be worked on" {
  test_db.run(main.main, before_versions, inserts: old_rows, () => {
    lee = scenes.add_lead()
    expect lee.get("/dialects").text_at("items.0.name") == "Boston "
    expect scenes.listed_words(lee) == ["\u{feff}cot: k ˈɔ t"]
      and scenes.listed_versions(lee) == [1]
    expect lee.get("/dialects/1/words?spelling=%EF%BB%BFcot").int_at("items.size") == 1

    expect scenes.post_copy(lee).status() == 201
    merge = scenes.merge("ɑ", "ɔ", "ɑ")
    expect scenes.preview(lee, merge).text_at("examples.0.spelling") == "\u{feff}cot"
    for dialect in [1, 2] {
      expect scenes.apply(lee, merge, dialect).int_at("counts.rewritten_words") == 1
      expect scenes.listed_words(lee, dialect) == ["\u{feff}cot: k ˈɑ t"]
    }

    repeating = lee.with_header("idempotency-key", "an edit")
    for _ in 0..2 {
      edited = scenes.add_variant(repeating, 1, "k ə t")
      expect edited.text_at("spelling") == "\u{feff}cot" and edited.int_at("version") == 3
    }

    expect lee.post("/dialects/1/sounds", `{"sounds":["i"]}`).text_at("name") == "Boston "
  })
}

test "an old spelling that's blank or hides a character can be found, and corrected" {
  blank: Sql = """
    insert into word (dialect_id, spelling, pronunciations) values (1, chr(8205), array['n ˈɑ t'])
    """
  test_db.run(main.main, before_corrections, inserts: old_rows + [blank], () => {
    ann = scenes.add_linguist()
    expect ann.get("/dialects/1/words?spelling=%E2%80%8D").int_at("items.0.id") == 2
    expect scenes.correct(ann, 2, "\u{200d}").status() == 400
    expect scenes.correct(ann, 2, "not").status() == 200
    expect scenes.correct(ann, 1, "cot").status() == 200
    expect scenes.listed_words(ann) == ["cot: k ˈɔ t", "not: n ˈɑ t"]
  })
}
