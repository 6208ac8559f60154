// The routes for dialects and their inventories.
import error
import json { Json }
import sql { Row }
import server/db { Page, Tx }
import server/http { Created }
import server/owned
import server/row_ids { Id }
import server/verbs { Verbs }
import ./access { Dialects, Editing, Lead, Linguist }
import ./limits
import ./names
import ./phones { Symbol }
import ./turns

// The longest list of symbols takes 196 KB, if JSON escapes it.
const max_sounds_body = 256 << 10

pub fn add_routes(edit router: http.Router<Text>) {
  router.read("GET /dialects", list_dialects)
  router.query("GET /dialects/:id", show_dialect)
  router.with(http.Options { max_body: max_sounds_body }, group => {
    group.change("POST /dialects", add_dialect)
  })

  // It may wait for minutes, behind a copy or a change of its dialect.
  options = http.Options { ..limits.whole_dialect, max_body: max_sounds_body }
  turns.change(edit router, "POST /dialects/:dialect_id/sounds", add_sounds, options)
}

const max_name_chars = 100

// A new dialect's name. One that's already saved is read as plain text.
pub type Name { pub readonly text: Text }
  claim 1 <= @text.char_count() <= max_name_chars and not names.hides_a_character(@text)
  claim not @text.is_blank()

pub Name is Shown {
  fn text(self) -> Text { @text }
}

pub Name is FromText {
  misfit = "must be 1 to 100 characters, not blank, and have no control or invisible character"

  fn read(text: Str) -> Name? {
    tidied = try names.tidy(text, max_name_chars)
    if names.is_allowed(tidied) { Name { text: tidied } } else { none }
  }
}

pub data Summary is Json, Row { id: Id<Dialects>, name: Text, revision: Int }

fn list_dialects(_: Linguist, paging: owned.Wanted<100>) -> Page<Summary> {
  db.page<Summary>(access.dialects(), "id", paging.page())
}

pub data Dialect is Json { id: Id<Dialects>, name: Text, revision: Int, sounds: List<Symbol> }

fn show_dialect(_: Linguist, edit tx: Tx, id: Id<Dialects>) -> Dialect { load(edit tx, id) }

pub fn load(edit tx: Tx, id: Id<Dialects>) -> Dialect {
  found = find(edit tx, id)
  Dialect { id, name: found.name, revision: found.revision, sounds: inventory(edit tx, id) }
}

// Fails with 404 if there's no such dialect.
pub fn find(edit tx: Tx, id: Id<Dialects>) -> Summary {
  error.found(tx.find<Summary>(access.dialects(), id))
}

pub fn applied_changes(edit tx: Tx, id: Id<Dialects>) -> Int {
  error.found(tx.one<Int>("select applied_changes from {access.dialects()} where id = {id}"))
}

pub fn inventory(edit tx: Tx, id: Id<Dialects>) -> List<Symbol> {
  tx.all<Symbol>("select symbol from {access.sounds(id)} order by symbol")
}

type Symbols = List<Symbol> where it.size <= 1000
data NewDialect is Json { name: Name, sounds: Symbols = [] }

fn add_dialect(lead: Lead, edit tx: Tx, new: NewDialect) -> Created<Dialect> {
  editing = access.begin_dialect(lead, edit tx, new.name.text)
  save_sounds(lead, edit tx, editing, new.sounds)
  Created(load(edit tx, editing.dialect_id))
}

data NewSounds is Json { sounds: Symbols }

fn add_sounds(lead: Lead, edit tx: Tx, dialect_id: Id<Dialects>, new: NewSounds) -> Dialect {
  editing = access.begin_edit(edit tx, dialect_id)
  save_sounds(lead, edit tx, editing, new.sounds)
  load(edit tx, dialect_id)
}

data SoundRow is Row { dialect_id: Id<Dialects>, symbol: Symbol }

// Adds those that the inventory lacks.
pub fn save_sounds(lead: Lead, edit tx: Tx, editing: Editing, symbols: [Symbol]) {
  rows = symbols.map(symbol => SoundRow { dialect_id: editing.dialect_id, symbol })
  _ = tx.insert_all(editing.sounds(lead), rows, on_conflict: "do nothing")
}
