// The routes for a dialect's entries. Each is a word, with its variant pronunciations in order.
import error
import json { Json }
import sql { Row }
import server/db { Page, Tx }
import server/http { Created }
import server/owned
import server/row
import server/row_ids { Id }
import server/verbs { Verbs }
import ./access { Dialects, Editing, Linguist, Words }
import ./dialects
import ./errors
import ./limits
import ./names
import ./phones { Pronunciation, Symbol, max_variants }
import ./turns

pub fn add_routes(edit router: http.Router<Text>) {
  // The longest word takes 134 KB, or three times that if JSON escapes it, and a page has 1,000.
  router.with(http.Options { cpu: 10s, memory: 1 << 30 }, group => {
    group.query("GET /dialects/:dialect_id/words", list_words)
  })

  options = http.Options { ..limits.one_edit, max_body: 512 << 10 }
  turns.change(edit router, "POST /dialects/:dialect_id/words", add_word, options)

  router.query("GET /dialects/:dialect_id/words/:id", show_word)
  turns.change(edit router, "DELETE /dialects/:dialect_id/words/:id", delete_word)
  turns.change(edit router, "POST /dialects/:dialect_id/words/:id/pronunciations", add_variant)
  turns.change(edit router, "DELETE /dialects/:dialect_id/words/:id/pronunciations", delete_variant)
  turns.change(edit router, "PUT /dialects/:dialect_id/words/:id/lock", lock)
  turns.change(edit router, "DELETE /dialects/:dialect_id/words/:id/lock", unlock)
}

const max_spelling_chars = 200

// It's kept in Unicode's form NFC. Case counts, since "Polish" isn't said as "polish" is.
pub type Spelling { text: Text }
pub Spelling is Equal

pub Spelling is Shown {
  fn text(self) -> Text { @text }
}

pub Spelling is FromText {
  misfit = "must be 1 to 200 characters, and not blank"

  fn read(text: Str) -> Spelling? { Spelling { text: try names.tidy(text, max_spelling_chars) } }
  fn read_saved(text: Str) -> Spelling? { Spelling { text } }
}

// Looking a word up takes any spelling, so that it finds one that was saved without this rule.
pub type NewSpelling = Spelling
  where names.is_allowed(it.text), "must not be blank, and have no control or invisible character"

pub data Word is Json, Row {
  id: Id<Words>,
  spelling: Spelling,
  pronunciations: List<Pronunciation>,
  version: Int,     // It starts at 1, and rises as the pronunciations are altered, or in a join.
  locked_by: Int?,  // The account that locked it by hand, if one has.
}

Word is row_ids.Searchable { skip pronunciations }  // They're part of the word's own row.

// What a statement that writes many words has for each.
pub data WordRow is Row {
  dialect_id: Id<Dialects>,
  spelling: Spelling,
  pronunciations: List<Pronunciation>,
}

data Filter { spelling: Spelling? = none }
Filter is http.Query { null_is_none = false }  // An empty one would otherwise find every word.

fn list_words(
  _: Linguist,
  edit tx: Tx,
  dialect_id: Id<Dialects>,
  filter: Filter,
  paging: owned.Wanted<1000>,
) -> Page<Word> {
  _ = dialects.find(edit tx, dialect_id)
  var rows = access.words(dialect_id)
  if filter.spelling is some(spelling) { rows = rows.where("spelling = {spelling}") }
  tx.page<Word>(rows, "id", paging.page())
}

fn show_word(_: Linguist, edit tx: Tx, dialect_id: Id<Dialects>, id: Id<Words>) -> Word {
  find(edit tx, dialect_id, id)
}

// Fails with 404 if the dialect has no such word.
pub fn find(edit tx: Tx, dialect_id: Id<Dialects>, id: Id<Words>) -> Word {
  error.found(tx.find<Word>(access.words(dialect_id), id))
}

fn find_unlocked(edit tx: Tx, editing: Editing, id: Id<Words>) -> Word {
  word = find(edit tx, editing.dialect_id, id)
  if word.locked_by is not none { fail errors.locked() }
  word
}

pub type Variants = List<Pronunciation> where 1 <= it.size <= max_variants
pub data NewWord is Json { spelling: NewSpelling, pronunciations: Variants }

fn add_word(_: Linguist, edit tx: Tx, dialect_id: Id<Dialects>, new: NewWord) -> Created<Word> {
  editing = access.begin_edit(edit tx, dialect_id)
  check_sounds(new.pronunciations, dialects.inventory(edit tx, dialect_id))
  Created(
    tx.execute_one<Word>("""
      insert into {editing.words()} (dialect_id, spelling, pronunciations)
      values ({dialect_id}, {new.spelling}, {phones.fold(new.pronunciations)}::text[])
      on conflict (dialect_id, spelling) do nothing returning *
      """)
      else fail errors.word_exists()
  )
}

pub fn check_sounds(variants: [Pronunciation], inventory: [Symbol]) {
  claim succeeds == every variant in variants {
    every phone in variant.phones { inventory.has(phone.symbol) }
  }

  for variant in variants {
    if variant.unknown_symbol(inventory) is some(symbol) { fail errors.unknown_sound(symbol) }
  }
}

fn delete_word(_: Linguist, edit tx: Tx, dialect_id: Id<Dialects>, id: Id<Words>) {
  editing = access.begin_edit(edit tx, dialect_id)
  _ = find_unlocked(edit tx, editing, id)
  if has_recordings(edit tx, editing, id) {
    fail error.conflict("Delete the word's recordings first.", code: "has_recordings")
  }

  tx.must_change("delete from {editing.words()} where id = {id}")
}

pub fn has_recordings(edit tx: Tx, editing: Editing, id: Id<Words>) -> Bool {
  tx.one<Int>("select id from {editing.recordings()} where word_id = {id} limit 1") is not none
}

data NewVariant is Json { pronunciation: Pronunciation }

fn add_variant(
  _: Linguist,
  edit tx: Tx,
  dialect_id: Id<Dialects>,
  id: Id<Words>,
  new: NewVariant,
) -> Word {
  editing = access.begin_edit(edit tx, dialect_id)
  word = find_unlocked(edit tx, editing, id)
  check_sounds([new.pronunciation], dialects.inventory(edit tx, dialect_id))
  if word.pronunciations.has(new.pronunciation) { return word }
  variants = word.pronunciations + [new.pronunciation]
  if variants.size > max_variants { fail errors.too_many() }
  save_variants(edit tx, editing, id, variants)
}

data WhichVariant is http.Query { pronunciation: Pronunciation }

fn delete_variant(
  _: Linguist,
  edit tx: Tx,
  dialect_id: Id<Dialects>,
  id: Id<Words>,
  which: WhichVariant,
) -> Word {
  editing = access.begin_edit(edit tx, dialect_id)
  word = find_unlocked(edit tx, editing, id)
  if not word.pronunciations.has(which.pronunciation) { fail error.not_found() }
  kept = word.pronunciations.filter(variant => variant != which.pronunciation)
  if kept.is_empty() {
    fail error.conflict("That's the word's last pronunciation.", code: "last_pronunciation")
  }

  tx.execute("""
    update {editing.recordings()} set pronunciation = null, needs_check = true
    where word_id = {id} and pronunciation = {which.pronunciation}
    """)
  save_variants(edit tx, editing, id, kept)
}

// `variants` have to differ from those that the word has, since this raises its version.
fn save_variants(edit tx: Tx, editing: Editing, id: Id<Words>, variants: [Pronunciation]) -> Word {
  row.required(tx.execute_one<Word>("""
    update {editing.words()} set pronunciations = {variants}::text[], version = version + 1
    where id = {id} returning *
    """))
}

// A word that's already locked keeps its first lock.
fn lock(caller: Linguist, edit tx: Tx, dialect_id: Id<Dialects>, id: Id<Words>) -> Word {
  editing = access.begin_edit(edit tx, dialect_id)
  error.found(tx.execute_one<Word>("""
    update {editing.words()} set locked_by = coalesce(locked_by, {access.account_id(caller)})
    where id = {id} returning *
    """))
}

fn unlock(caller: Linguist, edit tx: Tx, dialect_id: Id<Dialects>, id: Id<Words>) -> Word {
  editing = access.begin_edit(edit tx, dialect_id)
  word = find(edit tx, dialect_id, id)
  if word.locked_by is some(locker) and not access.may_unlock(caller, locker) {
    fail error.forbidden("Only a lead, or whoever locked a word, may unlock it.")
  }

  tx.must_change("update {editing.words()} set locked_by = null where id = {id}")
  Word { ..word, locked_by: none }
}
