// The routes for recordings. Each is of one word, and is linked to the variant that's heard in it.
// The audio is kept elsewhere, and the server never opens its location.
import error
import json { Json }
import sql { Row }
import server/db { Page, Tx }
import server/http { Created }
import server/owned
import server/row
import server/row_ids { Id }
import server/verbs { Verbs }
import ./access { Dialects, Linguist, Recordings, Words }
import ./dialects
import ./phones { Pronunciation }
import ./turns
import ./words { Word }

pub fn add_routes(edit router: http.Router<Text>) {
  router.query("GET /dialects/:dialect_id/recordings", list_recordings)
  turns.change(edit router, "POST /dialects/:dialect_id/recordings", add_recording)
  turns.change(edit router, "POST /dialects/:dialect_id/recordings/:id/check", check_recording)
  turns.change(edit router, "DELETE /dialects/:dialect_id/recordings/:id", delete_recording)
}

pub data Recording is Json, Row {
  id: Id<Recordings>,
  word_id: Id<Words>,
  location: Text,
  pronunciation: Pronunciation?,  // It's none once its variant is gone, until the next check.
  needs_check: Bool,
}

Recording is row_ids.Searchable { skip pronunciation }  // That's part of the recording's own row.

data Filter { word_id: Id<Words>? = none, needs_check: Bool? = none }
Filter is http.Query { null_is_none = false }  // An empty one would otherwise find every recording.

fn list_recordings(
  _: Linguist,
  edit tx: Tx,
  dialect_id: Id<Dialects>,
  filter: Filter,
  paging: owned.Wanted<1000>,
) -> Page<Recording> {
  _ = dialects.find(edit tx, dialect_id)
  var rows = access.recordings(dialect_id)
  if filter.word_id is some(word_id) { rows = rows.where("word_id = {word_id}") }
  if filter.needs_check is some(needs_check) { rows = rows.where("needs_check = {needs_check}") }
  tx.page<Recording>(rows, "id", paging.page())
}

type Location = Text where it.size <= 2000 and not it.is_blank()
data NewRecording is Json { word_id: Id<Words>, pronunciation: Pronunciation, location: Location }

fn add_recording(
  _: Linguist,
  edit tx: Tx,
  dialect_id: Id<Dialects>,
  new: NewRecording,
) -> Created<Recording> {
  editing = access.begin_edit(edit tx, dialect_id)
  check_is_variant(words.find(edit tx, dialect_id, new.word_id), new.pronunciation)
  Created(row.required(tx.execute_one<Recording>("""
    insert into {editing.recordings()} (dialect_id, word_id, location, pronunciation)
    values ({dialect_id}, {new.word_id}, {new.location}, {new.pronunciation}) returning *
    """)))
}

// A check says what was heard, and which version of the word the checker had in front of them.
data Heard is Json { pronunciation: Pronunciation, version: Int }

fn check_recording(
  _: Linguist,
  edit tx: Tx,
  dialect_id: Id<Dialects>,
  id: Id<Recordings>,
  heard: Heard,
) -> Recording {
  // A check only passes if its word, as it's read under the dialect's lock, is the one that was
  // seen.
  claim before words.find(_, _, _) { access.begin_edit(id: dialect_id) returned _ }
  claim if succeeds {
    last words.find(id: result.word_id) returned word
      and word.version == heard.version
      and word.pronunciations.has(heard.pronunciation)
  }

  editing = access.begin_edit(edit tx, dialect_id)
  before = error.found(tx.find<Recording>(editing.recordings(), id))
  word = words.find(edit tx, dialect_id, before.word_id)
  if heard.version != word.version {
    fail error.conflict("The word isn't at that version.", code: "stale")
  }

  check_is_variant(word, heard.pronunciation)

  // The database refuses a new link without a mark, so clearing the mark is a write of its own.
  linked = Recording { ..copy before, pronunciation: heard.pronunciation, needs_check: true }
  tx.save(editing.recordings(), before, linked)
  checked = Recording { ..copy linked, needs_check: false }
  tx.save(editing.recordings(), linked, checked)
  checked
}

fn check_is_variant(word: Word, pronunciation: Pronunciation) {
  if not word.pronunciations.has(pronunciation) {
    fail error.conflict("The word doesn't have that pronunciation.", code: "not_a_variant")
  }
}

fn delete_recording(_: Linguist, edit tx: Tx, dialect_id: Id<Dialects>, id: Id<Recordings>) {
  editing = access.begin_edit(edit tx, dialect_id)
  tx.must_change("delete from {editing.recordings()} where id = {id}")
}
