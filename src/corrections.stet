// The route that corrects a word's spelling, or joins the word to the one that's rightly spelled.
import json { Json }
import server/db { Tx }
import server/http
import server/row
import server/row_ids { Id }
import ./access { Dialects, Editing, Linguist, Words }
import ./errors
import ./phones { max_variants }
import ./turns
import ./words { NewSpelling, Spelling, Word }

pub fn add_routes(edit router: http.Router<Text>) {
  turns.change(edit router, "PUT /dialects/:dialect_id/words/:id/spelling", correct_spelling)
}

data Correction is Json { spelling: NewSpelling, join: Bool = false }

fn correct_spelling(
  _: Linguist,
  edit tx: Tx,
  dialect_id: Id<Dialects>,
  id: Id<Words>,
  correction: Correction,
) -> Word {
  // Both words are read under the dialect's lock, and are only joined if the caller asks for that.
  claim before words.find(_, _, _) { access.begin_edit(id: dialect_id) returned _ }
  claim before find_spelled(_, _, spelling) {
    spelling == correction.spelling and access.begin_edit(id: dialect_id) returned _
  }

  claim before respell(_, _, word, _) { last words.find(id: id) returned found and found == word }
  claim before joined(right, misspelled, brings_recordings) {
    correction.join
      and (last words.find(id: id) returned word and word == misspelled)
      and (last find_spelled returned some(other) and other == right)
      and (last words.has_recordings(id: id) returned has and has == brings_recordings)
  }

  claim before save_join(_, _, entry, misspelled_id) {
    misspelled_id == id and last joined returned made and made == entry
  }

  editing = access.begin_edit(edit tx, dialect_id)
  word = words.find(edit tx, dialect_id, id)
  if word.spelling == correction.spelling { return word }
  right = find_spelled(edit tx, editing, correction.spelling)
    else return respell(edit tx, editing, word, correction.spelling)
  if not correction.join { fail errors.word_exists() }

  entry = joined(right, word, words.has_recordings(edit tx, editing, id))
  save_join(edit tx, editing, entry, id)
  entry
}

fn find_spelled(edit tx: Tx, editing: Editing, spelling: Spelling) -> Word? {
  tx.one<Word>("select * from {editing.words()} where spelling = {spelling}")
}

fn respell(edit tx: Tx, editing: Editing, word: Word, spelling: Spelling) -> Word {
  claim if succeeds { word.locked_by is none }

  if word.locked_by is not none { fail errors.locked() }
  row.required(tx.execute_one<Word>("""
    update {editing.words()} set spelling = {spelling} where id = {word.id} returning *
    """))
}

// Returns the one entry that the two words become. `brings_recordings` is about the misspelled one.
fn joined(right: Word, misspelled: Word, brings_recordings: Bool) -> Word {
  spec lacked = misspelled.pronunciations.filter(variant => not right.pronunciations.has(variant))
  claim if succeeds {
    result.id == right.id
      and result.spelling == right.spelling
      and result.pronunciations == right.pronunciations + lacked
      and result.pronunciations.size <= 20
  }

  claim if fails {
    right.pronunciations.size + lacked.size > 20
      or misspelled.locked_by is not none
      or right.locked_by is not none
  }

  // No pronunciation is lost.
  claim if succeeds {
    every variant in right.pronunciations + misspelled.pronunciations {
      result.pronunciations.has(variant)
    }
  }

  // A locked word is never removed or changed.
  claim if succeeds {
    misspelled.locked_by is none and (right.locked_by is none or result == right)
  }

  // No recording of either word goes back to an earlier version.
  claim if succeeds {
    result.version >= right.version
      and (result.version > right.version or result.pronunciations == right.pronunciations)
      and (result.version >= misspelled.version or not brings_recordings)
  }

  gained = misspelled.pronunciations.filter(variant => not right.pronunciations.has(variant))
  var entry = Word { ..right, pronunciations: right.pronunciations + gained }
  if entry.pronunciations.size > max_variants { fail errors.too_many() }
  if not gained.is_empty() { entry.version += 1 }

  // A check names only a recording and a version. So if a recording's version fell, a check that
  // has gone stale could pass again.
  if brings_recordings and entry.version < misspelled.version {
    entry.version = misspelled.version + 1
  }

  if misspelled.locked_by is not none or (right.locked_by is not none and entry != right) {
    fail errors.locked()
  }

  entry
}

// The database wants each rise of a version accounted for (version_counts_alterations_and_skips).
// It allows one if the pronunciations are altered, so the rest of the rise is added to
// `skipped_versions`. On the right of each `=`, a column still has its old value.
fn save_join(edit tx: Tx, editing: Editing, entry: Word, misspelled_id: Id<Words>) {
  tx.must_change("""
    update {editing.words()}
    set pronunciations = {entry.pronunciations}::text[], version = {entry.version},
      skipped_versions = skipped_versions + {entry.version} - version
        - (pronunciations <> {entry.pronunciations}::text[])::int
    where id = {entry.id}
    """)
  tx.execute(
    "update {editing.recordings()} set word_id = {entry.id} where word_id = {misspelled_id}"
  )
  tx.must_change("delete from {editing.words()} where id = {misspelled_id}")
}
