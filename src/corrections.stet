// The route that corrects a word's spelling.
import json { Json }
import server/db { Tx }
import server/http
import server/row
import server/row_ids { Id }
import ./access { Dialects, Editing, Linguist, Words }
import ./errors
import ./turns
import ./words { NewSpelling, Spelling, Word }

pub fn add_routes(edit router: http.Router<Text>) {
  turns.change(edit router, "PUT /dialects/:dialect_id/words/:id/spelling", correct_spelling)
}

data Correction is Json { spelling: NewSpelling }

fn correct_spelling(
  _: Linguist,
  edit tx: Tx,
  dialect_id: Id<Dialects>,
  id: Id<Words>,
  correction: Correction,
) -> Word {
  editing = access.begin_edit(edit tx, dialect_id)
  word = words.find(edit tx, dialect_id, id)
  if word.spelling == correction.spelling { return word }
  if find_spelled(edit tx, editing, correction.spelling) is not none { fail errors.word_exists() }
  if word.locked_by is not none { fail errors.locked() }
  row.required(
    tx.execute_one<Word>(
      "update {editing.words()} set spelling = {correction.spelling} where id = {id} returning *"
    )
  )
}

fn find_spelled(edit tx: Tx, editing: Editing, spelling: Spelling) -> Word? {
  tx.one<Word>("select * from {editing.words()} where spelling = {spelling}")
}
