// The route by which a lead copies a dialect, with its sounds, words, locks and recordings.
import json { Json }
import sql { Row }
import server/db { Tx }
import server/http { Created }
import server/row_ids { Id }
import ./access { Dialects, Lead, Words }
import ./batches { Batch, Batches }
import ./dialects { Dialect }
import ./limits
import ./phones { Pronunciation }
import ./turns
import ./words { Spelling }

pub fn add_routes(edit router: http.Router<Text>) {
  turns.change(edit router, "POST /dialects/:dialect_id/copies", copy_dialect, limits.whole_dialect)
}

data NewCopy is Json { name: dialects.Name }

// The recordings are matched to the copied words here, and not by a join. Postgres has no
// statistics for a new dialect, so it would go through all of its words for each recording.
fn copy_dialect(
  lead: Lead,
  edit tx: Tx,
  dialect_id: Id<Dialects>,
  new: NewCopy,
) -> Created<Dialect> {
  access.hold_still(edit tx, dialect_id)
  editing = access.begin_dialect(lead, edit tx, new.name.text)
  copy_id = editing.dialect_id
  dialects.save_sounds(lead, edit tx, editing, dialects.inventory(edit tx, dialect_id))

  var originals = Batches(dialect_id), copies = Batches(copy_id)
  while originals.next(edit tx) is some(original) {
    _ = tx.insert_all(editing.words(), words_for(copy_id, original))
    copied = copies.next(edit tx) else panic("a batch of words was just added")
    _ = tx.insert_all(editing.recordings(), recordings_for(copy_id, original, copied))
  }

  Created(dialects.load(edit tx, copy_id))
}

data CopiedWord is Row {
  dialect_id: Id<Dialects>,
  spelling: Spelling,
  pronunciations: List<Pronunciation>,
  locked_by: Int?,
}

fn words_for(dialect_id: Id<Dialects>, original: Batch) -> List<CopiedWord> {
  original.words.map(word => CopiedWord {
    dialect_id,
    spelling: word.spelling,
    pronunciations: word.pronunciations,
    locked_by: word.locked_by,
  })
}

data CopiedRecording is Row {
  dialect_id: Id<Dialects>,
  word_id: Id<Words>,
  location: Text,
  pronunciation: Pronunciation?,
  needs_check: Bool,
}

fn recordings_for(
  dialect_id: Id<Dialects>,
  original: Batch,
  copied: Batch,
) -> List<CopiedRecording> {
  spellings = Map.of(original.words, word => (word.id, word.spelling))
  copied_ids = Map.of(copied.words, word => (word.spelling, word.id))
  original.recordings.map(recording => CopiedRecording {
    dialect_id,
    word_id: copied_ids[spellings[recording.word_id]],
    location: recording.location,
    pronunciation: recording.pronunciation,
    needs_check: recording.needs_check,
  })
}
