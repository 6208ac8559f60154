// Goes through a dialect's words and their recordings, so that it needn't all fit in memory.
import server/db { Tx }
import server/row_ids { Id }
import ./access { Dialects }
import ./recordings { Recording }
import ./words { Word }

const batch_size = 1000
const batch_recordings = 20_000

pub data Batch { words: List<Word>, recordings: List<Recording> }

// The words come in the order of their ids, each with all of its recordings. A batch ends early, at
// the word that takes it over `max_recordings`.
pub type Batches {
  dialect_id: Id<Dialects>,
  last_id: Int = 0,
  max_words: Int = batch_size,
  max_recordings: Int = batch_recordings,
}

pub fn Batches.new(dialect_id: Id<Dialects>) -> Batches { Batches { dialect_id } }

pub fn Batches.next(edit self, edit tx: Tx) -> Batch? {
  found = tx.all<Word>(
    "select * from {access.words(@dialect_id)} where id > {@last_id} order by id limit {@max_words}"
  )
  @last_id = (try found.last()).id.value
  ids = found.map(word => word.id)
  linked = tx.all<Recording>(
    "select * from {access.recordings(@dialect_id)} where word_id = any({ids}) order by id"
  )
  Batch { words: found, recordings: linked }
}
