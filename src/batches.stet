// Goes through a dialect's words and their recordings, so that it needn't all fit in memory.
import sql
import server/db { Tx }
import server/row_ids { Id }
import ./access { Dialects, Recordings }
import ./recordings { Recording }
import ./words { Word }

const batch_size = 1000
const batch_recordings = 20_000

pub data Batch { words: List<Word>, recordings: List<Recording> }

// The words come in the order of their ids, each with all of its recordings. A batch ends early, at
// the word that takes it over `max_recordings`.
pub type Batches {
  dialect_id: Id<Dialects>,
  last_id: Int = 0,
  max_words: Int = batch_size,
  max_recordings: Int = batch_recordings,
}

pub fn Batches.new(dialect_id: Id<Dialects>) -> Batches { Batches { dialect_id } }

pub fn Batches.next(edit self, edit tx: Tx) -> Batch? {
  var found = tx.all<Word>(
    "select * from {access.words(@dialect_id)} where id > {@last_id} order by id limit {@max_words}"
  )
  first_too_many = tx.one<Int>(
    "select word_id from {recordings_of(found)} order by word_id offset {@max_recordings} limit 1"
  )
  if first_too_many is some(word_id) { found.retain(word => word.id.value <= word_id) }

  @last_id = (try found.last()).id.value
  linked = tx.all<Recording>("select * from {recordings_of(found)} order by id")
  Batch { words: found, recordings: linked }
}

fn recordings_of(found: [Word]) -> sql.Rows<Recordings> {
  access.recordings_of(found.map(word => word.id))
}
