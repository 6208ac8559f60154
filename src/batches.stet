// Goes through a dialect's words and their recordings, so that it needn't all fit in memory.
import server/db { Tx }
import server/row_ids { Id }
import ./access { Dialects }
import ./recordings { Recording }
import ./words { Word }

const batch_size = 1000

pub data Batch { words: List<Word>, recordings: List<Recording> }

// The words come in the order of their ids.
pub type Batches { dialect_id: Id<Dialects>, last_id: Int = 0 }

pub fn Batches.new(dialect_id: Id<Dialects>) -> Batches { Batches { dialect_id } }

pub fn Batches.next(edit self, edit tx: Tx) -> Batch? {
  found = tx.all<Word>(
    "select * from {access.words(@dialect_id)} where id > {@last_id} order by id limit {batch_size}"
  )
  @last_id = (try found.last()).id.value
  ids = found.map(word => word.id)
  linked = tx.all<Recording>(
    "select * from {access.recordings(@dialect_id)} where word_id = any({ids}) order by id"
  )
  Batch { words: found, recordings: linked }
}
