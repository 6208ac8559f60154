// The route that adds many words at once, to bring in a dictionary. It adds all of them or none.
import error
import json { Json }
import server/db { Tx }
import server/http { Created }
import server/row_ids { Id }
import ./access { Dialects, Linguist }
import ./dialects
import ./errors
import ./phones
import ./turns
import ./words { NewWord, Spelling, WordRow }

pub fn add_routes(edit router: http.Router<Text>) {
  options = http.Options { max_body: 4 << 20, cpu: 10s, time_limit: 10m }
  turns.change(edit router, "POST /dialects/:dialect_id/imports", import_words, options)
}

type NewWords = List<NewWord> where 1 <= it.size <= 10_000
data Import is Json { words: NewWords }
data Imported is Json { added: Int }

fn import_words(
  _: Linguist,
  edit tx: Tx,
  dialect_id: Id<Dialects>,
  new: Import,
) -> Created<Imported> {
  editing = access.begin_edit(edit tx, dialect_id)
  inventory = dialects.inventory(edit tx, dialect_id)
  spellings = new.words.map(word => word.spelling)
  var taken = Set.of(
    tx.all<Spelling>(
      "select spelling from {editing.words()} where spelling = any({spellings}::text[])"
    )
  )

  for at, word in new.words {
    {
      words.check_sounds(word.pronunciations, inventory)
      if not taken.add(word.spelling) { fail errors.word_exists() }
    } catch e {
      fail error.with_field(e, "words[{at}]")
    }
  }

  rows = new.words.map(word => {
    WordRow {
      dialect_id,
      spelling: word.spelling,
      pronunciations: phones.fold(word.pronunciations),
    }
  })

  Created(Imported { added: tx.insert_all(editing.words(), rows) })
}
