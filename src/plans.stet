// Works out all that a change would do to a dialect's rows, a batch of words at a time.
import error
import json { Json }
import server/db { Tx }
import server/row_ids { Id }
import ./access { Dialects }
import ./batches { Batch }
import ./changes { Change }
import ./dialects
import ./errors
import ./phones { Pronunciation }
import ./recordings { Recording }
import ./words { Word }

// Fails unless the change makes sense for the dialect's inventory.
pub fn check_change(edit tx: Tx, dialect_id: Id<Dialects>, change: Change) {
  problem = change.problem(dialects.inventory(edit tx, dialect_id)) else return
  fail match problem {
    :unknown_sound(symbol) => errors.unknown_sound(symbol)
    :same_sound => error.new(422, "A merge needs two different sounds.", code: "same_sound")
    :third_sound => error.new(422, "A third sound already has that symbol.", code: "third_sound")
    :rules_conflict(first, second) => error.new(
      422,
      "rules[{first}] and rules[{second}] could give one place two different sounds.",
      code: "rules_conflict",
    )
  }
}

pub data Tally is Json {
  rewritten_words: Int = 0,
  folded_variants: Int = 0,
  dropped_variants: Int = 0,
  marked_recordings: Int = 0,
}

pub fn Tally.add(edit self, more: Tally) {
  @rewritten_words += more.rewritten_words
  @folded_variants += more.folded_variants
  @dropped_variants += more.dropped_variants
  @marked_recordings += more.marked_recordings
}

pub data Rewrite { word: Word, after: List<Pronunciation>, dropped: Int }

pub data Plan {
  rewrites: List<Rewrite> = [],
  marked: List<Recording> = [],  // As they're to be saved.
  locked: List<Word> = [],
  stranded: List<Word> = [],
}

pub fn plan(change: Change, batch: Batch) -> Plan {
  recordings_by_word = batch.recordings.group_by(recording => recording.word_id)
  var planned = Plan {}
  for word in batch.words {
    match change.outcome(word.pronunciations, word.locked_by is not none) {
      :untouched => {}
      :locked => planned.locked.push(word)
      :stranded => planned.stranded.push(word)
      :rewritten(after) => {
        dropped = word.pronunciations.count(variant => change.rewrite(variant) is none)
        planned.rewrites.push(Rewrite { word, after, dropped })
        linked = recordings_by_word.get(word.id) else continue
        planned.marked.append(linked.filter_map(recording => marked(change, word, recording)))
      }
    }
  }

  planned
}

// Returns the recording as the change leaves it, or none if it's left alone.
fn marked(change: Change, word: Word, recording: Recording) -> Recording? {
  linked = try recording.pronunciation
  if not change.marks(word.pronunciations, linked) { return none }
  Recording { ..recording, pronunciation: change.rewrite(linked), needs_check: true }
}

fn Rewrite.folded(self) -> Int { @word.pronunciations.size - @dropped - @after.size }

pub fn Plan.tally(self) -> Tally {
  Tally {
    rewritten_words: @rewrites.size,
    folded_variants: @rewrites.sum(rewrite => rewrite.folded()),
    dropped_variants: @rewrites.sum(rewrite => rewrite.dropped),
    marked_recordings: @marked.size,
  }
}
