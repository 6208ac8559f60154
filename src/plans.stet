// Works out all that a change would do to a dialect's rows, a batch of words at a time.
import json { Json }
import ./batches { Batch }
import ./changes { Change, Doubt, Outcome }
import ./phones { Pronunciation, Symbol }
import ./recordings { Recording }
import ./words { Word }

pub data Tally is Json {
  rewritten_words: Int = 0,
  folded_variants: Int = 0,
  dropped_variants: Int = 0,
  marked_recordings: Int = 0,
}

pub fn Tally.add(edit self, more: Tally) {
  @rewritten_words += more.rewritten_words
  @folded_variants += more.folded_variants
  @dropped_variants += more.dropped_variants
  @marked_recordings += more.marked_recordings
}

pub data Rewrite { word: Word, after: List<Pronunciation>, dropped: Int }

pub data Unclear { word: Word, doubt: Doubt }

pub data Plan {
  rewrites: List<Rewrite> = [],
  marked: List<Recording> = [],  // As they're to be saved.
  locked: List<Word> = [],
  stranded: List<Word> = [],
  unclear: List<Unclear> = [],
}

// Whether no word is in the change's way.
pub spec fn Plan.is_clear(self) -> Bool {
  @locked.is_empty() and @stranded.is_empty() and @unclear.is_empty()
}

pub spec fn outcome_for(change: Change, word: Word) -> Outcome {
  change.outcome(word.pronunciations, is_locked: word.locked_by is not none)
}

spec fn Plan.misses_no_mark(self, change: Change, recordings: [Recording]) -> Bool {
  every rewrite in @rewrites {
    every recording in recordings {
      if recording.word_id == rewrite.word.id
          and marked(change, rewrite.word, recording) is some(saved) {
        @marked.has(saved)
      }
    }
  }
}

spec fn Plan.has_no_other_mark(self, change: Change, recordings: [Recording]) -> Bool {
  every saved in @marked {
    any rewrite in @rewrites {
      any recording in recordings {
        recording.word_id == rewrite.word.id and marked(change, rewrite.word, recording) == saved
      }
    }
  }
}

pub fn plan(change: Change, batch: Batch) -> Plan {
  // Each word that's in the way is reported, and no other.
  claim result.locked == batch.words.filter(word => {
    word.locked_by is not none and outcome_for(change, word) is not :untouched
  })

  claim result.stranded == batch.words.filter(word => outcome_for(change, word) is :stranded)
  claim result.unclear.map(unclear => unclear.word)
    == batch.words.filter(word => outcome_for(change, word) is :unclear(_))
  claim every unclear in result.unclear {
    outcome_for(change, unclear.word) is :unclear(doubt) and doubt == unclear.doubt
  }

  // Each of the others is rewritten if it would change.
  claim result.rewrites.map(rewrite => rewrite.word)
    == batch.words.filter(word => outcome_for(change, word) is :rewritten(_))
  claim every rewrite in result.rewrites {
    outcome_for(change, rewrite.word) is :rewritten(after) and after == rewrite.after
  }

  // The recordings to save are just those of rewritten words that the change marks.
  claim result.misses_no_mark(change, batch.recordings)
  claim result.has_no_other_mark(change, batch.recordings)

  // The lemmas below need to know that each word has an outcome.
  claim every word in batch.words {
    change.outcome(word.pronunciations, word.locked_by is not none) returns _
  }

  recordings_by_word = batch.recordings.group_by(recording => recording.word_id)
  var planned = Plan {}
  for done, word in batch.words {
    invariant every earlier in batch.words[..done] {
      change.outcome(earlier.pronunciations, earlier.locked_by is not none) returns _
    }

    invariant planned.misses_no_mark(change, batch.recordings)
    invariant planned.has_no_other_mark(change, batch.recordings)

    match change.outcome(word.pronunciations, word.locked_by is not none) {
      :untouched => {}
      :locked => planned.locked.push(word)
      :stranded => planned.stranded.push(word)
      :unclear(doubt) => {
        planned.unclear.push(Unclear { word, doubt })
        if word.locked_by is not none { planned.locked.push(word) }
      }
      :rewritten(after) => {
        dropped = dropped_from(change, word, after)
        planned.rewrites.push(Rewrite { word, after, dropped })
        linked = recordings_by_word.get(word.id) else continue
        prove every recording in batch.recordings {
          if recording.word_id == word.id { linked.has(recording) }
        }

        prove every recording in linked {
          recording.word_id == word.id and batch.recordings.has(recording)
        }

        planned.marked.append(linked.filter_map(recording => marked(change, word, recording)))
      }
    }
  }

  planned
}

fn dropped_from(change: Change, word: Word, after: [Pronunciation]) -> Int {
  if after.size == word.pronunciations.size { return 0 }  // This saves rewriting most words again.
  word.pronunciations.count(variant => change.rewrite(variant) is none)
}

// Returns the recording as the change leaves it, or none if it's left alone.
fn marked(change: Change, word: Word, recording: Recording) -> Recording? {
  claim (result is not none)
    == (recording.pronunciation is some(linked) and change.marks(word.pronunciations, linked))
  claim if result is some(saved) and recording.pronunciation is some(linked) {
    saved.needs_check
      and saved.pronunciation == change.rewrite(linked)
      and (saved.id, saved.word_id, saved.location)
        == (recording.id, recording.word_id, recording.location)
  }

  linked = try recording.pronunciation
  if not change.marks(word.pronunciations, linked) { return none }
  Recording { ..recording, pronunciation: change.rewrite(linked), needs_check: true }
}

fn Rewrite.folded(self) -> Int { @word.pronunciations.size - @dropped - @after.size }

pub fn Plan.tally(self) -> Tally {
  Tally {
    rewritten_words: @rewrites.size,
    folded_variants: @rewrites.sum(rewrite => rewrite.folded()),
    dropped_variants: @rewrites.sum(rewrite => rewrite.dropped),
    marked_recordings: @marked.size,
  }
}

// ## The harm that a plan must never do

// It never saves a locked word, or one with no pronunciation.
pub proof fn saves_no_locked_or_silent_word(change: Change, batch: Batch) {
  claim every rewrite in plan(change, batch).rewrites {
    rewrite.word.locked_by is none and not rewrite.after.is_empty()
  }
}

// A locked word that uses a sound is reported, before that sound can be removed.
pub proof fn reports_each_lock_on_a_removed_sound(
  change: Change,
  batch: Batch,
  word: Word,
  symbol: Symbol,
) {
  require batch.words.has(word), word.locked_by is not none
  require change.removes(symbol), any variant in word.pronunciations { variant.uses(symbol) }

  claim plan(change, batch).locked.has(word)
}

// Unless its word is in the way, a recording whose variant changes is saved with a mark.
pub proof fn marks_each_stale_recording(
  change: Change,
  batch: Batch,
  word: Word,
  recording: Recording,
  linked: Pronunciation,
) {
  require batch.words.has(word), batch.recordings.has(recording), recording.word_id == word.id
  require recording.pronunciation == linked, word.pronunciations.has(linked)
  require change.rewrite(linked) != linked

  planned = plan(change, batch)
  claim planned.locked.has(word)
    or planned.stranded.has(word)
    or planned.unclear.map(unclear => unclear.word).has(word)
    or any saved in planned.marked { saved.id == recording.id and saved.needs_check }

  if outcome_for(change, word) is :rewritten(_) {
    prove planned.rewrites.map(rewrite => rewrite.word).has(word)
    prove marked(change, word, recording) is some(saved) and planned.marked.has(saved)
  }
}
