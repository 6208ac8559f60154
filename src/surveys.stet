// Goes through a whole dialect to find what a change would do, and saves nothing. A preview shows a
// survey, and a fingerprint stands for one.
import server/db { Tx }
import server/row_ids { Id }
import ./access { Dialects }
import ./batches { Batch, Batches }
import ./changes { Change }
import ./dialects
import ./homophones { Entry, Shift }
import ./phones { Pronunciation }
import ./plans { Plan, Rewrite, Tally, Unclear }
import ./replacements { Reason, Replacement }
import ./validation
import ./words { Word }

const max_examples = 20

// A preview's reply has these as they are.
pub data WordName { id: Int, spelling: Text }
pub data LockedWord { id: Int, spelling: Text, locked_by: Int? }
pub data UnclearWord { id: Int, spelling: Text, pronunciation: Pronunciation, reason: Reason }

pub data Example {
  id: Int,
  spelling: Text,
  before: List<Pronunciation>,
  after: List<Pronunciation>,
}

pub data Survey {
  revision: Int,
  applied_changes: Int,
  counts: Tally = Tally {},
  words_per_rule: List<Int>? = none,  // Only a replace has it.
  examples: List<Example> = [],
  locked: List<LockedWord> = [],
  stranded: List<WordName> = [],
  unclear: List<UnclearWord> = [],
  entries: List<Entry> = [],  // Every word, as it's said before and after the change.
}

// Whether each word of the batch is among the entries, and is listed if it's in the way.
spec fn accounts_for(surveyed: Survey, change: Change, batch: Batch) -> Bool {
  opaque
  every word in batch.words {
    surveyed.entries.has(entry_of(change, word)) and match plans.outcome_for(change, word) {
      :locked => any listed in surveyed.locked { listed.id == word.id.value }
      :stranded => any listed in surveyed.stranded { listed.id == word.id.value }
      :unclear(_) => (any listed in surveyed.unclear { listed.id == word.id.value })
        and if word.locked_by is not none {
          any listed in surveyed.locked { listed.id == word.id.value }
        }
      :untouched | :rewritten(_) => true
    }
  }
}

pub fn survey(edit tx: Tx, dialect_id: Id<Dialects>, change: Change) -> Survey {
  claim if succeeds {
    last dialects.applied_changes(id: dialect_id) returned count and count == result.applied_changes
  }

  // It reads up to the last batch, and leaves out no word of any.
  claim if succeeds { last Batches.next returned none }
  claim if succeeds {
    every Batches.next(_, _) returned read {
      if read is some(batch) { accounts_for(result, change, batch) }
    }
  }

  // The entries are the words that it read, in that order, and no others.
  claim if succeeds {
    result.entries == Batches.next.calls.flat_map(call => if call.result is some(some(batch)) {
      batch.words.map(word => entry_of(change, word))
    } else {
      []
    })
  }

  var surveyed = Survey {
    revision: dialects.find(edit tx, dialect_id).revision,
    applied_changes: dialects.applied_changes(edit tx, dialect_id),
  }

  validation.check_change(edit tx, dialect_id, change)
  if change is :replace(replacement) {
    surveyed.words_per_rule = List.filled(replacement.rules.size, 0)
  }

  var unread = Batches(dialect_id)
  while unread.next(edit tx) is some(batch) { add_batch(edit surveyed, change, batch) }
  surveyed
}

fn add_batch(edit surveyed: Survey, change: Change, batch: Batch) {
  claim surveyed.entries == old surveyed.entries + batch.words.map(word => entry_of(change, word))
  claim accounts_for(surveyed, change, batch)
  claim every earlier: Batch {
    if accounts_for(old surveyed, change, earlier) { accounts_for(surveyed, change, earlier) }
  }

  if change is :replace(replacement) and edit surveyed.words_per_rule is some(counts) {
    count_words(edit counts, replacement, batch.words)
  }

  plan = plans.plan(change, batch)
  surveyed.add(plan)
  surveyed.entries.append(batch.words.map(word => entry_of(change, word)))

  // Without these, `accounts_for` takes a long search.
  prove every word in plan.locked {
    any listed in surveyed.locked { listed.id == word.id.value }
  }

  prove every word in plan.stranded {
    any listed in surveyed.stranded { listed.id == word.id.value }
  }

  prove every word in plan.unclear.map(unclear => unclear.word) {
    any listed in surveyed.unclear { listed.id == word.id.value }
  }
}

fn count_words(edit per_rule: List<Int>, replacement: Replacement, words: [Word]) {
  for word in words {
    for at, fits in replacement.rules_fitting(word.pronunciations) { per_rule[at] += Int(fits) }
  }
}

fn Survey.add(edit self, plan: Plan) {
  claim @locked.map(word => word.id)
    == (old @locked).map(word => word.id) + plan.locked.map(word => word.id.value)
  claim @stranded.map(word => word.id)
    == (old @stranded).map(word => word.id) + plan.stranded.map(word => word.id.value)
  claim @unclear == old @unclear + plan.unclear.map(unclear => unclear_word(unclear))

  @counts.add(plan.tally())
  @examples.append(plan.rewrites.first_items(max_examples - @examples.size).map(example_of))
  for word in plan.locked {
    @locked.push(LockedWord {
      id: word.id.value,
      spelling: "{word.spelling}",
      locked_by: word.locked_by,
    })
  }

  for word in plan.stranded {
    @stranded.push(WordName { id: word.id.value, spelling: "{word.spelling}" })
  }

  @unclear.append(plan.unclear.map(unclear => unclear_word(unclear)))
}

fn unclear_word(unclear: Unclear) -> UnclearWord {
  UnclearWord {
    id: unclear.word.id.value,
    spelling: "{unclear.word.spelling}",
    pronunciation: unclear.doubt.pronunciation,
    reason: unclear.doubt.reason,
  }
}

fn example_of(rewrite: Rewrite) -> Example {
  word = rewrite.word
  Example {
    id: word.id.value,
    spelling: "{word.spelling}",
    before: word.pronunciations,
    after: rewrite.after,
  }
}

// A locked word is rewritten here too, since it would be once its lock was out of the way. An
// unclear word keeps all of its pronunciations.
fn entry_of(change: Change, word: Word) -> Entry {
  claim result.id == word.id.value and result.shifts.size == word.pronunciations.size
  claim every at, variant in word.pronunciations {
    result.shifts[at].before == variant.text()
      and result.shifts[at].after == said_after(change, word, variant).map(after => after.text())
  }

  variants = word.pronunciations
  fates = change.fates(variants)
  shifts = List.filled_by(variants.size, at => Shift {
    before: "{variants[at]}",
    after: match fates {
      :settled(settled) => settled[at].map(after => "{after}")
      :unclear(_) => "{variants[at]}"
    },
  })

  Entry { id: word.id.value, spelling: "{word.spelling}", shifts }
}

spec fn said_after(change: Change, word: Word, variant: Pronunciation) -> Pronunciation? {
  if any other in word.pronunciations { change.is_unclear(other) } {
    variant
  } else {
    change.rewrite(variant)
  }
}

// Two words that would come to be said alike are a new pair, even if they're locked.
pub proof fn homophones_are_a_new_pair(
  change: Change,
  one: Word,
  other: Word,
  ours: Pronunciation,
  theirs: Pronunciation,
) {
  require one.pronunciations.has(ours), other.pronunciations.has(theirs)
  require said_after(change, one, ours) is not none
  require said_after(change, one, ours) == said_after(change, other, theirs)
  require every variant in one.pronunciations {
    every another in other.pronunciations { variant.text() != another.text() }
  }

  claim homophones.is_new_pair(entry_of(change, one), entry_of(change, other))
}
