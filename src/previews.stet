// The route that shows what a change would do. It works from the plan that applying it would save.
import json { Json }
import server/db { Tx }
import server/http
import server/row_ids { Id }
import server/verbs { Verbs }
import ./access { Dialects, Linguist }
import ./batches { Batch, Batches }
import ./changes { Change }
import ./dialects
import ./fingerprints
import ./homophones { Cursor, Entry, PageSize, Pair, Shift }
import ./phones { Pronunciation }
import ./plans { Rewrite, Tally, Unclear }
import ./replacements { Reason, Replacement }
import ./turns
import ./words { Word }

pub fn add_routes(edit router: http.Router<Text>) {
  router.with(dialects.whole_dialect, group => {
    group.read("POST /dialects/:dialect_id/previews", preview_in_turn)
  })
}

const max_examples = 20

data Request is Json { change: Change }

data Paging is http.Query { after: Cursor? = none, limit: PageSize = 1000 }

data WordName { id: Int, spelling: Text }
data LockedWord { id: Int, spelling: Text, locked_by: Int? }
data UnclearWord { id: Int, spelling: Text, pronunciation: Pronunciation, reason: Reason }
data Example { id: Int, spelling: Text, before: List<Pronunciation>, after: List<Pronunciation> }
data WordPair { first: WordName, second: WordName, pronunciation: Text }

data Preview is Json {
  revision: Int,
  fingerprint: Text = "",
  can_apply: Bool = true,
  counts: Tally = Tally {},
  words_per_rule: List<Int>? = none,  // Only a replace has it.
  examples: List<Example> = [],
  locked: List<LockedWord> = [],
  stranded: List<WordName> = [],
  unclear: List<UnclearWord> = [],
  pairs: List<WordPair> = [],
  next: Cursor? = none,
}

fn preview_in_turn(
  _: Linguist,
  call: http.Request,
  dialect_id: Id<Dialects>,
  request: Request,
  paging: Paging,
) -> Preview {
  claim before preview(_, id, asked, wanted) {
    id == dialect_id and asked == request and wanted == paging
  }

  claim if succeeds {
    any preview(_, _, _, _) returned found { result == found }
  }

  plans.check_form(request.change)
  turns.among_previews(dialect_id, () => preview(call, dialect_id, request, paging))
}

fn preview(
  call: http.Request,
  dialect_id: Id<Dialects>,
  request: Request,
  paging: Paging,
) -> Preview {
  // The reply is the survey of the caller's change, with the page that the caller asked for.
  claim before survey(_, id, change) { id == dialect_id and change == request.change }
  claim if succeeds {
    any survey(_, _, _) returned found {
      page = homophones.page(found.entries, paging.after, paging.limit)
      result == Preview {
        ..found.preview,
        fingerprint: result.fingerprint,
        pairs: page.pairs.map(pair => named(found.entries, pair)),
        next: page.next,
      }
    }
  }

  claim if succeeds {
    any survey(_, _, _) returned found {
      result.fingerprint == found.fingerprint(dialect_id, request.change)
    }
  }

  surveyed = db.snapshot(tx => survey(edit tx, dialect_id, request.change))
  fingerprint = call.compute(() => surveyed.fingerprint(dialect_id, request.change))
  prove fingerprint == surveyed.fingerprint(dialect_id, request.change)
  page = call.compute(() => homophones.page(surveyed.entries, paging.after, paging.limit))
  prove page == homophones.page(surveyed.entries, paging.after, paging.limit)
  prove any survey(_, _, _) returned found { found == surveyed }
  Preview {
    ..surveyed.preview,
    fingerprint,
    pairs: page.pairs.map(pair => named(surveyed.entries, pair)),
    next: page.next,
  }
}

// The fingerprint that a preview of a change has, for as long as its dialect is at one revision.
pub type Foreseen { dialect_id: Id<Dialects>, revision: Int, change: Change, fingerprint: Text }

pub fn foresee(call: http.Request, dialect_id: Id<Dialects>, change: Change) -> Foreseen {
  claim before survey(_, id, surveyed) { id == dialect_id and surveyed == change }
  claim if succeeds {
    any survey(_, _, _) returned found {
      result.dialect_id == dialect_id
        and result.revision == found.preview.revision
        and result.change == change
        and result.fingerprint == found.fingerprint(dialect_id, change)
    }
  }

  surveyed = db.snapshot(tx => survey(edit tx, dialect_id, change))
  fingerprint = call.compute(() => surveyed.fingerprint(dialect_id, change))
  prove fingerprint == surveyed.fingerprint(dialect_id, change)
  Foreseen { dialect_id, revision: surveyed.preview.revision, change, fingerprint }
}

// Returns the fingerprint that a preview would have, as this transaction sees the dialect, which is
// at `revision`. It's only worked out again if another server has edited that since it was
// foreseen.
pub fn fingerprint_now(
  edit tx: Tx,
  dialect_id: Id<Dialects>,
  revision: Int,
  change: Change,
  foreseen: Foreseen?,
) -> Text {
  claim before survey(_, id, surveyed) { id == dialect_id and surveyed == change }
  claim if succeeds {
    foreseen == Foreseen { dialect_id, revision, change, fingerprint: result }
      or any survey(_, _, _) returned found { result == found.fingerprint(dialect_id, change) }
  }

  if foreseen is some(known)
      and known.dialect_id == dialect_id
      and known.revision == revision
      and known.change == change {
    return known.fingerprint
  }

  survey(edit tx, dialect_id, change).fingerprint(dialect_id, change)
}

fn named(entries: [Entry], pair: Pair) -> WordPair {
  claim result.first.id == entries[pair.first].id and result.second.id == entries[pair.second].id
  claim result.pronunciation == pair.shared

  WordPair {
    first: name_of(entries[pair.first]),
    second: name_of(entries[pair.second]),
    pronunciation: pair.shared,
  }
}

fn name_of(entry: Entry) -> WordName { WordName { id: entry.id, spelling: entry.spelling } }

// Whether each word of the batch is among the entries, and is listed if it's in the way.
spec fn accounts_for(surveyed: Preview, entries: [Entry], change: Change, batch: Batch) -> Bool {
  opaque
  every word in batch.words {
    entries.has(entry_of(change, word)) and match plans.outcome_for(change, word) {
      :locked => any listed in surveyed.locked { listed.id == word.id.value }
      :stranded => any listed in surveyed.stranded { listed.id == word.id.value }
      :unclear(_) => (any listed in surveyed.unclear { listed.id == word.id.value })
        and if word.locked_by is not none {
          any listed in surveyed.locked { listed.id == word.id.value }
        }
      :untouched | :rewritten(_) => true
    }
  }
}

// All of a preview but its pairs and its fingerprint, and what those come from.
data Survey { preview: Preview, entries: List<Entry>, applied_changes: Int }

fn Survey.fingerprint(self, dialect_id: Id<Dialects>, change: Change) -> Text {
  fingerprints.of(dialect_id, @applied_changes, change, @entries)
}

fn survey(edit tx: Tx, dialect_id: Id<Dialects>, change: Change) -> Survey {
  claim if succeeds {
    last dialects.applied_changes(id: dialect_id) returned count and count == result.applied_changes
  }

  // It reads up to the last batch, and leaves out no word of any.
  claim if succeeds { last Batches.next returned none }
  claim if succeeds {
    every Batches.next(_, _) returned read {
      if read is some(batch) { accounts_for(result.preview, result.entries, change, batch) }
    }
  }

  // The entries are the words that it read, in that order, and no others.
  claim if succeeds {
    result.entries == Batches.next.calls.flat_map(call => if call.result is some(some(batch)) {
      batch.words.map(word => entry_of(change, word))
    } else {
      []
    })
  }

  claim if succeeds {
    result.preview.can_apply
      == (result.preview.locked.is_empty()
        and result.preview.stranded.is_empty()
        and result.preview.unclear.is_empty())
  }

  var surveyed = Preview { revision: dialects.find(edit tx, dialect_id).revision }
  plans.check_change(edit tx, dialect_id, change)
  if change is :replace(replacement) {
    surveyed.words_per_rule = List.filled(replacement.rules.size, 0)
  }

  var entries = List<Entry>(), unread = Batches(dialect_id)
  while unread.next(edit tx) is some(batch) {
    add_batch(edit surveyed, edit entries, change, batch)
  }

  Survey {
    preview: surveyed,
    entries,
    applied_changes: dialects.applied_changes(edit tx, dialect_id),
  }
}

fn add_batch(edit surveyed: Preview, edit entries: List<Entry>, change: Change, batch: Batch) {
  claim entries == old entries + batch.words.map(word => entry_of(change, word))
  claim accounts_for(surveyed, entries, change, batch)
  claim every earlier: Batch {
    if accounts_for(old surveyed, old entries, change, earlier) {
      accounts_for(surveyed, entries, change, earlier)
    }
  }

  if change is :replace(replacement) and edit surveyed.words_per_rule is some(counts) {
    count_words(edit counts, replacement, batch.words)
  }

  plan = plans.plan(change, batch)
  surveyed.add(plan)
  entries.append(batch.words.map(word => entry_of(change, word)))

  // Without these, `accounts_for` takes a long search.
  prove every word in plan.locked {
    any listed in surveyed.locked { listed.id == word.id.value }
  }

  prove every word in plan.stranded {
    any listed in surveyed.stranded { listed.id == word.id.value }
  }

  prove every word in plan.unclear.map(unclear => unclear.word) {
    any listed in surveyed.unclear { listed.id == word.id.value }
  }
}

fn count_words(edit per_rule: List<Int>, replacement: Replacement, words: [Word]) {
  for word in words {
    for at, fits in replacement.rules_fitting(word.pronunciations) { per_rule[at] += Int(fits) }
  }
}

fn Preview.add(edit self, plan: plans.Plan) {
  claim @locked.map(word => word.id)
    == (old @locked).map(word => word.id) + plan.locked.map(word => word.id.value)
  claim @stranded.map(word => word.id)
    == (old @stranded).map(word => word.id) + plan.stranded.map(word => word.id.value)
  claim @unclear == old @unclear + plan.unclear.map(unclear => unclear_word(unclear))
  claim @can_apply == (@locked.is_empty() and @stranded.is_empty() and @unclear.is_empty())

  @counts.add(plan.tally())
  @examples.append(plan.rewrites.first_items(max_examples - @examples.size).map(example_of))
  for word in plan.locked {
    @locked.push(LockedWord {
      id: word.id.value,
      spelling: "{word.spelling}",
      locked_by: word.locked_by,
    })
  }

  for word in plan.stranded {
    @stranded.push(WordName { id: word.id.value, spelling: "{word.spelling}" })
  }

  @unclear.append(plan.unclear.map(unclear => unclear_word(unclear)))
  @can_apply = @locked.is_empty() and @stranded.is_empty() and @unclear.is_empty()
}

fn unclear_word(unclear: Unclear) -> UnclearWord {
  UnclearWord {
    id: unclear.word.id.value,
    spelling: "{unclear.word.spelling}",
    pronunciation: unclear.doubt.pronunciation,
    reason: unclear.doubt.reason,
  }
}

fn example_of(rewrite: Rewrite) -> Example {
  word = rewrite.word
  Example {
    id: word.id.value,
    spelling: "{word.spelling}",
    before: word.pronunciations,
    after: rewrite.after,
  }
}

// A locked word is rewritten here too, since it would be once its lock was out of the way. An
// unclear word keeps all of its pronunciations.
fn entry_of(change: Change, word: Word) -> Entry {
  claim result.id == word.id.value and result.shifts.size == word.pronunciations.size
  claim every at, variant in word.pronunciations {
    result.shifts[at].before == variant.text()
      and result.shifts[at].after == said_after(change, word, variant).map(after => after.text())
  }

  variants = word.pronunciations
  fates = change.fates(variants)
  shifts = List.filled_by(variants.size, at => Shift {
    before: "{variants[at]}",
    after: match fates {
      :settled(settled) => settled[at].map(after => "{after}")
      :unclear(_) => "{variants[at]}"
    },
  })

  Entry { id: word.id.value, spelling: "{word.spelling}", shifts }
}

spec fn said_after(change: Change, word: Word, variant: Pronunciation) -> Pronunciation? {
  if any other in word.pronunciations { change.is_unclear(other) } {
    variant
  } else {
    change.rewrite(variant)
  }
}

// Two words that would come to be said alike are a new pair, even if they're locked.
pub proof fn homophones_are_a_new_pair(
  change: Change,
  one: Word,
  other: Word,
  ours: Pronunciation,
  theirs: Pronunciation,
) {
  require one.pronunciations.has(ours), other.pronunciations.has(theirs)
  require said_after(change, one, ours) is not none
  require said_after(change, one, ours) == said_after(change, other, theirs)
  require every variant in one.pronunciations {
    every another in other.pronunciations { variant.text() != another.text() }
  }

  claim homophones.is_new_pair(entry_of(change, one), entry_of(change, other))
}
