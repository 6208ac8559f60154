// The route that shows what a change would do. It works from the plan that applying it would save.
import json { Json }
import server/db { Tx }
import server/http
import server/row_ids { Id }
import server/verbs { Verbs }
import ./access { Dialects, Linguist }
import ./batches { Batches }
import ./changes { Change }
import ./dialects
import ./homophones { Cursor, Entry, PageSize, Shift }
import ./phones { Pronunciation }
import ./plans { Rewrite, Tally }
import ./words { Word }

pub fn add_routes(edit router: http.Router<Text>) {
  router.with(dialects.whole_dialect, group => {
    group.read("POST /dialects/:dialect_id/previews", preview)
  })
}

const max_examples = 20

data Request is Json { change: Change }

data Paging is http.Query { after: Cursor? = none, limit: PageSize = 1000 }

data WordName { id: Int, spelling: Text }
data LockedWord { id: Int, spelling: Text, locked_by: Int? }
data Example { id: Int, spelling: Text, before: List<Pronunciation>, after: List<Pronunciation> }
data WordPair { first: WordName, second: WordName, pronunciation: Text }

data Preview is Json {
  revision: Int,
  can_apply: Bool = true,
  counts: Tally = Tally {},
  examples: List<Example> = [],
  locked: List<LockedWord> = [],
  stranded: List<WordName> = [],
  pairs: List<WordPair> = [],
  next: Cursor? = none,
}

fn preview(
  _: Linguist,
  call: http.Request,
  dialect_id: Id<Dialects>,
  request: Request,
  paging: Paging,
) -> Preview {
  (surveyed, entries) = db.snapshot(tx => survey(edit tx, dialect_id, request.change))
  page = call.compute(() => homophones.page(entries, paging.after, paging.limit))
  pairs = page.pairs.map(pair => WordPair {
    first: name_of(entries[pair.first]),
    second: name_of(entries[pair.second]),
    pronunciation: pair.shared,
  })

  Preview { ..surveyed, pairs, next: page.next }
}

fn name_of(entry: Entry) -> WordName { WordName { id: entry.id, spelling: entry.spelling } }

// Returns all of the preview but its pairs, and the entries to find those among.
fn survey(edit tx: Tx, dialect_id: Id<Dialects>, change: Change) -> (Preview, List<Entry>) {
  var surveyed = Preview { revision: dialects.find(edit tx, dialect_id).revision }
  plans.check_change(edit tx, dialect_id, change)

  var entries = List<Entry>(), unread = Batches(dialect_id)
  while unread.next(edit tx) is some(batch) {
    surveyed.add(plans.plan(change, batch))
    entries.append(batch.words.map(word => entry_of(change, word)))
  }

  (surveyed, entries)
}

fn Preview.add(edit self, plan: plans.Plan) {
  @counts.add(plan.tally())
  @examples.append(plan.rewrites.first_items(max_examples - @examples.size).map(example_of))
  for word in plan.locked {
    @locked.push(LockedWord {
      id: word.id.value,
      spelling: "{word.spelling}",
      locked_by: word.locked_by,
    })
  }

  for word in plan.stranded {
    @stranded.push(WordName { id: word.id.value, spelling: "{word.spelling}" })
  }

  @can_apply = @locked.is_empty() and @stranded.is_empty()
}

fn example_of(rewrite: Rewrite) -> Example {
  word = rewrite.word
  Example {
    id: word.id.value,
    spelling: "{word.spelling}",
    before: word.pronunciations,
    after: rewrite.after,
  }
}

// A locked word is rewritten here too, since it would be once its lock was out of the way.
fn entry_of(change: Change, word: Word) -> Entry {
  shifts = word.pronunciations.map(variant => {
    Shift { before: "{variant}", after: change.rewrite(variant).map(after => "{after}") }
  })

  Entry { id: word.id.value, spelling: "{word.spelling}", shifts }
}
