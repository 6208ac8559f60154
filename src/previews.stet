// The route that shows what a change would do: its survey, its fingerprint and a page of its pairs.
import json { Json }
import server/http
import server/row_ids { Id }
import server/verbs { Verbs }
import ./access { Dialects, Linguist }
import ./changes { Change }
import ./fingerprints
import ./homophones { Cursor, Entry, PageSize, Pair }
import ./limits
import ./plans { Tally }
import ./surveys { Example, LockedWord, UnclearWord, WordName }
import ./turns
import ./validation

pub fn add_routes(edit router: http.Router<Text>) {
  router.with(limits.whole_dialect, group => {
    group.read("POST /dialects/:dialect_id/previews", preview_in_turn)
  })
}

data Request is Json { change: Change }

data Paging is http.Query { after: Cursor? = none, limit: PageSize = 1000 }

data WordPair { first: WordName, second: WordName, pronunciation: Text }

data Preview is Json {
  revision: Int,
  fingerprint: Text,
  can_apply: Bool,
  counts: Tally,
  words_per_rule: List<Int>?,
  examples: List<Example>,
  locked: List<LockedWord>,
  stranded: List<WordName>,
  unclear: List<UnclearWord>,
  pairs: List<WordPair>,
  next: Cursor?,
}

fn preview_in_turn(
  _: Linguist,
  call: http.Request,
  dialect_id: Id<Dialects>,
  request: Request,
  paging: Paging,
) -> Preview {
  claim before preview(_, id, asked, wanted) {
    id == dialect_id and asked == request and wanted == paging
  }

  claim if succeeds {
    any preview(_, _, _, _) returned found { result == found }
  }

  validation.check_form(request.change)
  turns.among_previews(dialect_id, () => preview(call, dialect_id, request, paging))
}

fn preview(
  call: http.Request,
  dialect_id: Id<Dialects>,
  request: Request,
  paging: Paging,
) -> Preview {
  // The reply is the survey of the caller's change, with the page that the caller asked for.
  claim before fingerprints.survey_and_hash(_, id, change) {
    id == dialect_id and change == request.change
  }

  claim if succeeds {
    any fingerprints.survey_and_hash(_, _, _) returned (found, hashed) {
      page = homophones.page(found.entries, paging.after, paging.limit)
      result == Preview {
        revision: found.revision,
        fingerprint: hashed.text,
        can_apply: found.locked.size + found.stranded.size + found.unclear.size == 0,
        counts: found.counts,
        words_per_rule: found.words_per_rule,
        examples: found.examples,
        locked: found.locked,
        stranded: found.stranded,
        unclear: found.unclear,
        pairs: page.pairs.map(pair => named(found.entries, pair)),
        next: page.next,
      }
    }
  }

  (survey, fingerprint) = fingerprints.survey_and_hash(call, dialect_id, request.change)
  page = call.compute(() => homophones.page(survey.entries, paging.after, paging.limit))
  prove page == homophones.page(survey.entries, paging.after, paging.limit)
  Preview {
    revision: survey.revision,
    fingerprint: fingerprint.text,
    can_apply: survey.locked.is_empty()
      and survey.stranded.is_empty()
      and survey.unclear.is_empty(),
    counts: survey.counts,
    words_per_rule: survey.words_per_rule,
    examples: survey.examples,
    locked: survey.locked,
    stranded: survey.stranded,
    unclear: survey.unclear,
    pairs: page.pairs.map(pair => named(survey.entries, pair)),
    next: page.next,
  }
}

fn named(entries: [Entry], pair: Pair) -> WordPair {
  claim result.first.id == entries[pair.first].id and result.second.id == entries[pair.second].id
  claim result.pronunciation == pair.shared

  WordPair {
    first: name_of(entries[pair.first]),
    second: name_of(entries[pair.second]),
    pronunciation: pair.shared,
  }
}

fn name_of(entry: Entry) -> WordName { WordName { id: entry.id, spelling: entry.spelling } }
