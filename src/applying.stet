// The route by which a lead applies a change. It's one transaction, so a refusal in a late batch
// undoes the earlier ones.
import error
import json { Json }
import sql { Row }
import server/db { Tx }
import server/http
import server/row_ids { Id }
import ./access { Dialects, Editing, Lead }
import ./batches { Batches }
import ./changes { Change }
import ./dialects
import ./fingerprints { Fingerprint }
import ./limits
import ./plans { Plan, Tally }
import ./recordings { Recording }
import ./turns
import ./validation
import ./words { WordRow }

pub fn add_routes(edit router: http.Router<Text>) {
  options = http.Options { ..limits.whole_dialect, max_body: limits.max_guarded_change }
  turns.change_after(edit router, "POST /dialects/:dialect_id/changes", foresee, apply, options)
}

// With a `revision`, the change is only made if the dialect is still at that one. With a
// `fingerprint`, it's only made if a preview of it would still have that one.
data Request is Json { change: Change, revision: Int? = none, fingerprint: Text? = none }
data Applied is Json { revision: Int, counts: Tally }

// Works out the fingerprint just before `apply`'s transaction, unless that won't need it.
fn foresee(call: http.Request, dialect_id: Id<Dialects>, request: Request) -> Fingerprint? {
  claim if request.fingerprint is none { fingerprints.survey_and_hash never called }

  if request.fingerprint is none { return none }
  validation.check_form(request.change)
  if request.revision is some(seen)
      and seen != db.snapshot(tx => dialects.find(edit tx, dialect_id)).revision {
    return none
  }

  (_, fingerprint) = fingerprints.survey_and_hash(call, dialect_id, request.change)
  fingerprint
}

fn apply(
  lead: Lead,
  edit tx: Tx,
  foreseen: Fingerprint?,
  dialect_id: Id<Dialects>,
  request: Request,
) -> Applied {
  // It's the caller's change that's checked and planned, once this dialect's lock is held.
  claim before validation.check_change(_, id, _) {
    id == dialect_id and access.begin_edit(id: dialect_id) returned _
  }

  claim before plans.plan(change, _) {
    change == request.change and validation.check_change(change: change) returned _
  }

  // No word is saved unless the caller's fingerprint is the one that's found under that lock.
  claim before fingerprints.current(_, id, revision, change, _) {
    id == dialect_id
      and change == request.change
      and (last access.begin_edit(id: dialect_id) returned held and revision == held.revision - 1)
      and not save called
  }

  claim before save(_, _, _) {
    if request.fingerprint is some(seen) { last fingerprints.current returned now and now == seen }
  }

  claim if request.fingerprint is none { fingerprints.current never called }

  // Each change that's made is counted, so that its fingerprint lets no other through.
  claim if succeeds { Editing.count_change returned _ }
  claim before Editing.count_change(counted, _, _) {
    last access.begin_edit(id: dialect_id) returned held and held == counted
  }

  // Words are saved by one pass over the batches, and in no other way.
  claim if succeeds { rewrite_words(change: request.change) returned _ }
  claim rewrite_words.calls.size <= 1
  claim never uses save except [rewrite_words]

  validation.check_form(request.change)
  editing = access.begin_edit(edit tx, dialect_id)
  revision_before = editing.revision - 1
  if request.revision is some(seen) and seen != revision_before {
    fail error.conflict("The dialect has changed since that revision.", code: "stale")
  }

  change = request.change
  validation.check_change(edit tx, dialect_id, change)
  if request.fingerprint is some(seen)
      and seen != fingerprints.current(edit tx, dialect_id, revision_before, change, foreseen) {
    fail error.conflict("A preview of that change now has another fingerprint.", code: "stale")
  }

  counts = rewrite_words(edit tx, editing, change)
  dialects.save_sounds(lead, edit tx, editing, change.outputs())
  removed = change.inputs().filter(symbol => change.removes(symbol))
  tx.execute("delete from {editing.sounds(lead)} where symbol = any({removed}::text[])")
  editing.count_change(lead, edit tx)
  Applied { revision: editing.revision, counts }
}

fn rewrite_words(edit tx: Tx, editing: Editing, change: Change) -> Tally {
  // Each batch is planned and saved, up to the last.
  claim before plans.plan(_, batch) { last Batches.next returned some(read) and read == batch }
  claim before save(_, _, plan) { last plans.plan returned planned and planned == plan }
  claim before Batches.next(_, _) {
    plans.plan.calls.size == Batches.next.calls.size and save.calls.size == Batches.next.calls.size
  }

  claim if succeeds {
    last Batches.next returned none and save.calls.size == Batches.next.calls.size - 1
  }

  var counts = Tally {}, unread = Batches(editing.dialect_id)
  while unread.next(edit tx) is some(batch) {
    plan = plans.plan(change, batch)
    check_is_clear(plan)
    save(edit tx, editing, plan)
    counts.add(plan.tally())
  }

  counts
}

fn check_is_clear(plan: Plan) {
  claim succeeds == plan.is_clear()

  if plan.unclear.first() is some(unclear) {
    fail error.conflict(
      "Word {unclear.word.id.value} has a pronunciation that the rules don't settle.",
      code: "unclear",
    )
  }

  if plan.locked.first() is some(word) {
    fail error.conflict("Word {word.id.value} is locked, and would change.", code: "locked")
  }

  if plan.stranded.first() is some(word) {
    fail error.conflict(
      "Word {word.id.value} would lose its last pronunciation.",
      code: "last_pronunciation",
    )
  }
}

data RecordingRow is Row { dialect_id: Id<Dialects>, recording: Recording }

// All of these rows exist. An upsert is how one statement gives each its own new values.
fn save(edit tx: Tx, editing: Editing, plan: Plan) {
  proved require plan.is_clear()

  dialect_id = editing.dialect_id
  _ = tx.insert_all(
    editing.words(),
    plan.rewrites.map(rewrite => {
      WordRow { dialect_id, spelling: rewrite.word.spelling, pronunciations: rewrite.after }
    }),
    on_conflict: """
      (dialect_id, spelling) do update
      set pronunciations = excluded.pronunciations, version = word.version + 1
      """,
  )

  _ = tx.insert_all(
    editing.recordings(),
    plan.marked.map(recording => RecordingRow { dialect_id, recording }),
    on_conflict: """
      (id) do update set pronunciation = excluded.pronunciation, needs_check = excluded.needs_check
      """,
  )
}
