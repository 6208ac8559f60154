// A short text that stands for what a lead reviews in a preview: the dialect, how many changes it
// has had, the change, and the words that are in a pair on any page or would lose a variant.
//
// A preview gets its fingerprint from `survey_and_hash`. A change that sends one calls that just
// before its transaction, and then compares what was sent with `current`, under the dialect's lock.
import codec
import json
import sha256 { Sha256 }
import server/db { Tx }
import server/http
import server/row_ids { Id }
import ./access { Dialects }
import ./changes { Change }
import ./homophones { Entry, Shift }
import ./surveys { Survey, survey }

// `text` is what a preview of the change shows, for as long as its dialect is at `revision`.
pub type Fingerprint {
  dialect_id: Id<Dialects>,
  revision: Int,
  change: Change,
  pub readonly text: Text,
}

// Both are of the dialect as it is at one moment. It takes no lock.
pub fn survey_and_hash(
  call: http.Request,
  dialect_id: Id<Dialects>,
  change: Change,
) -> (Survey, Fingerprint) {
  claim before survey(_, id, asked) { id == dialect_id and asked == change }
  claim if succeeds {
    any survey(_, _, _) returned found {
      text = hash_of(dialect_id, change, found)
      result == (found, Fingerprint { dialect_id, revision: found.revision, change, text })
    }
  }

  surveyed = db.snapshot(tx => survey(edit tx, dialect_id, change))
  text = compute_hash(call, dialect_id, change, surveyed)
  fingerprint = Fingerprint { dialect_id, revision: surveyed.revision, change, text }
  (surveyed, fingerprint)
}

// Returns the text that a preview would show, as this transaction sees the dialect, which is at
// `revision`. It's only worked out again if another server has edited that since it was foreseen.
pub fn current(
  edit tx: Tx,
  dialect_id: Id<Dialects>,
  revision: Int,
  change: Change,
  foreseen: Fingerprint?,
) -> Text {
  claim before survey(_, id, asked) { id == dialect_id and asked == change }
  claim if succeeds {
    foreseen == Fingerprint { dialect_id, revision, change, text: result }
      or any survey(_, _, _) returned found { result == hash_of(dialect_id, change, found) }
  }

  if foreseen is some(known)
      and known.dialect_id == dialect_id
      and known.revision == revision
      and known.change == change {
    return known.text
  }

  hash_of(dialect_id, change, survey(edit tx, dialect_id, change))
}

// Other requests keep running meanwhile, as they can't while a transaction computes.
fn compute_hash(
  call: http.Request,
  dialect_id: Id<Dialects>,
  change: Change,
  surveyed: Survey,
) -> Text {
  claim if succeeds { result == hash_of(dialect_id, change, surveyed) }

  call.compute(() => hash_of(dialect_id, change, surveyed))
}

// Each part is hashed as JSON, which shows where it ends.
fn hash_of(dialect_id: Id<Dialects>, change: Change, surveyed: Survey) -> Text {
  var hash = Sha256.new()
  hash.add(json.encode([dialect_id.value, surveyed.applied_changes]))
  hash.add(json.encode(change))
  for entry in reviewed(surveyed.entries) { hash.add(json.encode(entry)) }
  codec.hex(hash.digest())
}

// The words that a fingerprint stands for. One that's there for both reasons is listed twice.
fn reviewed(entries: [Entry]) -> List<read Entry> {
  claim result
    == entries.filter(entry => homophones.is_paired(entries, entry))
      + entries.filter(entry => any shift in entry.shifts { shift.after is none })

  var found = homophones.paired(entries)
  for entry in entries {
    if entry.shifts.any(shift => shift.after is none) { found.push(entry) }
  }

  found
}

// While the words that a fingerprint stands for stay the same, no pair appears that wasn't listed.
pub proof fn no_pair_is_unreviewed(previewed: [Entry], now: [Entry], one: Entry, other: Entry) {
  require reviewed(now) == reviewed(previewed)
  require now.has(one), now.has(other), homophones.is_new_pair(one, other)

  claim previewed.has(one) and previewed.has(other)
}

// Nor is any variant dropped that wasn't there to be counted.
pub proof fn no_drop_is_unreviewed(previewed: [Entry], now: [Entry], entry: Entry, shift: Shift) {
  require reviewed(now) == reviewed(previewed)
  require now.has(entry), entry.shifts.has(shift), shift.after is none

  claim previewed.has(entry)
}
