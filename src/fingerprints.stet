// A short text that stands for what a lead reviews in a preview: the dialect, how many changes it
// has had, the change, and the words that are in a pair on any page or would lose a variant.
import codec
import json
import sha256 { Sha256 }
import server/row_ids { Id }
import ./access { Dialects }
import ./changes { Change }
import ./homophones { Entry, Shift }

// Each part is hashed as JSON, which shows where it ends.
pub fn of(
  dialect_id: Id<Dialects>,
  applied_changes: Int,
  change: Change,
  entries: [Entry],
) -> Text {
  var hash = Sha256.new()
  hash.add(json.encode([dialect_id.value, applied_changes]))
  hash.add(json.encode(change))
  for entry in reviewed(entries) { hash.add(json.encode(entry)) }
  codec.hex(hash.digest())
}

// The words that a fingerprint stands for. One that's there for both reasons is listed twice.
fn reviewed(entries: [Entry]) -> List<read Entry> {
  claim result
    == entries.filter(entry => homophones.is_paired(entries, entry))
      + entries.filter(entry => any shift in entry.shifts { shift.after is none })

  var found = homophones.paired(entries)
  for entry in entries {
    if entry.shifts.any(shift => shift.after is none) { found.push(entry) }
  }

  found
}

// While the words that a fingerprint stands for stay the same, no pair appears that wasn't listed.
pub proof fn no_pair_is_unreviewed(previewed: [Entry], now: [Entry], one: Entry, other: Entry) {
  require reviewed(now) == reviewed(previewed)
  require now.has(one), now.has(other), homophones.is_new_pair(one, other)

  claim previewed.has(one) and previewed.has(other)
}

// Nor is any variant dropped that wasn't there to be counted.
pub proof fn no_drop_is_unreviewed(previewed: [Entry], now: [Entry], entry: Entry, shift: Shift) {
  require reviewed(now) == reviewed(previewed)
  require now.has(entry), entry.shifts.has(shift), shift.after is none

  claim previewed.has(entry)
}
