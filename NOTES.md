# Notes

## Rules that must always hold
1. Every pronunciation uses only symbols in its own dialect's inventory.
2. No word loses its last pronunciation.
3. A locked entry never changes, and a sound that it uses is never removed.
4. A split or a replace is judged against the original sequence, so the order of rewriting never
   matters. The order of its rules never changes a pronunciation, or which words are in the way.
5. A replace never guesses: each variant that it keeps has the same stress marks in the same order,
   and every sound outside the stretches that fit.
6. A recording never passes as checked against a pronunciation that has changed since the checker saw
   it.
7. A preview tells the truth: it changes nothing, and misses no pair of words that would come to
   sound alike and no word that's in the way.
8. A fingerprint lets at most one change through. That change makes no two words sound alike, and
   drops no variant, that wasn't reviewed in its preview. A pair is reviewed if it's listed, and a
   variant if it's counted. A word that's listed under `locked` counts as reviewed too, so its variant
   may be dropped once it's unlocked.
9. Only a lead copies a dialect or changes its inventory.
10. A refused request changes nothing, and a change happens whole or not at all, in its dialect alone.
11. Work on one dialect, however large it is, doesn't hold up work on another. Requests that wait for
    a dialect hold up neither that work nor reads.
12. A dialect's new name, or a word's new spelling, is never blank.
13. A dialect never has two entries for one spelling.
14. Correcting a spelling loses no pronunciation and no recording.

## Other rules
These are the ones that neither SPEC.md nor README.md gives.

### Words and names
- Symbols are compared in Unicode's form NFC. Case counts, in symbols and in spellings.
- Any sound may be stressed, since the service doesn't know vowels from consonants.
- Variants keep their order, and identical ones fold into the first, even when a word is added.
- A name's length is counted once it's trimmed and in NFC.
- `?spelling=` takes the characters that a new spelling can't have, so it finds an old word that has
  one.
- A correction's spelling is checked even if it's the word's own, so an old word that's blank or hides
  a character can't be given the same spelling again, or have another joined to it.
- A joined entry's version rises by one if it gains variants. If that leaves it below the misspelled
  word's, and that word has recordings, it skips to one above that word's.

### Locks and recordings
- Locking a word that's already locked keeps the first lock.
- A locked word may be given its own spelling, and may take in a word that brings it only recordings.
  It can't skip versions, so a join that needs it to gets 409 `locked`.
- A copy keeps each lock and its holder. It has recordings of its own, with the same audio and marks.
- A recording whose variant is dropped or deleted stays with its word, linked to no variant, until a
  check names one.

### Changes
- A split's `into` may be another of the inventory's sounds, which is a conditioned merger.
- A rule's neighbors, and a replace's `from`, have to be in the inventory as it is before the change.
- Two of a replace's rules give a stretch the same result if they write the same sounds with the same
  stress. So their `stress_at` may differ where the stretch is unstressed.
- A replace's rule fits, and can overlap another, even where it would write what's already there.
- A word with an unclear pronunciation is never `stranded`, whatever becomes of its other variants.

### Previews and fingerprints
- A preview's pairs treat locked words as if they were unlocked. Its counts and examples leave out
  the words that are in the way.
- Each page of a preview is worked out afresh. Pages with the same `fingerprint` agree about the
  pairs, and those with the same `revision` agree about everything.
- A fingerprint stands for a word that would lose a variant even if it's locked or stranded. An
  unclear word drops none, and a folded variant isn't dropped.
- To a fingerprint, the order of a word's variants counts, and a word that's deleted and added again is
  another word. An edit that's undone leaves the fingerprint as it was.
- Even a change that rewrites nothing makes its dialect's earlier fingerprints stale for good. Adding
  sounds, copying, a refused change and a change to another dialect don't.

### The order of refusals
- An unknown name in a query is refused after 401 and 403, and ahead of a bad id or body, or a repeat
  of an `Idempotency-Key`. The health check ignores its query.
- A change is refused first for a rule of the wrong form, then for a stale `revision`, then for making
  no sense, then for a stale `fingerprint`, and last for a word that's in its way. A repeat with the
  same `Idempotency-Key` gets the first answer, and isn't stale.
- A correction is refused for `word_exists` or `too_many` ahead of `locked`.

### Revisions and waits
- Each write to a dialect, its words or its recordings raises its revision by one, even a correction
  that gives a word its own spelling.
- A dialect's writers take turns, so an edit waits while that dialect is being changed or copied. An
  edit of one word or recording that waits for 30 seconds fails with 503, and can be sent again.
- A server makes one copy and two previews of a dialect at a time. Any more wait their turn.
