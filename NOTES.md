# Notes

## Open questions about the spec
- **May a fingerprint drop a variant of a word that was locked when it was previewed?** Here it may,
  once the word is unlocked. That preview lists the word under `locked`, and its fingerprint stands
  for the word, but its `dropped_variants` leaves it out, as it does each word that's in the way. So
  rule 16 takes such a word as counted. Refusing it would make a fingerprint depend on locks.

## Rules that must always hold
1. Every pronunciation uses only symbols in its own dialect's inventory.
2. No word loses its last pronunciation.
3. A locked entry never changes, and a sound that it uses is never removed.
4. A split or a replace is judged against the original sequence, so the order of rewriting never
   matters. The order of a replace's rules never changes a pronunciation, or which words are in the
   way.
5. A recording never passes as checked against a pronunciation that has changed since the checker saw
   it.
6. A preview tells the truth: it changes nothing, and misses no pair of words that would come to
   sound alike and no word that's in the way.
7. Only a lead copies a dialect or changes its inventory, and a change happens whole or not at all,
   in that dialect alone.
8. Requests that wait for one dialect don't hold up reads, or work on another.
9. A change that's sent with a fingerprint makes no two words sound alike that its preview didn't
   list.
10. A refused request changes nothing.
11. A replace never guesses: each variant that it keeps has the same stress marks in the same order,
    and every sound outside the stretches that fit.
12. A dialect's new name, or a word's new spelling, is never blank.
13. Correcting a spelling loses no pronunciation and no recording.
14. A dialect never has two entries for one spelling.
15. A fingerprint lets at most one change through.
16. A change that's sent with a fingerprint drops no variant that its preview didn't count.
17. A copy, a change or an import of one dialect doesn't hold up work on another, however large it is.

## Other rules
- Two words are indistinguishable when they share a pronunciation, stress included. A preview lists
  the pairs that would share one and share none today.
- Removing a sound drops each variant that uses it, and is refused if that would leave a word with
  none.
- A split is refused if two of its rules could disagree about one place, so that their order can't
  matter.
- Two of a replace's rules give a stretch the same result if they write the same sounds with the same
  stress. So their `stress_at` may differ where the stretch is unstressed.
- A replace's rule fits, and can overlap another, even where it would write what's already there.
- A word with an unclear pronunciation is never `stranded`, whatever becomes of its other variants.
- A locked entry in the way stops the whole change, even a split that keeps the old sound.
- A recording needs another check if its variant was rewritten, dropped or folded with another. Those
  of the word's other variants don't. A join marks none, even where both words had the variant.
- Everyone who's signed in may read every dialect, and edit its unlocked words and its recordings.
- Symbols and spellings are compared in Unicode's form NFC, and case counts. A dialect has one entry
  for a spelling, so the readings of "lead" are variants of one word.
- A name's length is counted once it's trimmed and in NFC. `?spelling=` takes the characters that a
  new spelling can't have, so it still finds an old word that has one.
- An old name doesn't stop a new one that looks like it. Beside a "Boston " that was saved before
  names were trimmed, "Boston" can still be added, and so can "cot" beside an old one with a byte
  order mark.
- A dialect's name or a spelling is blank if it has only spaces and the joiners U+200C and U+200D.
- A correction's spelling is checked even if it's the word's own, so an old word that's blank or hides
  a character can't be given the same spelling again, or have another joined to it.
- A correction is refused for `word_exists` or `too_many` ahead of `locked`.
- Respelling a locked word, joining it to another, or a join that would add to its variants gets 409
  `locked`. It may be given its own spelling, and may take in a word that brings it only recordings.
- A joined entry's version rises by one if it gains variants. If that leaves it below the misspelled
  word's, and that word has recordings, it skips to one above that word's. A locked entry can't skip,
  so that join gets 409 `locked` too.
- Any sound may be stressed, since the service doesn't know vowels from consonants.
- Variants keep their order, and identical ones fold into the first, even when a word is added.
- A merge can't take the symbol of a third sound. A split may, which is a conditioned merger.
- A rule's neighbors, and a replace's `from`, have to be in the inventory as it is before the change.
- A neighbor that lists `#` fits the edge of the word, whatever `stress` it also asks for.
- A locked word that a change would leave as it is isn't in its way.
- Locking a word that's already locked keeps the first lock. A copy keeps each lock and its holder.
- A locked word can't be deleted, nor can one that has recordings. A locked word can get recordings.
- A recording whose variant is dropped or deleted stays with its word, linked to no variant, until a
  check names one. A copy links to the same audio as its original, and keeps its marks.
- A new recording needs no version, so it can be late. One that was made before a change and added
  after it has no mark, if its variant is still there.
- A preview's pairs treat locked words as if they were unlocked. Its counts and examples leave out
  the words that are in the way.
- Each page of a preview is worked out afresh. Pages with the same `fingerprint` agree about the
  pairs, and those with the same `revision` agree about everything.
- A fingerprint stands for the dialect, the change as it was sent, and the words that are in a pair on
  any page or have a variant that would be dropped, each with its spelling and its pronunciations in
  order. That includes a locked or stranded word. An unclear word drops none, and a folded variant
  isn't dropped. A word that's deleted and added again is another word. An edit that's undone leaves
  the fingerprint as it was.
- Once any change is applied to a dialect, even one that rewrites nothing, all its earlier
  fingerprints are stale for good. Adding sounds, copying, a refused change and a change to another
  dialect don't do that. A repeat with the same `Idempotency-Key` still gets the first answer.
- A change is refused first for a stale `revision`, then for making no sense, then for a stale
  `fingerprint`, and last for a word that's in its way.
- An unknown name in a query is refused after 401 and 403, and ahead of a bad id or body, or a repeat
  of an `Idempotency-Key`. The health check ignores its query.
- Each write to a dialect, its words or its recordings raises its revision by one, even a correction
  that gives a word its own spelling.
- A dialect's writers take turns, so an edit waits while that dialect is being changed or copied. An
  edit of one word or recording that waits for 30 seconds fails with 503, and can be sent again.
- A server makes one copy and two previews of a dialect at a time. Any more wait their turn.
