# Reviews

## 2027-01-07, of d2b5210
**No bug was found.**

### What was tried
All of it was on the built server, with Postgres 15.
- 200 drawn runs of 150 steps, against a model that was written for this review: edits, locks,
  corrections, joins, copies, late checks, and all four kinds of change with their previews.
- Odd spellings and symbols, malformed requests, each role and a stranger, repeats with an
  `Idempotency-Key`, and correcting old spellings that are blank or hide a character.
- Joins, copies, new recordings and a merge at once, on two servers. Killing a server during a merge,
  and sending that again while 600 edits waited.
- Dialects of 200,000 words, with and without a recording of each. Full imports, 60,000 short words
  with many homophones, and a join that moved 1,000,000 recordings (28 s).

### For the owner to decide
README.md or NOTES.md allows each of these. They were all seen, and could hurt a user.
1. **A fingerprint doesn't cover what a change destroys.** Preview removing an unused `r`, which
   rewrites nothing. A linguist then adds a variant with `r`, and a recording of it. The change still
   passes with that fingerprint, drops the variant and unlinks the recording. There's no undo. Only
   `revision` stops that.
2. **A late recording has no mark.** "on" has `ˈɑ n` and `ˈɔ n`, which a merge folds. A recording of
   `ˈɑ n` that's added just before the merge is marked. The same one added just after isn't.
3. **A preview leaves out words that already share a variant.** "don" is `t ˈɑ n`, and "dawn" is
   `t ˈɔ n` or `t ˈɑ n`. Merging ɑ and ɔ takes away the only way to tell them apart, and lists no pair.
4. **A lock doesn't protect recordings.** Any linguist can delete those of a word that someone else
   has locked.
5. **A join into a locked word can be refused though it adds no variant.** "cot" is locked at version
   1. "cto" has the same one variant and a recording, at version 2. The join gets 409 `locked`, where
   at version 1 it would pass. NOTES.md has this as an open question.
6. **Five or more busy dialects hold up the rest.** With a merge and four previews sent to each of six
   large dialects, reading a small one took 13 s.
7. **Names can still look blank or alike.** U+3164 alone and U+2800 alone are accepted as spellings. So
   are "cot" with U+200D after it, beside "cot", and "ice cream" with two spaces or a no-break space.

### Slow, but only on input that a user is unlikely to have
- **Very many shared variants.** Take 10,000 words, each with 20 random variants of eight sounds from
  `a` and `b`. Previewing a merge of the two took 188 s. Sending it with that fingerprint held the
  dialect for 62 s, and then got 500 and changed nothing. Without a fingerprint it took 1.3 s.
- **Very many tiny dialects.** Beside 1,800 dialects of 8 words, some imports of 10,000 words into a
  new one took 10 to 34 s, and the rest about 1 s. Beside 500 dialects of 20 words, none was slow.
