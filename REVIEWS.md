# Reviews

## 2027-01-07, of d2b5210
**No bug was found.**

### What was tried
All of it was on the built server, with Postgres 15.
- 200 drawn runs of 150 steps, against a model that was written for this review: edits, locks,
  corrections, joins, copies, late checks, and all four kinds of change with their previews.
- Odd spellings and symbols, malformed requests, each role and a stranger, repeats with an
  `Idempotency-Key`, and correcting old spellings that are blank or hide a character.
- Joins, copies, new recordings and a merge at once, on two servers. Killing a server during a merge,
  and sending that again while 600 edits waited.
- Dialects of 200,000 words, with and without a recording of each. Full imports, 60,000 short words
  with many homophones, and a join that moved 1,000,000 recordings (28 s).

### For the owner to decide
README.md or NOTES.md allows each of these. They were all seen, and could hurt a user.
1. **A fingerprint doesn't cover what a change destroys.** Preview removing an unused `r`, which
   rewrites nothing. A linguist then adds a variant with `r`, and a recording of it. The change still
   passes with that fingerprint, drops the variant and unlinks the recording. There's no undo. Only
   `revision` stops that.
2. **A late recording has no mark.** "on" has `ˈɑ n` and `ˈɔ n`, which a merge folds. A recording of
   `ˈɑ n` that's added just before the merge is marked. The same one added just after isn't.
3. **A preview leaves out words that already share a variant.** "don" is `t ˈɑ n`, and "dawn" is
   `t ˈɔ n` or `t ˈɑ n`. Merging ɑ and ɔ takes away the only way to tell them apart, and lists no pair.
4. **A lock doesn't protect recordings.** Any linguist can delete those of a word that someone else
   has locked.
5. **A join into a locked word can be refused though it adds no variant.** "cot" is locked at version
   1. "cto" has the same one variant and a recording, at version 2. The join gets 409 `locked`, where
   at version 1 it would pass. NOTES.md has this as an open question.
6. **Five or more busy dialects hold up the rest.** With a merge and four previews sent to each of six
   large dialects, reading a small one took 13 s.
7. **Names can still look blank or alike.** U+3164 alone and U+2800 alone are accepted as spellings. So
   are "cot" with U+200D after it, beside "cot", and "ice cream" with two spaces or a no-break space.

### Slow, but only on input that a user is unlikely to have
- **Very many shared variants.** Take 10,000 words, each with 20 random variants of eight sounds from
  `a` and `b`. Previewing a merge of the two took 188 s. Sending it with that fingerprint held the
  dialect for 62 s, and then got 500 and changed nothing. Without a fingerprint it took 1.3 s.
- **Very many tiny dialects.** Beside 1,800 dialects of 8 words, some imports of 10,000 words into a
  new one took 10 to 34 s, and the rest about 1 s. Beside 500 dialects of 20 words, none was slow.

## 2027-01-07, a second review, of 7c031a4
**One bug was found.** No data was lost, and no pronunciation or preview was wrong.

### Bug: one copy or merge holds up writes to another dialect
**Input.** Start one server on an empty database. Add two dialects of 40 sounds, and import 200,000
words into A and 50 into B. Every 0.2 s, import 50 more words into B, or add one word. Meanwhile send
a single copy of A, or a merge of two of its sounds. Nothing else is running.

**The right answer.** B's writes don't wait for A. README.md says "One busy dialect doesn't hold up
the others", and makes an exception only for five or more.

**What it did.** A write to B stopped during the last part of A's request, and Postgres showed a wait
for a lock. Otherwise these writes took about 0.01 s or less. Reads of B never waited.

| Words in A | Sent to A | Sent to B | B's longest wait, in each run |
|-|-|-|-|
| 200,000 | a copy, of about 13 s | 50 words | 5.6, 5.4 and 5.5 s |
| 200,000 | a merge, of about 4 s | 50 words | 1.9, 2.2 and 1.5 s |
| 200,000 | a copy, of 11 s | one word | 4.1 and 0.9 s |
| 200,000 | a merge, of 6 s | one word | none |
| 1,000,000 | a copy, of about 60 s | one word | 27 and 24 s |
| 1,000,000 | a merge, of 41 s | one word | 14 s |
| 1,300,000 | a copy, of 99 s | one word | 31 s, and then 503 "it may have been done" |

In the last run, three writes to A were also waiting, on a second server.

### What else was tried
All of it was on the built server, with Postgres 15.
- Upgrading a database that 9f98d3e had filled, repeating a change across that upgrade, and starting
  the old build again.
- Cutting the database's connections, hanging up, and stopping the server, each at three points in a
  replace that swaps sounds. Sent again with its `Idempotency-Key`, it was made just once.
- Writes that wait on a second server for a copy of 99 s.
- A database that Postgres had analyzed at 60 words and that then grew to 100,000, with up to 20,000
  recordings of a few words.
- One key used for another route, query or caller. Misspelled, misplaced, repeated and null fields in
  a change, and odd cursors, filters and locations.
- Tie bars, tones, lone combining marks and X-SAMPA as symbols, an inventory of 12,000, imports of
  about 2,000,000 sounds, and a full page of the largest recordings.

### For the owner to decide
The docs don't rule these out. They were all seen, and could hurt a user.
1. **A fingerprint doesn't stop a replace from being made twice.** With only "tune", `t ˈu n`, preview
   README.md's rule that makes `u` into `j u`. Send it twice with that fingerprint, and no `revision`
   or `Idempotency-Key`. Both get 200, and "tune" is `t j j ˈu n`.
2. **A guard that's put in the query is ignored.** `POST …/changes?revision=999&fingerprint=x` makes
   the change. An unknown name in the body gets 400, but one in the query doesn't.
3. **An empty spelling finds every word.** `GET …/words?spelling=` lists the whole dialect, so a script
   that takes the first match gets an unrelated word. `?spelling=%20` gets 400.
