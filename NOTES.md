# Notes

## Open questions about the spec
- **When are two words indistinguishable?** Here, when they share a pronunciation, stress included.
  A preview lists the pairs that would share one and share none today.
- **What does removing a sound do to unlocked words?** Here it drops each variant that uses the
  sound, and is refused if that would leave a word with none.
- **What if two split rules disagree about one place?** Here the split is refused, so that the order
  of the rules can't matter either.
- **Does a locked entry stop a change, or sit it out?** Here it stops the whole change, even a split
  that keeps the old sound, so that no dialect is left half rewritten.
- **Which recordings need another check?** Here, those of a variant that was rewritten, dropped or
  folded with another. Those of the word's other variants don't.

## Rules that must always hold
1. Every pronunciation uses only symbols in its own dialect's inventory.
2. No word loses its last pronunciation.
3. A locked entry never changes, and a sound that it uses is never removed.
4. A split is judged against the original sequence, so the order of rewriting never matters.
5. A recording never passes as checked against a pronunciation that has since changed.
6. A preview tells the truth: it changes nothing, and misses no pair of words that would come to
   sound alike and no locked entry in the way.
7. Only a lead copies a dialect or changes its inventory, and a change happens whole or not at all,
   in that dialect alone.
