# Notes

## Open questions about the spec
- **How long is a long word?** The spec's example lets "miss" through and catches "never", so the
  trap holds words of five letters or more.
- **Do capitals and punctuation count as part of a word?** They're taken not to. Each small line
  starts with a capital, and ends with a full stop, or a question mark if one follows the large
  line's last word.
- **Is an apostrophe a letter?** It's taken to stay in its word without counting, so "won't" gets
  through and "mustn't" is caught.
- **May the poems call the families just "they"?** They do, and rely on the scene above to say who
  that is. But "Historians claim they laid each rock with care" can be read as crediting the
  historians, or as doubting the families. It could name the builders instead.
- **Is "They see into my head" invented lore?** It's taken as a figure of speech for knowing eels
  well, as is "They can tell the lake when to flow". But the small poem is the honest one, so a
  reader may take them at their word. Either couplet could be dropped.
- **Must an eel keep to one home and one friend?** It needn't. Fewer than one in a hundred speak of
  both "my pool" and "my hole", or the like, and one may love a duck and then a frog.

## Rules that must always hold
1. The small poem is exactly the short words of the large one, in their order.
2. The haul is every other word. None is lost, and none is made up.
3. Both poems are grammatical.
4. The large poem rhymes and scans.
5. The same name and seed bring back the same eel, whichever eels came before it.
6. The joke is on the eel. The families are skilled engineers, with no invented lore or language.

## Other rules
- A farewell is four couplets. One takes credit for the channel, and the last is a parting. No two
  of its lines end on the same word.
- A word of a poem is the letters A to Z, with any apostrophes inside it, and may be followed by
  `, ; : . ! ?`. A poem has no dashes, quotation marks, digits or accents.
- The haul is one eel's long words, in lower case, with repeats, under a heading that counts them.
  It doesn't add up over a session.
- Names bring the same eel if they differ only in capitals, in how much space is around their words,
  in how an accent was typed, or in invisible characters such as a zero-width space. For the sake
  of Turkish capitals, i is the same letter with or without its dot.
- A name is never part of either poem, so the trap doesn't touch it.
- A blank or invisible name is asked for again. No eel can be named "quit", in any capitals.
- Any line but `quit` sends the verse. Quitting or ending the input there leaves it unsent.
- The narration wraps at 76 columns of the screen. A wider word in a name is left whole.
- Control characters, direction marks and invalid UTF-8 in a name are shown as U+FFFD, and so don't
  count as invisible.
- A seed is any 64-bit signed whole number. A bad option exits with 2, and unreadable input with 1.
