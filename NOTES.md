# Notes

## Open questions about the spec
None.

## Rules that must always hold
1. The small poem is exactly the short words of the large one, in their order.
2. The haul is every other word. None is lost, and none is made up.
3. Both poems are grammatical.
4. The large poem rhymes and scans.
5. The same name and seed bring back the same eel, whichever eels came before it.
6. The joke is on the eel. The families are skilled engineers, with no invented lore or language.
   A small line says of them only what a skilled person can do, and never hints at powers, even as
   a figure of speech.

## Other rules
- A long word has five letters or more.
- Capitals and punctuation are no part of a word. A small line starts with a capital and ends with a
  full stop, or with a question mark if one follows the large line's last word.
- An apostrophe stays in its word and isn't counted as a letter.
- The poems may call the families "they", since the scene above says who that is.
- An eel may speak of more than one home, and of more than one friend.
- A farewell is four couplets. One takes credit for the channel, and the last is a parting. No two
  of its lines end on the same word.
- A word of a poem is the letters A to Z, with any apostrophes inside it, and may be followed by
  `, ; : . ! ?`. A poem has no dashes, quotation marks, digits or accents.
- The haul is one eel's long words, in lower case, with repeats, under a heading that counts them.
  It doesn't add up over a session.
- Names bring the same eel if they differ only in capitals, in how much space is around their words,
  in how an accent was typed, or in invisible characters such as a zero-width space. For the sake
  of Turkish capitals, i is the same letter with or without its dot.
- A name is never part of either poem, so the trap doesn't touch it.
- A blank or invisible name is asked for again. No eel can be named "quit", in any capitals.
- Any line but `quit` sends the verse. Quitting or ending the input there leaves it unsent.
- The narration wraps at 76 columns of the screen. A wider word in a name is left whole.
- Control characters, direction marks and invalid UTF-8 in a name are shown as U+FFFD, and so don't
  count as invisible.
- A seed is any 64-bit signed whole number. A bad option exits with 2, and unreadable input with 1.
