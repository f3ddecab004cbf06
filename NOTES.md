# Notes

## Open questions about the spec
- Should the Korean fillers U+115F and U+1160 keep two syllables apart? They're invisible, so a verse
  drops them before it counts, and a word is measured as it's printed. So bare consonants or vowels
  that only fillers parted count as one syllable.

## Rules that must always hold
1. The small poem is exactly the short words of the large one, in their order. A reader's large
   poem is the lines that they kept.
2. The haul is every other word. None is lost, and none is made up.
3. Both of an eel's poems are grammatical.
4. An eel's large poem rhymes and scans.
5. The same name and seed bring back the same eel, whichever eels or verses came before it and
   whoever named it. So an eel that names itself chooses only its name, and never its couplets.
6. The joke is on the eel. The families are skilled engineers, with no invented lore or language.
   An eel's small line says of them only what a skilled person can do, such as reading an animal,
   and never hints at powers, even as a figure of speech.
7. It's the same trap: an eel's farewell, typed in as a verse, gives that eel's small poem and haul
   byte for byte.
8. An eel that names itself repeats no couplet of the ten eels before it, whoever named them.
9. An eel that names itself never takes a name that has been met in that sitting.
10. Putting terminal codes or direction marks between the characters of a line with no Escape never
    changes its answer.
11. A name with no terminal code or direction mark goes on bringing the eel that it always has with
    that seed.
12. No word of five letters or more is printed in a small poem, and no shorter one is in the haul.

## Other rules
- Terminal codes are dropped from every line, in one pass and before anything else. A code is Escape
  and `[`, any digits 0 to 9 and semicolons, and then one English letter or `~`. So is Escape, `O`
  and one English capital. Any other Escape is a control character, which parts a verse's words.
- Direction marks (U+061C, U+200E, U+200F, U+202A to U+202E and U+2066 to U+2069) are dropped from
  every line once its codes have gone, and are never printed.
- A long word has five letters or more.
- Capitals and punctuation are no part of a word. A small line starts with a capital and ends with a
  full stop, or with a question mark if one follows the large line's last word.
- An apostrophe stays in its word and isn't counted as a letter.
- The poems may call the families "they", since the scene above says who that is.
- An eel may speak of more than one home, and of more than one friend.
- A farewell is four couplets. One takes credit for the channel, and the last is a parting. No two
  of its lines end on the same word.
- An eel's word is the letters A to Z, with any apostrophes inside it, and may be followed by
  `, ; : . ! ?`. An eel's poem has no dashes, quotation marks, digits or accents.
- The haul is one verse's long words, in lower case, with repeats, under a heading that counts them.
  It doesn't add up over a session.
- Names bring the same eel if they differ only in capitals, in how much space is around their words,
  in how an accent was typed, or in invisible characters such as a zero-width space. For the sake
  of Turkish capitals, i is the same letter with or without its dot.
- A name is never part of either poem, so the trap doesn't touch it.
- A blank or invisible name is asked for again. No eel can be named "quit", "write" or "next", in
  any capitals.
- `next`, in place of a name, brings an eel that names itself. It takes the earliest first name that
  rules 8 and 9 allow. There are 26, from Algernon, Beatrix, Cuthbert, Dorothea, Eustace and
  Florence on to Zenobia, and one that was passed over is tried again for each later eel.
- If no first name will do alone, the eel adds a surname, which gains barrels as a sitting goes on,
  so names never run out. A name with a surname is tried only once in a sitting.
- A name has been met if an earlier eel's differs from it only in the ways that bring the same eel.
- A couplet with other words in its gaps is the same couplet. An eel that's met twice counts twice
  among the ten, and a reader's verse doesn't count. An eel that the reader names may repeat others.
- Any line but `quit` sends an eel's verse. Quitting or ending the input there leaves it unsent.
- The narration wraps at 76 columns of the screen. A wider word in a name is left whole.
- Control characters and invalid UTF-8 in a name are shown as U+FFFD, and so don't count as
  invisible.
- A command is matched as names are, so capitals, spaces around it and invisible characters don't
  matter. Within a verse, `write` and `next` are just lines of it.
- A reader's line is a question if `?`, the wide `？` or the Arabic `؟` follows its last word. Each
  comes downstream as `?`.
- In a reader's verse, letters and digits are Unicode's letters and decimal digits, so `²`, `½` and
  `Ⅷ` part words.
- A Korean syllable, old or modern, is one letter however it was typed, and ends where Unicode's
  rules for graphemes say it does.
- In a reader's verse, U+2010 and U+2011 are hyphens just as `-` is. U+2018, U+2019, U+02BC, U+00B4
  and the backtick are apostrophes just as `'` is. Inside a word, each is printed as typed.
- An accent is any combining mark, including an Indic vowel sign, or a half-width kana's voicing
  mark. One that follows no letter or digit parts words.
- Only a line feed ends a line of a verse. A lone carriage return just parts words.
- A small line that starts with a digit, or in an alphabet with no capitals, gets no capital. A
  letter with no capital of its own is spelled out there, so "ﬁn" becomes "Fin" and "ßet" "Sset". If
  that would give its word five letters or more, as with "ßeta", the line gets no capital.
- Each of the ligatures U+FB00 to U+FB06 counts as the two or three letters that it joins, and is
  otherwise printed as typed. Any other letter, such as "ß", counts as one.
- A seed is any 64-bit signed whole number. A bad option exits with 2, and unreadable input with 1.
