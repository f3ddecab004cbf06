# Notes

## Rules that must always hold
1. The small poem is exactly the short words of the large one, in their order, and the haul is all
   the rest. A word is measured as it's printed, so a small poem never shows one of five letters or
   more, and a haul never shows a shorter one. A reader's large poem is the lines that they kept.
2. There's one trap: an eel's farewell, typed in as a verse, gives that eel's small poem and haul
   byte for byte.
3. Both of an eel's poems are grammatical, and the large one rhymes and scans.
4. The same name and seed bring back the same eel, whichever eels or verses came before it, whoever
   named it, and from one version of the program to the next. So an eel that names itself chooses
   only its name, and never its couplets.
5. An eel that names itself takes no name that has been met in that sitting, and repeats no couplet
   of the ten eels before it, whoever named them.
6. The joke is on the eel. The families are skilled engineers, with no invented lore or language.
   An eel's small line says of them only what a skilled person can do, such as reading an animal,
   and never hints at powers, even as a figure of speech.
7. Putting terminal codes or direction marks between the characters of a line with no Escape never
   changes its answer.

## Other rules

### Input and options
- Only a line feed ends a line. In a verse, a lone carriage return just parts words.
- Terminal codes are dropped from every line, in one pass and before anything else. A code is Escape
  and `[`, any digits 0 to 9 and semicolons, and then one English letter or `~`. So is Escape, `O`
  and one English capital. Any other Escape is a control character, which parts a verse's words.
- Direction marks (U+061C, U+200E, U+200F, U+202A to U+202E and U+2066 to U+2069) are dropped from
  every line once its codes have gone, and are never printed.
- A seed is any 64-bit signed whole number. A bad option exits with 2, and unreadable input with 1.

### Names and commands
- Two names are the same, for bringing an eel and for having been met, if they differ only in
  capitals, in how much space is around their words, in how an accent was typed, or in invisible
  characters such as a zero-width space. For the sake of Turkish capitals, i is the same letter with
  or without its dot.
- A command is matched in the same way, so no eel can be named "quit", "write" or "next". Within a
  verse, `write` and `next` are just lines of it.
- A blank or invisible name is asked for again. Control characters and invalid UTF-8 in a name are
  shown as U+FFFD, and so don't count as invisible.
- A name is never part of either poem, so the trap doesn't touch it.
- Any line but `quit` sends an eel's verse. Quitting or ending the input there leaves it unsent.

### An eel's farewell
- A farewell is four couplets. One takes credit for the channel, and the last is a parting. No two
  of its lines end on the same word.
- An eel's word is the letters A to Z, with any apostrophes inside it, and may be followed by
  `, ; : . ! ?`. An eel's poem has no dashes, quotation marks, digits or accents.
- The poems may call the families "they", since the scene above says who that is.
- An eel may speak of more than one home, and of more than one friend.

### Eels that name themselves
- Such an eel takes the earliest first name that rule 5 allows. There are 26, from Algernon,
  Beatrix, Cuthbert, Dorothea, Eustace and Florence on to Zenobia, and one that was passed over is
  tried again for each later eel.
- If no first name will do alone, the eel adds a surname, which gains barrels as a sitting goes on,
  so names never run out. A name with a surname is tried only once in a sitting.
- A couplet with other words in its gaps is the same couplet. An eel that's met twice counts twice
  among the ten, and a reader's verse doesn't count. An eel that the reader names may repeat others.

### Words and their letters
- Letters and digits are Unicode's letters and decimal digits, so `²`, `½` and `Ⅷ` part words.
  Capitals and punctuation are no part of a word.
- A letter counts as one, even "ß", with two exceptions. Each of the ligatures U+FB00 to U+FB06
  counts as the two or three letters that it joins, though it's printed as typed. A Korean syllable,
  old or modern, is one letter however it was typed, and ends where Unicode's rules for graphemes
  say it does.
- A verse's invisible characters are dropped before its words are found. The Korean fillers U+115F
  and U+1160 are among them, so bare consonants or vowels that only fillers parted are one syllable.
- The apostrophes are `'`, U+2018, U+2019, U+02BC, U+00B4 and the backtick, and the hyphens are `-`,
  U+2010 and U+2011. Inside a word, each is printed as typed, and isn't counted as a letter.
- An accent is any combining mark, including an Indic vowel sign, or a half-width kana's voicing
  mark. One that follows no letter or digit parts words.

### What's printed
- A small line starts with a capital, unless it starts with a digit or in an alphabet that has none.
  A letter with no capital of its own is spelled out there, so "ﬁn" becomes "Fin" and "ßet" "Sset".
  If that would give its word five letters or more, as with "ßeta", the line gets no capital.
- A small line ends with `?` if `?`, the wide `？` or the Arabic `؟` follows the large line's last
  word, and otherwise with a full stop.
- The haul is one verse's long words, in lower case, with repeats, under a heading that counts them.
  It doesn't add up over a sitting.
- The narration wraps at 76 columns of the screen. A wider word in a name is left whole.
