# Reviews

## 2027-01-06, after `next` was added

One small bug, in a reader's verse. None was found in the eels or in `next`.

### Bug: an old Korean syllable counts as two or three letters

    printf 'write\n\341\204\207\341\206\236\341\204\205\341\206\236\353\247\244\nsend\n' | tmp/main

The line is "ᄇᆞᄅᆞ매" (U+1107 U+119E U+1105 U+119E U+B9E4), a word of three syllables from the
Middle Korean poem *Yongbieocheonga*.

- **Right answer:** it swims on, and the trap is empty. NOTES.md says "A Korean syllable is one
  letter, however it was typed", so it has three letters.
- **What happened:** the small line is `~`, and the word is in "The day's haul, 1 long word". The
  modern "바라매" swims on, even when it's typed as six jamo. Few readers will meet this.

### For the owner to decide

Each was seen, and none is counted as a bug.

1. **A very long line that's pasted into a terminal is cut short, with no warning.** After `write`,
   paste "oh miserable mud " 300 times as one line. Only 240 "mud"s arrive, and then a "mu" that
   nobody wrote. A Linux terminal keeps 4,095 bytes of a line, and `cat` loses the same text. Through
   a pipe all 300 arrive. README.md says that a verse can be any length. Should it give this limit?
2. **An arrow key puts a letter in the verse.** Typing "I mis", the left arrow and "s you" gives
   "I mis Ds you." The key's escape is dropped, as the rules say, but its "D" is kept.
3. **Other hyphens and apostrophes part a word, and its pieces swim on.** With U+2010 or the
   non-breaking U+2011, "sea-dog" gives "sea dog", though it looks like the word that's caught.
   "won‘t" and "don´t" give "won t" and "don t". With U+02BC, "wonʼt" has five letters and is caught.
4. **A command with a direction mark beside it isn't obeyed.** "send" followed by U+200F joins the
   verse, and comes out as "Send." The mark is invisible in a verse, but not in a command.
5. **A pasted line that's just "Quit" ends the program,** and the verse so far is lost.
6. **README.md's two limits are as it says.** "'Tis" loses its apostrophe, and "我想念我的泥。" is caught
   whole. So is a Thai line whose words are parted by zero-width spaces.

### What was tried

- 63 seeds, including the smallest and largest, each with a sitting that mixed `next`, verses and
  names that `next` would want. A separate model, which told couplets by their printed text, agreed
  with all 2,559 `next`s. Every farewell had the right small poem and haul, and gave them again when
  it was typed in as a verse.
- 2,000 random verses against a separate model, with undo, stanzas, wrapping, wide letters, accents
  and control characters. All agreed.
- 3,461 letters in names, in other capitals, taken apart and with zero-width spaces. Each brought
  the same eel. Also nearly every letter at the start of a small line.
- Random bytes, CRLF, a byte-order mark, bad options, unreadable input, the program piped into
  itself, and Ctrl-D at each prompt of a terminal.
- A million lines, and a million words, accents or emoji in a line or a name: under 2 s each.
  20,000 `next`s took 21 s.
- Reading all 78 couplets and their small poems, for grammar and for how the families are shown.
  That's no stand-in for a Gunditjmara reader, and README.md says that none has seen them.
