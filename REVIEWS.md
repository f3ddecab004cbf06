# Reviews

## 2027-01-06, after `next` was added

One small bug, in a reader's verse. None was found in the eels or in `next`.

### Bug: an old Korean syllable counts as two or three letters

    printf 'write\n\341\204\207\341\206\236\341\204\205\341\206\236\353\247\244\nsend\n' | tmp/main

The line is "ᄇᆞᄅᆞ매" (U+1107 U+119E U+1105 U+119E U+B9E4), a word of three syllables from the
Middle Korean poem *Yongbieocheonga*.

- **Right answer:** it swims on, and the trap is empty. NOTES.md says "A Korean syllable is one
  letter, however it was typed", so it has three letters.
- **What happened:** the small line is `~`, and the word is in "The day's haul, 1 long word". The
  modern "바라매" swims on, even when it's typed as six jamo. Few readers will meet this.

### For the owner to decide

Each was seen, and none is counted as a bug.

1. **A very long line that's pasted into a terminal is cut short, with no warning.** After `write`,
   paste "oh miserable mud " 300 times as one line. Only 240 "mud"s arrive, and then a "mu" that
   nobody wrote. A Linux terminal keeps 4,095 bytes of a line, and `cat` loses the same text. Through
   a pipe all 300 arrive. README.md says that a verse can be any length. Should it give this limit?
2. **An arrow key puts a letter in the verse.** Typing "I mis", the left arrow and "s you" gives
   "I mis Ds you." The key's escape is dropped, as the rules say, but its "D" is kept.
3. **Other hyphens and apostrophes part a word, and its pieces swim on.** With U+2010 or the
   non-breaking U+2011, "sea-dog" gives "sea dog", though it looks like the word that's caught.
   "won‘t" and "don´t" give "won t" and "don t". With U+02BC, "wonʼt" has five letters and is caught.
4. **A command with a direction mark beside it isn't obeyed.** "send" followed by U+200F joins the
   verse, and comes out as "Send." The mark is invisible in a verse, but not in a command.
5. **A pasted line that's just "Quit" ends the program,** and the verse so far is lost.
6. **README.md's two limits are as it says.** "'Tis" loses its apostrophe, and "我想念我的泥。" is caught
   whole. So is a Thai line whose words are parted by zero-width spaces.

### What was tried

- 63 seeds, including the smallest and largest, each with a sitting that mixed `next`, verses and
  names that `next` would want. A separate model, which told couplets by their printed text, agreed
  with all 2,559 `next`s. Every farewell had the right small poem and haul, and gave them again when
  it was typed in as a verse.
- 2,000 random verses against a separate model, with undo, stanzas, wrapping, wide letters, accents
  and control characters. All agreed.
- 3,461 letters in names, in other capitals, taken apart and with zero-width spaces. Each brought
  the same eel. Also nearly every letter at the start of a small line.
- Random bytes, CRLF, a byte-order mark, bad options, unreadable input, the program piped into
  itself, and Ctrl-D at each prompt of a terminal.
- A million lines, and a million words, accents or emoji in a line or a name: under 2 s each.
  20,000 `next`s took 21 s.
- Reading all 78 couplets and their small poems, for grammar and for how the families are shown.
  That's no stand-in for a Gunditjmara reader, and README.md says that none has seen them.

## 2027-01-06, a second look, where the first didn't go

One more small bug, again in a reader's verse. The code hasn't changed, so the Korean one is still
open. None was found in the eels or in `next`.

### Bug: a five-letter word is printed in the small poem, if it starts with a ligature

    printf 'write\n\357\254\201rst light\nfirst light\nsend\n' | tmp/main

The first line begins with the ligature "ﬁ" (U+FB01), as text that's copied from a PDF often does.
The second has a plain "f" and "i".

- **Right answer:** both small lines are `~`, and the haul has four words. The trap "catches every
  word of five letters or more" (README.md), and the small poem has only short words (NOTES.md,
  rule 1).
- **What happened:** the first small line is "First.", in five plain letters, above a haul of
  "light, first, light". So one word both swims on and is caught. "ﬂuﬀy" gets through too, as "Fluﬀy".

Two of the smaller rules in NOTES.md meet here, and each is kept: "ﬁ" is one of Unicode's letters,
and a ligature that starts a small line is spelled out. It's their joint answer that's ruled out.

### For the owner to decide

Each was seen, and none is counted as a bug, since the rules as written allow it.

1. **Should a ligature count as one letter anywhere?** Later in a line, "ﬂood", "ﬁnal" and "oﬃce"
   swim on as typed, and the reader is told "The trap is empty." The other way about, the Arabic
   "حبي" is caught once it's stretched to "حـــبي", since each stretch (U+0640) counts as a letter.
2. **Capitals in a verse follow English.** The Turkish "IŞIKLI" is hauled as "işikli" and not
   "ışıklı", and "ile" starts a line as "Ile" and not "İle". Names do allow for Turkish.
3. **Some alphabets' own marks break a word, or are lost.** The Armenian question mark, which goes
   inside a word, turns "Ո՞ւր ես" into "Ո ւր ես." The Hebrew "ג׳ינס" gives "ג ינס", and the Catalan
   "col·la" gives "col la". Persian spelling needs its invisible U+200C, and "نه‌ها" comes out joined,
   as "نهها". The Greek question "πού πας;" ends in a full stop, and so does "Why⁉️".
4. **Names that a reader might call the same bring different eels:** "O'Hara" and "O’Hara", and
   "Νίκος" and "ΝΙΚΟΣ", since Greek in capitals drops its accents.

### What was tried

- 5,000 odd names under three seeds, on builds from before `write`, from before `next`, and from
  `stet release`. Apart from the welcome, all match today's build byte for byte.
- The owner's 30 cases. The ticket's six match exactly, and the rest but for the welcome's new rows.
- 100,000 eels. None ends two lines on one word, has a wrong "a" or "an", or passes 76 columns.
- 200 runs with no `--seed`, each brought back by the seed that it showed, and 20 odd command lines.
- The names of 5,000 `next`s typed in capitals, and then 200 more `next`s, which repeated no name.
- Every control, format and space character in a name. Row widths in 13 samples, such as Hindi,
  Tamil, Thai, Tibetan and Arabic, against the C library's. Small lines that start with each of
  2,201 lower-case letters, typed back in, which showed that the bug needs a letter that's spelled out.
- Live pipes, blocking or not, with a letter or a CRLF split between reads. Stopping and resuming.
  Ctrl-C, and Ctrl-D in the middle of a line. Input from a file that's part read, or that the output
  is added to. A full disk and closed streams, each of which is reported.
- 200,000 verses, 200,000 undos, and long runs of mixed accents, sigmas, flags and jamo: under 1 s
  each. A line of 51 MB took 3 s and 790 MB.
- Adding a couplet with a dash, a quotation mark or an unknown bank, in a copy. Each stops the build.
