# What the Eel Meant

At Budj Bim, Gunditjmara families have guided eels through stone channels for thousands of years.
The eels in this program believe the route was their own idea.

Name one, and it delivers a rhyming farewell. Press Enter, and a woven trap catches every word of
five letters or more. What swims on is what the eel really felt.

| Slippy, Grand Vizier of the Damp Bit | What Slippy meant |
|-|-|
| I act nobly: big gestures, unparalleled poise. | I act big. |
| I am hardly just some little tube making noise. | I am just some tube. |
| The ridiculous rain never sang me a song; | The rain sang me a song. |
| I certainly never sang back, being strong. | I sang back. |
| They cut into old lava with wonderful care; | They cut into old lava with care. |
| I just took a long nap, overseeing things there. | I just took a long nap. |
| Wait for portraits depicting me, suitably framed; | Wait for me. |
| I want glory, though never to come home ashamed. | I want to come home. |

## Running it

    stet build
    tmp/main                                    # type a name, press Enter, and repeat
    printf 'Slippy\n\n' | tmp/main --seed 7     # the eel above

Type `quit` or press Ctrl-D to stop. The same name and seed bring back the same eel. Without
`--seed`, the program picks a seed and shows it.

Type `next` in place of a name, and an eel names itself: Algernon, if it can, or Beatrix, and so on
to the likes of Beatrix Marshby-Finchley. It takes no name that you've met in this sitting, and
repeats no couplet of the last ten eels. Its name and the seed bring it back, like any other eel.

## Writing your own verse

Type `write` in place of a name, and then your verse. On a line of its own, `peek` shows what gets
through so far, `undo` takes back a line, and `send` finishes. Ctrl-D sends it and stops, and
`quit` leaves it unsent.

    write
    I certainly never miss my miserable provincial mud;
    Would anyone, frankly, miss me?
    send

That arrives as "I miss my mud." and "Miss me?", with a haul of seven words. Blank lines part
stanzas. A verse can be any length, in any alphabet, and digits count as letters. "Won't" and
"6,600" swim on, and "sea-dog" is caught whole. So is "ﬁrst", whose ligature is two letters.

## Limits

- A terminal may cut a line short at about 4,000 bytes, though piped text arrives whole. Arrow keys
  are ignored.
- A pasted line that's only a command, such as "Quit", is obeyed.
- A verse's capitals and punctuation follow English, so another language's own marks may part a
  word, be lost or count as letters.
- An apostrophe at a word's edge, as in "'tis", is lost like a quotation mark.
- Writing with no spaces is parted only at its punctuation.
- Names that differ in an accent or a kind of apostrophe bring different eels.

## What's checked

**Proved,** of any eel's poems and haul, as text. A word is a run of letters and apostrophes, and is
compared without its capitals.
- The large poem has the farewell's words, line for line.
- Each line of the small poem is exactly its large line's words of four letters or fewer, in order.
- The haul is exactly the other words, in order and with no capitals, and its heading counts them.

**Proved,** of any name and seed:
- A farewell is four whole couplets from src/couplets/, with one of the allowed words in each gap.
  So the tests of those couplets, below, cover every eel.
- One of the four is from the list about the channel, and the last is from the partings.
- An eel depends on nothing but its name and the seed.
- The same name brings the same scene, title and farewell.

**Proved,** of an eel that names itself:
- It repeats no couplet of the last ten eels, even with other words in the gaps.
- It never has the same name as an earlier eel of the sitting, however long ago that one came.
- It takes the earliest first name in src/peerage.stet that meets both rules, if there is one.
- It's the very eel that its name and the seed would bring.

These proofs take Stet's `unicode.name_key` on trust for what counts as the same name. It's only
tested that capitals, extra spaces, invisible characters and how an accent was typed make no
difference, and that names which really differ are kept apart.

**Proved,** of the steps that a reader's verse goes through:
- Each line of verse that has a word joins the end, and an undo removes just the last such line.
- Exactly the words of four letters or fewer get through each line, and the haul is exactly the
  other words of the lines that were kept, both in order.
- Wrapping a small line changes nothing but its spacing. The haul's rows have just its words, in
  order and in lower case, with commas between them.

A reader's small poem as a whole is only tested. The proofs leave out finding the words, counting
their letters, joining those that get through into a sentence, and putting every line in the poem.

**Proved,** of dropping terminal codes and direction marks: it changes nothing in a line that has no
Escape and no direction mark. That it drops them from other lines is only tested.

No proof covers the conversation: telling a command from a name or a line of verse, adding each eel
that you meet to those remembered, and printing the results. The proofs also don't rule out a crash,
or a `next` that searches for ever.

**Checked as it's built:** a couplet has only words and the marks `, ; : . ! ?`, so a dash or a
quotation mark is refused. The words in src/vocabulary.stet get the same check at run time.

**Only tested:**
- That an eel's poems and haul are printed, with the right capitals and punctuation, and that
  nothing else is said but the narration. Generated sittings are compared with a plain model word
  for word, and six with test/transcripts/ byte for byte.
- That terminal codes and direction marks make no difference to a name, a command or a verse. They
  are put between the characters of generated sittings.
- Finding a reader's words, against a plain model, and counting their letters. Each kind of hyphen
  and apostrophe is compared with the plain one, and Korean with Unicode's rules for a syllable.
- That no long word is printed in a reader's small poem, and no short one in the haul, for every
  letter that has a case. Seven sittings of stray keys and pasted text match test/transcripts/ byte for
  byte.
- Making a reader's small line of its words, with a capital and a last mark, and setting those lines
  in stanzas. Also where rows break, and the commands. Generated sittings are compared with a model,
  and seven with test/transcripts/ byte for byte.
- That a farewell that's typed in gives that eel's small poem and haul: in whole sittings, and for
  every line that the couplets can make.
- That `next` finds a name at all, that the names start with Algernon to Florence and can be typed
  back in, and that no two couplets can make the same line. Generated sittings are compared with a
  model, two of 1,000 `next`s are searched for repeats, and six match test/transcripts/ byte for byte.
- That a name and seed go on bringing the same eel as the program changes, by checksums of 2,000
  plain names and 23 odd ones.
- That a whole eel comes back after other eels, after a reader's verses and in another run.
- The conversation and the exit codes, that the narration fits a terminal, and that no two lines of
  a farewell end on the same word.
- Metre (anapaestic tetrameter), rhyme, and "a" or "an", in every line that the couplets can make.
  The lists of stresses and rhymes are written by hand.

Grammar, rhyme and metre are promised only for the eels.

**Only read:** the rest of the grammar, and how the families are shown. No Gunditjmara reader has
seen the text. Tests hold the program's words to the copies below, so they can't change unnoticed,
but no test can tell whether a copy was read with care.

| To proofread | Read |
|-|-|
| The large poems | test/boasts/ |
| The small poems | test/meanings/ |
| The scenes with the families, and the eels' titles | test/scenes.txt |
| The narration around them | test/transcripts/ |

## Adding a couplet

Write it in src/couplets/, where `sad/shy` means either word, and `$drab` means any word of that
bank in src/vocabulary.stet. Put it at the same place in test/boasts/, with its banks spelled out,
and read it with each choice. Put what it means in test/meanings/, and its new words in
test/stresses.txt and test/rhymes.txt. New couplets change which eel a name brings, so the example
above, test/transcripts/ and the checksums in
test/session.sh and src/main.tests may need to change too. test/next.sh counts the couplets.

To reword a line and leave the rest of every eel alone, keep its number of words, its choices in
their places and its last word. Each word uses up a random number, even where there's no choice.
