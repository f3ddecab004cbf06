# What the Eel Meant

This is a comic poetry program for the terminal. You name an eel, and it delivers a pompous rhyming
farewell. You press Enter, and a woven trap catches every word of five letters or more. What swims
on is a small poem that says what the eel really felt.

At Budj Bim, Gunditjmara families have guided eels through stone channels for thousands of years.
The eels in this program believe the route was their own idea.

## Meeting an eel

Build the program, and have an eel named Slippy send its verse down the channel:

```sh
stet build
printf 'Slippy\n\n' | tmp/main --seed 7
```

Between its welcome and its closing lines, it prints this:

```text
A Gunditjmara family is resetting a stone in the weir, to hold the water at
just the right depth. Slippy assumes that they have come about the poetry.

Slippy, Grand Vizier of the Damp Bit, bids you farewell:

    I act nobly: big gestures, unparalleled poise.
    I am hardly just some little tube making noise.
    The ridiculous rain never sang me a song;
    I certainly never sang back, being strong.
    They cut into old lava with wonderful care;
    I just took a long nap, overseeing things there.
    Wait for portraits depicting me, suitably framed;
    I want glory, though never to come home ashamed.

Press Enter to send the verse down the channel.
~~~~~~~~~~~~~~~~~~~~~~~~~~~~~~~~~<XXXXXXXX> ~  ~   ~    ~     ~      ~

What Slippy meant:

    I act big.
    I am just some tube.
    The rain sang me a song.
    I sang back.
    They cut into old lava with care.
    I just took a long nap.
    Wait for me.
    I want to come home.

The day's haul, 26 long words:

    nobly, gestures, unparalleled, poise, hardly, little, making, noise,
    ridiculous, never, certainly, never, being, strong, wonderful,
    overseeing, things, there, portraits, depicting, suitably, framed,
    glory, though, never, ashamed

Slippy swims on to the sea, a good deal lighter.
```

To type the names yourself, run `tmp/main` alone. Type `quit` or press Ctrl-D to stop. The same name
and seed bring back the same eel. Without `--seed`, the program picks a seed and shows it.

Type `next` in place of a name, and an eel names itself: Algernon, if it can, or Beatrix, and so on
to the likes of Beatrix Marshby-Finchley. It takes no name that you've met in this sitting, which is
one run of the program, and repeats no couplet of the last ten eels. Its name and the seed bring it
back, like any other eel.

## Writing your own verse

Type `write` in place of a name, and then your verse. On a line of its own, `peek` shows what gets
through so far, `undo` takes back a line, and `send` finishes. Ctrl-D sends it and stops, and
`quit` leaves it unsent.

    write
    I certainly never miss my miserable provincial mud;
    Would anyone, frankly, miss me?
    send

That arrives as "I miss my mud." and "Miss me?", with a haul of seven words. Blank lines part
stanzas. A verse can be any length, in any alphabet, and digits count as letters. "Won't" and
"6,600" swim on, and "sea-dog" is caught whole. So is "ﬁrst", whose ligature is two letters.

## Limits

- A terminal may cut a line short at about 4,000 bytes, though piped text arrives whole. Arrow keys
  are ignored.
- A pasted line that's only a command, such as "Quit", is obeyed.
- A verse's capitals and punctuation follow English, so another language's own marks may part a
  word, be lost or count as letters.
- An apostrophe at a word's edge, as in "'tis", is lost like a quotation mark.
- Writing with no spaces is parted only at its punctuation.
- Names that differ in an accent or a kind of apostrophe bring different eels.

## What's proved

`stet prove` shows that these rules hold for every input.

- An eel's large poem has its farewell's words. Each small line is exactly the short words of its
  large line, in order, and the haul lists and counts all the rest. This is proved of the finished
  rows of text, apart from their punctuation and the poems' capitals.
- A farewell is four whole couplets from src/couplets/. One is about the channel, and the last is a
  parting. An eel depends on nothing but its name and the seed.
- An eel that names itself has a new name, repeats no couplet of the last ten eels, and takes the
  earliest first name that allows both. It's the very eel that its name would bring.
- In your own verse, each line with a word joins the end, and `undo` removes just the last. Once the
  words have been found and their letters counted, exactly the short ones get through, and the haul
  lists exactly the rest. Wrapping a small line changes only its spacing.
- Dropping terminal codes and direction marks changes nothing in a line that has no Escape and no
  such mark.

The proofs take Stet's `unicode.name_key` on trust for what counts as the same name. They don't rule
out a crash, or a `next` that searches for ever.

## What's only tested

`stet test --scripts` checks the rest, mostly against plain models and recorded sittings.

- The conversation is only tested. That includes telling commands from names, matching names that
  were typed differently, dropping codes and marks, remembering each eel, and printing the results.
- So are finding the words of your own verse, counting their letters, and joining the short ones
  into sentences and stanzas, as well as every poem's capitals and punctuation.
- Metre (anapaestic tetrameter), rhyme, and "a" or "an" are tested in every line that the couplets
  can make. The lists of stresses and rhymes are written by hand.

The rest of the eels' grammar, and how the families are shown, have only been proofread. No
Gunditjmara reader has seen the text. The tests hold the program to the proofread copies, which are
test/boasts/ for the large poems, test/meanings/ for the small ones, test/scenes.txt for the scenes
and titles, and test/transcripts/ for the narration.

## Adding a couplet

Write it in src/couplets/, where `sad/shy` means either word, and `$drab` means any word of that
bank in src/vocabulary.stet. It may have only words and the marks `, ; : . ! ?`, so a dash or a
quotation mark stops the build. A bank's words get the same check as the program runs.

Put it at the same place in test/boasts/, with its banks spelled out, and read it with each choice.
Put what it means in test/meanings/, and its new words in test/stresses.txt and test/rhymes.txt.
New couplets change which eel a name brings, so the example above, test/transcripts/ and the
checksums in test/session.sh and src/end_to_end/names.tests may need to change too. test/next.sh
counts the couplets.

To reword a line and leave the rest of every eel alone, keep its number of words, its choices in
their places and its last word. Each word uses up a random number, even where there's no choice.
