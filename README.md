# What the Eel Meant

At Budj Bim, Gunditjmara families have guided eels through stone channels for thousands of years.
The eels in this program believe the route was their own idea.

Name one, and it delivers a rhyming farewell. Press Enter, and a woven trap catches every word of
five letters or more. What swims on is what the eel really felt.

| Slippy, Grand Vizier of the Damp Bit | What Slippy meant |
|-|-|
| I act nobly: big gestures, unparalleled poise. | I act big. |
| I am hardly just some little tube making noise. | I am just some tube. |
| The ridiculous rain never sang me a song; | The rain sang me a song. |
| I certainly never sang back, being strong. | I sang back. |
| They cut into old lava with wonderful care; | They cut into old lava with care. |
| I just took a long nap, overseeing things there. | I just took a long nap. |
| Wait for portraits depicting me, suitably framed; | Wait for me. |
| I want glory, though never to come home ashamed. | I want to come home. |

## Running it

    stet build
    tmp/main                                    # type a name, press Enter, and repeat
    printf 'Slippy\n\n' | tmp/main --seed 7     # the eel above

Type `quit` or press Ctrl-D to stop. The same name and seed bring back the same eel. Without
`--seed`, the program picks a seed and shows it.

## What's checked

**Proved,** for any verse that's given to the trap: each line that comes out is exactly that line's
words of four letters or fewer, in order, and the haul is exactly the other words, in order. The
compiler also checks that making an eel reads nothing but its name and the seed.

**Only tested:** splitting a line into words, and printing the poems and the haul, by comparing the
printed poems with each other. Also the conversation, and that an eel comes back in another run.
Every line that the couplets can make is tested for metre (anapaestic tetrameter) and rhyme,
against hand-written lists of stresses and rhymes.

**Only read:** grammar, apart from "a" and "an", and how the families are shown. A test does hold
the small poems to the sentences in test/meanings/, so those files are all there is to proofread
downstream.

## Adding a couplet

Write it in src/couplets/, where `sad/shy` means either word, and `$drab` means any word of that
bank in src/vocabulary.stet. Put what it means at the same place in test/meanings/, and its new
words in test/stresses.txt and test/rhymes.txt. New couplets change which eel a name brings.
