seed: 7
typed: "\u200f\n"
typed: "\u202aSlippy\u202c \u200e\n"
typed: "quit\u200f\n"
printed:
WHAT THE EEL MEANT

At Budj Bim, Gunditjmara families have guided eels through stone channels
for thousands of years. The eels believe the route was their own idea.

To meet today's eels again, use their names and --seed 7

To put a verse of your own through the trap, type write.
To let an eel name itself, type next.

An eel clears its throat. Name it, or type quit.
It will not perform unannounced. Name it, or type quit.

A Gunditjmara family is resetting a stone in the weir, to hold the water at
just the right depth. Slippy assumes that they have come about the poetry.

Slippy, Grand Vizier of the Damp Bit, bids you farewell:

    I act nobly: big gestures, unparalleled poise.
    I am hardly just some little tube making noise.
    The ridiculous rain never sang me a song;
    I certainly never sang back, being strong.
    They cut into old lava with wonderful care;
    I just took a long nap, overseeing things there.
    Wait for portraits depicting me, suitably framed;
    I want glory, though never to come home ashamed.

Press Enter to send the verse down the channel.

The families check the weir for tomorrow. The eel takes this as a triumph.
