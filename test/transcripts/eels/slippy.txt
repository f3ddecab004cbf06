seed: 7
typed: "Slippy\n"
typed: "\n"
printed:
WHAT THE EEL MEANT

At Budj Bim, Gunditjmara families have guided eels through stone channels
for thousands of years. The eels believe the route was their own idea.

To meet today's eels again, use their names and --seed 7

To put a verse of your own through the trap, type write.
To let an eel name itself, type next.

An eel clears its throat. Name it, or type quit.

A Gunditjmara family is resetting a stone in the weir, to hold the water at
just the right depth. Slippy assumes that they have come about the poetry.

Slippy, Grand Vizier of the Damp Bit, bids you farewell:

    I act nobly: big gestures, unparalleled poise.
    I am hardly just some little tube making noise.
    The ridiculous rain never sang me a song;
    I certainly never sang back, being strong.
    They cut into old lava with wonderful care;
    I just took a long nap, overseeing things there.
    Wait for portraits depicting me, suitably framed;
    I want glory, though never to come home ashamed.

Press Enter to send the verse down the channel.
~~~~~~~~~~~~~~~~~~~~~~~~~~~~~~~~~<XXXXXXXX> ~  ~   ~    ~     ~      ~

What Slippy meant:

    I act big.
    I am just some tube.
    The rain sang me a song.
    I sang back.
    They cut into old lava with care.
    I just took a long nap.
    Wait for me.
    I want to come home.

The day's haul, 26 long words:

    nobly, gestures, unparalleled, poise, hardly, little, making, noise,
    ridiculous, never, certainly, never, being, strong, wonderful,
    overseeing, things, there, portraits, depicting, suitably, framed,
    glory, though, never, ashamed

Slippy swims on to the sea, a good deal lighter.

The next eel clears its throat. Name it, or type quit.

The families check the weir for tomorrow. The eel takes this as a triumph.
