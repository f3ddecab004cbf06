seed: 20
typed: "Slippy\n"
typed: "next\n"
typed: "\n"
typed: "next\n"
printed:
WHAT THE EEL MEANT

At Budj Bim, Gunditjmara families have guided eels through stone channels
for thousands of years. The eels believe the route was their own idea.

To meet today's eels again, use their names and --seed 20

To put a verse of your own through the trap, type write.
To let an eel name itself, type next.

An eel clears its throat. Name it, or type quit.

A Gunditjmara family has judged last night's rain, and knows just when the
eels will move. Slippy nods to let them know that they may carry on.

Slippy, Acting Monarch of the Third Reed Along, bids you farewell:

    I act nobly: big gestures, spectacular poise.
    I am hardly just some soggy tube making noise.
    They can read every ripple, though never quite me;
    I could hardly need their help to get to the sea.
    I hope nobody fancies the sea will be kind;
    I keep conquests, though never my old hole, in mind.
    Take meticulous care while reciting these rhymes.
    We had terribly little fun during those times.

Press Enter to send the verse down the channel.
~~~~~~~~~~~~~~~~~~~~~~~~~~~~~~~~~<XXXXXXXX> ~  ~   ~    ~     ~      ~

What Slippy meant:

    I act big.
    I am just some tube.
    They can read me.
    I need help to get to the sea.
    I hope the sea will be kind.
    I keep my old hole in mind.
    Take care.
    We had fun.

The day's haul, 31 long words:

    nobly, gestures, spectacular, poise, hardly, soggy, making, noise,
    every, ripple, though, never, quite, could, hardly, their, nobody,
    fancies, conquests, though, never, meticulous, while, reciting, these,
    rhymes, terribly, little, during, those, times

Slippy swims on to the sea, a good deal lighter.

The next eel clears its throat. Name it, or type quit.
It will not perform unannounced. Name it, or type quit.

A Gunditjmara family is resetting a stone in the weir, to hold the water at
just the right depth. Algernon assumes that they have come about the poetry.

Algernon, Grand Vizier of the Lesser Puddle, bids you farewell:

    I am not merely wise, being deeply profound;
    I am just about perfect: an eel, newly crowned.
    I was never once mean to the pitiful swan.
    I feel bad about nothing. Detractors, begone!
    They did not merely need me: those builders implored!
    They scarcely did all of the work. Please applaud!
    Keep my statue's illustrious spot nice and warm;
    Say my name, reverentially, through every storm.

Press Enter to send the verse down the channel.

The families check the weir for tomorrow. The eel takes this as a triumph.
