seed: 30
typed: "write\n"
typed: "Algernon\n"
typed: "next\n"
typed: "send\n"
typed: "next\n"
typed: "\n"
printed:
WHAT THE EEL MEANT

At Budj Bim, Gunditjmara families have guided eels through stone channels
for thousands of years. The eels believe the route was their own idea.

To meet today's eels again, use their names and --seed 30

To put a verse of your own through the trap, type write.
To let an eel name itself, type next.

An eel clears its throat. Name it, or type quit.

The eel lends you its rock. Type your verse. On a line of its own, type peek
to see what gets through, undo to take back a line, or send to finish.


~~~~~~~~~~~~~~~~~~~~~~~~~~~~~~~~~<XXXXXXXX> ~  ~   ~    ~     ~      ~

What you meant:

    ~
    Next.

The day's haul, 1 long word:

    algernon

The eel tells everyone that it taught you.

The next eel clears its throat. Name it, or type quit.

A Gunditjmara family is fitting a newly woven trap into the weir, with no
gap on either side. Algernon waits for the applause to start, and then
forgives them.

Algernon, Viscountess of the Lesser Puddle, bids you farewell:

    The unparalleled day is here, never too soon!
    Never credit reports I have wept at the moon.
    I was never once rude to the pitiful swan.
    I feel bad about nothing. Detractors, begone!
    That trap is a beautiful work of fine art;
    I had no insignificant, marginal part.
    I am glad, little leeches, I scarcely knew you.
    That is all. Kindly grovel discreetly. Adieu!

Press Enter to send the verse down the channel.
~~~~~~~~~~~~~~~~~~~~~~~~~~~~~~~~~<XXXXXXXX> ~  ~   ~    ~     ~      ~

What Algernon meant:

    The day is here too soon.
    I have wept at the moon.
    I was once rude to the swan.
    I feel bad.
    That trap is a work of fine art.
    I had no part.
    I am glad I knew you.
    That is all.

The day's haul, 21 long words:

    unparalleled, never, never, credit, reports, never, pitiful, about,
    nothing, detractors, begone, beautiful, insignificant, marginal, little,
    leeches, scarcely, kindly, grovel, discreetly, adieu

Algernon swims on to the sea, a good deal lighter.

The next eel clears its throat. Name it, or type quit.

The families check the weir for tomorrow. The eel takes this as a triumph.
