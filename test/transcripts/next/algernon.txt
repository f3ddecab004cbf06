seed: 7
typed: "next\n"
typed: "\n"
printed:
WHAT THE EEL MEANT

At Budj Bim, Gunditjmara families have guided eels through stone channels
for thousands of years. The eels believe the route was their own idea.

To meet today's eels again, use their names and --seed 7

To put a verse of your own through the trap, type write.
To let an eel name itself, type next.

An eel clears its throat. Name it, or type quit.

A Gunditjmara family is showing its youngest how to set basalt so that it
stands a flood. Algernon is touched that they have built it a stage.

Algernon, Professor Emeritus of the Lesser Puddle, bids you farewell:

    This is hard, scientific, phenomenal proof:
    I care nothing whatever, remaining aloof.
    I could hardly know each little reed by its name.
    No sea, heaven willing, will feel quite the same.
    That trap is a beautiful work of fine art;
    I had no unremarkable, marginal part.
    Will you wave golden banners, proclaiming goodbye?
    I will never look back for you. Kindly comply.

Press Enter to send the verse down the channel.
~~~~~~~~~~~~~~~~~~~~~~~~~~~~~~~~~<XXXXXXXX> ~  ~   ~    ~     ~      ~

What Algernon meant:

    This is hard.
    I care.
    I know each reed by its name.
    No sea will feel the same.
    That trap is a work of fine art.
    I had no part.
    Will you wave?
    I will look back for you.

The day's haul, 23 long words:

    scientific, phenomenal, proof, nothing, whatever, remaining, aloof,
    could, hardly, little, heaven, willing, quite, beautiful, unremarkable,
    marginal, golden, banners, proclaiming, goodbye, never, kindly, comply

Algernon swims on to the sea, a good deal lighter.

The next eel clears its throat. Name it, or type quit.

The families check the weir for tomorrow. The eel takes this as a triumph.
