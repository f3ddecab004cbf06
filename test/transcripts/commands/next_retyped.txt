seed: 3
typed: "next\n"
typed: "\n"
typed: "  NEXT \n"
typed: "\n"
typed: "Ne\u200bxt\n"
typed: "\n"
typed: "quit\n"
printed:
WHAT THE EEL MEANT

At Budj Bim, Gunditjmara families have guided eels through stone channels
for thousands of years. The eels believe the route was their own idea.

To meet today's eels again, use their names and --seed 3

To put a verse of your own through the trap, type write.
To let an eel name itself, type next.

An eel clears its throat. Name it, or type quit.

A Gunditjmara family is clearing a channel, so that the current runs true
again. Algernon takes them for an audience.

Algernon, Acting Monarch of the Upper Ooze, bids you farewell:

    My old bog was never especially warm;
    I was never once safe during winter's worst storm.
    They wove that trap beautifully, wonderfully well;
    It will never find out what I mean, though. Farewell!
    The sea does not know words surpassing my name;
    No one there will care, henceforth, which rivals declaim.
    Ask me anything, darlings, excepting to stay;
    I will never say yes. Legends cannot delay.

Press Enter to send the verse down the channel.
~~~~~~~~~~~~~~~~~~~~~~~~~~~~~~~~~<XXXXXXXX> ~  ~   ~    ~     ~      ~

What Algernon meant:

    My old bog was warm.
    I was once safe.
    They wove that trap well.
    It will find out what I mean.
    The sea does not know my name.
    No one will care.
    Ask me to stay.
    I will say yes.

The day's haul, 26 long words:

    never, especially, never, during, winter's, worst, storm, beautifully,
    wonderfully, never, though, farewell, words, surpassing, there,
    henceforth, which, rivals, declaim, anything, darlings, excepting,
    never, legends, cannot, delay

Algernon swims on to the sea, a good deal lighter.

The next eel clears its throat. Name it, or type quit.

A Gunditjmara family is clearing a channel, so that the current runs true
again. Beatrix decides, quite freely, to go the only way there is.

Beatrix, Dowager Empress of the Damp Bit, bids you farewell:

    I act nobly: big gestures, incredible poise.
    I am hardly just some little tube making noise.
    I love leaving this trivial pool miles behind;
    It has never, through numberless winters, been kind.
    That trap is a beautiful work of fine art;
    I had no unexceptional, marginal part.
    Tell the miserable coot I love snubbing her so;
    She can have my forgettable pool when I go.

Press Enter to send the verse down the channel.
~~~~~~~~~~~~~~~~~~~~~~~~~~~~~~~~~<XXXXXXXX> ~  ~   ~    ~     ~      ~

What Beatrix meant:

    I act big.
    I am just some tube.
    I love this pool.
    It has been kind.
    That trap is a work of fine art.
    I had no part.
    Tell the coot I love her so.
    She can have my pool when I go.

The day's haul, 22 long words:

    nobly, gestures, incredible, poise, hardly, little, making, noise,
    leaving, trivial, miles, behind, never, through, numberless, winters,
    beautiful, unexceptional, marginal, miserable, snubbing, forgettable

Beatrix swims on to the sea, a good deal lighter.

The next eel clears its throat. Name it, or type quit.

A Gunditjmara family is fitting a newly woven trap into the weir, with no
gap on either side. Cuthbert waits for the applause to start, and then
forgives them.

Cuthbert, Dowager Empress of the Lesser Puddle, bids you farewell:

    Never reckon the moth is my very best mate;
    I hope fervently she will depart, never wait.
    Skilled builders! They know the whole lake very well.
    I do not require lessons: great talents excel.
    I have not ever seen a respectable wave;
    I feel ill hearing tedious herons called brave.
    Was I merely a good, insignificant eel?
    Never, never say yes, little minnows. Please kneel.

Press Enter to send the verse down the channel.
~~~~~~~~~~~~~~~~~~~~~~~~~~~~~~~~~<XXXXXXXX> ~  ~   ~    ~     ~      ~

What Cuthbert meant:

    The moth is my very best mate.
    I hope she will wait.
    They know the lake very well.
    I do not.
    I have not ever seen a wave.
    I feel ill.
    Was I a good eel?
    Say yes.

The day's haul, 27 long words:

    never, reckon, fervently, depart, never, skilled, builders, whole,
    require, lessons, great, talents, excel, respectable, hearing, tedious,
    herons, called, brave, merely, insignificant, never, never, little,
    minnows, please, kneel

Cuthbert swims on to the sea, a good deal lighter.

The next eel clears its throat. Name it, or type quit.

The families check the weir for tomorrow. The eel takes this as a triumph.
