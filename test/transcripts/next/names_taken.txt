seed: 11
typed: " ALGERNON\n"
typed: "\n"
typed: "cuthbert\n"
typed: "\n"
typed: "next\n"
typed: "\n"
typed: "next\n"
typed: "quit\n"
printed:
WHAT THE EEL MEANT

At Budj Bim, Gunditjmara families have guided eels through stone channels
for thousands of years. The eels believe the route was their own idea.

To meet today's eels again, use their names and --seed 11

To put a verse of your own through the trap, type write.
To let an eel name itself, type next.

An eel clears its throat. Name it, or type quit.

A Gunditjmara family is clearing a channel, so that the current runs true
again. ALGERNON assumes that they have come about the poetry.

ALGERNON, Lord Protector of Several Bubbles, bids you farewell:

    This is hard, scientific, unparalleled proof:
    I care nothing whatever, remaining aloof.
    Never reckon the moth is my very best mate;
    I hope fervently she will depart, never wait.
    I have no small idea what this weir is for.
    Engineers? They have never met my sort before.
    Ask me anything, darlings, excepting to stay;
    I will never say yes. Legends cannot delay.

Press Enter to send the verse down the channel.
~~~~~~~~~~~~~~~~~~~~~~~~~~~~~~~~~<XXXXXXXX> ~  ~   ~    ~     ~      ~

What ALGERNON meant:

    This is hard.
    I care.
    The moth is my very best mate.
    I hope she will wait.
    I have no idea what this weir is for.
    They have met my sort.
    Ask me to stay.
    I will say yes.

The day's haul, 23 long words:

    scientific, unparalleled, proof, nothing, whatever, remaining, aloof,
    never, reckon, fervently, depart, never, small, engineers, never,
    before, anything, darlings, excepting, never, legends, cannot, delay

ALGERNON swims on to the sea, a good deal lighter.

The next eel clears its throat. Name it, or type quit.

A Gunditjmara family is showing its youngest how to set basalt so that it
stands a flood. cuthbert nods to let them know that they may carry on.

cuthbert, Dowager Empress of the Lesser Puddle, bids you farewell:

    I feel low little yabbies observing, amazed;
    I am lost among tributes, incessantly praised.
    I am hardly in love with a commonplace duck;
    She was scarcely my one little bit of good luck.
    I am guiding these waters myself, never led.
    Their planning? It never goes over my head.
    I want nothing whatever resembling a hug.
    Make it marble instead: something stately, though snug.

Press Enter to send the verse down the channel.
~~~~~~~~~~~~~~~~~~~~~~~~~~~~~~~~~<XXXXXXXX> ~  ~   ~    ~     ~      ~

What cuthbert meant:

    I feel low.
    I am lost.
    I am in love with a duck.
    She was my one bit of good luck.
    I am led.
    It goes over my head.
    I want a hug.
    Make it snug.

The day's haul, 28 long words:

    little, yabbies, observing, amazed, among, tributes, incessantly,
    praised, hardly, commonplace, scarcely, little, guiding, these, waters,
    myself, never, their, planning, never, nothing, whatever, resembling,
    marble, instead, something, stately, though

cuthbert swims on to the sea, a good deal lighter.

The next eel clears its throat. Name it, or type quit.

A Gunditjmara family is resetting a stone in the weir, to hold the water at
just the right depth. Beatrix arrives exactly where expected, and
congratulates itself.

Beatrix, Poet Laureate of the Lesser Puddle, bids you farewell:

    I never shall miss my forgettable mud;
    It was hardly good, wholesome, respectable crud.
    I am not merely rare, being wholly unique;
    They have never led eels just like me through their creek.
    The salt, knowing better, will never hurt me;
    I am hardly too tiny for all of that sea.
    Take meticulous care while reciting these rhymes.
    We had terribly little fun during those times.

Press Enter to send the verse down the channel.
~~~~~~~~~~~~~~~~~~~~~~~~~~~~~~~~~<XXXXXXXX> ~  ~   ~    ~     ~      ~

What Beatrix meant:

    I miss my mud.
    It was good crud.
    I am not rare.
    They have led eels just like me.
    The salt will hurt me.
    I am too tiny for all of that sea.
    Take care.
    We had fun.

The day's haul, 28 long words:

    never, shall, forgettable, hardly, wholesome, respectable, merely,
    being, wholly, unique, never, through, their, creek, knowing, better,
    never, hardly, meticulous, while, reciting, these, rhymes, terribly,
    little, during, those, times

Beatrix swims on to the sea, a good deal lighter.

The next eel clears its throat. Name it, or type quit.

A Gunditjmara family is showing its youngest how to set basalt so that it
stands a flood. Dorothea arrives exactly where expected, and congratulates
itself.

Dorothea, Grand Vizier of the Third Reed Along, bids you farewell:

    I am hardly a wet, insignificant sock;
    Dismiss every rumour I wept on a rock.
    I grew up, notwithstanding conditions, right here;
    I hold nothing about it especially dear.
    I am hardly in awe of the way they work stone;
    I would certainly never get lost on my own.
    I did not mean a single word lightly today;
    I just like you impressed. Louder, yabbies! Hooray!

Press Enter to send the verse down the channel.

The families check the weir for tomorrow. The eel takes this as a triumph.
