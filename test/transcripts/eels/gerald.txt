seed: 1
typed: "Gerald\n"
typed: "\n"
printed:
WHAT THE EEL MEANT

At Budj Bim, Gunditjmara families have guided eels through stone channels
for thousands of years. The eels believe the route was their own idea.

To meet today's eels again, use their names and --seed 1

To put a verse of your own through the trap, type write.
To let an eel name itself, type next.

An eel clears its throat. Name it, or type quit.

A Gunditjmara family has opened one channel and closed another, and the
water turns as planned. Gerald is glad to see its ideas catching on.

Gerald, Grand Vizier of Several Bubbles, bids you farewell:

    I never shall miss my forgettable mud;
    It was hardly good, wholesome, respectable crud.
    I am guiding these waters myself, never led.
    Their planning? It never goes over my head.
    I hope nobody fancies the sea will be kind;
    I keep conquests, though never my old pool, in mind.
    Do not let weeping multitudes witness me go;
    I need you standing, awestruck, applauding below.

Press Enter to send the verse down the channel.
~~~~~~~~~~~~~~~~~~~~~~~~~~~~~~~~~<XXXXXXXX> ~  ~   ~    ~     ~      ~

What Gerald meant:

    I miss my mud.
    It was good crud.
    I am led.
    It goes over my head.
    I hope the sea will be kind.
    I keep my old pool in mind.
    Do not let me go.
    I need you.

The day's haul, 26 long words:

    never, shall, forgettable, hardly, wholesome, respectable, guiding,
    these, waters, myself, never, their, planning, never, nobody, fancies,
    conquests, though, never, weeping, multitudes, witness, standing,
    awestruck, applauding, below

Gerald swims on to the sea, a good deal lighter.

The next eel clears its throat. Name it, or type quit.

The families check the weir for tomorrow. The eel takes this as a triumph.
