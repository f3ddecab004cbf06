seed: 70
typed: "Percival\n"
typed: "\n"
typed: "quit\n"
printed:
WHAT THE EEL MEANT

At Budj Bim, Gunditjmara families have guided eels through stone channels
for thousands of years. The eels believe the route was their own idea.

To meet today's eels again, use their names and --seed 70

To put a verse of your own through the trap, type write.
To let an eel name itself, type next.

An eel clears its throat. Name it, or type quit.

A Gunditjmara family is showing its youngest how to set basalt so that it
stands a flood. Percival assumes that they have come about the poetry.

Percival, Acting Monarch of All It Surveys (Murky), bids you farewell:

    The deplorable sun never lit up my pool;
    I would scarcely look back, like a blubbering fool.
    I am not merely rare, being wholly unique;
    They have never led eels just like me through their creek.
    I hope nobody fancies the sea will be kind;
    I keep conquests, though never my old hole, in mind.
    I am glad, little beetles, I scarcely knew you.
    That is all. Kindly grovel discreetly. Adieu!

Press Enter to send the verse down the channel.
~~~~~~~~~~~~~~~~~~~~~~~~~~~~~~~~~<XXXXXXXX> ~  ~   ~    ~     ~      ~

What Percival meant:

    The sun lit up my pool.
    I look back like a fool.
    I am not rare.
    They have led eels just like me.
    I hope the sea will be kind.
    I keep my old hole in mind.
    I am glad I knew you.
    That is all.

The day's haul, 25 long words:

    deplorable, never, would, scarcely, blubbering, merely, being, wholly,
    unique, never, through, their, creek, nobody, fancies, conquests,
    though, never, little, beetles, scarcely, kindly, grovel, discreetly,
    adieu

Percival swims on to the sea, a good deal lighter.

The next eel clears its throat. Name it, or type quit.

The families check the weir for tomorrow. The eel takes this as a triumph.
