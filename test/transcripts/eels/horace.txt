seed: 6
typed: "Horace\n"
typed: "\n"
printed:
WHAT THE EEL MEANT

At Budj Bim, Gunditjmara families have guided eels through stone channels
for thousands of years. The eels believe the route was their own idea.

To meet today's eels again, use their names and --seed 6

To put a verse of your own through the trap, type write.
To let an eel name itself, type next.

An eel clears its throat. Name it, or type quit.

A Gunditjmara family is resetting a stone in the weir, to hold the water at
just the right depth. Horace takes them for an audience.

Horace, Grand Vizier of the Damp Bit, bids you farewell:

    I grew up, notwithstanding conditions, right here;
    I hold nothing about it especially dear.
    They can move one small rock and so turn the whole flow;
    I just go with it, secretly steering below.
    I hope nobody fancies the sea will be kind;
    I keep conquests, though never my old bog, in mind.
    I love hearing you cheering. Continue! Encore!
    I wish, frankly, I had simply said so before.

Press Enter to send the verse down the channel.
~~~~~~~~~~~~~~~~~~~~~~~~~~~~~~~~~<XXXXXXXX> ~  ~   ~    ~     ~      ~

What Horace meant:

    I grew up here.
    I hold it dear.
    They can move one rock and so turn the flow.
    I just go with it.
    I hope the sea will be kind.
    I keep my old bog in mind.
    I love you.
    I wish I had said so.

The day's haul, 23 long words:

    notwithstanding, conditions, right, nothing, about, especially, small,
    whole, secretly, steering, below, nobody, fancies, conquests, though,
    never, hearing, cheering, continue, encore, frankly, simply, before

Horace swims on to the sea, a good deal lighter.

The next eel clears its throat. Name it, or type quit.

The families check the weir for tomorrow. The eel takes this as a triumph.
