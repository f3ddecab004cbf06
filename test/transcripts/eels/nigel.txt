seed: 12
typed: "Nigel\n"
typed: "\n"
printed:
WHAT THE EEL MEANT

At Budj Bim, Gunditjmara families have guided eels through stone channels
for thousands of years. The eels believe the route was their own idea.

To meet today's eels again, use their names and --seed 12

To put a verse of your own through the trap, type write.
To let an eel name itself, type next.

An eel clears its throat. Name it, or type quit.

A Gunditjmara family is resetting a stone in the weir, to hold the water at
just the right depth. Nigel nods to let them know that they may carry on.

Nigel, Supreme Custodian of the Lesser Puddle, bids you farewell:

    The phenomenal day is here, never too soon!
    Never credit reports I have wept at the moon.
    Superb engineers! They laid each rock with care;
    I did not merely help, having furnished their flair.
    Pacific, prepare! I am hardly a fake;
    I was never made merely for life in a lake.
    Was I merely a good, unremarkable eel?
    Never, never say yes, little minnows. Please kneel.

Press Enter to send the verse down the channel.
~~~~~~~~~~~~~~~~~~~~~~~~~~~~~~~~~<XXXXXXXX> ~  ~   ~    ~     ~      ~

What Nigel meant:

    The day is here too soon.
    I have wept at the moon.
    They laid each rock with care.
    I did not help.
    I am a fake.
    I was made for life in a lake.
    Was I a good eel?
    Say yes.

The day's haul, 25 long words:

    phenomenal, never, never, credit, reports, superb, engineers, merely,
    having, furnished, their, flair, pacific, prepare, hardly, never,
    merely, merely, unremarkable, never, never, little, minnows, please,
    kneel

Nigel swims on to the sea, a good deal lighter.

The next eel clears its throat. Name it, or type quit.

The families check the weir for tomorrow. The eel takes this as a triumph.
