seed: 4
typed: "Işık\n"
typed: "\n"
typed: "IŞIK\n"
typed: "\n"
printed:
WHAT THE EEL MEANT

At Budj Bim, Gunditjmara families have guided eels through stone channels
for thousands of years. The eels believe the route was their own idea.

To meet today's eels again, use their names and --seed 4

To put a verse of your own through the trap, type write.
To let an eel name itself, type next.

An eel clears its throat. Name it, or type quit.

A Gunditjmara family is fitting a newly woven trap into the weir, with no
gap on either side. Işık arrives exactly where expected, and congratulates
itself.

Işık, Viscountess of the Lesser Puddle, bids you farewell:

    Behold! I am hardly a bit of a mess;
    I need nobody's help while achieving success.
    They cut into old lava with wonderful care;
    I just took a long nap, overseeing things there.
    The sea, little leeches, is hardly too deep;
    I will certainly never curl up there and weep.
    I had hardly a good, restful time, merely strife;
    You were scarcely the best little part of my life.

Press Enter to send the verse down the channel.
~~~~~~~~~~~~~~~~~~~~~~~~~~~~~~~~~<XXXXXXXX> ~  ~   ~    ~     ~      ~

What Işık meant:

    I am a bit of a mess.
    I need help.
    They cut into old lava with care.
    I just took a long nap.
    The sea is too deep.
    I will curl up and weep.
    I had a good time.
    You were the best part of my life.

The day's haul, 22 long words:

    behold, hardly, nobody's, while, achieving, success, wonderful,
    overseeing, things, there, little, leeches, hardly, certainly, never,
    there, hardly, restful, merely, strife, scarcely, little

Işık swims on to the sea, a good deal lighter.

The next eel clears its throat. Name it, or type quit.

A Gunditjmara family is fitting a newly woven trap into the weir, with no
gap on either side. IŞIK arrives exactly where expected, and congratulates
itself.

IŞIK, Viscountess of the Lesser Puddle, bids you farewell:

    Behold! I am hardly a bit of a mess;
    I need nobody's help while achieving success.
    They cut into old lava with wonderful care;
    I just took a long nap, overseeing things there.
    The sea, little leeches, is hardly too deep;
    I will certainly never curl up there and weep.
    I had hardly a good, restful time, merely strife;
    You were scarcely the best little part of my life.

Press Enter to send the verse down the channel.
~~~~~~~~~~~~~~~~~~~~~~~~~~~~~~~~~<XXXXXXXX> ~  ~   ~    ~     ~      ~

What IŞIK meant:

    I am a bit of a mess.
    I need help.
    They cut into old lava with care.
    I just took a long nap.
    The sea is too deep.
    I will curl up and weep.
    I had a good time.
    You were the best part of my life.

The day's haul, 22 long words:

    behold, hardly, nobody's, while, achieving, success, wonderful,
    overseeing, things, there, little, leeches, hardly, certainly, never,
    there, hardly, restful, merely, strife, scarcely, little

IŞIK swims on to the sea, a good deal lighter.

The next eel clears its throat. Name it, or type quit.

The families check the weir for tomorrow. The eel takes this as a triumph.
