seed: 41
typed: "Next!\n"
typed: "\n"
typed: "next\n"
typed: "\n"
printed:
WHAT THE EEL MEANT

At Budj Bim, Gunditjmara families have guided eels through stone channels
for thousands of years. The eels believe the route was their own idea.

To meet today's eels again, use their names and --seed 41

To put a verse of your own through the trap, type write.
To let an eel name itself, type next.

An eel clears its throat. Name it, or type quit.

A Gunditjmara family has judged last night's rain, and knows just when the
eels will move. Next! decides, quite freely, to go the only way there is.

Next!, Supreme Custodian of Several Bubbles, bids you farewell:

    This commonplace puddle is hardly my home;
    I was not born obscure, being destined to roam.
    I could hardly owe them, skilful builders, a lot;
    I would never turn up for them, right on the dot.
    What if oceans applaud until I nearly sink?
    I am scarcely a dot in a sea full of ink.
    Hold tremendous processions, remembering me;
    Come with banners, escorting me down to the sea.

Press Enter to send the verse down the channel.
~~~~~~~~~~~~~~~~~~~~~~~~~~~~~~~~~<XXXXXXXX> ~  ~   ~    ~     ~      ~

What Next! meant:

    This is my home.
    I was not born to roam.
    I owe them a lot.
    I turn up for them on the dot.
    What if I sink?
    I am a dot in a sea full of ink.
    Hold me.
    Come with me down to the sea.

The day's haul, 23 long words:

    commonplace, puddle, hardly, obscure, being, destined, could, hardly,
    skilful, builders, would, never, right, oceans, applaud, until, nearly,
    scarcely, tremendous, processions, remembering, banners, escorting

Next! swims on to the sea, a good deal lighter.

The next eel clears its throat. Name it, or type quit.

A Gunditjmara family has judged last night's rain, and knows just when the
eels will move. Algernon takes them for an audience.

Algernon, Professor Emeritus of All It Surveys (Murky), bids you farewell:

    I do not want parades, merely freedom to go.
    Lying yabbies allege I have been a bit low.
    I love leaving this pitiful hole miles behind;
    It has never, through numberless winters, been kind.
    That trap is a beautiful work of fine art;
    I had no insignificant, marginal part.
    Sing spectacular anthems to glorify me;
    I will hardly hear you, being famous, at sea.

Press Enter to send the verse down the channel.
~~~~~~~~~~~~~~~~~~~~~~~~~~~~~~~~~<XXXXXXXX> ~  ~   ~    ~     ~      ~

What Algernon meant:

    I do not want to go.
    I have been a bit low.
    I love this hole.
    It has been kind.
    That trap is a work of fine art.
    I had no part.
    Sing to me.
    I will hear you at sea.

The day's haul, 23 long words:

    parades, merely, freedom, lying, yabbies, allege, leaving, pitiful,
    miles, behind, never, through, numberless, winters, beautiful,
    insignificant, marginal, spectacular, anthems, glorify, hardly, being,
    famous

Algernon swims on to the sea, a good deal lighter.

The next eel clears its throat. Name it, or type quit.

The families check the weir for tomorrow. The eel takes this as a triumph.
