seed: 1
typed: "next\n"
typed: "\n"
typed: "next\n"
typed: "\n"
typed: "next\n"
typed: "\n"
typed: "next\n"
typed: "\n"
typed: "next\n"
typed: "\n"
typed: "next\n"
typed: "\n"
typed: "next\n"
typed: "\n"
typed: "next\n"
typed: "\n"
typed: "next\n"
typed: "\n"
typed: "next\n"
typed: "\n"
printed:
WHAT THE EEL MEANT

At Budj Bim, Gunditjmara families have guided eels through stone channels
for thousands of years. The eels believe the route was their own idea.

To meet today's eels again, use their names and --seed 1

To put a verse of your own through the trap, type write.
To let an eel name itself, type next.

An eel clears its throat. Name it, or type quit.

A Gunditjmara family is showing its youngest how to set basalt so that it
stands a flood. Algernon is glad to see its ideas catching on.

Algernon, Archduke of the Lesser Puddle, bids you farewell:

    I do not want applause, merely freedom to go.
    Lying beetles allege I have been a bit low.
    I was never once rude to the trivial swan.
    I feel bad about nothing. Detractors, begone!
    I have no small idea what this weir is for.
    Engineers? They have never met my sort before.
    Hold tremendous processions, remembering me;
    Come with trumpets, escorting me down to the sea.

Press Enter to send the verse down the channel.
~~~~~~~~~~~~~~~~~~~~~~~~~~~~~~~~~<XXXXXXXX> ~  ~   ~    ~     ~      ~

What Algernon meant:

    I do not want to go.
    I have been a bit low.
    I was once rude to the swan.
    I feel bad.
    I have no idea what this weir is for.
    They have met my sort.
    Hold me.
    Come with me down to the sea.

The day's haul, 21 long words:

    applause, merely, freedom, lying, beetles, allege, never, trivial,
    about, nothing, detractors, begone, small, engineers, never, before,
    tremendous, processions, remembering, trumpets, escorting

Algernon swims on to the sea, a good deal lighter.

The next eel clears its throat. Name it, or type quit.

A Gunditjmara family is clearing a channel, so that the current runs true
again. Beatrix waits for the applause to start, and then forgives them.

Beatrix, High Admiral of the Third Reed Along, bids you farewell:

    Though pelicans mutter I want to stay here,
    I am full of whatever extinguishes fear.
    The ridiculous moon never lit up my pool;
    I would scarcely look back, like a blubbering fool.
    Engineers? They could hardly have led me this way;
    I would certainly never just do as they say.
    Farewell! I shall certainly never miss you.
    Will you miss hearing speeches, applauding me too?

Press Enter to send the verse down the channel.
~~~~~~~~~~~~~~~~~~~~~~~~~~~~~~~~~<XXXXXXXX> ~  ~   ~    ~     ~      ~

What Beatrix meant:

    I want to stay here.
    I am full of fear.
    The moon lit up my pool.
    I look back like a fool.
    They have led me this way.
    I just do as they say.
    I miss you.
    Will you miss me too?

The day's haul, 23 long words:

    though, pelicans, mutter, whatever, extinguishes, ridiculous, never,
    would, scarcely, blubbering, engineers, could, hardly, would, certainly,
    never, farewell, shall, certainly, never, hearing, speeches, applauding

Beatrix swims on to the sea, a good deal lighter.

The next eel clears its throat. Name it, or type quit.

A Gunditjmara family has judged last night's rain, and knows just when the
eels will move. Eustace arrives exactly where expected, and congratulates
itself.

Eustace, Professor Emeritus of Most of a Log, bids you farewell:

    I am not merely calm: incandescent! Sublime!
    I could scarcely need, being immortal, more time.
    I never shall miss my deplorable mud;
    It was hardly good, wholesome, respectable crud.
    I go, purely through genius, the way the wall goes;
    They could hardly have led me along by the nose.
    Look for statues depicting me out in the rain;
    I hope, frankly, we never shall meet here again.

Press Enter to send the verse down the channel.
~~~~~~~~~~~~~~~~~~~~~~~~~~~~~~~~~<XXXXXXXX> ~  ~   ~    ~     ~      ~

What Eustace meant:

    I am not calm.
    I need more time.
    I miss my mud.
    It was good crud.
    I go the way the wall goes.
    They have led me by the nose.
    Look for me out in the rain.
    I hope we meet here.

The day's haul, 25 long words:

    merely, incandescent, sublime, could, scarcely, being, immortal, never,
    shall, deplorable, hardly, wholesome, respectable, purely, through,
    genius, could, hardly, along, statues, depicting, frankly, never, shall,
    again

Eustace swims on to the sea, a good deal lighter.

The next eel clears its throat. Name it, or type quit.

A Gunditjmara family is clearing a channel, so that the current runs true
again. Florence assumes that they have come about the poetry.

Florence, Grand Vizier of the Third Reed Along, bids you farewell:

    I lie gleaming; admirers applaud quite a lot.
    Disregard allegations my gut is a knot.
    That trap is a beautiful work of fine art;
    I had no unexceptional, marginal part.
    Pacific, prepare! I am hardly a fake;
    I was never made merely for life in a lake.
    I want nothing whatever resembling a hug.
    Make it marble instead: something stately, though snug.

Press Enter to send the verse down the channel.
~~~~~~~~~~~~~~~~~~~~~~~~~~~~~~~~~<XXXXXXXX> ~  ~   ~    ~     ~      ~

What Florence meant:

    I lie a lot.
    My gut is a knot.
    That trap is a work of fine art.
    I had no part.
    I am a fake.
    I was made for life in a lake.
    I want a hug.
    Make it snug.

The day's haul, 22 long words:

    gleaming, admirers, applaud, quite, disregard, allegations, beautiful,
    unexceptional, marginal, pacific, prepare, hardly, never, merely,
    nothing, whatever, resembling, marble, instead, something, stately,
    though

Florence swims on to the sea, a good deal lighter.

The next eel clears its throat. Name it, or type quit.

A Gunditjmara family has judged last night's rain, and knows just when the
eels will move. Godfrey assumes that they have come about the poetry.

Godfrey, Supreme Custodian of the Lesser Puddle, bids you farewell:

    I act nobly: big gestures, magnificent poise.
    I am hardly just some soggy tube making noise.
    The food here was edible; hardly the best.
    I had scarcely the time, being worshipped, to rest.
    They can move one small rock and so turn the whole flow;
    I just go with it, secretly steering below.
    I am glad, little herons, I scarcely knew you.
    That is all. Kindly grovel discreetly. Adieu!

Press Enter to send the verse down the channel.
~~~~~~~~~~~~~~~~~~~~~~~~~~~~~~~~~<XXXXXXXX> ~  ~   ~    ~     ~      ~

What Godfrey meant:

    I act big.
    I am just some tube.
    The food here was the best.
    I had the time to rest.
    They can move one rock and so turn the flow.
    I just go with it.
    I am glad I knew you.
    That is all.

The day's haul, 25 long words:

    nobly, gestures, magnificent, poise, hardly, soggy, making, noise,
    edible, hardly, scarcely, being, worshipped, small, whole, secretly,
    steering, below, little, herons, scarcely, kindly, grovel, discreetly,
    adieu

Godfrey swims on to the sea, a good deal lighter.

The next eel clears its throat. Name it, or type quit.

A Gunditjmara family is resetting a stone in the weir, to hold the water at
just the right depth. Hildegard is glad to see its ideas catching on.

Hildegard, Professor Emeritus of the Lesser Puddle, bids you farewell:

    Never reckon the wren is my very best mate;
    I hope fervently she will depart, never wait.
    This was not accidental: my very own plan!
    I just swam; several channels politely began.
    What if oceans applaud until I nearly sink?
    I am scarcely a dot in a sea full of ink.
    I had hardly a good, restful time, merely strife;
    You were scarcely the best little part of my life.

Press Enter to send the verse down the channel.
~~~~~~~~~~~~~~~~~~~~~~~~~~~~~~~~~<XXXXXXXX> ~  ~   ~    ~     ~      ~

What Hildegard meant:

    The wren is my very best mate.
    I hope she will wait.
    This was not my very own plan.
    I just swam.
    What if I sink?
    I am a dot in a sea full of ink.
    I had a good time.
    You were the best part of my life.

The day's haul, 21 long words:

    never, reckon, fervently, depart, never, accidental, several, channels,
    politely, began, oceans, applaud, until, nearly, scarcely, hardly,
    restful, merely, strife, scarcely, little

Hildegard swims on to the sea, a good deal lighter.

The next eel clears its throat. Name it, or type quit.

A Gunditjmara family is resetting a stone in the weir, to hold the water at
just the right depth. Kenelm is touched that they have built it a stage.

Kenelm, High Admiral of the Damp Bit, bids you farewell:

    This is hard, scientific, spectacular proof:
    I care nothing whatever, remaining aloof.
    They wove that trap beautifully, wonderfully well;
    It will never find out what I mean, though. Farewell!
    I hope nobody fancies the sea will be kind;
    I keep conquests, though never my old pool, in mind.
    Was I merely a good, unexceptional eel?
    Never, never say yes, little beetles. Please kneel.

Press Enter to send the verse down the channel.
~~~~~~~~~~~~~~~~~~~~~~~~~~~~~~~~~<XXXXXXXX> ~  ~   ~    ~     ~      ~

What Kenelm meant:

    This is hard.
    I care.
    They wove that trap well.
    It will find out what I mean.
    I hope the sea will be kind.
    I keep my old pool in mind.
    Was I a good eel?
    Say yes.

The day's haul, 25 long words:

    scientific, spectacular, proof, nothing, whatever, remaining, aloof,
    beautifully, wonderfully, never, though, farewell, nobody, fancies,
    conquests, though, never, merely, unexceptional, never, never, little,
    beetles, please, kneel

Kenelm swims on to the sea, a good deal lighter.

The next eel clears its throat. Name it, or type quit.

A Gunditjmara family has opened one channel and closed another, and the
water turns as planned. Octavius arrives exactly where expected, and
congratulates itself.

Octavius, Lord Protector of Both Banks, bids you farewell:

    I could hardly know each little reed by its name.
    No sea, heaven willing, will feel quite the same.
    I am hardly in awe of the way they work stone;
    I would certainly never get lost on my own.
    The sea, little midges, is hardly too deep;
    I will certainly never curl up there and weep.
    Keep my statue's unparalleled spot nice and warm;
    Say my name, reverentially, through every storm.

Press Enter to send the verse down the channel.
~~~~~~~~~~~~~~~~~~~~~~~~~~~~~~~~~<XXXXXXXX> ~  ~   ~    ~     ~      ~

What Octavius meant:

    I know each reed by its name.
    No sea will feel the same.
    I am in awe of the way they work.
    I get lost on my own.
    The sea is too deep.
    I will curl up and weep.
    Keep my spot nice and warm.
    Say my name.

The day's haul, 23 long words:

    could, hardly, little, heaven, willing, quite, hardly, stone, would,
    certainly, never, little, midges, hardly, certainly, never, there,
    statue's, unparalleled, reverentially, through, every, storm

Octavius swims on to the sea, a good deal lighter.

The next eel clears its throat. Name it, or type quit.

A Gunditjmara family has opened one channel and closed another, and the
water turns as planned. Septimus nods to let them know that they may carry
on.

Septimus, Viscountess of Both Banks, bids you farewell:

    Attend, little midges! I hardly feel shy.
    I may glisten, astonish, inspire; never cry.
    They made all of this masterful stonework by hand;
    I just live here, exerting strategic command.
    I need nothing resembling a laughable map;
    I want conquest, adventure, though never a nap.
    Sing spectacular anthems to glorify me;
    I will hardly hear you, being famous, at sea.

Press Enter to send the verse down the channel.
~~~~~~~~~~~~~~~~~~~~~~~~~~~~~~~~~<XXXXXXXX> ~  ~   ~    ~     ~      ~

What Septimus meant:

    I feel shy.
    I may cry.
    They made all of this by hand.
    I just live here.
    I need a map.
    I want a nap.
    Sing to me.
    I will hear you at sea.

The day's haul, 26 long words:

    attend, little, midges, hardly, glisten, astonish, inspire, never,
    masterful, stonework, exerting, strategic, command, nothing, resembling,
    laughable, conquest, adventure, though, never, spectacular, anthems,
    glorify, hardly, being, famous

Septimus swims on to the sea, a good deal lighter.

The next eel clears its throat. Name it, or type quit.

A Gunditjmara family is showing its youngest how to set basalt so that it
stands a flood. Dorothea Dankworth assumes that they have come about the
poetry.

Dorothea Dankworth, High Admiral of All It Surveys (Murky), bids you
farewell:

    I am not merely good at this business: superb!
    I hide nothing whatever in each golden verb.
    They cut into old lava with wonderful care;
    I just took a long nap, overseeing things there.
    I will not, after triumphs, come grovelling back.
    That is hard on whoever adores me. Alack!
    Ask me anything, darlings, excepting to stay;
    I will never say yes. Legends cannot delay.

Press Enter to send the verse down the channel.
~~~~~~~~~~~~~~~~~~~~~~~~~~~~~~~~~<XXXXXXXX> ~  ~   ~    ~     ~      ~

What Dorothea Dankworth meant:

    I am not good at this.
    I hide in each verb.
    They cut into old lava with care.
    I just took a long nap.
    I will not come back.
    That is hard on me.
    Ask me to stay.
    I will say yes.

The day's haul, 23 long words:

    merely, business, superb, nothing, whatever, golden, wonderful,
    overseeing, things, there, after, triumphs, grovelling, whoever, adores,
    alack, anything, darlings, excepting, never, legends, cannot, delay

Dorothea Dankworth swims on to the sea, a good deal lighter.

The next eel clears its throat. Name it, or type quit.

The families check the weir for tomorrow. The eel takes this as a triumph.
