seed: 1
typed: "Slippy\n"
typed: "\n"
typed: "  GERALD \n"
typed: "quit\n"
printed:
WHAT THE EEL MEANT

At Budj Bim, Gunditjmara families have guided eels through stone channels
for thousands of years. The eels believe the route was their own idea.

To meet today's eels again, use their names and --seed 1

To put a verse of your own through the trap, type write.
To let an eel name itself, type next.

An eel clears its throat. Name it, or type quit.

A Gunditjmara family has judged last night's rain, and knows just when the
eels will move. Slippy arrives exactly where expected, and congratulates
itself.

Slippy, Viscountess of the Upper Ooze, bids you farewell:

    The deplorable moon never lit up my pool;
    I would scarcely look back, like a blubbering fool.
    They made all of this marvellous stonework by hand;
    I just live here, exerting strategic command.
    The sea does not know words surpassing my name;
    No one there will care, henceforth, which rivals declaim.
    Farewell! I shall certainly never miss you.
    Will you miss hearing speeches, applauding me too?

Press Enter to send the verse down the channel.
~~~~~~~~~~~~~~~~~~~~~~~~~~~~~~~~~<XXXXXXXX> ~  ~   ~    ~     ~      ~

What Slippy meant:

    The moon lit up my pool.
    I look back like a fool.
    They made all of this by hand.
    I just live here.
    The sea does not know my name.
    No one will care.
    I miss you.
    Will you miss me too?

The day's haul, 24 long words:

    deplorable, never, would, scarcely, blubbering, marvellous, stonework,
    exerting, strategic, command, words, surpassing, there, henceforth,
    which, rivals, declaim, farewell, shall, certainly, never, hearing,
    speeches, applauding

Slippy swims on to the sea, a good deal lighter.

The next eel clears its throat. Name it, or type quit.

A Gunditjmara family has opened one channel and closed another, and the
water turns as planned. GERALD is glad to see its ideas catching on.

GERALD, Grand Vizier of Several Bubbles, bids you farewell:

    I never shall miss my forgettable mud;
    It was hardly good, wholesome, respectable crud.
    I am guiding these waters myself, never led.
    Their planning? It never goes over my head.
    I hope nobody fancies the sea will be kind;
    I keep conquests, though never my old pool, in mind.
    Do not let weeping multitudes witness me go;
    I need you standing, awestruck, applauding below.

Press Enter to send the verse down the channel.

The families check the weir for tomorrow. The eel takes this as a triumph.
