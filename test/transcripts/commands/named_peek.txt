seed: 5
typed: "Peek\n"
typed: "write\n"
typed: "write\n"
typed: "I shall never say it.\n"
typed: "quit\n"
typed: "send\n"
printed:
WHAT THE EEL MEANT

At Budj Bim, Gunditjmara families have guided eels through stone channels
for thousands of years. The eels believe the route was their own idea.

To meet today's eels again, use their names and --seed 5

To put a verse of your own through the trap, type write.
To let an eel name itself, type next.

An eel clears its throat. Name it, or type quit.

A Gunditjmara family has opened one channel and closed another, and the
water turns as planned. Peek arrives exactly where expected, and
congratulates itself.

Peek, Poet Laureate of Both Banks, bids you farewell:

    I am not merely good at this business: superb!
    I hide nothing whatever in each golden verb.
    The ridiculous rain never sang me a song;
    I certainly never sang back, being strong.
    Archaeologists reckon this path is quite old;
    I did not make it, though, until Tuesday. Behold!
    Look for statues depicting me out in the rain;
    I hope, frankly, we never shall meet here again.

Press Enter to send the verse down the channel.
~~~~~~~~~~~~~~~~~~~~~~~~~~~~~~~~~<XXXXXXXX> ~  ~   ~    ~     ~      ~

What Peek meant:

    I am not good at this.
    I hide in each verb.
    The rain sang me a song.
    I sang back.
    This path is old.
    I did not make it.
    Look for me out in the rain.
    I hope we meet here.

The day's haul, 25 long words:

    merely, business, superb, nothing, whatever, golden, ridiculous, never,
    certainly, never, being, strong, archaeologists, reckon, quite, though,
    until, tuesday, behold, statues, depicting, frankly, never, shall, again

Peek swims on to the sea, a good deal lighter.

The next eel clears its throat. Name it, or type quit.

The eel lends you its rock. Type your verse. On a line of its own, type peek
to see what gets through, undo to take back a line, or send to finish.


The families check the weir for tomorrow. The eel takes this as a triumph.
