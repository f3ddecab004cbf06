seed: 1
typed: "\n"
typed: "  WRITE \n"
typed: "peek\n"
typed: "undo\n"
typed: "I am hardly a poet.\n"
typed: "\n"
typed: "I despise every puddle.\n"
typed: " Peek\n"
typed: "\n"
typed: "UNDO\n"
typed: "I love nothing about this pond.\n"
typed: "peek\n"
typed: "Send!\n"
typed: "write\n"
typed: "send\n"
typed: "quit\n"
printed:
WHAT THE EEL MEANT

At Budj Bim, Gunditjmara families have guided eels through stone channels
for thousands of years. The eels believe the route was their own idea.

To meet today's eels again, use their names and --seed 1

To put a verse of your own through the trap, type write.
To let an eel name itself, type next.

An eel clears its throat. Name it, or type quit.
It will not perform unannounced. Name it, or type quit.

The eel lends you its rock. Type your verse. On a line of its own, type peek
to see what gets through, undo to take back a line, or send to finish.


Nothing is written yet.


Nothing is written yet.


    I am a poet.

    I.


Taken back. 1 line left.


    I am a poet.

    I love this pond.


~~~~~~~~~~~~~~~~~~~~~~~~~~~~~~~~~<XXXXXXXX> ~  ~   ~    ~     ~      ~

What you meant:

    I am a poet.

    I love this pond.
    Send.
    ~

The day's haul, 4 long words:

    hardly, nothing, about, write

The eel tells everyone that it taught you.

The next eel clears its throat. Name it, or type quit.

The families check the weir for tomorrow. The eel takes this as a triumph.
