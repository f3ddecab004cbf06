seed: 1
typed: "write\r\n"
typed: "3rd time, frankly, I go\r\n"
typed: "mud\rpie\r\n"
typed: "うみ？\r\n"
typed: "بحر؟\r\n"
typed: "Me? Never.\r\n"
typed: "x²y ½ moon\r\n"
typed: "send\r\n"
printed:
WHAT THE EEL MEANT

At Budj Bim, Gunditjmara families have guided eels through stone channels
for thousands of years. The eels believe the route was their own idea.

To meet today's eels again, use their names and --seed 1

To put a verse of your own through the trap, type write.
To let an eel name itself, type next.

An eel clears its throat. Name it, or type quit.

The eel lends you its rock. Type your verse. On a line of its own, type peek
to see what gets through, undo to take back a line, or send to finish.


~~~~~~~~~~~~~~~~~~~~~~~~~~~~~~~~~<XXXXXXXX> ~  ~   ~    ~     ~      ~

What you meant:

    3rd time I go.
    Mud pie.
    うみ?
    بحر?
    Me.
    X y moon.

The day's haul, 2 long words:

    frankly, never

The eel tells everyone that it taught you.

The next eel clears its throat. Name it, or type quit.

The families check the weir for tomorrow. The eel takes this as a triumph.
