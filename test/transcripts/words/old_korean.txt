seed: 5
typed: "write\n"
typed: "\u1107\u119e\u1105\u119e매\n"
typed: "\u1106\u119e\u1109\u119e\u11af가\u11eb다 \u1107\u119e\u1105\u119e매\u1112\u119e다\n"
typed: "send\n"
printed:
WHAT THE EEL MEANT

At Budj Bim, Gunditjmara families have guided eels through stone channels
for thousands of years. The eels believe the route was their own idea.

To meet today's eels again, use their names and --seed 5

To put a verse of your own through the trap, type write.
To let an eel name itself, type next.

An eel clears its throat. Name it, or type quit.

The eel lends you its rock. Type your verse. On a line of its own, type peek
to see what gets through, undo to take back a line, or send to finish.


~~~~~~~~~~~~~~~~~~~~~~~~~~~~~~~~~<XXXXXXXX> ~  ~   ~    ~     ~      ~

What you meant:

    ᄇᆞᄅᆞ매.
    ᄆᆞᄉᆞᆯ가ᇫ다.

The day's haul, 1 long word:

    ᄇᆞᄅᆞ매ᄒᆞ다

The eel tells everyone that it taught you.

The next eel clears its throat. Name it, or type quit.

The families check the weir for tomorrow. The eel takes this as a triumph.
