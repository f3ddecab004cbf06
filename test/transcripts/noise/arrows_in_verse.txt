seed: 1
typed: "write\n"
typed: "I mis\u001b[Ds you\u001b[3~, \u001b[1;5Dterribly\u001bOH.\n"
typed: "\u001b[31mI want\u001b[0m my sil\u001b[Cly mud\u001bpie\n"
typed: "send\n"
printed:
WHAT THE EEL MEANT

At Budj Bim, Gunditjmara families have guided eels through stone channels
for thousands of years. The eels believe the route was their own idea.

To meet today's eels again, use their names and --seed 1

To put a verse of your own through the trap, type write.
To let an eel name itself, type next.

An eel clears its throat. Name it, or type quit.

The eel lends you its rock. Type your verse. On a line of its own, type peek
to see what gets through, undo to take back a line, or send to finish.


~~~~~~~~~~~~~~~~~~~~~~~~~~~~~~~~~<XXXXXXXX> ~  ~   ~    ~     ~      ~

What you meant:

    I miss you.
    I want my mud pie.

The day's haul, 2 long words:

    terribly, silly

The eel tells everyone that it taught you.

The next eel clears its throat. Name it, or type quit.

The families check the weir for tomorrow. The eel takes this as a triumph.
