seed: 4
typed: "\u200fwrite\n"
typed: "I miss you\n"
typed: "I am hardly sad\n"
typed: "undo\u200e\n"
typed: "\u202bpeek\u202c\n"
typed: "send\u200f\n"
typed: "\u2067quit\u2069\n"
printed:
WHAT THE EEL MEANT

At Budj Bim, Gunditjmara families have guided eels through stone channels
for thousands of years. The eels believe the route was their own idea.

To meet today's eels again, use their names and --seed 4

To put a verse of your own through the trap, type write.
To let an eel name itself, type next.

An eel clears its throat. Name it, or type quit.

The eel lends you its rock. Type your verse. On a line of its own, type peek
to see what gets through, undo to take back a line, or send to finish.


Taken back. 1 line left.


    I miss you.


~~~~~~~~~~~~~~~~~~~~~~~~~~~~~~~~~<XXXXXXXX> ~  ~   ~    ~     ~      ~

What you meant:

    I miss you.

The trap is empty. You meant every word.

The eel tells everyone that it taught you.

The next eel clears its throat. Name it, or type quit.

The families check the weir for tomorrow. The eel takes this as a triumph.
