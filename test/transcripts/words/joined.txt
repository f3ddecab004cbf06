seed: 2
typed: "write\n"
typed: "The old sea\u2010dog won\u2018t wave, being so\u2011so\n"
typed: "I don\u00b4t care, and won\u02bct cry, and can`t stay\n"
typed: "\u2018Well\u2011fed’ \u2010 I shouldn\u02bct go\u2011\u2011ever\n"
typed: "send\n"
printed:
WHAT THE EEL MEANT

At Budj Bim, Gunditjmara families have guided eels through stone channels
for thousands of years. The eels believe the route was their own idea.

To meet today's eels again, use their names and --seed 2

To put a verse of your own through the trap, type write.
To let an eel name itself, type next.

An eel clears its throat. Name it, or type quit.

The eel lends you its rock. Type your verse. On a line of its own, type peek
to see what gets through, undo to take back a line, or send to finish.


~~~~~~~~~~~~~~~~~~~~~~~~~~~~~~~~~<XXXXXXXX> ~  ~   ~    ~     ~      ~

What you meant:

    The old won‘t wave so‑so.
    I don´t care and wonʼt cry and can`t stay.
    I go ever.

The day's haul, 4 long words:

    sea‐dog, being, well‑fed, shouldnʼt

The eel tells everyone that it taught you.

The next eel clears its throat. Name it, or type quit.

The families check the weir for tomorrow. The eel takes this as a triumph.
