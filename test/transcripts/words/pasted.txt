seed: 2
typed: "write\n"
typed: "“Won’t the old sea-dog wave?” she asked.\n"
typed: "'tis hardly mud—my so-so mud--darling,alas\n"
typed: "6,600 years, 10,000 eels, 3.5 weirs\n"
typed: "(e\u0301te\u0301, naïve CAFÉ; mag\u00adnif\u00adicent mu\u200bd\u0007pie 🐟)\n"
typed: "\"Прощай, мой дом?!\"\n"
typed: "send\n"
printed:
WHAT THE EEL MEANT

At Budj Bim, Gunditjmara families have guided eels through stone channels
for thousands of years. The eels believe the route was their own idea.

To meet today's eels again, use their names and --seed 2

To put a verse of your own through the trap, type write.
To let an eel name itself, type next.

An eel clears its throat. Name it, or type quit.

The eel lends you its rock. Type your verse. On a line of its own, type peek
to see what gets through, undo to take back a line, or send to finish.


~~~~~~~~~~~~~~~~~~~~~~~~~~~~~~~~~<XXXXXXXX> ~  ~   ~    ~     ~      ~

What you meant:

    Won’t the old wave she.
    Tis mud my so-so mud alas.
    6,600 eels 3.5.
    Été CAFÉ mud pie.
    Мой дом?

The day's haul, 10 long words:

    sea-dog, asked, hardly, darling, years, 10,000, weirs, naïve,
    magnificent, прощай

The eel tells everyone that it taught you.

The next eel clears its throat. Name it, or type quit.

The families check the weir for tomorrow. The eel takes this as a triumph.
