A Gunditjmara family is resetting a stone in the weir, to hold the water at just the right depth.
A Gunditjmara family has opened one channel and closed another, and the water turns as planned.
A Gunditjmara family is fitting a newly woven trap into the weir, with no gap on either side.
A Gunditjmara family has judged last night's rain, and knows just when the eels will move.
A Gunditjmara family is clearing a channel, so that the current runs true again.
A Gunditjmara family is showing its youngest how to set basalt so that it stands a flood.

takes them for an audience
assumes that they have come about the poetry
nods to let them know that they may carry on
is glad to see its ideas catching on
arrives exactly where expected, and congratulates itself
waits for the applause to start, and then forgives them
is touched that they have built it a stage
decides, quite freely, to go the only way there is

Archduke
Dowager Empress
High Admiral
Poet Laureate
Grand Vizier
Viscountess
Professor Emeritus
Lord Protector
Supreme Custodian
Acting Monarch

the Shallow End
the Lesser Puddle
Both Banks
the Third Reed Along
the Damp Bit
Most of a Log
the Upper Ooze
All It Surveys (Murky)
the Near Side of a Rock
Several Bubbles
