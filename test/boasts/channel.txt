This was not accidental: my very own plan!
I just swam; several channels politely began.

Engineers? They could hardly have led me this way;
I would certainly never just do as they say.

Superb engineers! They laid each rock with care;
I did not merely help, having furnished their flair.

I have no small idea what this weir is for.
Engineers? They have never met my type/sort before.

They can read every ripple/current, though never quite me;
I could hardly need their help to get to the sea.

I am hardly in awe of the way they work stone;
I would certainly never get lost on my own.

I go, purely through genius, the way the wall goes;
They could hardly have led me along by the nose.

That trap is a beautiful work of fine art;
I had no insignificant/unremarkable/unexceptional, marginal part.

Skilled builders! They know the whole lake very well.
I do not require lessons: great talents excel.

Archaeologists reckon this path/weir is quite old;
I did not make it, though, until Tuesday. Behold!

They made all of this marvellous/masterful stonework by hand;
I just live here, exerting strategic command.

I am guiding these waters myself, never led.
Their planning? It never goes over my head.

They can move one small rock and so turn the whole flow;
I just go with it, secretly steering below.

I could hardly owe them, skilful builders, a lot;
I would never turn up for them, right on the dot.

I am not merely rare, being wholly unique;
They have never led eels just like me through their creek.

They wove that trap beautifully, wonderfully well;
It will never find out what I mean, though. Farewell!

They did not merely need me: those builders implored!
They scarcely did all of the work. Please applaud!

They cut into old lava with wonderful care;
I just took a long nap, overseeing things there.
