This was not my very own plan.
I just swam.

They have led me this way.
I just do as they say.

They laid each rock with care.
I did not help.

I have no idea what this weir is for.
They have met my type/sort.

They can read me.
I need help to get to the sea.

I am in awe of the way they work.
I get lost on my own.

I go the way the wall goes.
They have led me by the nose.

That trap is a work of fine art.
I had no part.

They know the lake very well.
I do not.

This path/weir is old.
I did not make it.

They made all of this by hand.
I just live here.

I am led.
It goes over my head.

They can move one rock and so turn the flow.
I just go with it.

I owe them a lot.
I turn up for them on the dot.

I am not rare.
They have led eels just like me.

They wove that trap well.
It will find out what I mean.

They did not need me.
They did all of the work.

They cut into old lava with care.
I just took a long nap.
