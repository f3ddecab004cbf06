I feel shy.
I may cry.

I am not wise.
I am just an eel.

I am not fine/calm.
I need more time.

I want/long to stay here.
I am full of fear.

I am a damp/wet/limp sock.
I wept on a rock.

This is hard.
I care.

I feel low.
I am lost.

I lie a lot.
My gut is a knot.

I was up till dawn.
That was not a yawn.

I am not good at this.
I hide in each verb.

I am a bit of a mess.
I need help.

The day is here too soon.
I have wept at the moon.

I act big.
I am just some tube.

I do not want to go.
I have been a bit low.
