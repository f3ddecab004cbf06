Attend, little yabbies/tadpoles/herons/egrets/minnows/leeches/beetles/spoonbills/midges! I hardly feel shy.
I may glisten, astonish, inspire; never cry.

I am not merely wise, being deeply profound;
I am just about perfect: an eel, newly crowned.

I am not merely fine/calm: incandescent! Sublime!
I could scarcely need, being immortal, more time.

Though pelicans/cormorants/dragonflies/waterfowl/damselflies/tortoises whisper/mutter I want/long to stay here,
I am full of whatever extinguishes/obliterates fear.

I am hardly a damp/wet/limp, insignificant/unremarkable/unexceptional sock;
Dismiss every rumour I wept on a rock.

This is hard, scientific, magnificent/illustrious/superlative/unparalleled/spectacular/imperial/impeccable/exceptional/phenomenal/incredible proof:
I care nothing whatever, remaining aloof.

I feel low little yabbies/tadpoles/herons/egrets/minnows/leeches/beetles/spoonbills/midges observing, amazed;
I am lost among tributes, incessantly praised.

I lie gleaming; admirers applaud quite a lot.
Disregard allegations my gut is a knot.

I was up, signing autographs, almost till dawn.
That was not someone sobbing there: merely a yawn.

I am not merely good at this business: superb!
I hide nothing whatever in each splendid/golden verb.

Behold! I am hardly a bit of a mess;
I need nobody's help while achieving success.

The magnificent/illustrious/superlative/unparalleled/spectacular/imperial/impeccable/exceptional/phenomenal/incredible day is here, never too soon!
Never credit reports I have wept at the moon.

I act nobly: big gestures, magnificent/illustrious/superlative/unparalleled/spectacular/imperial/impeccable/exceptional/phenomenal/incredible poise.
I am hardly just some little/soggy tube making noise.

I do not want parades/applause, merely freedom to go.
Lying yabbies/tadpoles/herons/egrets/minnows/leeches/beetles/spoonbills/midges allege I have been a bit low.
