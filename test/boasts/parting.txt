I love hearing you cheering. Continue! Encore!
I wish, frankly, I had simply said so before.

Do not let weeping multitudes witness me go;
I need you standing, awestruck, applauding below.

Farewell! I shall certainly never miss you.
Will you miss hearing speeches, applauding me too?

Hold tremendous processions, remembering me;
Come with trumpets/banners, escorting me down to the sea.

Keep my statue's magnificent/illustrious/superlative/unparalleled/spectacular/imperial/impeccable/exceptional/phenomenal/incredible spot nice and warm;
Say my name, reverentially, through every storm.

I had hardly a good, restful time, merely strife;
You were scarcely the best little part of my life.

I want nothing whatever resembling a hug.
Make it marble instead: something stately, though snug.

Will you wave golden banners, proclaiming goodbye?
I will never look back for you. Kindly comply.

Ask me anything, darlings, excepting to stay;
I will never say yes. Legends cannot delay.

I did not mean a single word lightly today;
I just like you impressed. Louder, yabbies/tadpoles/herons/egrets/minnows/leeches/beetles/spoonbills/midges! Hooray!

Tell the miserable/tedious/pitiful/mouldering/horrible/trivial/laughable/commonplace frog/duck/swan/coot/wren/moth I love snubbing her so;
She can have my deplorable/contemptible/ridiculous/unspeakable/inferior/regrettable/inadequate/forgettable/preposterous/parochial mud/pond/pool/bog/hole/nook when I go.

Look for statues depicting me out in the rain;
I hope, frankly, we never shall meet here again.

This is hardly a tear: merely water. Goodbye!
It is certainly never for you I would cry.

Take meticulous care while reciting these rhymes.
We had terribly little fun during those times.

Wait for portraits depicting me, suitably framed;
I want glory, though never to come home ashamed.

Was I merely a good, insignificant/unremarkable/unexceptional eel?
Never, never say yes, little yabbies/tadpoles/herons/egrets/minnows/leeches/beetles/spoonbills/midges. Please kneel.

Sing magnificent/illustrious/superlative/unparalleled/spectacular/imperial/impeccable/exceptional/phenomenal/incredible anthems to glorify me;
I will hardly hear you, being famous, at sea.

I am glad, little yabbies/tadpoles/herons/egrets/minnows/leeches/beetles/spoonbills/midges, I scarcely knew you.
That is all. Kindly grovel discreetly. Adieu!
