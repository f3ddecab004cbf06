The sea, little yabbies/tadpoles/herons/egrets/minnows/leeches/beetles/spoonbills/midges, is hardly too deep;
I will certainly never curl up there and weep.

I fear nothing whatever, including the dark.
I am nobody's food. Please inform every shark.

I need nothing resembling a miserable/tedious/pitiful/mouldering/horrible/trivial/laughable/commonplace map;
I want conquest, adventure, though never a nap.

The sea is so eager, though still far away;
I do not merely know, having authored, the way.

The sea does not know words surpassing my name;
No one there will care, henceforth, which rivals declaim.

I have not ever seen a respectable wave;
I feel sick/ill hearing miserable/tedious/pitiful/mouldering/horrible/trivial/laughable/commonplace yabbies/tadpoles/herons/egrets/minnows/leeches/beetles/spoonbills/midges called brave.

The salt, knowing better, will never hurt me;
I am hardly too tiny for all of that sea.

I will hardly be out on my own in the cold;
I want trophies/medals, though never a fin I can hold.

What if oceans applaud until I nearly sink?
I am scarcely a dot in a sea full of ink.

I will not, after triumphs, come grovelling back.
That is hard on whoever adores me. Alack!

Pacific, prepare! I am hardly a fake;
I was never made merely for life in a lake.

I am not merely fast: meteoric! Supreme!
I could never come last while proceeding downstream.

The tide will take lessons through studying me;
I have no little say in commanding the sea.

I hope nobody fancies the sea will be kind;
I keep conquests, though never my old mud/pond/pool/bog/hole/nook, in mind.
