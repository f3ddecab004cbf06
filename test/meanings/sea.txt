The sea is too deep.
I will curl up and weep.

I fear the dark.
I am food.

I need a map.
I want a nap.

The sea is so far away.
I do not know the way.

The sea does not know my name.
No one will care.

I have not ever seen a wave.
I feel sick/ill.

The salt will hurt me.
I am too tiny for all of that sea.

I will be out on my own in the cold.
I want a fin I can hold.

What if I sink?
I am a dot in a sea full of ink.

I will not come back.
That is hard on me.

I am a fake.
I was made for life in a lake.

I am not fast.
I come last.

The tide will take me.
I have no say in the sea.

I hope the sea will be kind.
I keep my old $home in mind.
