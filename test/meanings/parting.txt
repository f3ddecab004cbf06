I love you.
I wish I had said so.

Do not let me go.
I need you.

I miss you.
Will you miss me too?

Hold me.
Come with me down to the sea.

Keep my spot nice and warm.
Say my name.

I had a good time.
You were the best part of my life.

I want a hug.
Make it snug.

Will you wave?
I will look back for you.

Ask me to stay.
I will say yes.

I did not mean a word.
I just like you.

Tell the $friend I love her so.
She can have my $home when I go.

Look for me out in the rain.
I hope we meet here.

This is a tear.
It is for you I cry.

Take care.
We had fun.

Wait for me.
I want to come home.

Was I a good eel?
Say yes.

Sing to me.
I will hear you at sea.

I am glad I knew you.
That is all.
