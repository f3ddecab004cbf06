I miss my mud.
It was good crud.

My old $home was warm.
I was once safe.

I love this $home.
It has been kind.

The $friend is my very best mate.
I hope she will wait.

I like the frog.
We have sat side by side on a log.

I am in love with a duck.
She was my one bit of good luck.

The rain sang me a song.
I sang back.

The food/grub here was the best.
I had the time to rest.

I grew up here.
I hold it dear.

I know each reed/rock by its name.
No sea will feel the same.

I want my bed.
It has a dent for my head.

I was once rude/mean to the swan.
I feel bad.

The moon/sun lit up my pool.
I look back like a fool.

This is my home.
I was not born to roam.
