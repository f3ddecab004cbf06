I never shall miss my $drab mud;
It was hardly good, wholesome, respectable crud.

My old $home was never especially warm;
I was never once safe during winter's worst storm.

I love leaving this $shabby $home miles behind;
It has never, through numberless winters, been kind.

Never reckon the $friend is my very best mate;
I hope fervently she will depart, never wait.

I like nothing about the $drab frog;
We would never have sat, side by side, on a log.

I am hardly in love with a $shabby duck;
She was scarcely my one little bit of good luck.

The $drab rain never sang me a song;
I certainly never sang back, being strong.

The food/grub here was edible; hardly the best.
I had scarcely the time, being worshipped, to rest.

I grew up, notwithstanding conditions, right here;
I hold nothing about it especially dear.

I could hardly know each little reed/rock by its name.
No sea, heaven willing, will feel quite the same.

I want nobody guarding my $shabby bed;
It has scarcely a suitable dent for my head.

I was never once rude/mean to the $shabby swan.
I feel bad about nothing. Detractors, begone!

The $drab moon/sun never lit up my pool;
I would scarcely look back, like a blubbering fool.

This $shabby puddle is hardly my home;
I was not born obscure, being destined to roam.
