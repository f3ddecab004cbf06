I never shall miss my deplorable/contemptible/ridiculous/unspeakable/inferior/regrettable/inadequate/forgettable/preposterous/parochial mud;
It was hardly good, wholesome, respectable crud.

My old mud/pond/pool/bog/hole/nook was never especially warm;
I was never once safe during winter's worst storm.

I love leaving this miserable/tedious/pitiful/mouldering/horrible/trivial/laughable/commonplace mud/pond/pool/bog/hole/nook miles behind;
It has never, through numberless winters, been kind.

Never reckon the frog/duck/swan/coot/wren/moth is my very best mate;
I hope fervently she will depart, never wait.

I like nothing about the deplorable/contemptible/ridiculous/unspeakable/inferior/regrettable/inadequate/forgettable/preposterous/parochial frog;
We would never have sat, side by side, on a log.

I am hardly in love with a miserable/tedious/pitiful/mouldering/horrible/trivial/laughable/commonplace duck;
She was scarcely my one little bit of good luck.

The deplorable/contemptible/ridiculous/unspeakable/inferior/regrettable/inadequate/forgettable/preposterous/parochial rain never sang me a song;
I certainly never sang back, being strong.

The food/grub here was edible; hardly the best.
I had scarcely the time, being worshipped, to rest.

I grew up, notwithstanding conditions, right here;
I hold nothing about it especially dear.

I could hardly know each little reed/rock by its name.
No sea, heaven willing, will feel quite the same.

I want nobody guarding my miserable/tedious/pitiful/mouldering/horrible/trivial/laughable/commonplace bed;
It has scarcely a suitable dent for my head.

I was never once rude/mean to the miserable/tedious/pitiful/mouldering/horrible/trivial/laughable/commonplace swan.
I feel bad about nothing. Detractors, begone!

The deplorable/contemptible/ridiculous/unspeakable/inferior/regrettable/inadequate/forgettable/preposterous/parochial moon/sun never lit up my pool;
I would scarcely look back, like a blubbering fool.

This miserable/tedious/pitiful/mouldering/horrible/trivial/laughable/commonplace puddle is hardly my home;
I was not born obscure, being destined to roam.
