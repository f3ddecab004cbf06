seed: 5
typed: "Ma\u0007ud\n"
typed: "\n"
printed:
WHAT THE EEL MEANT

At Budj Bim, Gunditjmara families have guided eels through stone channels
for thousands of years. The eels believe the route was their own idea.

To meet today's eels again, use their names and --seed 5

To put a verse of your own through the trap, type write.
To let an eel name itself, type next.

An eel clears its throat. Name it, or type quit.

A Gunditjmara family has opened one channel and closed another, and the
water turns as planned. Ma�ud nods to let them know that they may carry on.

Ma�ud, Supreme Custodian of the Third Reed Along, bids you farewell:

    My old mud was never especially warm;
    I was never once safe during winter's worst storm.
    Superb engineers! They laid each rock with care;
    I did not merely help, having furnished their flair.
    I have not ever seen a respectable wave;
    I feel ill hearing pitiful herons called brave.
    I love hearing you cheering. Continue! Encore!
    I wish, frankly, I had simply said so before.

Press Enter to send the verse down the channel.
~~~~~~~~~~~~~~~~~~~~~~~~~~~~~~~~~<XXXXXXXX> ~  ~   ~    ~     ~      ~

What Ma�ud meant:

    My old mud was warm.
    I was once safe.
    They laid each rock with care.
    I did not help.
    I have not ever seen a wave.
    I feel ill.
    I love you.
    I wish I had said so.

The day's haul, 27 long words:

    never, especially, never, during, winter's, worst, storm, superb,
    engineers, merely, having, furnished, their, flair, respectable,
    hearing, pitiful, herons, called, brave, hearing, cheering, continue,
    encore, frankly, simply, before

Ma�ud swims on to the sea, a good deal lighter.

The next eel clears its throat. Name it, or type quit.

The families check the weir for tomorrow. The eel takes this as a triumph.
