/     awe brave called care come crowned fake fine framed have here hide hole home hope lake
/     life like live love made make mate miles more move name nice noise nose once one owe please
/     poise praised quite rare rhymes rude safe same side skilled some stone strife take there
/     these those tide time times tube type wave were while whole wise wove
/x    after almost anthems authored awestruck banners beetles being better builders business
/x    cannot channels cheering conquest conquests credit current darlings deeply destined
/x    during eager egrets ever every famous fancies frankly freedom furnished genius
/x    gestures gleaming glisten glory golden grovel guarding guiding hardly having hearing
/x    heaven henceforth herons into kindly knowing lava leaving leeches legends lessons lightly
/x    little louder lying making marble medals merely midges minnows mutter nearly never newly
/x    nobly nothing oceans over perfect planning portraits puddle purely reckon restful
/x    ripple rivals rumour scarcely several signing simply single skilful snubbing sobbing soggy
/x    someone something speeches splendid spoonbills standing stately statue's statues
/x    steering stonework tadpoles talents tiny tributes triumphs trophies trumpets tuesday very
/x    water waters weeping whisper wholesome wholly willing winter's winters witness
/x    worshipped yabbies
x/    about adieu adores again alack allege along aloof amazed among applaud applause ashamed
x/    attend away before began begone behind behold below command comply declaim delay depart
x/    dismiss downstream encore excel farewell goodbye hooray implored impressed inform inspire
x/    instead myself obscure parades prepare profound reports require sublime success superb
x/    supreme today unique until
/xx   anything autographs beautiful beautifully blubbering certainly commonplace cormorants
/xx   damselflies dragonflies edible fervently glorify grovelling horrible laughable marginal
/xx   marvellous masterful miserable mouldering multitudes nobody nobody's numberless pelicans
/xx   pitiful secretly studying suitable suitably tedious terribly tortoises trivial waterfowl
/xx   wonderful wonderfully
x/x   achieving admirers adventure applauding astonish commanding conditions continue depicting
x/x   detractors discreetly escorting excepting exerting idea immortal including observing
x/x   pacific politely proceeding processions proclaiming reciting remaining resembling
x/x   strategic surpassing tremendous whatever whoever
xx/   disregard engineers
x/xx  contemptible deplorable especially exceptional extinguishes forgettable
x/xx  illustrious impeccable imperial inadequate incessantly incredible inferior magnificent
x/xx  meticulous obliterates parochial phenomenal preposterous regrettable remembering
x/xx  respectable ridiculous spectacular superlative unparalleled unspeakable
xx/x  accidental allegations incandescent meteoric notwithstanding overseeing scientific
xx/xx archaeologists insignificant reverentially unexceptional unremarkable
