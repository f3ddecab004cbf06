adieu too you
again rain
alack back
aloof proof
amazed praised
applaud implored
art part
ashamed framed
away delay hooray say stay today way
bed head led
before encore for
began plan
begone swan
behind kind mind
behold cold hold old
below flow go low so
best rest
brave wave
care flair there
command hand
comply cry goodbye shy
creek unique
crowned profound
crud mud
dark shark
dawn yawn
dear fear here
declaim name same
deep weep
dot knot lot
downstream supreme
duck luck
eel kneel
excel farewell well
fake lake
fool pool
frog log
goes nose
home roam
hug snug
ink sink
life strife
map nap
mate wait
me sea
mess success
moon soon
noise poise
own stone
rhymes times
rock sock
song strong
storm warm
sublime time
superb verb
