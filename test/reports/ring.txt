robots r2 r10 r3 r4
duration 2m
seed 9
link r10 -> r2
link r2 -> r3
link r3 -> r4
link r4 -> r10
