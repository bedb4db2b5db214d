4 robots for 2:00, with seed 3

Stable leader (· none, ~ changed)
         ·······~AAAAAAAAAAAAAAAAAAAAAAAAAAAAAAAAAAAAAAAAAAAAAAAAAAAAAAAAAAAAAAAA
Whom each robot prefers (· it's down, ~ changed)
  A r10  AAAAAAAAAAAAAAAAAAAAAAAAAAAAAAAAAAAAAAAAAAAAAAAAAAAAAAAAAAAAAAAAAAAAAAAA
  B r2   AAAAAAAAAAAAAAAAAAAAAAAAAAAAAAAAAAAAAAAAAAAAAAAAAAAAAAAAAAAAAAAAAAAAAAAA
  C r3   AAAAAAAAAAAAAAAAAAAAAAAAAAAAAAAAAAAAAAAAAAAAAAAAAAAAAAAAAAAAAAAAAAAAAAAA
  D r4   AAAAAAAAAAAAAAAAAAAAAAAAAAAAAAAAAAAAAAAAAAAAAAAAAAAAAAAAAAAAAAAAAAAAAAAA
New accusations against each robot (· none)
  A r10  ········································································
  B r2   ········································································
  C r3   ········································································
  D r4   ········································································
         |0:00             |0:30             |1:00             |1:30             |2:00

Terms won
  term  leader  plan issued
     1  r10        0:09.381

Stable periods
  term  leader      from    to    length
     1  r10     0:11.781  2:00  1:48.219

At the end
  robot  accusations  restarts  hears  prefers  follows
  r10              0         0      4  r10      term 1
  r2               0         0      4  r10      term 1
  r3               0         0      4  r10      term 1
  r4               0         0      4  r10      term 1

Leadership was stable for 90.1% of the run.
The longest time with no stable leader was 0:11.781, from 0:00.
At the end, r10 leads in term 1.
