3 robots for 2:00, with seed 1

Stable leader (· none, ~ changed)
         ····~AAAAAAAAAAAAAAAAAAAAAAAAAAAAAAA····~BBBBBBBBBBBBBBBBBBBBBBBBBBBBBBB
Whom each robot prefers (· it's down, ~ changed)
  A ada  AAAAAAAAAAAAAAAAAAAAAAAAAAAAAAAAAAAABBBBBBBBBBBBBBBBBBBBBBBBBBBBBBBBBBBB
  B bo   AAAAAAAAAAAAAAAAAAAAAAAAAAAAAAAAAAAAA~BBBBBBBBBBBBBBBBBBBBBBBBBBBBBBBBBB
  C cy   AAAAAAAAAAAAAAAAAAAAAAAAAAAAAAAAAAAAA~BBBBBBBBBBBBBBBBBBBBBBBBBBBBBBBBBB
New accusations against each robot (· none, █ 1)
  A ada  ····································█···································
  B bo   ········································································
  C cy   ········································································
         |0:00             |0:30             |1:00             |1:30             |2:00

Terms won
  term  leader  plan issued
     1  ada        0:07.405
     2  bo         1:07.040

Stable periods
  term  leader      from    to    length
     1  ada     0:07.905  1:00  0:52.095
     2  bo      1:07.540  2:00  0:52.460

At the end
  robot  accusations  restarts  hears  prefers  follows
  ada              1         1      3  bo       term 2
  bo               0         0      3  bo       term 2
  cy               0         0      3  bo       term 2

Leadership was stable for 87.1% of the run.
The longest time with no stable leader was 0:07.905, from 0:00.
At the end, bo leads in term 2.
