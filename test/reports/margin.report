3 robots for 10:00, with seed 1

Stable leader (· none, ~ changed)
         ~AAAAAAAAAAAAAAAAAAAAAAAAAAAAAAAAAAAAAAAAAA~··~BBBBBBBBBBBBBBBBBBBBBBBBB
Whom each robot prefers (· it's down, ~ changed)
  A ada  AAAAAAAAAAAAAAAAAAAAAAAAAAAAAAAAAAAAAAAAAAA~····························
  B bo   AAA~··············AAAAAAAAAAAAAAAAAAAAAAAAAAAA~BBBBBBBBBBBBBBBBBBBBBBBBB
  C cy   AAAAAAAAAAAAAAAAAAAAA~··············AAAAAAAAAA~BBBBBBBBBBBBBBBBBBBBBBBBB
New accusations against each robot (· none, █ 2)
  A ada  ············································█████·······················
  B bo   ····██············▄·····················································
  C cy   ······················██············▄···································
         |0:00             |2:30             |5:00             |7:30             |10:00

Terms won
  term  leader  plan issued
     1  ada        0:07.405
     2  bo         6:31.040

Stable periods
  term  leader      from     to    length
     1  ada     0:07.905   6:00  5:52.095
     2  bo      6:31.540  10:00  3:28.460

At the end
  robot  accusations  excused  restarts  hears  prefers  follows
  ada             10       48         0      -  (down)   -
  bo               5       26         1      2  bo       term 2
  cy               5       26         1      2  bo       term 2

Leadership was stable for 93.4% of the run.
The longest time with no stable leader was 0:31.540, from 6:00.
At the end, bo leads in term 2.
