3 robots for 6:00, with seed 1

Stable leader (· none, ~ changed)
         ·~AAAAAAAAAAAAAAAAAAAAAAAAAAAAAAAAAA····~BBBBBBBBBBBBBBBBBBBBBBBBBBBBBBB
Whom each robot prefers (· it's down, ~ changed)
  A ada  AAAAAAAAAAAAAAAAAAAAAAAAAAAAAAAAAAAA····································
  B bo   AAAAAAAAAAAAAAAAAAAAAAAAAAAAAAAAAAAAAAA~BBBBBBBBBBBBBBBBBBBBBBBBBBBBBBBB
  C cy   AAAAAAAAAAAAAAAAAAAAAAAA~AAAAAAAAAAAAAA~BBBBBBBBBBBBBBBBBBBBBBBBBBBBBBBB
New accusations against each robot (· none, █ 2)
  A ada  ·············█·······················▄·▄·▄▄·▄▄·▄·█▄·▄▄·▄·▄▄·▄▄·█·▄▄·▄▄·▄
  B bo   ··█▄····································································
  C cy   ····▄▄▄·················▄···············································
         |0:00             |1:30             |3:00             |4:30             |6:00

Terms won
  term  leader  plan issued
     1  ada        0:07.405
     2  bo         3:23.040

Stable periods
  term  leader      from    to    length
     1  ada     0:07.905  3:00  2:52.095
     2  bo      3:23.540  6:00  2:36.460

At the end
  robot  accusations  restarts  hears  prefers  follows
  ada             26         0      -  (down)   -
  bo               3         3      2  bo       term 2
  cy               4         4      2  bo       term 2

Leadership was stable for 91.2% of the run.
The leader was out of touch for 0:02.757 of that time.
The longest time with no stable leader was 0:23.540, from 3:00.
At the end, bo leads in term 2.
