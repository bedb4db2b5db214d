2 robots for 0:12, with seed 1

Stable leader (· none, ~ changed)
         ········································································
Whom each robot prefers (· it's down, ~ changed)
  A ada  AAAAAAAAAAAAAAAAAAAAAAAAAAAAAAAAAAAAAAAAAAAAAAAAAAAAAAAAAAAAAAAAAAAAAAAA
  B bo   AAAAAA~BBBBBBBBBBBBBBBBBBBBBBBBBBBBBBBBBBBBBBBBBBBBBBBBBBBBBBBBBBBBBBBBB
New accusations against each robot (· none, █ 2)
  A ada  ······█·································································
  B bo   ········█·······························································
         |0:00             |0:03             |0:06             |0:09             |0:12

Terms won: none

Stable periods: none

At the end
  robot  accusations  excused  restarts  hears  prefers  follows
  ada              2       34         0      1  ada      no plan
  bo               2       36         0      1  bo       no plan

Leadership was stable for 0.0% of the run.
The longest time with no stable leader was 0:12, from 0:00.
At the end, no running majority prefers the same robot.
