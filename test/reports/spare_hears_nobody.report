3 robots for 2:00, with seed 1

Stable leader (· none, ~ changed)
         ····~AAAAAAAAAAAAAAAAAAAAAAAAAAAAAAAAAAAAAAAAAAAAAAAAAAAAAAAAAAAAAAAAAAA
Whom each robot prefers (· it's down, ~ changed)
  A ada  AAAAAAAAAAAAAAAAAAAAAAAAAAAAAAAAAAAAAAAAAAAAAAAAAAAAAAAAAAAAAAAAAAAAAAAA
  B bo   AAAAAAAAAAAAAAAAAAAAAAAAAAAAAAAAAAAAAAAAAAAAAAAAAAAAAAAAAAAAAAAAAAAAAAAA
  C cy   AAAAAAAAAAAAAAAAAAAAAAAAAAAAAAAAAAAAAAAAAAAAAAAAAAAAAAAAAAAAAAAAAAAAAAAA
New accusations against each robot (· none, █ 2)
  A ada  ········································································
  B bo   ········································································
  C cy   ·······································▄···█····█····█····█····█···█····
         |0:00             |0:30             |1:00             |1:30             |2:00

Terms won
  term  leader  plan issued
     1  ada        0:07.405

Stable periods
  term  leader      from    to    length
     1  ada     0:07.905  2:00  1:52.095

At the end
  robot  accusations  restarts  hears  prefers  follows
  ada              0         0      3  ada      term 1
  bo               0         0      3  ada      term 1
  cy              13         1      1  ada      no plan

Leadership was stable for 93.4% of the run.
The longest time with no stable leader was 0:07.905, from 0:00.
At the end, ada leads in term 1.
