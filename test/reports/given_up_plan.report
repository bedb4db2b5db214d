3 robots for 10:00, with seed 1

Stable leader (· none, ~ changed)
       ~AAAAAAA~BBBBBBBBBBBBBBBBBBBBBBBBBBB·~AAAAAAAAAAAAAAAAAAAAAAAAAAAAAAAAAA
Whom each robot prefers (· it's down, ~ changed)
  A a  AAAAAAAAAAAAAAAAAAAAAAAAAAAAAAAAAAAAAAAAAAAAAAAAAAAAAAAAAAAAAAAAAAAAAAAA
  B b  AAAAAAAA~BBBBBBBBBBBBBBBBBBBBBBBBBBB····································
  C c  AAAAAAAA~BBBBBBBBBBBBBBBBBBBBBBBBBBB~AAAAAAAAAAAAAAAAAAAAAAAAAAAAAAAAAAA
New accusations against each robot (· none, █ 4)
  A a  ········▄▄▄▄▄▄▄█▄▄▄▄▄▄▄▄▄▄▄▄▄▄▄▄▄▄▄▄▄···································
  B b  ········▂▂▂▂▂▂▂▂▄▂▂▂▂▂▂▂▂▂▂▂▂▂▂▂▂▂▂▂▄▄▄▆▄▄▄▄▄▄▄▄▄▄▄▄▄▄▄▄▄▄▆▄▄▄▄▆▄▄▄▄▄▄▄▄
  C c  ········▂▂▂▂▂▂▂▂▄▂▂▂▂▂▂▂▂▂▂▂▂▂▂▂▂▂▂▂▄···································
       |0:00             |2:30             |5:00             |7:30             |10:00

Terms won
  term  leader  plan issued
     1  a          0:07.405
     2  b          1:13.040
     3  a          5:09.405

Stable periods
  term  leader      from        to    length
     1  a       0:07.905  1:09.148  1:01.243
     2  b       1:13.540      5:00  3:46.460
     3  a       5:09.905     10:00  4:50.095

At the end
  robot  accusations  restarts  hears  prefers  follows
  a               60         0      2  a        term 3
  b              104         0      -  (down)   -
  c               31         1      2  a        term 3

Leadership was stable for 96.2% of the run.
The longest time with no stable leader was 0:09.905, from 5:00.
At the end, a leads in term 3.
