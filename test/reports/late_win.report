3 robots for 10:00, with seed 1

Stable leader (· none, ~ changed)
       ······················~BBBBBBBBBBBBBBBBBBBBBBBBBBBBBBBBBBBBBBBBBBBBBBBBB
Whom each robot prefers (· it's down, ~ changed)
  A a  ~~AAAAAAAAAAAA~·························································
  B b  ~BBBBBBBBBBBBB~AAAAAAA~BBBBBBBBBBBBBBBBBBBBBBBBBBBBBBBBBBBBBBBBBBBBBBBBB
  C c  ~~AAAAAAAAAAAAAAAAAAAA~BBBBBBBBBBBBBBBBBBBBBBBBBBBBBBBBBBBBBBBBBBBBBBBBB
New accusations against each robot (· none, █ 3)
  A a  ▃·▃▃▃▃▃▃▃▆▃▃▃▃·▆▃▆▆▆▆▆▃▆▆▆▆█▃▆▆▆▆▆▃▆▆▆▆▆▃▆▆▆▆▆▃▆▆▆▆█▃▆▆▆▆▆▃▆▆▆▆▆▃▆▆▆▆▆▃▆
  B b  ·▃▆▆▆█▆▆▆▆▆▆▆▆▃·························································
  C c  ·▃▆▆▆▆▆▆▆█▆▆▆▆▃·························································
       |0:00             |2:30             |5:00             |7:30             |10:00

Terms won
  term  leader  plan issued
     2  b          0:11.040
     1  a          0:15.405

Stable periods
  term  leader      from     to    length
     2  b       3:05.648  10:00  6:54.352

At the end
  robot  accusations  restarts  hears  prefers  follows
  a              120         1      -  (down)   -
  b               27         0      2  b        term 2
  c               27         0      2  b        term 2

Leadership was stable for 69.0% of the run.
The longest time with no stable leader was 3:05.648, from 0:00.
At the end, b leads in term 2.
