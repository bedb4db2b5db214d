4 robots for 2:00, with seed 1

Stable leader (· none, ~ changed)
       ····~AAAAAAAAAAAAAAAAAAAAAAAAAAAAAAAAAAAAAAAAAAAAAAAAAAAAAAAAAAAAAAAAAAA
Whom each robot prefers (· it's down, ~ changed)
  A a  AAAAAAAAAAAAAAAAAAAAAAAAAAAAAAAAAAAAAAAAAAAAAAAAAAAAAAAAAAAAAAAAAAAAAAAA
  B b  AAAAAAAAAAAAAAAAAAAAAAAAAAAAAAAAAAAAAAAAAAAAAAAAAAAAAAAAAAAAAAAAAAAAAAAA
  C c  AAAAAAAAAAAAAAAAAAAAAAAAAAAAAAAAAAAAAAAAAAAAAAAAAAAAAAAAAAAAAAAAAAAAAAAA
  D d  AAAAAAAAAAAAAAAAAA······················································
New accusations against each robot (· none, █ 3)
  A a  ········································································
  B b  ········································································
  C c  ········································▃▃···▃▃···▃▃····················
  D d  ······················█····█····█···▆▃···█····█····█····█···█····█····█·
       |0:00             |0:30             |1:00             |1:30             |2:00

Terms won
  term  leader  plan issued
     1  a          0:07.405

Stable periods
  term  leader      from    to    length
     1  a       0:07.905  2:00  1:52.095

At the end
  robot  accusations  restarts  hears  prefers  follows
  a                0         0      3  a        term 1
  b                0         0      3  a        term 1
  c                6         0      3  a        term 1
  d               33         0      -  (down)   -

Leadership was stable for 93.4% of the run.
The leader was out of touch for 0:22.243 of that time.
The longest time with no stable leader was 0:07.905, from 0:00.
At the end, a leads in term 1.
