3 robots for 1:00, with seed 1

Stable leader (· none, ~ changed)
       ·········~AAAAAAAAAAAAAAAAAAAAAAAAAAAAAAAAAAAAAAAAAAAAAAAAAAAAAAAAAAAA~·
Whom each robot prefers (· it's down, ~ changed)
  A a  AAAAAAAAAAAAAAAAAAAAAAAAAAAAAAAAAAAAAAAAAAAAAAAAAAAAAAAAAAAAAAAAAAAAAA~·
  B b  AAAAAAAAAAAAAAAAAAAAAAAAAAAAAAAAAAAAAAAAAAAAAAAAAAAAAAAAAAAAAAAAAAAAAAAA
  C c  AAAAAAAAAAAAAAAAAAAAAAAAAAAAAAAAAAAAAAAAAAAAAAAAAAAAAAAAAAAAAAAAAAAAAAAA
New accusations against each robot (· none)
  A a  ········································································
  B b  ········································································
  C c  ········································································
       |0:00             |0:15             |0:30             |0:45             |1:00

Terms won
  term  leader  plan issued
     1  a          0:07.405

Stable periods
  term  leader      from    to    length
     1  a       0:07.905  0:59  0:51.095

At the end
  robot  accusations  restarts  hears  prefers  follows
  a                0         0      -  (down)   -
  b                0         0      3  a        term 1
  c                0         0      3  a        term 1

Leadership was stable for 85.1% of the run.
The longest time with no stable leader was 0:07.905, from 0:00.
At the end, a majority prefers a, which is down.
