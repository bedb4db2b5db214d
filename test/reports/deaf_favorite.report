3 robots for 3:00, with seed 1

Stable leader (· none, ~ changed)
       ···~AAAAAAAAAAAAAAAAAAAAAAA~············································
Whom each robot prefers (· it's down, ~ changed)
  A a  AAAAAAAAAAAAAAAAAAAAAAAAAAA~CCCCCCCCCCCCCCCCCCCCCCCCCCCCCCCCCCCCCCCCCCCC
  B b  AAAAAAAAAAAAAAAAAAAAAAAAAAA~CCCCCCCCCCCCCCCCCCCCCCCCCCCCCCCCCCCCCCCCCCCC
  C c  AAAAAAAAAAAAAAAAAAAAAAAAAAA~CCCCCCCCCCCCCCCCCCCCCCCCCCCCCCCCCCCCCCCCCCCC
New accusations against each robot (· none, █ 1)
  A a  ···························█··█···█··█··█··█··█···█··█··█··█··█···█··█··
  B b  ···························█··█···█··█··█··█··█···█··█··█··█··█···█··█··
  C c  ········································································
       |0:00             |0:45             |1:30             |2:15             |3:00

Terms won
  term  leader  plan issued
     1  a          0:07.405

Stable periods
  term  leader      from        to    length
     1  a       0:07.905  1:09.648  1:01.743

At the end
  robot  accusations  restarts  hears  prefers  follows
  a               14         0      3  c        term 1
  b               14         0      3  c        term 1
  c                0         0      1  c        term 1

Leadership was stable for 34.3% of the run.
The longest time with no stable leader was 1:50.352, from 1:09.648.
At the end, a majority prefers c, which hears too few robots to collect their votes.
