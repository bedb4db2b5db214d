3 robots for 10:00, with seed 1

Stable leader (· none, ~ changed)
       ··~BBBBBBBBBBB~~~BBBBBBBBBBBBBBBBBBBBBBBBBBBBBBBBBBBBBBBBBBBBBBBBBBBBBBB
Whom each robot prefers (· it's down, ~ changed)
  A a  AAAAAAAAAAAAAAA~BBBBBBBBBBBBBBBBBBBBBBBBBBBBBBBBBBBBBBBBBBBBBBBBBBBBBBBB
  B b  A~BBBBBBBBBBBBBBBBBBBBBBBBBBBBBBBBBBBBBBBBBBBBBBBBBBBBBBBBBBBBBBBBBBBBBB
  C c  A~BBBBBBBBBBBB~~BBBBBBBBBBBBBBBBBBBBBBBBBBBBBBBBBBBBBBBBBBBBBBBBBBBBBBBB
New accusations against each robot (· none, █ 2)
  A a  ·██████████████▄························································
  B b  ·▄▄▄▄▄▄▄▄▄▄▄▄▄█▄························································
  C c  ·▄▄▄▄▄▄▄▄▄▄▄▄▄█▄························································
       |0:00             |2:30             |5:00             |7:30             |10:00

Terms won
  term  leader  plan issued
     2  b          0:17.040
     3  a          2:09.405
     4  b          2:17.040

Stable periods
  term  leader      from        to    length
     2  b       0:17.540      2:00  1:42.460
     3  a       2:09.905  2:11.540  0:01.635
     4  b       2:17.540     10:00  7:42.460

At the end
  robot  accusations  restarts  hears  prefers  follows
  a               29         0      3  b        term 4
  b               16         0      3  b        term 4
  c               16         1      3  b        term 4

Leadership was stable for 94.4% of the run.
The longest time with no stable leader was 0:17.540, from 0:00.
At the end, b leads in term 4.
