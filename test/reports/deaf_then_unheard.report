3 robots for 10:00, with seed 1

Stable leader (· none, ~ changed)
       ~AAAAAAAAAAAAAAAAAAAAAAAAAAAAAAAAAAAAAAAAAAAAAAAAAAAAA~~BBBBBBBBBBBBBBBB
Whom each robot prefers (· it's down, ~ changed)
  A a  AAAAAAAAAAAAAAAAAAAAAAAAAAAAAAAAAAAAAAAAAAAAAAAAAAAAAA~BBBBBBBBBBBBBBBBB
  B b  AAAAAAAAAAAAAAAAAAAAAAAAAAAAAAAAAAAAAAAAAAAAAAAAAAAAAA~BBBBBBBBBBBBBBBBB
  C c  AAAAAAAAAAAAAAAAAAAAAAAAAAAAAAAAAAAAAAAAAAAAAAAAAAAAAA~BBBBBBBBBBBBBBBBB
New accusations against each robot (· none, █ 4)
  A a  ············································▄▄▄▄▄▄▄█▄▄▄▄▄▄▄▄▄▄▄▄▄▄▄▄▄▄▄▄
  B b  ········▂▂▂▂▂▂▂▂▄▂▂▂▂▂▂▂▂▂▂▂▂···········································
  C c  ········▂▂▂▂▂▂▂▂▄▂▂▂▂▂▂▂▂▂▂▂▂···········································
       |0:00             |2:30             |5:00             |7:30             |10:00

Terms won
  term  leader  plan issued
     1  a          0:07.405
     2  b          7:41.040

Stable periods
  term  leader      from        to    length
     1  a       0:07.905  7:37.148  7:29.243
     2  b       7:41.540     10:00  2:18.460

At the end
  robot  accusations  restarts  hears  prefers  follows
  a               58         0      3  b        term 2
  b               22         0      2  b        term 2
  c               22         0      2  b        term 2

Leadership was stable for 97.9% of the run.
The leader was out of touch for 4:20.135 of that time.
The longest time with no stable leader was 0:07.905, from 0:00.
At the end, b leads in term 2.
