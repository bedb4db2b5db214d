3 robots for 10:00, with seed 7

Stable leader (· none, ~ changed)
       ··~·~BB~CCCCCCCCCCCCCCCCCCCCCCCCCCCCCCCCCCC~·····~BB~··~AAAA~··~B~···~AA
Whom each robot prefers (· it's down, ~ changed)
  A a  AAA~BBB~CCCCCCCCCCCCCCCCCCCCCCCCCCCCCCCCCCCCCC~BBBBB~AAAAAAAAA~BB~AAAAAA
  B b  AA~BBBB~CCCCCCCCCCCCCCCCCCCCCCCCCCCCCCCCCCCCCCC~BBBBB~AAAAAA~BBBBB~AAAAA
  C c  AA~BBBB~CCCCCCCCCCCCCCCCCCCCCCCCCCCCCCCCCCC~····························
New accusations against each robot (· none, █ 3)
  A a  ··▃···▃▆▃·····▃···▃······················▃··················▃···········
  B b  ·······▆·····▃···▃···········▃·············▃·····▃··▃············▃······
  C c  ············································▆▆▆▆▆██▃█▆▆▆▆▆▆▆▆▆▆▆▆▆▆▆▆▆▆▆
       |0:00             |2:30             |5:00             |7:30             |10:00

Terms won
  term  leader  plan issued
     1  a          0:13.401
     2  b          0:30.557
     3  c          1:03.679
     4  b          6:38.557
     5  a          7:35.401
     6  b          8:42.557
     7  a          9:25.401

Stable periods
  term  leader      from        to    length
     1  a       0:17.806  0:24.385  0:06.579
     2  b       0:34.968  1:00.059  0:25.091
     3  c       1:04.050      6:00  4:55.950
     4  b       6:55.548  7:21.401  0:25.853
     5  a       7:44.137  8:26.557  0:42.420
     6  b       8:45.779  9:09.401  0:23.622
     7  a       9:36.047     10:00  0:23.953

At the end
  robot  accusations  restarts  hears  prefers  follows
  a                9         0      2  a        term 7
  b                9         0      2  a        term 7
  c               58         0      -  (down)   -

Leadership was stable for 73.9% of the run.
The leader was out of touch for 0:00.380 of that time.
The longest time with no stable leader was 0:55.548, from 6:00.
At the end, a leads in term 7.
