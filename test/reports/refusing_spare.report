3 robots for 1:08, with seed 1

Stable leader (· none, ~ changed)
       ········~AAAAAAAAAAAAAAAAAAAAAAAAAAAAAAAAAAAAAAAAAAAAAAAAAAAAAA~········
Whom each robot prefers (· it's down, ~ changed)
  A a  AAAAAAAAAAAAAAAAAAAAAAAAAAAAAAAAAAAAAAAAAAAAAAAAAAAAAAAAAAAAAAA~BBBBBBB~
  B b  AAAAAAAAAAAAAAAAAAAAAAAAAAAAAAAAAAAAAAAAAAAAAAAAAAAAAAAAAAAAAAAAA~BBB~AA
  C c  AAAAAAAAAAAAAAAAAAAAAAAAAAAAAAAAAAAAAAAAAAAAAAAAAAAAAAAAAAAAAAAAA~BBB~AA
New accusations against each robot (· none, █ 2)
  A a  ·······························································▄·····▄··
  B b  ·····································································█··
  C c  ·····································································█··
       |0:00             |0:17             |0:34             |0:51             |1:08

Terms won
  term  leader  plan issued
     1  a          0:07.405

Stable periods
  term  leader      from    to    length
     1  a       0:07.905  1:00  0:52.095

At the end
  robot  accusations  restarts  hears  prefers  follows
  a                2         2      3  a        no plan
  b                2         2      3  a        term 1
  c                2         2      3  a        term 1

Leadership was stable for 76.6% of the run.
The longest time with no stable leader was 0:08, from 1:00.
At the end, a majority prefers a, a spare that has refused an old plan under its name.
