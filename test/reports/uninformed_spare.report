3 robots for 0:15, with seed 1

Stable leader (· none, ~ changed)
       ·························································~··············
Whom each robot prefers (· it's down, ~ changed)
  A a  AAAAAAAAAAAAAAAAAAAAAAAAAAAAAAAAAAAAAAAAAAAAAAAAAAAAAAAAA~AAAAAAAAAAAAAA
  B b  AAAAAAAAAAAAAAAAAAAAAAAAAAAAAAAAAAAAAAAAAAAAAAAAAAAAAAAAAAAAAAAAAAAAAAAA
  C c  AAAAAAAAAAAAAAAAAAAAAAAAAAAAAAAAAAAAAAAAAAAAAAAAAAAAAAAAAAAAAAAAAAAAAAAA
New accusations against each robot (· none, █ 1)
  A a  ·························································█··············
  B b  █·······································································
  C c  █·······································································
       |0:00             |0:03.750         |0:07.500         |0:11.250         |0:15

Terms won
  term  leader  plan issued
     1  a          0:11.405

Stable periods
  term  leader      from    to    length
     1  a       0:11.905  0:12  0:00.095

At the end
  robot  accusations  restarts  hears  prefers  follows
  a                1         1      3  a        no plan
  b                1         1      3  a        term 1
  c                1         1      3  a        term 1

Leadership was stable for 0.6% of the run.
The longest time with no stable leader was 0:11.905, from 0:00.
At the end, a majority prefers a, a spare that hasn't yet heard of the latest plan under its name.
